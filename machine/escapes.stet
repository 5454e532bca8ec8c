// Keeps a name from adding a line to the text that it's in, or from controlling a terminal.

// Shows control characters, and line and paragraph separators, as escapes. It's given a whole line,
// so that no name there can be missed. Backslashes are left alone, so doing it twice is harmless.
pub fn one_line(line: Str) -> Text {
  var shown = ""
  for char in line.chars {
    match char {
      '\t' => shown.add(`\t`)
      '\n' => shown.add(`\n`)
      '\r' => shown.add(`\r`)
      '\u{0}'..='\u{1f}' | '\u{7f}'..='\u{9f}' | '\u{2028}' | '\u{2029}' =>
        shown.add("\\u\{{Int(char).hex(1)}}")
      else => shown.push_char(char)
    }
  }

  shown
}
