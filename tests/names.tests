import triggered {
  Blocker, DesignError, Instruction, NameError, Network, Processor, Sample, Stall, Wait,
}
import ./helpers { pass }

test "a name can't put a false line into a report" {
  name = "a\nverdict: finished"
  program = [Instruction { ..pass(), trigger: [:tag(:in0, 0)] }]
  var network = Network(
    [Processor { name, inputs: ["raw"], outputs: ["out"], program }],
    [:source("raw"), :sink("out")],
  )

  network.supply("raw", [Sample { value: 1, tag: 9 }])
  report = network.report()
  verdicts = "{report}".lines().filter(line => line.starts_with("verdict:")).join("\n")
  expect verdicts == "verdict: stuck, with 1 stranded in raw"
  expect "{report}".contains(`a\nverdict: finished`)
  expect report.processors.has(name) and report.stopped.has(name) and report.causes.has(name)
}

test "or into an error" {
  var network = Network([], [])
  expect network.close("x\ny") fails :no_such_source("x\ny")
  expect "{NameError.no_such_source("x\ny")}" == `there's no source named x\ny`
}

// Each text that the package can make, with this at the end of every name in it.
fn texts_with(ending: Str) -> List<Text> {
  (p, east, west, out) = ("p{ending}", "east{ending}", "west{ending}", "out{ending}")
  instruction = Instruction {
    ..pass(),
    name: "pass{ending}",
    trigger: [:tag(:in0, 0), :sample(:in1)],
  }

  var network = Network(
    [Processor { name: p, inputs: [east, west], outputs: [out], program: [instruction] }],
    [:source(east), :source(west), :sink(out)],
  )

  idle = network.report()
  network.supply(east, [Sample { value: 1, tag: 9 }])
  stuck = network.report()

  blockers: List<Blocker> = [
    :empty(east),
    :ended(east),
    :not_ended(east),
    :wrong_tag(east, 9),
    :no_room(out, 0, 1),
    :no_room(out, 1, 2),
    :closed(out),
  ]

  wait = Wait { instruction: instruction.name, blockers }
  stalls: List<Stall> = [:waiting([wait, wait]), :jammed([wait, wait])]
  name_errors: List<NameError> = [
    :no_such_source(east),
    :no_such_sink(out),
    :no_such_processor(p),
    :closed_source(east),
    :stopped_processor(p),
  ]

  design_errors: List<DesignError> = [
    :duplicate_queue(east),
    :duplicate_processor(p),
    :unknown_queue(p, east),
    :too_many_ports(p),
    :too_many_instructions(p),
    :bad_instruction(p, instruction.name, :drops_sample(:in0)),
    :wrong_readers(east, 2, 1),
    :wrong_writers(out, 2, 1),
  ]

  var texts: List<Text> = ["{idle}", "{stuck}", "{wait}", "{stuck.processors[p].clogs[0]}"]
  texts.extend(blockers.map(it => "{it}"))
  for stall in stalls { texts.extend(stall.lines() + ["{stall}", stall.reason()]) }
  texts + name_errors.map(it => "{it}") + design_errors.map(it => "{it}")
}

// The names print as this, and nothing else in any text changes.
fn prints_as(name: Str, shown: Str) {
  expect texts_with(name) == texts_with("#").map(text => text.replace("#", shown))
}

fn spelled(code: Int) -> Text {
  match code {
    9 => `\t`
    10 => `\n`
    13 => `\r`
    0..=0x1f | 0x7f..=0x9f | 0x2028 | 0x2029 => "\\u\{{code.to_radix(16, 1)}}"
    else => "{Char.of(u32(code)) else panic("it's a character")}"
  }
}

test "in every text, each control character and separator is escaped, and its neighbors aren't" {
  for code in List.filled_by(0xa2, it => it) + List.filled_by(12, it => 0x2026 + it) {
    prints_as("{Char.of(u32(code)) else panic("it's a character")}", spelled(code))
  }
}

test "any name prints a character at a time" (name: Text) {
  prints_as(name, name.char_list().map(char => spelled(Int(char))).join(""))
}

test "an escape is what one would write in a program, and other names print as they are" {
  prints_as("a\r\n\tb\u{0}\u{1b}[2J\u{85}\u{2029}", `a\r\n\tb\u{0}\u{1b}[2J\u{85}\u{2029}`)
  name = each("", `a\nb`, "\"望遠鏡\", 📡", "\u{200f}")
  prints_as(name, name)
}

test "two names that print alike are still two names" {
  names: List<Text> = ["a\nb", `a\nb`]
  var network = Network(names.map(name => Processor { name, program: [] }), [])
  network.set_register(names[0], 0, 5)
  report = network.report()
  expect "{report}".lines().count(line => line == `processor a\nb (stopped): no program`) == 2
  expect names.map(name => report.processors[name].registers[0]) == [5, 0]
}
