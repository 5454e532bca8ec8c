// What it means for a processor to be stopped.

part of stopping

pub spec fn helper(design: Design, state: State, at: Size, need: Condition) -> Helper {
  require state.fits(design), at < design.processors.size

  match need {
    :sample(input) | :tag(input, _) | :not_tag(input, _) | :ended(input)
      if design.wiring[at].inputs.get(Int(input)) is some(queue)
        and not state.streams[queue].is_closed
        and state.streams[queue].waiting.size == 0 =>
          owner(design, at, writer_of(design.wiring, queue))
    :room(output, _)
      if design.wiring[at].outputs.get(Int(output)) is some(queue)
        and not state.streams[queue].is_closed => owner(design, at, reader_of(design.wiring, queue))
    else => :nobody
  }
}

// Whose end of a queue this is, to the processor at the other end. It can't help itself.
spec fn owner(design: Design, at: Size, end: End?) -> Helper {
  require if end is some(it) { it.core < design.processors.size }

  match end {
    none => :caller
    some(it) if it.core == at => :nobody
    some(it) => :processor(design.processors[it.core].name)
  }
}
