// Finds the queues whose first sample has a tag that their reader will never accept.

import ./design { Design, reader_of }
import ./instruction { Condition, Instruction, Tag }
import ./meaning { State }

// The instruction needs a sample at this input, and has no condition there that rules out the tag.
pub spec fn accepts(instruction: Instruction, port: Int, tag: Tag) -> Bool {
  (any need: Condition {
    instruction.demands(need)
      and need is :sample(input) | :tag(input, _) | :not_tag(input, _)
      and Int(input) == port
  })
    and every need in instruction.trigger {
      (if need is :tag(input, wanted) and Int(input) == port { wanted == tag })
        and if need is :not_tag(input, unwanted) and Int(input) == port { unwanted != tag }
    }
}

pub spec fn is_unwanted(program: [Instruction], port: Int, tag: Tag) -> Bool {
  opaque

  not any instruction in program { accepts(instruction, port, tag) }
}

// A sink is never clogged, since the caller collects any tag.
pub spec fn is_clogged(design: Design, state: State, queue: Int) -> Bool {
  require state.fits(design), 0 <= queue < design.queues.size

  reader_of(design.wiring, queue) is some(end)
    and state.streams[queue].waiting.first() is some(head)
    and is_unwanted(design.processors[end.core].program, end.port, head.tag)
}

// The processor of this name reads a clogged queue.
pub spec fn has_clog(design: Design, state: State, name: Text) -> Bool {
  opaque

  require state.fits(design)

  any queue in 0..design.queues.size {
    is_clogged(design, state, queue)
      and reader_of(design.wiring, queue) is some(end)
      and design.processors[end.core].name == name
  }
}
