// Finds the queues whose first sample has a tag that their reader will never accept.

import ./design { Design, reader_of }
import ./engine { Engine }
import ./escapes { one_line }
import ./instruction { Condition, Instruction, Tag }
import ./meaning { State }
import ./selector { Port }

// A clogged queue, and the tag of its first sample.
pub data Clog { queue: Text, tag: Tag }

Clog is Shown {
  fn text(self) -> Text { one_line("{@queue} is clogged by tag {@tag}") }
}

// Returns the clog of each of the design's queues, or none for one that isn't clogged.
pub fn clogs_in(design: Design, engine: Engine) -> List<Clog?> {
  proved require identical(engine.design, design)
  claim are_clogs(result, design, engine.state())

  var clogs = List<Clog?>()
  for queue in 0..design.queues.size {
    invariant clogs.size == queue

    clogs.push(find_clog(design, engine, queue))
  }

  clogs
}

fn find_clog(design: Design, engine: Engine, queue: Size) -> Clog? {
  proved require identical(engine.design, design) and queue < design.queues.size
  claim result == clog_of(design, engine.state(), queue)

  (end, head) = (try engine.reader(queue), try engine.head(queue))
  program = design.processors[end.core].program
  if program.any(instruction => has_use_for(instruction, end.port, head.tag)) { return none }
  Clog { queue: design.queues[queue].name(), tag: head.tag }
}

fn has_use_for(instruction: Instruction, port: Port, tag: Tag) -> Bool {
  claim result == accepts_tag(instruction, port, tag)

  here = instruction.needs().filter(
    need => need is :sample(input) | :tag(input, _) | :not_tag(input, _) and Int(input) == port
  )

  not here.is_empty() and not here.any(need => rules_out(need, tag))
}

fn rules_out(need: Condition, tag: Tag) -> Bool {
  (need is :tag(_, wanted) and wanted != tag) or (need is :not_tag(_, unwanted) and unwanted == tag)
}

// The instruction needs a sample at this input, and has no condition there that rules out the tag.
pub spec fn accepts_tag(instruction: Instruction, port: Int, tag: Tag) -> Bool {
  (any need: Condition {
    instruction.demands(need)
      and need is :sample(input) | :tag(input, _) | :not_tag(input, _)
      and Int(input) == port
  })
    and every need in instruction.trigger {
      (if need is :tag(input, wanted) and Int(input) == port { wanted == tag })
        and if need is :not_tag(input, unwanted) and Int(input) == port { unwanted != tag }
    }
}

pub spec fn is_unwanted(program: [Instruction], port: Int, tag: Tag) -> Bool {
  opaque

  not any instruction in program { accepts_tag(instruction, port, tag) }
}

// A sink is never clogged, since the caller collects any tag.
pub spec fn is_clogged(design: Design, state: State, queue: Int) -> Bool {
  require state.fits(design), 0 <= queue < design.queues.size

  reader_of(design.wiring, queue) is some(end)
    and state.streams[queue].waiting.first() is some(head)
    and is_unwanted(design.processors[end.core].program, end.port, head.tag)
}

pub spec fn clog_of(design: Design, state: State, queue: Int) -> Clog? {
  require state.fits(design), 0 <= queue < design.queues.size

  if not is_clogged(design, state, queue) { return none }
  Clog { queue: design.queues[queue].name(), tag: state.streams[queue].waiting[0].tag }
}

pub spec fn are_clogs(clogs: [Clog?], design: Design, state: State) -> Bool {
  state.fits(design)
    and clogs.size == design.queues.size
    and every queue, clog in clogs { clog == clog_of(design, state, queue) }
}

// Those of a processor's inputs, in order.
pub spec fn input_clogs(design: Design, state: State, at: Size) -> [Clog] {
  require state.fits(design), at < design.processors.size

  design.wiring[at].inputs.filter_map(queue => clog_of(design, state, queue))
}
