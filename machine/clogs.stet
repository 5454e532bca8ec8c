// Finds the queues whose first sample has a tag that their reader will never accept.

import ./design { Design, Processor, reader_of }
import ./engine { Engine }
import ./escapes { one_line }
import ./instruction { Condition, Instruction, Tag, port_count }
import ./meaning { State }
import ./selector { Port, Reading, Status }

// A clogged queue, and the tag of its first sample.
pub data Clog { queue: Text, tag: Tag }

Clog is Shown {
  fn text(self) -> Text { one_line("{@queue} is clogged by tag {@tag}") }
}

// Returns a processor's clogged inputs, in order.
pub fn clogs_of(processor: Processor, status: Status) -> List<Clog> {
  proved require processor.inputs.size <= port_count
  claim every clog: Clog {
    result.has(clog) == any port, queue in processor.inputs {
      queue == clog.queue
        and status.tags[port] == clog.tag
        and is_unwanted(processor.program, port, clog.tag)
    }
  }

  var clogs = List<Clog>()
  for port, queue in processor.inputs {
    if Tag.of(status.tags[port]) is some(tag) and rejects(processor.program, port, tag) {
      clogs.push(Clog { queue, tag })
    }
  }

  clogs
}

// Returns the position of the queue's reader, if the queue is clogged.
pub fn clogged_reader(design: Design, engine: Engine, queue: Size) -> Size? {
  proved require identical(engine.design, design) and queue < design.queues.size
  claim result
    == if is_clogged(design, engine.state(), queue) {
      reader_of(design.wiring, queue)?.core
    } else {
      none
    }

  (end, head) = (try engine.reader(queue), try engine.head(queue))
  if rejects(design.processors[end.core].program, end.port, head.tag) { end.core } else { none }
}

// Returns the readers of clogged queues.
pub fn clogged_readers(design: Design, engine: Engine) -> Set<Text> {
  proved require identical(engine.design, design)
  claim are_clogged(result, design, engine.state())

  var readers = Set<Text>()
  for queue in 0..design.queues.size {
    invariant every name: Text {
      readers.has(name) == any done in 0..queue { is_clog_of(design, engine.state(), done, name) }
    }

    if clogged_reader(design, engine, queue) is some(at) { readers.add(design.processors[at].name) }
  }

  readers
}

fn rejects(program: [Instruction], port: Port, tag: Tag) -> Bool {
  claim result == is_unwanted(program, port, tag)

  // Only the needs for a sample at this input count, so the rest of the status doesn't matter.
  status = Status { tags: [Reading(tag); port_count] }
  for instruction in program {
    here = instruction.needs().filter(
      need => need is :sample(input) | :tag(input, _) | :not_tag(input, _) and Int(input) == port
    )

    if not here.is_empty() and here.all(need => status.meets(need)) { return false }
  }

  true
}

// The instruction needs a sample at this input, and has no condition there that rules out the tag.
pub spec fn accepts(instruction: Instruction, port: Int, tag: Tag) -> Bool {
  (any need: Condition {
    instruction.demands(need)
      and need is :sample(input) | :tag(input, _) | :not_tag(input, _)
      and Int(input) == port
  })
    and every need in instruction.trigger {
      (if need is :tag(input, wanted) and Int(input) == port { wanted == tag })
        and if need is :not_tag(input, unwanted) and Int(input) == port { unwanted != tag }
    }
}

pub spec fn is_unwanted(program: [Instruction], port: Int, tag: Tag) -> Bool {
  opaque

  not any instruction in program { accepts(instruction, port, tag) }
}

// A sink is never clogged, since the caller collects any tag.
pub spec fn is_clogged(design: Design, state: State, queue: Int) -> Bool {
  require state.fits(design), 0 <= queue < design.queues.size

  reader_of(design.wiring, queue) is some(end)
    and state.streams[queue].waiting.first() is some(head)
    and is_unwanted(design.processors[end.core].program, end.port, head.tag)
}

// The processor of this name reads a clogged queue.
pub spec fn has_clog(design: Design, state: State, name: Text) -> Bool {
  opaque

  require state.fits(design)

  any queue in 0..design.queues.size { is_clog_of(design, state, queue, name) }
}

spec fn is_clog_of(design: Design, state: State, queue: Int, name: Text) -> Bool {
  require state.fits(design), 0 <= queue < design.queues.size

  is_clogged(design, state, queue)
    and reader_of(design.wiring, queue) is some(end)
    and design.processors[end.core].name == name
}

pub spec fn are_clogged(readers: Set<Text>, design: Design, state: State) -> Bool {
  state.fits(design) and every name: Text { readers.has(name) == has_clog(design, state, name) }
}
