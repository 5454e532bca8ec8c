// The brief's promises about firing and about samples. The claims on Network's methods say that
// they do just what meaning.stet does, and these say what follows from that, without repeating its
// rules.

import ./best_case { best_case_is_ready }
import ./design { Design, ends_are_right }
import ./meaning { State, removes_what_is_there }
import ./selector { Port }

// In a cycle, an instruction fires once if it's the earliest that's ready, and otherwise not at
// all.
pub proof fn earliest_ready_fires(design: Design, state: State, at: Size, address: Size) {
  require state.fits(design), at < design.processors.size

  spec program = design.processors[at].program
  spec view = state.view(design, at)
  spec firings = state.units[at].firings

  require address < program.size, firings.size == program.size

  claim state.next(design).units[at].firings[address] - firings[address]
    == if view.is_ready(program[address]) and not program[..address].any(it => view.is_ready(it)) {
      1
    } else {
      0
    }
}

// Being ready takes the whole trigger, a slot that's really free for each send, and an open queue
// for each send or close.
pub proof fn ready_means_able(design: Design, state: State, at: Size, address: Size) {
  require state.fits(design),
    at < design.processors.size,
    address < design.processors[at].program.size

  spec instruction = design.processors[at].program[address]
  spec view = state.view(design, at)

  require view.is_ready(instruction)

  claim every condition in instruction.trigger { view.holds(condition) }
  claim every port, queue in design.wiring[at].outputs {
    if instruction.actions.any(action => action.sends_to(port)) {
      state.streams[queue].waiting.size < design.queues[queue].capacity()
        or design.queues[queue] is :sink(_)
    }
  }

  claim every port, queue in design.wiring[at].outputs {
    if instruction.actions.any(action => action.sends_to(port) or action.closes(port))
        or instruction.trigger.any(need => need is :room(output, _) and Int(output) == port) {
      not state.streams[queue].is_closed
    }
  }

  prove every action in instruction.actions {
    (if action is :send(output, _) | :relay(_, output) { view.holds(:room(output, 1)) })
      and (if action is :close(output) { view.holds(:open(output)) })
  }
}

// No instruction of an accepted design waits for the impossible: some bits, some closes, and some
// samples that its queues have room for, would make it ready. It doesn't follow that a run ever
// gets there.
pub proof fn every_instruction_can_be_ready(design: Design, at: Size, address: Size) {
  require at < design.processors.size, address < design.processors[at].program.size
  claim any state: State {
    state.fits(design)
      and (every queue, stream in state.streams {
        stream.waiting.size <= design.queues[queue].capacity()
      })
      and state.view(design, at).is_ready(design.processors[at].program[address])
  }

  best_case_is_ready(design, at, address)
}

// A sample leaves an input only when that processor consumes or discards it. It's the one that the
// processor saw there, and it leaves once.
pub proof fn only_its_reader_takes_a_sample(design: Design, state: State, at: Size, port: Port) {
  require state.fits(design), at < design.processors.size, port < design.wiring[at].inputs.size

  spec queue = design.wiring[at].inputs[port]
  spec view = state.view(design, at)
  spec gone = state.next(design).streams[queue].gone

  claim if view.removes(design.processors[at].program, port) {
    view.heads[port] is some(sample) and gone == state.streams[queue].gone + [sample]
  } else {
    gone == state.streams[queue].gone
  }

  removes_what_is_there(state, design, queue)
}

// A sample that's sent joins its queue once, at the back, and nothing else that ever entered the
// queue is lost, repeated or moved.
pub proof fn every_sample_arrives_once(design: Design, state: State, at: Size, port: Port) {
  require state.fits(design), at < design.processors.size, port < design.wiring[at].outputs.size

  spec queue = design.wiring[at].outputs[port]
  spec sent = state.view(design, at).sends(design.processors[at].program, port)

  claim state.next(design).streams[queue].entered()
    == if sent is some(sample) {
      state.streams[queue].entered() + [sample]
    } else {
      state.streams[queue].entered()
    }
}

// However long it runs, a source keeps just what was supplied, a sink loses nothing, and what has
// left any queue stays gone.
pub proof fn running_loses_nothing(design: Design, state: State, cycles: Int, queue: Size) {
  require state.fits(design), queue < design.queues.size

  spec was = state.streams[queue]
  spec now = state.after(design, cycles).streams[queue]

  claim was.entered().is_prefix_of(now.entered()) and was.gone.is_prefix_of(now.gone)
  claim if design.queues[queue] is :source(_) { now.entered() == was.entered() }
  claim if design.queues[queue] is :sink(_) | :bounded_sink(_, _) { now.gone == was.gone }

  if cycles > 0 {
    running_loses_nothing(design, state, cycles - 1, queue)
    unfold state.after(design, cycles - 1).next(design)
    ends_are_right(design, queue)
  }
}
