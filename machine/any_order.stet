// Proves that the order of the processors never changes the result. They're emulated in the order
// that they're listed, so it compares two networks that list them differently.

part any_order_stopped

import ./calls { Call, Cycles }
import ./causes {
  Cause, are_causes, are_holders, are_dependencies, causes_of, has_clog, hopes_for,
  order_is_ignored,
}
import ./clogs { clog_of, input_clogs, is_clogged }
import ./counting { Move }
import ./design { Design, End, Processor, Queue, ends_are_right, is_valid, reader_of, writer_of }
import ./instruction { Bit, Condition, Instruction, Register, Sample }
import ./meaning { State, View }
import ./network { Network }
import ./report { Activity, verdict_for }
import ./status { Status }
import ./stopping {
  Helper, are_the_stopped, depends_on, helper, is_all_held_by, is_held_by, is_stopped_group,
}
import ./stranding { stranded_in }
import ./waking { would_wake }

// Makes the same calls on both networks, and returns true if they always give the same reply.
pub fn order_changes_nothing(
  listed: [Processor],
  reordered: [Processor],
  queues: [Queue],
  calls: [Call],
) -> Bool {
  claim if is_permutation(listed, reordered) { result }

  var first = Network(listed, queues) catch _ { return is_refused(reordered, queues) }
  var second = Network(reordered, queues) catch _ { return false }
  for call in calls {
    invariant if is_permutation(listed, reordered) { are_twins(first, second) }

    if not reply_alike(edit first, edit second, call) { return false }
  }

  true
}

fn is_refused(processors: [Processor], queues: [Queue]) -> Bool {
  claim result == not is_valid(processors, queues)

  _ = Network(processors, queues) catch _ { return true }
  false
}

fn reply_alike(edit first: Network, edit second: Network, call: Call) -> Bool {
  claim if are_twins(old first, old second) { result and are_twins(first, second) }

  match call {
    :supply(name, samples) => supply_alike(edit first, edit second, name, samples)
    :close(name) => close_alike(edit first, edit second, name)
    :set_register(name, register, value) =>
      set_register_alike(edit first, edit second, name, register, value)
    :set_bit(name, bit, is_on) => set_bit_alike(edit first, edit second, name, bit, is_on)
    :run(cycles) => run_alike(edit first, edit second, cycles)
    :collect(name) => collect_alike(edit first, edit second, name)
    :report => report_alike(first, second)
  }
}

fn supply_alike(edit first: Network, edit second: Network, name: Str, samples: [Sample]) -> Bool {
  claim if are_twins(old first, old second) { result and are_twins(first, second) }

  var refusals = 0
  first.supply(name, samples) catch _ { refusals += 1 }
  second.supply(name, samples) catch _ { refusals += 1 }
  refusals != 1
}

fn close_alike(edit first: Network, edit second: Network, name: Str) -> Bool {
  claim if are_twins(old first, old second) { result and are_twins(first, second) }

  var refusals = 0
  first.close(name) catch _ { refusals += 1 }
  second.close(name) catch _ { refusals += 1 }
  refusals != 1
}

fn set_register_alike(
  edit first: Network,
  edit second: Network,
  name: Str,
  register: Register,
  value: Int,
) -> Bool {
  claim if are_twins(old first, old second) { result and are_twins(first, second) }

  var refusals = 0
  first.set_register(name, register, value) catch _ { refusals += 1 }
  second.set_register(name, register, value) catch _ { refusals += 1 }
  refusals != 1
}

fn set_bit_alike(
  edit first: Network,
  edit second: Network,
  name: Str,
  bit: Bit,
  is_on: Bool,
) -> Bool {
  claim if are_twins(old first, old second) { result and are_twins(first, second) }

  spec (a, x, b, y) = (first.design, first.state(), second.design, second.state())
  var refusals = 0
  first.set_bit(name, bit, is_on) catch _ { refusals += 1 }
  second.set_bit(name, bit, is_on) catch _ { refusals += 1 }
  proof if is_reordering(a, b) and are_alike(a, x, b, y) {
    if a.processors.find_where(it => it.name == name) is some(i) {
      j = twin(a, b, i)
      waking_carries_over(a, x, b, y, i, j, bit, is_on)
      waking_carries_over(b, y, a, x, j, i, bit, is_on)
    }
  }

  refusals != 1
}

fn collect_alike(edit first: Network, edit second: Network, name: Str) -> Bool {
  claim if are_twins(old first, old second) { result and are_twins(first, second) }

  collected(edit first, name) == collected(edit second, name)
}

fn collected(edit network: Network, name: Str) -> List<Sample>? {
  network.collect(name) catch _ { return none }
}

fn run_alike(edit first: Network, edit second: Network, max_cycles: Cycles) -> Bool {
  claim if are_twins(old first, old second) { result and are_twins(first, second) }

  spec (a, b) = (first, second)
  stops = (first.run(max_cycles), second.run(max_cycles))
  proof if are_twins(a, b) {
    runs_alike(a.design, a.state(), b.design, b.state(), first.cycles - a.cycles)
    runs_alike(a.design, a.state(), b.design, b.state(), second.cycles - b.cycles)
  }

  stops.0 == stops.1 and first.cycles == second.cycles
}

fn report_alike(first: Network, second: Network) -> Bool {
  claim if are_twins(first, second) { result }

  (one, other) = (first.report(), second.report())
  spec (a, x, b, y) = (first.design, first.state(), second.design, second.state())
  proof if are_twins(first, second) {
    stops_alike(a, x, b, y, one.stopped, other.stopped)
    verdicts_alike(a, x, b, y, one.stopped, other.stopped)
    causes_alike(a, x, b, y, one.stopped, other.stopped, one.causes, other.causes)
    prove every at, queue in a.queues {
      one.queues.get(queue.name()) == other.queues.get(queue.name())
    } by {
      counts_alike(:consume, a, x, b, y, at)
      counts_alike(:discard, a, x, b, y, at)
    }

    prove every at, processor in a.processors {
      one.processors.get(processor.name) == other.processors.get(processor.name)
    } by {
      j = twin(a, b, at)
      sees_alike(a, x, b, y, at, j)
      input_clogs_alike(a, x, b, y, at, j)
      if one.processors.get(processor.name) is some(mine)
          and other.processors.get(processor.name) is some(theirs) {
        one_activity(mine, theirs, processor, x.view(a, at), first.status(at), second.status(j))
      }
    }

    prove one.queues == other.queues
    prove every processor in b.processors { a.processors.has(processor) }
    prove one.processors == other.processors
  }

  one == other
}

spec fn are_twins(first: Network, second: Network) -> Bool {
  is_reordering(first.design, second.design)
    and are_alike(first.design, first.state(), second.design, second.state())
    and first.cycles == second.cycles
}

spec fn is_reordering(a: Design, b: Design) -> Bool {
  a.queues == b.queues and is_permutation(a.processors, b.processors)
}

// The queues hold the same samples, and each processor is in the same state wherever it's listed.
spec fn are_alike(a: Design, x: State, b: Design, y: State) -> Bool {
  x.fits(a) and y.fits(b) and x.streams == y.streams and every i, first in a.processors {
    every j, second in b.processors {
      if first == second { x.units[i] == y.units[j] }
    }
  }
}

proof fn sees_alike(a: Design, x: State, b: Design, y: State, i: Size, j: Size) {
  require is_reordering(a, b), are_alike(a, x, b, y)
  require i < a.processors.size, j < b.processors.size, a.processors[i] == b.processors[j]
  claim a.wiring[i] == b.wiring[j] and x.view(a, i) == y.view(b, j)

  prove a.wiring[i].inputs == b.wiring[j].inputs and a.wiring[i].outputs == b.wiring[j].outputs
}

proof fn moves_alike(a: Design, x: State, b: Design, y: State, queue: Size) {
  require is_reordering(a, b), are_alike(a, x, b, y), queue < a.queues.size
  claim x.is_removed(a, queue) == y.is_removed(b, queue)
  claim x.arrival(a, queue) == y.arrival(b, queue)
  claim x.is_closing(a, queue) == y.is_closing(b, queue)

  ends_are_right(a, queue)
  ends_are_right(b, queue)
  if reader_of(a.wiring, queue) is some(end) {
    sees_alike(a, x, b, y, end.core, twin(a, b, end.core))
  }

  if writer_of(a.wiring, queue) is some(end) {
    sees_alike(a, x, b, y, end.core, twin(a, b, end.core))
  }
}

proof fn counts_alike(move: Move, a: Design, x: State, b: Design, y: State, queue: Size) {
  require is_reordering(a, b), are_alike(a, x, b, y), queue < a.queues.size
  claim move.total(a, x, queue) == move.total(b, y, queue)

  ends_are_right(a, queue)
  ends_are_right(b, queue)
  if move.end(a, queue) is some(end) { sees_alike(a, x, b, y, end.core, twin(a, b, end.core)) }
}

proof fn one_activity(
  mine: Activity,
  theirs: Activity,
  processor: Processor,
  view: View,
  first: Status,
  second: Status,
) {
  require mine.is_for(processor, view, first), theirs.is_for(processor, view, second)
  require mine.clogs == theirs.clogs
  claim mine == theirs

  prove first == second
}

// Where b lists the processor that a has at this position.
spec fn twin(a: Design, b: Design, at: Size) -> Size {
  require is_permutation(a.processors, b.processors), at < a.processors.size
  claim result < b.processors.size and b.processors[result] == a.processors[at]

  b.processors.find(a.processors[at]) else never
}

proof fn steps_alike(a: Design, x: State, b: Design, y: State) {
  require is_reordering(a, b), are_alike(a, x, b, y)
  claim are_alike(a, x.next(a), b, y.next(b))

  prove every queue in 0..a.queues.size {
    x.next(a).streams[queue] == y.next(b).streams[queue]
  } by {
    moves_alike(a, x, b, y, queue)
  }

  prove every i, first in a.processors {
    every j, second in b.processors {
      if first == second { x.next(a).units[i] == y.next(b).units[j] }
    }
  } by {
    sees_alike(a, x, b, y, i, j)
  }
}

proof fn stalls_alike(a: Design, x: State, b: Design, y: State) {
  require is_reordering(a, b), are_alike(a, x, b, y)
  claim x.is_stalled(a) == y.is_stalled(b)

  prove every i in 0..a.processors.size { x.view(a, i) == y.view(b, twin(a, b, i)) } by {
    sees_alike(a, x, b, y, i, twin(a, b, i))
  }
}

proof fn runs_alike(a: Design, x: State, b: Design, y: State, cycles: Int) {
  require is_reordering(a, b), are_alike(a, x, b, y)
  claim are_alike(a, x.after(a, cycles), b, y.after(b, cycles))
  claim x.after(a, cycles).is_stalled(a) == y.after(b, cycles).is_stalled(b)

  if cycles > 0 {
    runs_alike(a, x, b, y, cycles - 1)
    steps_alike(a, x.after(a, cycles - 1), b, y.after(b, cycles - 1))
  }

  stalls_alike(a, x.after(a, cycles), b, y.after(b, cycles))
}
