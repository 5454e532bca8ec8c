// Proves what is for good, and what isn't. Whatever the caller does, what's stopped stays stopped,
// what's stranded stays put and what's closed stays closed. But a caller's bit is free: setting it
// is never refused, and stops and strands nothing.
//
// The first three each have a part, whose first lemma shows that the promise outlasts one call.

part for_good_closed, for_good_stopped, for_good_stranded

import ./calls { Call, is_callers_move, try_call }
import ./clogs { accepts_tag, is_clogged }
import ./design { Design, End, ends_are_right, reader_of, writer_of }
import ./instruction { Bit, Condition, Input, Register }
import ./meaning { State, Stream }
import ./network { Network }
import ./promises { ready_means_able }
import ./stopping { are_the_stopped, helper, is_held_by, is_stopped_group }
import ./stranding { stranded_in }
import ./waking { callers_bit_changes_nothing, depends_as_before, group_outlasts, would_wake }

// Makes the calls, and returns true if each processor that was reported as stopped before them is
// still stopped and stalled, and hasn't fired.
pub fn stopped_never_fires(take network: Network, calls: [Call]) -> Bool {
  claim result

  spec (design, start) = (network.design, network.state())
  before = network.report()
  var stopped = copy before.stopped
  for call in calls {
    invariant are_the_stopped(design, network.state(), stopped)
    invariant every name in before.stopped { stopped.has(name) }
    invariant has_not_fired(design, start, network.state(), before.stopped)

    spec was = network.state()
    try_call(edit network, call)

    // The group is still a stopped one, so the next report has all of it.
    proof stopped_outlasts_call(design, was, network.state(), call, stopped)
    stopped = network.report().stopped
  }

  after = network.report()
  proof none_is_ready(design, network.state(), after.stopped)
  prove every name in before.stopped { after.stopped.has(name) }
  prove every processor in design.processors {
    if before.stopped.has(processor.name) {
      before.processors.get(processor.name) is some(earlier)
        and after.processors.get(processor.name) is some(later)
        and later.stall is not none
        and later.firings == earlier.firings
    }
  }

  prove every name in before.stopped {
    any processor in design.processors { processor.name == name }
  }

  before.stopped.all(name => {
    after.stopped.has(name)
      and before.processors.get(name) is some(earlier)
      and after.processors.get(name) is some(later)
      and later.stall is not none
      and later.firings == earlier.firings
  })
}

// Makes the calls, and returns true unless samples that were reported as stranded in this queue
// have left it, or are no longer reported as stranded.
pub fn stranded_never_leaves(take network: Network, queue: Str, calls: [Call]) -> Bool {
  claim result

  spec (design, start) = (network.design, network.state())
  before = network.report()
  earlier = before.queues.get(queue) else return true
  if earlier.stranded == 0 { return true }

  spec at = design.queues.find_where(it => it.name() == queue) else never
  var stopped = copy before.stopped
  for call in calls {
    // The samples stay put because the reader stays stopped, or else the queue stays clogged.
    invariant are_the_stopped(design, network.state(), stopped)
    invariant stays_put(start.streams[at], network.state().streams[at])

    spec was = network.state()
    spec group = stopped
    try_call(edit network, call)
    proof stopped_outlasts_call(design, was, network.state(), call, group)
    proof stranded_outlasts_call(design, was, network.state(), call, group, at)
    stopped = network.report().stopped
    proof still_stranded(design, was, network.state(), group, stopped, at)
  }

  after = network.report()
  proof still_stranded(design, network.state(), network.state(), stopped, after.stopped, at)
  after.queues.get(queue) is some(later)
    and later.entered - later.waiting == earlier.entered - earlier.waiting
    and later.stranded >= earlier.stranded
}

// Makes the calls, and returns true if each queue that was closed before them still is, and no
// sample has entered it.
pub fn closed_gets_nothing(take network: Network, calls: [Call]) -> Bool {
  claim result

  spec (design, start) = (network.design, network.state())
  before = network.report()
  for call in calls {
    invariant identical(network.design, design) and stays_closed(start, network.state())

    spec was = network.state()
    try_call(edit network, call)
    proof closed_outlasts_call(design, was, network.state(), call)
  }

  after = network.report()
  before.queues.all((name, earlier) => {
    not earlier.is_closed
      or (after.queues.get(name) is some(later)
        and later.is_closed
        and later.entered == earlier.entered)
  })
}

// A reader sees the end just when it has taken every sample that entered a closed queue. By the
// claim above, there will never be another.
pub proof fn end_comes_last(design: Design, state: State, at: Size, input: Input) {
  require state.fits(design),
    at < design.processors.size,
    Int(input) < design.wiring[at].inputs.size

  spec stream = state.streams[design.wiring[at].inputs[Int(input)]]

  claim state.view(design, at).holds(:ended(input))
    == (stream.is_closed and stream.gone == stream.entered())
}

// Sets a bit, and returns true if that's accepted, and changes neither who is stopped nor what's
// stranded. So nothing that's done with a caller's bit is for good.
pub fn callers_bit_is_free(take network: Network, name: Str, bit: Bit, is_on: Bool) -> Bool {
  spec design = (old network).design

  claim if any it in design.processors { it.name == name and it.is_callers(bit) } { result }

  spec was = network.state()
  spec is_callers = any it in design.processors { it.name == name and it.is_callers(bit) }
  proof if is_callers and design.processors.find_where(it => it.name == name) is some(at) {
    callers_bit_changes_nothing(design, was, at, bit, is_on)
  }

  before = network.report()
  network.set_bit(name, bit, is_on) catch _ { return false }
  after = network.report()
  proof if is_callers {
    prove is_stopped_group(design, was, after.stopped)
    prove is_stopped_group(design, network.state(), before.stopped)
    prove after.stopped == before.stopped
    prove network.state().streams == was.streams
    prove every queue in design.queues {
      after.queues.get(queue.name())?.stranded == before.queues.get(queue.name())?.stranded
    }
  }

  after.stopped == before.stopped
    and before.queues.all((queue, earlier) => after.queues.get(queue)?.stranded == earlier.stranded)
}
