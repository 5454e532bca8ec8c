// Proves that what's stopped stays stopped, what's stranded stays put and what's closed stays
// closed, whatever the caller does.

import ./any_order { Call }
import ./clogs { accepts_tag, is_clogged }
import ./design { Design, End, ends_are_right, reader_of, writer_of }
import ./instruction { Bit, Condition, Input }
import ./meaning { State, Stream }
import ./network { Network }
import ./promises { ready_means_able }
import ./stopping { are_the_stopped, helper, is_held_by, is_stopped_group }
import ./stranding { stranded_in }
import ./waking { callers_bit_changes_nothing, depends_as_before, group_outlasts, would_wake }

// Makes the calls, and returns true if each processor that was reported as stopped before them is
// still stopped and stalled, and hasn't fired.
pub fn stopped_never_fires(take network: Network, calls: [Call]) -> Bool {
  claim result

  spec (design, start) = (network.design, network.state())
  before = network.report()
  var stopped = copy before.stopped
  for call in calls {
    invariant identical(network.design, design)
    invariant are_the_stopped(design, network.state(), stopped)
    invariant every name in before.stopped { stopped.has(name) }
    invariant has_not_fired(design, start, network.state(), before.stopped)

    make(edit network, call)

    // The group is still a stopped one, so the next report has all of it.
    prove is_stopped_group(design, network.state(), stopped)
    stopped = network.report().stopped
  }

  after = network.report()
  proof none_is_ready(design, network.state(), after.stopped)
  prove every name in before.stopped { after.stopped.has(name) }
  prove every processor in design.processors {
    if before.stopped.has(processor.name) {
      before.processors.get(processor.name) is some(earlier)
        and after.processors.get(processor.name) is some(later)
        and later.stall is not none
        and later.firings == earlier.firings
    }
  }

  prove every name in before.stopped {
    any processor in design.processors { processor.name == name }
  }

  before.stopped.all(name => {
    after.stopped.has(name)
      and before.processors.get(name) is some(earlier)
      and after.processors.get(name) is some(later)
      and later.stall is not none
      and later.firings == earlier.firings
  })
}

// Makes the calls, and returns true unless samples that were reported as stranded in this queue
// have left it, or are no longer reported as stranded.
pub fn stranded_never_leaves(take network: Network, queue: Str, calls: [Call]) -> Bool {
  claim result

  spec (design, start) = (network.design, network.state())
  before = network.report()
  earlier = before.queues.get(queue) else return true
  if earlier.stranded == 0 { return true }

  spec at = design.queues.find_where(it => it.name() == queue) else never
  var stopped = copy before.stopped
  for call in calls {
    invariant identical(network.design, design)
    invariant are_the_stopped(design, network.state(), stopped)
    invariant stays_put(start.streams[at], network.state().streams[at])

    spec was = network.state()
    spec group = stopped
    make(edit network, call)
    stopped = network.report().stopped
    proof still_stranded(design, was, network.state(), group, stopped, at)
  }

  after = network.report()
  proof still_stranded(design, network.state(), network.state(), stopped, after.stopped, at)
  after.queues.get(queue) is some(later)
    and later.entered - later.waiting == earlier.entered - earlier.waiting
    and later.stranded >= earlier.stranded
}

// Sets a bit, and returns true if that's accepted, and changes neither who is stopped nor what's
// stranded. So nothing that's done with a caller's bit is for good.
pub fn callers_bit_is_free(take network: Network, name: Str, bit: Bit, is_on: Bool) -> Bool {
  spec design = (old network).design

  claim if any it in design.processors { it.name == name and it.is_callers(bit) } { result }

  spec was = network.state()
  spec is_callers = any it in design.processors { it.name == name and it.is_callers(bit) }
  proof if is_callers and design.processors.find_where(it => it.name == name) is some(at) {
    callers_bit_changes_nothing(design, was, at, bit, is_on)
  }

  before = network.report()
  network.set_bit(name, bit, is_on) catch _ { return false }
  after = network.report()
  proof if is_callers {
    prove is_stopped_group(design, was, after.stopped)
    prove is_stopped_group(design, network.state(), before.stopped)
    prove after.stopped == before.stopped
    prove network.state().streams == was.streams
    prove every queue in design.queues {
      after.queues.get(queue.name())?.stranded == before.queues.get(queue.name())?.stranded
    }
  }

  after.stopped == before.stopped
    and before.queues.all((queue, earlier) => after.queues.get(queue)?.stranded == earlier.stranded)
}

// Makes the calls, and returns true if each queue that was closed before them still is, and no
// sample has entered it.
pub fn closed_gets_nothing(take network: Network, calls: [Call]) -> Bool {
  claim result

  spec (design, start) = (network.design, network.state())
  before = network.report()
  for call in calls {
    invariant identical(network.design, design) and stays_closed(start, network.state())

    make(edit network, call)
  }

  after = network.report()
  before.queues.all((name, earlier) => {
    not earlier.is_closed
      or (after.queues.get(name) is some(later)
        and later.is_closed
        and later.entered == earlier.entered)
  })
}

// A reader sees the end just when it has taken every sample that entered a closed queue. By the
// claim above, there will never be another.
pub proof fn end_comes_last(design: Design, state: State, at: Size, input: Input) {
  require state.fits(design),
    at < design.processors.size,
    Int(input) < design.wiring[at].inputs.size

  spec stream = state.streams[design.wiring[at].inputs[Int(input)]]

  claim state.view(design, at).holds(:ended(input))
    == (stream.is_closed and stream.gone == stream.entered())
}

// A call that's refused changes nothing, so the caller just carries on.
fn make(edit network: Network, call: Call) {
  spec design = (old network).design
  spec was = (old network).state()

  claim identical(network.design, design) and stays_closed(was, network.state())
  claim every group: Set<Text> {
    if are_the_stopped(design, was, group) {
      is_stopped_group(design, network.state(), group)
        and has_not_fired(design, was, network.state(), group)
    }
  }

  claim every group: Set<Text> {
    if is_stopped_group(design, was, group) { keeps_stranded(design, was, network.state(), group) }
  }

  // Nothing but a setting changes a stopped processor at all.
  claim call is :set_register(_, _, _) | :set_bit(_, _, _) or every group: Set<Text> {
    if is_stopped_group(design, was, group) { is_frozen(design, was, network.state(), group) }
  }

  spec cycles = network.cycles
  match call {
    :supply(name, samples) => network.supply(name, samples) catch _ {}
    :close(name) => network.close(name) catch _ {}
    :set_register(name, register, value) => network.set_register(name, register, value) catch _ {}
    :set_bit(name, bit, is_on) => network.set_bit(name, bit, is_on) catch _ {}
    :collect(name) => _ = network.collect(name) catch _ {}
    :run(max_cycles) => _ = network.run(max_cycles)
    :report => {}
  }

  proof if call is :run(_) {
    closed_after(design, was, network.cycles - cycles)
    prove every group: Set<Text> {
      if is_stopped_group(design, was, group) { is_frozen(design, was, network.state(), group) }
    } by {
      frozen_after(design, was, group, network.cycles - cycles)
    }

    prove every group: Set<Text> {
      if is_stopped_group(design, was, group) {
        keeps_stranded(design, was, network.state(), group)
      }
    } by {
      prove every queue in 0..design.queues.size {
        if stranded_in(design, was, group, queue) > 0 {
          stays_put(was.streams[queue], network.state().streams[queue])
        }
      } by {
        stranded_after(design, was, group, queue, network.cycles - cycles)
      }
    }
  } else if call is :set_register(name, _, _) | :set_bit(name, _, _) {
    now = network.state()
    prove now.streams == was.streams
    prove every group: Set<Text> { keeps_stranded(design, was, now, group) }
    if design.processors.find_where(it => it.name == name) is some(at) {
      prove now.units[at].bits == was.units[at].bits
        or (call is :set_bit(_, bit, is_on)
          and now == was.with_bit(at, bit, is_on)
          and not would_wake(design, was, at, bit, is_on))
      prove every group: Set<Text> {
        if are_the_stopped(design, was, group) { is_stopped_group(design, now, group) }
      } by {
        unfold is_stopped_group(design, was, group)
        if now.units[at].bits == was.units[at].bits {
          depends_as_before(design, was, now, at)
        } else if call is :set_bit(_, bit, is_on) {
          unfold would_wake(design, was, at, bit, is_on)
        }

        group_outlasts(design, was, now, at, group)
      }
    }
  } else {
    prove is_callers_move(design, was, network.state())
    prove every group: Set<Text> {
      if is_stopped_group(design, was, group) { is_frozen(design, was, network.state(), group) }
    } by {
      frozen_by_caller(design, was, network.state(), group)
    }

    prove every group: Set<Text> { keeps_stranded(design, was, network.state(), group) } by {
      stranded_by_caller(design, was, network.state(), group)
    }
  }
}

spec fn stays_closed(was: State, now: State) -> Bool {
  now.streams.size == was.streams.size and every queue, stream in was.streams {
    if stream.is_closed {
      now.streams[queue].is_closed and now.streams[queue].entered() == stream.entered()
    }
  }
}

spec fn has_not_fired(design: Design, was: State, now: State, group: Set<Text>) -> Bool {
  was.fits(design) and now.fits(design) and every at, processor in design.processors {
    if group.has(processor.name) { now.units[at].firings == was.units[at].firings }
  }
}

// No sample has left the queue.
spec fn stays_put(was: Stream, now: Stream) -> Bool {
  now.gone == was.gone and was.waiting.is_prefix_of(now.waiting)
}

spec fn keeps_stranded(design: Design, was: State, now: State, group: Set<Text>) -> Bool {
  opaque

  was.fits(design) and now.fits(design) and every queue, stream in was.streams {
    if stranded_in(design, was, group, queue) > 0 { stays_put(stream, now.streams[queue]) }
  }
}

// The group is still stopped, and none of its members has changed.
spec fn is_frozen(design: Design, was: State, now: State, group: Set<Text>) -> Bool {
  was.fits(design)
    and now.fits(design)
    and is_stopped_group(design, now, group)
    and every at, processor in design.processors {
      if group.has(processor.name) { now.units[at] == was.units[at] }
    }
}

// Only the caller's ends of the queues have moved.
spec fn is_callers_move(design: Design, was: State, now: State) -> Bool {
  was.fits(design)
    and now.fits(design)
    and now.units == was.units
    and stays_closed(was, now)
    and every queue, stream in was.streams {
      match design.queues[queue] {
        :source(_) => stream.waiting.is_prefix_of(now.streams[queue].waiting)
          and now.streams[queue].gone == stream.gone
        :link(_, _) => now.streams[queue] == stream
        :sink(_) | :bounded_sink(_, _) => now.streams[queue].is_closed == stream.is_closed
          and now.streams[queue].waiting.size <= stream.waiting.size
      }
    }
}

spec fn is_member(design: Design, end: End?, group: Set<Text>) -> Bool {
  end is some(it)
    and design.processors.get(it.core) is some(processor)
    and group.has(processor.name)
}

// No member has changed, or done anything at its end of a queue.
spec fn is_untouched(design: Design, was: State, now: State, group: Set<Text>) -> Bool {
  was.fits(design)
    and now.fits(design)
    and stays_closed(was, now)
    and (every at, processor in design.processors {
      if group.has(processor.name) { now.units[at] == was.units[at] }
    })
    and every queue, stream in was.streams {
      is_untouched_at(
        stream,
        now.streams[queue],
        is_member(design, reader_of(design.wiring, queue), group),
        is_member(design, writer_of(design.wiring, queue), group),
      )
    }
}

spec fn is_untouched_at(was: Stream, now: Stream, by_reader: Bool, by_writer: Bool) -> Bool {
  (if by_reader { was.waiting.is_prefix_of(now.waiting) })
    and (if by_writer {
      now.is_closed == was.is_closed and now.waiting.size <= was.waiting.size
    })
    and (if was.is_closed { now.is_closed and now.waiting.size <= was.waiting.size })
}

// This is the heart of it: a need that held a member back still does.
proof fn need_stays_unmet(
  design: Design,
  was: State,
  now: State,
  group: Set<Text>,
  at: Size,
  need: Condition,
) {
  require is_untouched(design, was, now, group),
    at < design.processors.size,
    group.has(design.processors[at].name)
  require not was.view(design, at).holds(need)

  spec who = helper(design, was, at, need)

  claim if who is :nobody or (who is :processor(name) and group.has(name)) {
    not now.view(design, at).holds(need) and helper(design, now, at, need) == who
  }

  unfold was.view(design, at)
  unfold now.view(design, at)
}

proof fn still_stopped(design: Design, was: State, now: State, group: Set<Text>) {
  require is_untouched(design, was, now, group), is_stopped_group(design, was, group)
  claim is_frozen(design, was, now, group)

  unfold is_stopped_group(design, was, group)
  prove every at, processor in design.processors {
    if group.has(processor.name) {
      every instruction in processor.program { is_held_by(design, now, at, instruction, group) }
    }
  } by {
    prove every need: Condition {
      who = helper(design, was, at, need)
      if not was.view(design, at).holds(need)
          and (who is :nobody or (who is :processor(name) and group.has(name))) {
        not now.view(design, at).holds(need) and helper(design, now, at, need) == who
      }
    } by {
      need_stays_unmet(design, was, now, group, at, need)
    }
  }
}

proof fn none_is_ready(design: Design, state: State, group: Set<Text>) {
  require state.fits(design), is_stopped_group(design, state, group)
  claim every at, processor in design.processors {
    if group.has(processor.name) { state.view(design, at).winner(processor.program) is none }
  }
}

proof fn frozen_by_caller(design: Design, was: State, now: State, group: Set<Text>) {
  require is_callers_move(design, was, now), is_stopped_group(design, was, group)
  claim is_frozen(design, was, now, group)

  prove every queue, stream in was.streams {
    is_untouched_at(
      stream,
      now.streams[queue],
      is_member(design, reader_of(design.wiring, queue), group),
      is_member(design, writer_of(design.wiring, queue), group),
    )
  } by {
    ends_are_right(design, queue)
  }

  still_stopped(design, was, now, group)
}

proof fn frozen_after(design: Design, state: State, group: Set<Text>, cycles: Int) {
  require state.fits(design), is_stopped_group(design, state, group)
  claim is_frozen(design, state, state.after(design, cycles), group)

  if cycles > 0 {
    frozen_after(design, state, group, cycles - 1)
    was = state.after(design, cycles - 1)
    none_is_ready(design, was, group)
    closed_next(design, was)
    unfold was.next(design)
    still_stopped(design, was, was.next(design), group)
  }
}

proof fn still_stranded(
  design: Design,
  was: State,
  now: State,
  group: Set<Text>,
  larger: Set<Text>,
  queue: Int,
) {
  require was.fits(design), now.fits(design), 0 <= queue < design.queues.size
  require stranded_in(design, was, group, queue) > 0,
    stays_put(was.streams[queue], now.streams[queue])
  require every name in group { larger.has(name) }
  claim stranded_in(design, now, larger, queue) >= stranded_in(design, was, group, queue)
}

proof fn stranded_by_caller(design: Design, was: State, now: State, group: Set<Text>) {
  require is_callers_move(design, was, now)
  claim keeps_stranded(design, was, now, group)
}

proof fn stranded_after(design: Design, state: State, group: Set<Text>, queue: Size, cycles: Int) {
  require state.fits(design), is_stopped_group(design, state, group), queue < design.queues.size
  require stranded_in(design, state, group, queue) > 0
  claim stays_put(state.streams[queue], state.after(design, cycles).streams[queue])

  if cycles > 0 {
    stranded_after(design, state, group, queue, cycles - 1)
    frozen_after(design, state, group, cycles - 1)
    was = state.after(design, cycles - 1)
    none_is_ready(design, was, group)
    clog_is_not_removed(design, was, queue)
    prove not was.is_removed(design, queue)
  }
}

// An instruction that removes a sample needs one there, and is only ready if it accepts the tag.
proof fn clog_is_not_removed(design: Design, state: State, queue: Size) {
  require state.fits(design), queue < design.queues.size
  claim if is_clogged(design, state, queue) { not state.is_removed(design, queue) }

  if reader_of(design.wiring, queue) is some(end)
      and state.streams[queue].waiting.first() is some(head) {
    (view, program) = (state.view(design, end.core), design.processors[end.core].program)
    if view.winner(program) is some(address) and program[address].removes(end.port) {
      prove program[address].demands(:sample(Input.all[end.port]))
      prove every need in program[address].trigger { view.holds(need) }

      // So the queue can't have been clogged.
      prove accepts_tag(program[address], end.port, head.tag)
    }
  }
}

proof fn closed_after(design: Design, state: State, cycles: Int) {
  require state.fits(design)
  claim stays_closed(state, state.after(design, cycles))

  if cycles > 0 {
    closed_after(design, state, cycles - 1)
    closed_next(design, state.after(design, cycles - 1))
  }
}

proof fn closed_next(design: Design, state: State) {
  require state.fits(design)
  claim every queue, stream in state.streams {
    if stream.is_closed { state.arrival(design, queue) is none }
  } by {
    nothing_arrives(design, state, queue)
  }

  claim stays_closed(state, state.next(design))
}

proof fn nothing_arrives(design: Design, state: State, queue: Size) {
  require state.fits(design), queue < design.queues.size
  claim if state.streams[queue].is_closed { state.arrival(design, queue) is none }

  if writer_of(design.wiring, queue) is some(end)
      and state.view(design, end.core).winner(design.processors[end.core].program)
        is some(address) {
    ready_means_able(design, state, end.core, address)
  }
}
