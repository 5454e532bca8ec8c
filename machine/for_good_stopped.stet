// Why a stopped processor stays stopped, and never fires.

part of for_good

spec fn has_not_fired(design: Design, was: State, now: State, group: Set<Text>) -> Bool {
  was.fits(design) and now.fits(design) and every at, processor in design.processors {
    if group.has(processor.name) { now.units[at].firings == was.units[at].firings }
  }
}

// The group is still stopped, and none of its members has changed.
spec fn is_frozen(design: Design, was: State, now: State, group: Set<Text>) -> Bool {
  was.fits(design)
    and now.fits(design)
    and is_stopped_group(design, now, group)
    and every at, processor in design.processors {
      if group.has(processor.name) { now.units[at] == was.units[at] }
    }
}

proof fn stopped_outlasts_call(
  design: Design,
  was: State,
  now: State,
  call: Call,
  group: Set<Text>,
) {
  require call.can_lead(design, was, now), is_stopped_group(design, was, group)
  claim if are_the_stopped(design, was, group) {
    is_stopped_group(design, now, group) and has_not_fired(design, was, now, group)
  }

  // Nothing but a setting changes a stopped processor at all.
  claim call is :set_register(_, _, _) | :set_bit(_, _, _) or is_frozen(design, was, now, group)

  match call {
    :run(_) => prove every cycles: Int {
      is_frozen(design, was, was.after(design, cycles), group)
    } by {
      frozen_after(design, was, group, cycles)
    }
    :set_register(_, register, value) => prove every at in 0..design.processors.size {
      is_stopped_group(design, was.with_register(at, register, value), group)
    } by {
      register_wakes_nobody(design, was, group, at, register, value)
    }
    :set_bit(_, bit, is_on) => prove every at in 0..design.processors.size {
      if are_the_stopped(design, was, group) and not would_wake(design, was, at, bit, is_on) {
        is_stopped_group(design, was.with_bit(at, bit, is_on), group)
      }
    } by {
      unfold would_wake(design, was, at, bit, is_on)
      group_outlasts(design, was, was.with_bit(at, bit, is_on), at, group)
    }
    :supply(_, _) | :close(_) | :collect(_) | :report => frozen_by_caller(design, was, now, group)
  }
}

proof fn register_wakes_nobody(
  design: Design,
  was: State,
  group: Set<Text>,
  at: Size,
  register: Register,
  value: Int,
) {
  require was.fits(design), is_stopped_group(design, was, group), at < design.processors.size
  claim is_stopped_group(design, was.with_register(at, register, value), group)

  now = was.with_register(at, register, value)
  depends_as_before(design, was, now, at)
  group_outlasts(design, was, now, at, group)
}

proof fn frozen_by_caller(design: Design, was: State, now: State, group: Set<Text>) {
  require is_callers_move(design, was, now), is_stopped_group(design, was, group)
  claim is_frozen(design, was, now, group)

  prove every queue, stream in was.streams {
    is_untouched_at(
      stream,
      now.streams[queue],
      is_member(design, reader_of(design.wiring, queue), group),
      is_member(design, writer_of(design.wiring, queue), group),
    )
  } by {
    ends_are_right(design, queue)
  }

  still_stopped(design, was, now, group)
}

proof fn frozen_after(design: Design, state: State, group: Set<Text>, cycles: Int) {
  require state.fits(design), is_stopped_group(design, state, group)
  claim is_frozen(design, state, state.after(design, cycles), group)

  if cycles > 0 {
    frozen_after(design, state, group, cycles - 1)
    was = state.after(design, cycles - 1)
    none_is_ready(design, was, group)
    closed_next(design, was)
    unfold was.next(design)
    still_stopped(design, was, was.next(design), group)
  }
}

proof fn none_is_ready(design: Design, state: State, group: Set<Text>) {
  require state.fits(design), is_stopped_group(design, state, group)
  claim every at, processor in design.processors {
    if group.has(processor.name) { state.view(design, at).winner(processor.program) is none }
  }
}

spec fn is_member(design: Design, end: End?, group: Set<Text>) -> Bool {
  end is some(it)
    and design.processors.get(it.core) is some(processor)
    and group.has(processor.name)
}

// No member has changed, or done anything at its end of a queue.
spec fn is_untouched(design: Design, was: State, now: State, group: Set<Text>) -> Bool {
  was.fits(design)
    and now.fits(design)
    and stays_closed(was, now)
    and (every at, processor in design.processors {
      if group.has(processor.name) { now.units[at] == was.units[at] }
    })
    and every queue, stream in was.streams {
      is_untouched_at(
        stream,
        now.streams[queue],
        is_member(design, reader_of(design.wiring, queue), group),
        is_member(design, writer_of(design.wiring, queue), group),
      )
    }
}

spec fn is_untouched_at(was: Stream, now: Stream, by_reader: Bool, by_writer: Bool) -> Bool {
  (if by_reader { was.waiting.is_prefix_of(now.waiting) })
    and (if by_writer {
      now.is_closed == was.is_closed and now.waiting.size <= was.waiting.size
    })
    and (if was.is_closed { now.is_closed and now.waiting.size <= was.waiting.size })
}

proof fn still_stopped(design: Design, was: State, now: State, group: Set<Text>) {
  require is_untouched(design, was, now, group), is_stopped_group(design, was, group)
  claim is_frozen(design, was, now, group)

  unfold is_stopped_group(design, was, group)
  prove every at, processor in design.processors {
    if group.has(processor.name) {
      every instruction in processor.program { is_held_by(design, now, at, instruction, group) }
    }
  } by {
    prove every need: Condition {
      who = helper(design, was, at, need)
      if not was.view(design, at).holds(need)
          and (who is :nobody or (who is :processor(name) and group.has(name))) {
        not now.view(design, at).holds(need) and helper(design, now, at, need) == who
      }
    } by {
      need_stays_unmet(design, was, now, group, at, need)
    }
  }
}

// This is the heart of it: a need that held a member back still does.
proof fn need_stays_unmet(
  design: Design,
  was: State,
  now: State,
  group: Set<Text>,
  at: Size,
  need: Condition,
) {
  require is_untouched(design, was, now, group),
    at < design.processors.size,
    group.has(design.processors[at].name)
  require not was.view(design, at).holds(need)

  spec who = helper(design, was, at, need)

  claim if who is :nobody or (who is :processor(name) and group.has(name)) {
    not now.view(design, at).holds(need) and helper(design, now, at, need) == who
  }

  unfold was.view(design, at)
  unfold now.view(design, at)
}
