// Decides whether setting a bit would wake a stopped processor, which is when it's refused.

import ./core { status_agrees }
import ./design { Design }
import ./engine { Engine, core_is_current }
import ./instruction { Bit, Condition, Instruction }
import ./meaning { State }
import ./stopping {
  Helper, Hope, are_hopes, are_the_stopped, depends_on, helper, hopes_agree, hopes_in, hopes_of,
  is_all_held_by, is_stopped_group, is_supposed, stopped_among, stopped_are_right,
}

// Returns true if the processor is stopped, and wouldn't be with its bit set this way. Any other
// that's stopped stays so as long as this one does.
pub fn wakes(design: Design, engine: Engine, at: Size, bit: Bit, is_on: Bool) -> Bool {
  proved require identical(engine.design, design) and at < design.processors.size
  claim result == would_wake(design, engine.state(), at, bit, is_on)

  spec (was, now) = (engine.state(), engine.state().with_bit(at, bit, is_on))
  proof status_with_bit(design, engine, at, bit, is_on)
  status = engine.cores[at].status()
  before = hopes_of(design, engine, at, status, proof_only(was))
  after = hopes_of(design, engine, at, status.with_bit(bit, is_on), proof_only(now))

  // Most settings give it no new hope, and those needn't look at the rest of the network.
  if after.all(hope => before.has(hope)) {
    proof no_new_hope(design, was, now, at, before, after)
    return false
  }

  hopes = hopes_in(design, engine)
  stopped = stopped_among(hopes)
  proof stopped_are_right(hopes, design, was, stopped)
  proof hopes_agree(after, design, now, at)
  prove every other: Set<Text> {
    if are_the_stopped(design, was, other) {
      every name: Text { other.has(name) == stopped.has(name) }
    }
  }

  stopped.has(design.processors[at].name) and not after.all(hope => hope.any(it => stopped.has(it)))
}

// The processor is stopped, but with its bit set this way it would have an instruction that's held
// back neither by a hopeless need nor by a stopped processor.
pub spec fn would_wake(design: Design, state: State, at: Size, bit: Int, is_on: Bool) -> Bool {
  opaque

  require state.fits(design), at < design.processors.size

  any stopped: Set<Text> {
    are_the_stopped(design, state, stopped)
      and stopped.has(design.processors[at].name)
      and not is_all_held_by(design, state.with_bit(at, bit, is_on), at, stopped)
  }
}

// The queues are the same, and so are all the processors but this one.
pub spec fn differ_only_at(design: Design, was: State, now: State, at: Size) -> Bool {
  was.fits(design)
    and now.fits(design)
    and at < design.processors.size
    and now.streams == was.streams
    and every other, unit in now.units { other == at or unit == was.units[other] }
}

// What a processor depends on is settled by the queues and its own bits.
pub proof fn depends_as_before(design: Design, was: State, now: State, at: Size) {
  require was.fits(design), now.fits(design), at < design.processors.size
  require now.streams == was.streams, now.units[at].bits == was.units[at].bits
  claim every instruction: Instruction {
    every who: Helper {
      depends_on(design, now, at, instruction, who) == depends_on(design, was, at, instruction, who)
    }
  }

  prove every need: Condition {
    now.view(design, at).holds(need) == was.view(design, at).holds(need)
  }
}

// A caller's bit holds nothing back for good, whichever way it's set.
pub proof fn callers_bit_changes_nothing(
  design: Design,
  was: State,
  at: Size,
  bit: Bit,
  is_on: Bool,
) {
  require was.fits(design), at < design.processors.size, design.processors[at].is_callers(bit)

  spec now = was.with_bit(at, bit, is_on)

  claim not would_wake(design, was, at, bit, is_on)
  claim every group: Set<Text> {
    is_stopped_group(design, now, group) == is_stopped_group(design, was, group)
  }

  prove every need: Condition {
    helper(design, now, at, need) == helper(design, was, at, need)
      and (helper(design, was, at, need) is :caller
        or now.view(design, at).holds(need) == was.view(design, at).holds(need))
  }

  prove every instruction: Instruction {
    every who: Helper {
      who is :caller
        or depends_on(design, now, at, instruction, who)
          == depends_on(design, was, at, instruction, who)
    }
  }

  prove every group: Set<Text> {
    is_all_held_by(design, now, at, group) == is_all_held_by(design, was, at, group)
  }

  prove every group: Set<Text> {
    is_stopped_group(design, now, group) == is_stopped_group(design, was, group)
  } by {
    // The same argument works in both directions.
    if is_stopped_group(design, was, group) { group_outlasts(design, was, now, at, group) }
    if is_stopped_group(design, now, group) { group_outlasts(design, now, was, at, group) }
  }
}

// A group outlasts a change to one processor, unless that's a member and is no longer held back.
pub proof fn group_outlasts(design: Design, was: State, now: State, at: Size, group: Set<Text>) {
  require differ_only_at(design, was, now, at), is_stopped_group(design, was, group)
  require if group.has(design.processors[at].name) { is_all_held_by(design, now, at, group) }
  claim is_stopped_group(design, now, group)

  prove every other, processor in design.processors {
    if group.has(processor.name) { is_all_held_by(design, now, other, group) }
  } by {
    if other != at { depends_as_before(design, was, now, other) }
  }
}

// This proves README.md's promise that no setting is refused needlessly, so nothing has to call it.
// `would_wake` only asks whether the processors that are stopped now would still hold this one
// back. If they wouldn't, then no other group would, so it really would no longer be stopped.
pub proof fn waking_unstops(
  design: Design,
  was: State,
  now: State,
  at: Size,
  stopped: Set<Text>,
  group: Set<Text>,
) {
  require differ_only_at(design, was, now, at), are_the_stopped(design, was, stopped)
  require stopped.has(design.processors[at].name), not is_all_held_by(design, now, at, stopped)
  require is_stopped_group(design, now, group)
  claim if stopped.union(group) returns _ { not group.has(design.processors[at].name) }

  // The two together were a stopped group before, and so this one has no new member.
  if stopped.union(group) returns both {
    unfold is_stopped_group(design, was, stopped)
    unfold is_stopped_group(design, now, group)
    prove every name: Text { both.has(name) == (stopped.has(name) or group.has(name)) }
    prove every other, processor in design.processors {
      if both.has(processor.name) { is_all_held_by(design, was, other, both) }
    } by {
      if other != at { depends_as_before(design, was, now, other) }
    }

    prove is_stopped_group(design, was, both)
    prove every name in group { stopped.has(name) }
  }
}

proof fn no_new_hope(
  design: Design,
  was: State,
  now: State,
  at: Size,
  before: [Hope],
  after: [Hope],
) {
  require differ_only_at(design, was, now, at)
  require are_hopes(before, design, was, at, design.processors[at].program)
  require are_hopes(after, design, now, at, design.processors[at].program)
  require every hope in after { before.has(hope) }
  claim every group: Set<Text> {
    if is_stopped_group(design, was, group) and group.has(design.processors[at].name) {
      is_all_held_by(design, now, at, group)
    }
  }
}

proof fn status_with_bit(design: Design, engine: Engine, at: Size, bit: Bit, is_on: Bool) {
  require identical(engine.design, design), at < design.processors.size
  claim at < engine.cores.size
  claim is_supposed(design, engine, at, engine.cores[at].status(), engine.state())
  claim is_supposed(
    design,
    engine,
    at,
    engine.cores[at].status().with_bit(bit, is_on),
    engine.state().with_bit(at, bit, is_on),
  )

  core_is_current(engine, at)
  status_agrees(engine.cores[at])
  unfold engine.state().view(design, at)
}
