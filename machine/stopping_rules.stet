// What it means for a processor to be stopped.

part of stopping

pub spec fn helper(design: Design, state: State, at: Size, need: Condition) -> Helper {
  require state.fits(design), at < design.processors.size

  match need {
    :on(bit) | :off(bit) if design.processors[at].is_callers(bit) => :caller
    :sample(input) | :tag(input, _) | :not_tag(input, _) | :ended(input)
      if design.wiring[at].inputs.get(Int(input)) is some(queue)
        and not state.streams[queue].is_closed
        and state.streams[queue].waiting.size == 0 =>
          owner(design, at, writer_of(design.wiring, queue))
    :room(output, _)
      if design.wiring[at].outputs.get(Int(output)) is some(queue)
        and not state.streams[queue].is_closed => owner(design, at, reader_of(design.wiring, queue))
    else => :nobody
  }
}

// Whose end of a queue this is, to the processor at the other end. It can't help itself.
spec fn owner(design: Design, at: Size, end: End?) -> Helper {
  require if end is some(it) { it.core < design.processors.size }

  match end {
    none => :caller
    some(it) if it.core == at => :nobody
    some(it) => :processor(design.processors[it.core].name)
  }
}

pub spec fn is_unmet(
  design: Design,
  state: State,
  at: Size,
  instruction: Instruction,
  need: Condition,
) -> Bool {
  require state.fits(design), at < design.processors.size

  instruction.demands(need) and not state.view(design, at).holds(need)
}

// The instruction has an unmet need that only this helper could meet. If that's nobody, the need is
// hopeless.
pub spec fn depends_on(
  design: Design,
  state: State,
  at: Size,
  instruction: Instruction,
  who: Helper,
) -> Bool {
  opaque

  require state.fits(design), at < design.processors.size

  any need: Condition {
    is_unmet(design, state, at, instruction, need) and helper(design, state, at, need) == who
  }
}

pub spec fn is_held_by(
  design: Design,
  state: State,
  at: Size,
  instruction: Instruction,
  group: Set<Text>,
) -> Bool {
  require state.fits(design), at < design.processors.size

  depends_on(design, state, at, instruction, :nobody)
    or any name in group { depends_on(design, state, at, instruction, :processor(name)) }
}

// Each member's every instruction has an unmet need that's hopeless, or whose helper is a member.
pub spec fn is_stopped_group(design: Design, state: State, group: Set<Text>) -> Bool {
  opaque

  state.fits(design)
    and (every name in group {
      any processor in design.processors { processor.name == name }
    })
    and every at, processor in design.processors {
      if group.has(processor.name) {
        every instruction in processor.program { is_held_by(design, state, at, instruction, group) }
      }
    }
}

pub spec fn are_the_stopped(design: Design, state: State, stopped: Set<Text>) -> Bool {
  is_stopped_group(design, state, stopped) and every group: Set<Text> {
    if is_stopped_group(design, state, group) {
      every name in group { stopped.has(name) }
    }
  }
}

pub spec fn is_all_held_by(design: Design, state: State, at: Size, group: Set<Text>) -> Bool {
  require state.fits(design), at < design.processors.size

  every instruction in design.processors[at].program {
    is_held_by(design, state, at, instruction, group)
  }
}

// The rest tie the lists of hopes to those terms.

// The state has the engine's queues, and the status is what this processor sees in it.
pub spec fn is_supposed(
  design: Design,
  engine: Engine,
  at: Size,
  status: Status,
  state: State,
) -> Bool {
  identical(engine.design, design)
    and at < design.processors.size
    and state.fits(design)
    and state.streams == engine.state().streams
    and every need: Condition { status.meets(need) == state.view(design, at).holds(need) }
}

spec fn are_written(bits: [Bit], processor: Processor) -> Bool {
  every bit: Bit { bits.has(bit) == not processor.is_callers(bit) }
}

spec fn is_hope(
  hope: [Text],
  design: Design,
  state: State,
  at: Size,
  instruction: Instruction,
) -> Bool {
  require state.fits(design), at < design.processors.size

  not depends_on(design, state, at, instruction, :nobody) and every name: Text {
    hope.has(name) == depends_on(design, state, at, instruction, :processor(name))
  }
}

pub spec fn are_hopes(
  hopes: [Hope],
  design: Design,
  state: State,
  at: Size,
  program: [Instruction],
) -> Bool {
  require state.fits(design), at < design.processors.size

  (every hope in hopes {
    any instruction in program { is_hope(hope, design, state, at, instruction) }
  })
    and every instruction in program {
      depends_on(design, state, at, instruction, :nobody)
        or any hope in hopes { is_hope(hope, design, state, at, instruction) }
    }
}

pub spec fn are_all_hopes(hopes: Map<Text, List<Hope>>, design: Design, state: State) -> Bool {
  state.fits(design)
    and (every name, _ in hopes {
      any processor in design.processors { processor.name == name }
    })
    and every at, processor in design.processors {
      hopes.get(processor.name) is some(own)
        and are_hopes(own, design, state, at, processor.program)
    }
}

spec fn all_need(hopes: [Hope], group: Set<Text>) -> Bool {
  every hope in hopes {
    any name in hope { group.has(name) }
  }
}

spec fn holds_itself(hopes: Map<Text, List<Hope>>, group: Set<Text>) -> Bool {
  every name in group { hopes.get(name) is some(own) and all_need(own, group) }
}

// No group that holds itself has a member outside this one.
spec fn has_every_group(hopes: Map<Text, List<Hope>>, group: Set<Text>) -> Bool {
  every other: Set<Text> {
    if holds_itself(hopes, other) {
      every name in other { group.has(name) }
    }
  }
}

proof fn groups_agree(
  hopes: Map<Text, List<Hope>>,
  design: Design,
  state: State,
  group: Set<Text>,
) {
  require are_all_hopes(hopes, design, state)
  claim holds_itself(hopes, group) == is_stopped_group(design, state, group)

  prove every at, processor in design.processors {
    hopes.get(processor.name) is some(own)
      and all_need(own, group) == every instruction in processor.program {
        is_held_by(design, state, at, instruction, group)
      }
  }
}

pub proof fn stopped_are_right(
  hopes: Map<Text, List<Hope>>,
  design: Design,
  state: State,
  stopped: Set<Text>,
) {
  require are_all_hopes(hopes, design, state),
    holds_itself(hopes, stopped),
    has_every_group(hopes, stopped)
  claim are_the_stopped(design, state, stopped)

  prove every group: Set<Text> {
    holds_itself(hopes, group) == is_stopped_group(design, state, group)
  } by {
    groups_agree(hopes, design, state, group)
  }
}

pub proof fn hopes_agree(hopes: [Hope], design: Design, state: State, at: Size) {
  require state.fits(design), at < design.processors.size
  require are_hopes(hopes, design, state, at, design.processors[at].program)
  claim every group: Set<Text> {
    all_need(hopes, group) == is_all_held_by(design, state, at, group)
  }
}
