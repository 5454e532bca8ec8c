// What the search for causes has to be given.

part of causes

// The search for them started at the right processors, and was given the right dependencies.
pub spec fn are_causes(
  causes: Map<Text, Cause>,
  design: Design,
  state: State,
  stopped: Set<Text>,
) -> Bool {
  opaque

  any starts: Set<Text> {
    any dependencies: Set<(Text, Text)> {
      are_holders(starts, design, state, stopped)
        and are_dependencies(dependencies, design, state, stopped)
        and causes_of(starts, dependencies) returns _
        and identical(causes, causes_of(starts, dependencies))
    }
  }
}

pub spec fn is_read_by(design: Design, queue: Int, name: Text) -> Bool {
  reader_of(design.wiring, queue) is some(end) and design.processors[end.core].name == name
}

// They're just the readers of stranded samples.
pub spec fn are_holders(
  holders: Set<Text>,
  design: Design,
  state: State,
  stopped: Set<Text>,
) -> Bool {
  opaque

  state.fits(design) and every name: Text {
    holders.has(name) == any queue in 0..design.queues.size {
      stranded_in(design, state, stopped, queue) > 0 and is_read_by(design, queue, name)
    }
  }
}

// The processor of this name reads a clogged queue.
pub spec fn has_clog(design: Design, state: State, name: Text) -> Bool {
  opaque

  require state.fits(design)

  any queue in 0..design.queues.size {
    is_clogged(design, state, queue) and is_read_by(design, queue, name)
  }
}

// An instruction of the waiter's has no hopeless need, and depends on the other processor.
pub spec fn hopes_for(design: Design, state: State, waiter: Text, other: Text) -> Bool {
  require state.fits(design)

  any at, processor in design.processors {
    processor.name == waiter and any instruction in processor.program {
      not depends_on(design, state, at, instruction, :nobody)
        and depends_on(design, state, at, instruction, :processor(other))
    }
  }
}

pub spec fn are_dependencies(
  dependencies: Set<(Text, Text)>,
  design: Design,
  state: State,
  stopped: Set<Text>,
) -> Bool {
  state.fits(design) and every waiter: Text {
    every other: Text {
      dependencies.has((waiter, other))
        == (stopped.has(waiter)
          and stopped.has(other)
          and hopes_for(design, state, waiter, other)
          and not has_clog(design, state, waiter))
    }
  }
}

spec fn is_dependency(
  hopes: Map<Text, List<Hope>>,
  stopped: Set<Text>,
  clogged: Set<Text>,
  waiter: Text,
  other: Text,
) -> Bool {
  stopped.has(waiter)
    and not clogged.has(waiter)
    and stopped.has(other)
    and hopes.get(waiter) is some(own)
    and any hope in own { hope.has(other) }
}

proof fn dependencies_are_right(
  hopes: Map<Text, List<Hope>>,
  design: Design,
  state: State,
  stopped: Set<Text>,
  clogged: Set<Text>,
  dependencies: Set<(Text, Text)>,
) {
  require are_all_hopes(hopes, design, state)
  require every name: Text { clogged.has(name) == has_clog(design, state, name) }
  require every waiter: Text {
    every other: Text {
      dependencies.has((waiter, other)) == is_dependency(hopes, stopped, clogged, waiter, other)
    }
  }

  claim are_dependencies(dependencies, design, state, stopped)
}

pub proof fn order_is_ignored(
  starts: Set<Text>,
  dependencies: Set<(Text, Text)>,
  same_starts: Set<Text>,
  same_dependencies: Set<(Text, Text)>,
) {
  require starts == same_starts, dependencies == same_dependencies
  claim identical(causes_of(starts, dependencies), causes_of(same_starts, same_dependencies))

  same_members_sorted(starts.keys().sorted(), same_starts.keys().sorted(), (a, b) => a < b)
  same_members_sorted(
    dependencies.keys().sorted(),
    same_dependencies.keys().sorted(),
    (a, b) => a < b,
  )
}
