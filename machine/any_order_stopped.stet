// Proves that the order doesn't change what's stopped or stranded, the verdict or the causes.

part of any_order

proof fn helpers_alike(
  a: Design,
  x: State,
  b: Design,
  y: State,
  i: Size,
  j: Size,
  need: Condition,
) {
  require is_reordering(a, b), are_alike(a, x, b, y)
  require i < a.processors.size, j < b.processors.size, a.processors[i] == b.processors[j]
  claim helper(a, x, i, need) == helper(b, y, j, need)

  sees_alike(a, x, b, y, i, j)
  if need is :room(output, _) and a.wiring[i].outputs.get(Int(output)) is some(queue) {
    ends_alike(a, x, b, y, queue)
  }

  if need is :sample(input) | :tag(input, _) | :not_tag(input, _) | :ended(input)
      and a.wiring[i].inputs.get(Int(input)) is some(queue) {
    ends_alike(a, x, b, y, queue)
  }
}

spec fn name_at(design: Design, end: End?) -> Text? { design.processors.get((try end).core)?.name }

proof fn ends_alike(a: Design, x: State, b: Design, y: State, queue: Size) {
  require is_reordering(a, b), are_alike(a, x, b, y), queue < a.queues.size
  claim name_at(a, reader_of(a.wiring, queue)) == name_at(b, reader_of(b.wiring, queue))
  claim name_at(a, writer_of(a.wiring, queue)) == name_at(b, writer_of(b.wiring, queue))
  claim is_clogged(a, x, queue) == is_clogged(b, y, queue)

  ends_are_right(a, queue)
  ends_are_right(b, queue)
  if reader_of(a.wiring, queue) is some(end) {
    sees_alike(a, x, b, y, end.core, twin(a, b, end.core))
  }

  if writer_of(a.wiring, queue) is some(end) {
    sees_alike(a, x, b, y, end.core, twin(a, b, end.core))
  }
}

proof fn clogs_alike(a: Design, x: State, b: Design, y: State) {
  require is_reordering(a, b), are_alike(a, x, b, y)
  claim every name: Text { has_clog(a, x, name) == has_clog(b, y, name) }

  prove every queue in 0..a.queues.size {
    is_clogged(a, x, queue) == is_clogged(b, y, queue)
      and name_at(a, reader_of(a.wiring, queue)) == name_at(b, reader_of(b.wiring, queue))
  } by {
    ends_alike(a, x, b, y, queue)
  }
}

proof fn input_clogs_alike(a: Design, x: State, b: Design, y: State, i: Size, j: Size) {
  require is_reordering(a, b), are_alike(a, x, b, y)
  require i < a.processors.size, j < b.processors.size, a.processors[i] == b.processors[j]
  claim input_clogs(a, x, i) == input_clogs(b, y, j)

  sees_alike(a, x, b, y, i, j)
  prove every queue in 0..a.queues.size { clog_of(a, x, queue) == clog_of(b, y, queue) } by {
    ends_alike(a, x, b, y, queue)
  }
}

proof fn depends_alike(a: Design, x: State, b: Design, y: State, i: Size, j: Size) {
  require is_reordering(a, b), are_alike(a, x, b, y)
  require i < a.processors.size, j < b.processors.size, a.processors[i] == b.processors[j]
  claim every instruction: Instruction {
    every who: Helper {
      depends_on(a, x, i, instruction, who) == depends_on(b, y, j, instruction, who)
    }
  }

  sees_alike(a, x, b, y, i, j)
  prove every need: Condition { helper(a, x, i, need) == helper(b, y, j, need) } by {
    helpers_alike(a, x, b, y, i, j, need)
  }
}

proof fn group_carries_over(a: Design, x: State, b: Design, y: State, group: Set<Text>) {
  require is_reordering(a, b), are_alike(a, x, b, y), is_stopped_group(a, x, group)
  claim is_stopped_group(b, y, group)

  prove every j, processor in b.processors {
    if group.has(processor.name) {
      every instruction in processor.program { is_held_by(b, y, j, instruction, group) }
    }
  } by {
    depends_alike(a, x, b, y, twin(b, a, j), j)
  }
}

proof fn stops_alike(a: Design, x: State, b: Design, y: State, mine: Set<Text>, theirs: Set<Text>) {
  require is_reordering(a, b), are_alike(a, x, b, y)
  require are_the_stopped(a, x, mine), are_the_stopped(b, y, theirs)
  claim mine == theirs

  // Each is a stopped group of the other network too, where the other is the largest.
  group_carries_over(a, x, b, y, mine)
  group_carries_over(b, y, a, x, theirs)
}

proof fn waking_carries_over(
  a: Design,
  x: State,
  b: Design,
  y: State,
  i: Size,
  j: Size,
  bit: Bit,
  is_on: Bool,
) {
  require is_reordering(a, b), are_alike(a, x, b, y)
  require i < a.processors.size, j < b.processors.size, a.processors[i] == b.processors[j]
  claim are_alike(a, x.with_bit(i, bit, is_on), b, y.with_bit(j, bit, is_on))
  claim if would_wake(a, x, i, bit, is_on) { would_wake(b, y, j, bit, is_on) }

  (next_x, next_y) = (x.with_bit(i, bit, is_on), y.with_bit(j, bit, is_on))
  depends_alike(a, next_x, b, next_y, i, j)
  prove every group: Set<Text> {
    is_all_held_by(a, next_x, i, group) == is_all_held_by(b, next_y, j, group)
  }

  prove every group: Set<Text> {
    is_stopped_group(a, x, group) == is_stopped_group(b, y, group)
  } by {
    if is_stopped_group(b, y, group) { group_carries_over(b, y, a, x, group) }
  }
}

proof fn verdicts_alike(
  a: Design,
  x: State,
  b: Design,
  y: State,
  mine: Set<Text>,
  theirs: Set<Text>,
) {
  require is_reordering(a, b), are_alike(a, x, b, y), mine == theirs
  claim every queue in 0..a.queues.size {
    stranded_in(a, x, mine, queue) == stranded_in(b, y, theirs, queue)
  }

  claim verdict_for(a, x, mine) == verdict_for(b, y, theirs)

  stalls_alike(a, x, b, y)
  prove every queue in 0..a.queues.size {
    stranded_in(a, x, mine, queue) == stranded_in(b, y, theirs, queue)
  } by {
    ends_alike(a, x, b, y, queue)
  }

  prove every processor in b.processors { a.processors.has(processor) }
}

proof fn hopes_carry_over(a: Design, x: State, b: Design, y: State, waiter: Text, other: Text) {
  require is_reordering(a, b), are_alike(a, x, b, y)
  claim if hopes_for(a, x, waiter, other) { hopes_for(b, y, waiter, other) }

  if a.processors.find_where(it => it.name == waiter) is some(i) {
    depends_alike(a, x, b, y, i, twin(a, b, i))
  }
}

proof fn holders_carry_over(
  a: Design,
  x: State,
  b: Design,
  y: State,
  mine: Set<Text>,
  theirs: Set<Text>,
  starts: Set<Text>,
  their_starts: Set<Text>,
) {
  require is_reordering(a, b), are_alike(a, x, b, y), mine == theirs
  require are_holders(starts, a, x, mine), are_holders(their_starts, b, y, theirs)
  claim every name in starts { their_starts.has(name) }

  prove every queue in 0..a.queues.size {
    stranded_in(a, x, mine, queue) == stranded_in(b, y, theirs, queue)
      and name_at(a, reader_of(a.wiring, queue)) == name_at(b, reader_of(b.wiring, queue))
  } by {
    ends_alike(a, x, b, y, queue)
  }
}

proof fn causes_alike(
  a: Design,
  x: State,
  b: Design,
  y: State,
  mine: Set<Text>,
  theirs: Set<Text>,
  causes: Map<Text, Cause>,
  their_causes: Map<Text, Cause>,
) {
  require is_reordering(a, b), are_alike(a, x, b, y), mine == theirs
  require are_causes(causes, a, x, mine), are_causes(their_causes, b, y, theirs)
  claim identical(causes, their_causes)

  clogs_alike(a, x, b, y)
  prove every waiter: Text {
    every other: Text {
      hopes_for(a, x, waiter, other) == hopes_for(b, y, waiter, other)
    }
  } by {
    hopes_carry_over(a, x, b, y, waiter, other)
    hopes_carry_over(b, y, a, x, waiter, other)
  }

  prove every starts: Set<Text> {
    every dependencies: Set<(Text, Text)> {
      every their_starts: Set<Text> {
        every their_dependencies: Set<(Text, Text)> {
          if are_holders(starts, a, x, mine)
              and are_dependencies(dependencies, a, x, mine)
              and are_holders(their_starts, b, y, theirs)
              and are_dependencies(their_dependencies, b, y, theirs)
              and causes_of(starts, dependencies) returns _
              and causes_of(their_starts, their_dependencies) returns _ {
            identical(causes_of(starts, dependencies), causes_of(their_starts, their_dependencies))
          }
        }
      }
    }
  } by {
    holders_carry_over(a, x, b, y, mine, theirs, starts, their_starts)
    holders_carry_over(b, y, a, x, theirs, mine, their_starts, starts)
    prove starts == their_starts
    prove every (waiter, other) in dependencies { their_dependencies.has((waiter, other)) }
    prove every (waiter, other) in their_dependencies { dependencies.has((waiter, other)) }
    order_is_ignored(starts, dependencies, their_starts, their_dependencies)
  }
}
