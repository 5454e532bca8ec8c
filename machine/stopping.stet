// Finds the processors that can never fire again, whatever the caller does.

part stopping_rules

import ./core { status_agrees }
import ./design { Design, End, Processor, reader_of, writer_of }
import ./engine { Engine, core_is_current }
import ./instruction { Bit, Condition, Instruction }
import ./meaning { State }
import ./status { Status }

// Who could meet a need that's unmet.
pub type Helper = nobody | caller | processor(Text)

// An instruction that has no hopeless need, as the other processors that it needs help from.
pub type Hope = List<Text>

// Returns each processor's hopes, by its name.
pub fn hopes_in(design: Design, engine: Engine) -> Map<Text, List<Hope>> {
  proved require identical(engine.design, design)
  claim are_all_hopes(result, design, engine.state())

  var hopes = Map<Text, List<Hope>>()
  for at, processor in design.processors {
    invariant every done, other in design.processors[..at] {
      hopes.get(other.name) is some(own)
        and are_hopes(own, design, engine.state(), done, other.program)
    }

    proof core_is_current(engine, at)
    proof status_agrees(engine.cores[at])
    status = engine.cores[at].status()
    hopes[processor.name] = hopes_of(design, engine, at, status, proof_only(engine.state()))
  }

  hopes
}

// Returns the hopes that a processor has, or would have, with this status.
pub fn hopes_of(
  design: Design,
  engine: Engine,
  at: Size,
  status: Status,
  state: ProofOnly<State>,
) -> List<Hope> {
  proved require is_supposed(design, engine, at, status, state)
  claim are_hopes(result, design, state, at, design.processors[at].program)

  program = design.processors[at].program
  written = design.processors[at].written_bits()
  var hopes = List<Hope>()
  for instruction in program {
    if hope_of(design, engine, at, written, instruction, status, state) is some(hope) {
      hopes.push(hope)
    }
  }

  hopes
}

// Returns none if the instruction has a hopeless need.
fn hope_of(
  design: Design,
  engine: Engine,
  at: Size,
  written: [Bit],
  instruction: Instruction,
  status: Status,
  state: ProofOnly<State>,
) -> Hope? {
  proved require is_supposed(design, engine, at, status, state)
  proved require are_written(written, design.processors[at])
  proved require design.processors[at].program.has(instruction)
  claim if result is some(hope) {
    is_hope(hope, design, state, at, instruction)
  } else {
    depends_on(design, state, at, instruction, :nobody)
  }

  needs = instruction.needs()
  var hope = Hope()
  for done, need in needs {
    invariant every name in hope { depends_on(design, state, at, instruction, :processor(name)) }

    invariant every earlier in needs[..done] {
      who = helper(design, state, at, earlier)
      status.meets(earlier) or who is :caller or (who is :processor(name) and hope.has(name))
    }

    if status.meets(need) { continue }
    match helper_of(design, engine, at, written, need) {
      :nobody => return none
      :caller => {}
      :processor(name) => hope.push(name)
    }
  }

  hope
}

fn helper_of(design: Design, engine: Engine, at: Size, written: [Bit], need: Condition) -> Helper {
  proved require identical(engine.design, design) and at < design.processors.size
  proved require are_written(written, design.processors[at])
  proved require design.processors[at].program.any(instruction => instruction.demands(need))
  claim result == helper(design, engine.state(), at, need)

  far_end = match need {
    :on(bit) | :off(bit) => return if written.has(bit) { :nobody } else { :caller }
    :open(_) => return :nobody
    :sample(input) | :tag(input, _) | :not_tag(input, _) | :ended(input) => {
      queue = design.wiring[at].inputs[Int(input)]
      if engine.is_closed(queue) or engine.waiting(queue) > 0 { return :nobody }
      engine.writer(queue)
    }
    :room(output, _) => {
      queue = design.wiring[at].outputs[Int(output)]
      if engine.is_closed(queue) { return :nobody }
      engine.reader(queue)
    }
  }

  end = far_end else return :caller
  if end.core == at { :nobody } else { :processor(design.processors[end.core].name) }
}

// Returns the largest group in which every hope of every member needs help from the group.
//
// It starts with all the processors, and takes out those that don't belong. One is only looked at
// again when a helper of its own has left, so a long chain takes linear time.
pub fn stopped_among(hopes: Map<Text, List<Hope>>) -> Set<Text> {
  claim holds_itself(hopes, result) and has_every_group(hopes, result)

  dependents = dependents_of(hopes)
  var group = Set.of(hopes.keys()), pending = hopes.keys()
  while pending.pop() is some(name) {
    invariant has_every_group(hopes, group)
    invariant every member in group {
      hopes.get(member) is some(own) and (pending.has(member) or all_need(own, group))
    }

    decreases (group.size, pending.size)

    spec before = group
    is_free = group.has(name) and not hopes[name].all(hope => hope.any(it => group.has(it)))
    if is_free and group.swap_remove(name) {
      if dependents.get(name) is some(names) { pending.extend(names) }
      prove every member, own in hopes {
        if all_need(own, before) and not pending.has(member) { all_need(own, group) }
      } by {
        prove every hope in own { not hope.has(name) }
      }
    }
  }

  // Removals have shuffled the group.
  stopped = Set.of(hopes.keys().filter(name => group.has(name)))
  prove every name: Text { stopped.has(name) == group.has(name) }
  stopped
}

// Returns, for each helper, the processors that hope for its help.
fn dependents_of(hopes: Map<Text, List<Hope>>) -> Map<Text, List<Text>> {
  claim every name, own in hopes {
    every hope in own {
      every other in hope { result.get(other) is some(names) and names.has(name) }
    }
  }

  var dependents = Map<Text, List<Text>>()
  for name, own_hopes in hopes {
    for hope in own_hopes {
      for other in hope { _ = dependents.get_or_insert(other, []).push_unique(name) }
    }
  }

  dependents
}
