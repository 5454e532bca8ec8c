// Finds the processors that can never fire again, whatever the caller does.

part stopping_rules

import ./design { Design, End, reader_of, writer_of }
import ./engine { Engine, core_is_current }
import ./core { status_agrees }
import ./instruction { Condition, Instruction }
import ./meaning { State }

// Who could meet a need that's unmet.
pub type Helper = nobody | caller | processor(Text)

// An instruction that has no hopeless need, as the other processors that it needs help from.
pub type Hope = List<Text>

// Returns each processor's hopes, by its name.
pub fn hopes_in(design: Design, engine: Engine) -> Map<Text, List<Hope>> {
  proved require identical(engine.design, design)

  var hopes = Map<Text, List<Hope>>()
  for at, processor in design.processors { hopes[processor.name] = hopes_of(design, engine, at) }

  hopes
}

fn hopes_of(design: Design, engine: Engine, at: Size) -> List<Hope> {
  proved require identical(engine.design, design) and at < design.processors.size

  var hopes = List<Hope>()
  for instruction in design.processors[at].program {
    if hope_of(design, engine, at, instruction) is some(hope) { hopes.push(hope) }
  }

  hopes
}

// Returns none if the instruction has a hopeless need.
fn hope_of(design: Design, engine: Engine, at: Size, instruction: Instruction) -> Hope? {
  proved require identical(engine.design, design) and at < design.processors.size
  proved require design.processors[at].program.has(instruction)

  status = engine.cores[at].status()
  var hope = Hope()
  for need in instruction.needs() {
    if status.meets(need) { continue }
    match helper_of(design, engine, at, need) {
      :nobody => return none
      :caller => {}
      :processor(name) => hope.push(name)
    }
  }

  hope
}

fn helper_of(design: Design, engine: Engine, at: Size, need: Condition) -> Helper {
  proved require identical(engine.design, design) and at < design.processors.size
  proved require design.processors[at].program.any(instruction => instruction.demands(need))
  claim result == helper(design, engine.state(), at, need)

  far_end = match need {
    :on(_) | :off(_) | :open(_) => return :nobody
    :sample(input) | :tag(input, _) | :not_tag(input, _) | :ended(input) => {
      queue = design.wiring[at].inputs[Int(input)]
      if engine.is_closed(queue) or engine.waiting(queue) > 0 { return :nobody }
      engine.writer(queue)
    }
    :room(output, _) => {
      queue = design.wiring[at].outputs[Int(output)]
      if engine.is_closed(queue) { return :nobody }
      engine.reader(queue)
    }
  }

  end = far_end else return :caller
  if end.core == at { :nobody } else { :processor(design.processors[end.core].name) }
}

// Returns the largest group in which every hope of every member needs help from the group.
//
// It starts with all the processors, and takes out those that don't belong. One is only looked at
// again when a helper of its own has left, so a long chain takes linear time.
pub fn stopped_among(hopes: Map<Text, List<Hope>>) -> Set<Text> {
  dependents = dependents_of(hopes)
  var group = Set.of(hopes.keys()), pending = hopes.keys()
  while pending.pop() is some(name) {
    decreases (group.size, pending.size)

    if group.has(name) and not hopes[name].all(hope => hope.any(it => group.has(it))) {
      _ = group.swap_remove(name)
      if dependents.get(name) is some(names) { pending.extend(names) }
    }
  }

  Set.of(hopes.keys().filter(name => group.has(name)))
}

// Returns, for each helper, the processors that hope for its help.
fn dependents_of(hopes: Map<Text, List<Hope>>) -> Map<Text, List<Text>> {
  var dependents = Map<Text, List<Text>>()
  for name, own_hopes in hopes {
    for hope in own_hopes {
      for other in hope { _ = dependents.get_or_insert(other, []).push_unique(name) }
    }
  }

  dependents
}

// Returns each pair of a stopped processor and a stopped one that it hopes for help from.
pub fn waits_among(hopes: Map<Text, List<Hope>>, stopped: Set<Text>) -> Set<(Text, Text)> {
  var waits = Set<(Text, Text)>()
  for name, own_hopes in hopes {
    for hope in own_hopes {
      for other in hope {
        if stopped.has(name) and stopped.has(other) { waits.add((name, other)) }
      }
    }
  }

  waits
}

// Returns the readers of stranded samples.
pub fn holders_among(design: Design, engine: Engine, stopped: Set<Text>) -> Set<Text> {
  proved require identical(engine.design, design)

  var holders = Set<Text>()
  for at, processor in design.processors {
    has_samples = design.wiring[at].inputs.any(queue => engine.waiting(queue) > 0)
    if has_samples and stopped.has(processor.name) { holders.add(processor.name) }
  }

  holders
}
