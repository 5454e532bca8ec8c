// A second copy of the rules for a design, to compare the package with. They're written out from
// README.md and NOTES.md, with none of the package's functions.

import triggered { Action, Condition, DesignError, Flaw, Input, Instruction, Processor, Queue }
import ./model { demands, reads }

// Returns every error that would be true of the design. The package may give any one of them.
pub fn errors_in(processors: [Processor], queues: [Queue]) -> List<DesignError> {
  var errors = List<DesignError>()
  for queue in queues {
    name = name_of(queue)
    readers = processors.sum(it => it.inputs.count(other => other == name))
    writers = processors.sum(it => it.outputs.count(other => other == name))
    (wants_readers, wants_writers) = match queue {
      :source(_) => (1, 0)
      :link(_, _) => (1, 1)
      :sink(_) | :bounded_sink(_, _) => (0, 1)
    }

    if queues.count(it => name_of(it) == name) > 1 { errors.push(:duplicate_queue(name)) }
    if readers != wants_readers { errors.push(:wrong_readers(name, readers, wants_readers)) }
    if writers != wants_writers { errors.push(:wrong_writers(name, writers, wants_writers)) }
  }

  for processor in processors {
    Processor { name, inputs, outputs, program } = processor
    if processors.count(it => it.name == name) > 1 { errors.push(:duplicate_processor(name)) }
    if inputs.size > 4 or outputs.size > 4 { errors.push(:too_many_ports(name)) }
    if program.size > 64 { errors.push(:too_many_instructions(name)) }
    for queue in inputs + outputs {
      if not queues.any(it => name_of(it) == queue) { errors.push(:unknown_queue(name, queue)) }
    }

    for instruction in program {
      for flaw in flaws_in_actions(instruction) + flaws_in_demands(queues, processor, instruction) {
        errors.push(:bad_instruction(name, instruction.name, flaw))
      }
    }
  }

  errors
}

pub fn name_of(queue: Queue) -> Text {
  match queue {
    :source(name) | :sink(name) | :link(name, _) | :bounded_sink(name, _) => name
  }
}

fn flaws_in_actions(instruction: Instruction) -> List<Flaw> {
  actions = instruction.actions
  is_kept = actions.any(it => it is :store(_) | :test(_) | :send(_, _) | :relay(_, _))
  var flaws = List<Flaw>()
  for at, action in actions {
    for earlier in actions[..at] {
      if changed_by(earlier) == changed_by(action) { flaws.push(:clash(earlier, action)) }
    }

    if action is :consume(input) and not (is_kept and reads(instruction, input)) {
      flaws.push(:drops_sample(input))
    }
  }

  flaws
}

fn changed_by(action: Action) -> Text {
  match action {
    :store(_) => "a register"
    :test(bit) | :set(bit) | :clear(bit) => "bit {bit}"
    :consume(input) | :discard(input) => "{input}"
    :send(output, _) | :relay(_, output) => "{output}"
    :close(output) => "the end of {output}"
  }
}

fn flaws_in_demands(queues: [Queue], processor: Processor, instruction: Instruction) -> List<Flaw> {
  var flaws = flaws_at_own_links(queues, processor, instruction)
  for first in instruction.trigger {
    for second in demands(instruction) {
      if rules_out(first, second) {
        flaws.extend([:contradiction(first, second), :contradiction(second, first)])
      }
    }
  }

  for input in Input.all {
    excluded = Set.of(instruction.trigger.filter(it => it is :not_tag(i, _) and i == input))
    if excluded.size == 256 { flaws.push(:no_tag_left(input)) }
  }

  for demand in demands(instruction) {
    if demand is :sample(input) | :tag(input, _) | :not_tag(input, _) | :ended(input)
        and Int(input) >= processor.inputs.size {
      flaws.push(:unconnected_input(input))
    }

    :room(output, _) | :open(output) = demand else continue
    name = processor.outputs.get(Int(output)) else {
      flaws.push(:unconnected_output(output))
      continue
    }

    if demand is :room(_, slots)
        and queues.any(
          it => it is :link(n, size) | :bounded_sink(n, size) and n == name and size < slots
        ) {
      flaws.push(:queue_too_small(output, slots))
    }
  }

  flaws
}

// The pairs of demands that can't both hold of a queue which the processor both reads and writes.
pub fn flaws_at_own_links(
  queues: [Queue],
  processor: Processor,
  instruction: Instruction,
) -> List<Flaw> {
  var flaws = List<Flaw>()
  for room in demands(instruction) {
    :room(output, _) | :open(output) = room else continue
    name = processor.outputs.get(Int(output)) else continue
    is_too_small = room is :room(_, slots)
      and queues.any(
        it => it is :link(n, size) | :bounded_sink(n, size) and n == name and size < 1 + slots
      )

    for head in demands(instruction) {
      if head is :ended(input) and processor.inputs.get(Int(input)) == name {
        flaws.push(:contradiction(head, room))
      }

      if is_too_small
          and head is :sample(input) | :tag(input, _) | :not_tag(input, _)
          and processor.inputs.get(Int(input)) == name {
        flaws.push(:contradiction(head, room))
      }
    }
  }

  flaws
}

fn rules_out(first: Condition, second: Condition) -> Bool {
  match first {
    :on(bit) => second == :off(bit)
    :tag(input, tag) => second == :not_tag(input, tag)
      or (second is :tag(same, other) and same == input and other != tag)
    :ended(input) => second is :sample(same) | :tag(same, _) | :not_tag(same, _) and same == input
    else => false
  }
}
