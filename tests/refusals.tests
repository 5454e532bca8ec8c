// Damages valid networks at random, and checks that `Network` refuses just those that break a rule.
// The rules are written out here from README.md and NOTES.md, with none of the package's functions.

import random { Rng }
import triggered {
  Action, Condition, DesignError, Flaw, Input, Instruction, Network, Output, Processor, Queue, Tag,
}
import ./helpers { all_tags_but }
import ./model { demands, reads }
import ./random_designs { Plan, flaws_at_own_links, pick, random_plan }

fn name_of(queue: Queue) -> Text {
  match queue {
    :source(name) | :sink(name) | :link(name, _) | :bounded_sink(name, _) => name
  }
}

// Returns every error that would be true of the plan. The package may give any one of them.
fn errors_in(plan: Plan) -> List<DesignError> {
  var errors = List<DesignError>()
  for queue in plan.queues {
    name = name_of(queue)
    readers = plan.processors.sum(it => it.inputs.count(other => other == name))
    writers = plan.processors.sum(it => it.outputs.count(other => other == name))
    (wants_readers, wants_writers) = match queue {
      :source(_) => (1, 0)
      :link(_, _) => (1, 1)
      :sink(_) | :bounded_sink(_, _) => (0, 1)
    }

    if plan.queues.count(it => name_of(it) == name) > 1 { errors.push(:duplicate_queue(name)) }
    if readers != wants_readers { errors.push(:wrong_readers(name, readers, wants_readers)) }
    if writers != wants_writers { errors.push(:wrong_writers(name, writers, wants_writers)) }
  }

  for processor in plan.processors {
    Processor { name, inputs, outputs, program } = processor
    if plan.processors.count(it => it.name == name) > 1 { errors.push(:duplicate_processor(name)) }
    if inputs.size > 4 or outputs.size > 4 { errors.push(:too_many_ports(name)) }
    if program.size > 64 { errors.push(:too_many_instructions(name)) }
    for queue in inputs + outputs {
      if not plan.queues.any(it => name_of(it) == queue) {
        errors.push(:unknown_queue(name, queue))
      }
    }

    for instruction in program {
      for flaw in flaws_in_actions(instruction) + flaws_in_demands(plan, processor, instruction) {
        errors.push(:bad_instruction(name, instruction.name, flaw))
      }
    }
  }

  errors
}

fn flaws_in_actions(instruction: Instruction) -> List<Flaw> {
  actions = instruction.actions
  is_kept = actions.any(it => it is :store(_) | :test(_) | :send(_, _) | :relay(_, _))
  var flaws = List<Flaw>()
  for at, action in actions {
    for earlier in actions[..at] {
      if changed_by(earlier) == changed_by(action) { flaws.push(:clash(earlier, action)) }
    }

    if action is :consume(input) and not (is_kept and reads(instruction, input)) {
      flaws.push(:drops_sample(input))
    }
  }

  flaws
}

fn changed_by(action: Action) -> Text {
  match action {
    :store(_) => "a register"
    :test(bit) | :set(bit) | :clear(bit) => "bit {bit}"
    :consume(input) | :discard(input) => "{input}"
    :send(output, _) | :relay(_, output) => "{output}"
    :close(output) => "the end of {output}"
  }
}

fn flaws_in_demands(plan: Plan, processor: Processor, instruction: Instruction) -> List<Flaw> {
  var flaws = flaws_at_own_links(plan.queues, processor, instruction)
  for first in instruction.trigger {
    for second in demands(instruction) {
      if rules_out(first, second) {
        flaws.extend([:contradiction(first, second), :contradiction(second, first)])
      }
    }
  }

  for input in Input.all {
    excluded = Set.of(instruction.trigger.filter(it => it is :not_tag(i, _) and i == input))
    if excluded.size == 256 { flaws.push(:no_tag_left(input)) }
  }

  for demand in demands(instruction) {
    if demand is :sample(input) | :tag(input, _) | :not_tag(input, _) | :ended(input)
        and Int(input) >= processor.inputs.size {
      flaws.push(:unconnected_input(input))
    }

    :room(output, _) | :open(output) = demand else continue
    name = processor.outputs.get(Int(output)) else {
      flaws.push(:unconnected_output(output))
      continue
    }

    if demand is :room(_, slots)
        and plan.queues.any(
          it => it is :link(n, size) | :bounded_sink(n, size) and n == name and size < slots
        ) {
      flaws.push(:queue_too_small(output, slots))
    }
  }

  flaws
}

fn rules_out(first: Condition, second: Condition) -> Bool {
  match first {
    :on(bit) => second == :off(bit)
    :tag(input, tag) => second == :not_tag(input, tag)
      or (second is :tag(same, other) and same == input and other != tag)
    :ended(input) => second is :sample(same) | :tag(same, _) | :not_tag(same, _) and same == input
    else => false
  }
}

// Makes one change to any instruction of any processor. It may well leave the plan valid.
fn damage_instruction(edit rng: Rng, edit plan: Plan) {
  (bit, tag) = (pick(edit rng, plan.palette.bits), pick(edit rng, plan.palette.tags))
  (input, output) = (pick(edit rng, Input.all), pick(edit rng, Output.all))
  edit processor = plan.processors[rng.below(plan.processors.size)]
  edit instruction = processor.program[rng.below(processor.program.size)]
  match rng.below(8) {
    0 | 1 | 2 => instruction.trigger.push(pick<Condition>(edit rng, [
      :on(bit),
      :off(bit),
      :sample(input),
      :tag(input, tag),
      :not_tag(input, tag),
      :ended(input),
      :open(output),
      :room(output, 1 + rng.below(4)),
    ]))
    3 | 4 => instruction.actions.push(pick<Action>(edit rng, [
      :store(bit),
      :test(bit),
      :set(bit),
      :clear(bit),
      :send(output, tag),
      :relay(input, output),
      :close(output),
      :consume(input),
      :discard(input),
    ]))
    5 => instruction.compute = :add(:constant(1), :head(input))
    6 => instruction.trigger.extend(all_tags_but(input, pick<List<Tag>>(edit rng, [[tag], []])))
    else => instruction.actions.retain(it => it is :set(_) | :clear(_) | :consume(_) | :discard(_))
  }
}

fn damage_wiring(edit rng: Rng, edit plan: Plan) {
  name = if rng.chance(0.8) { name_of(pick(edit rng, plan.queues)) } else { "new" }
  edit processor = plan.processors[rng.below(plan.processors.size)]
  match rng.below(8) {
    0 => processor.inputs.push(name)
    1 => processor.outputs.push(name)
    2 => _ = processor.inputs.pop()
    3 => _ = processor.outputs.pop()
    4 => processor.name = "p0"
    5 => processor.program.grow_to(64 + rng.below(2), Instruction { name: "filler" })
    6 => plan.queues.push(:source(name))
    else => plan.queues[rng.below(plan.queues.size)] =
      pick<Queue>(edit rng, [:source(name), :link(name, 1), :sink(name), :bounded_sink(name, 1)])
  }
}

fn refusal_of(processors: [Processor], queues: [Queue]) -> DesignError? {
  _ = Network(processors, queues) catch e { return e }
  none
}

// Returns the kind of error that the damaged plan was refused with.
fn check_damaged(seed: Int) -> Text {
  var rng = random.new(seed)
  var plan = random_plan(edit rng)
  if rng.chance(0.6) {
    damage_instruction(edit rng, edit plan)
  } else {
    damage_wiring(edit rng, edit plan)
  }

  error = refusal_of(plan.processors, plan.queues) else {
    expect errors_in(plan) == []
    return "accepted"
  }

  expect errors_in(plan).has(error)
  kind_of(error)
}

table kind_of(error: DesignError) -> Str {
  :duplicate_queue(_)                            => "duplicate_queue"
  :duplicate_processor(_)                        => "duplicate_processor"
  :unknown_queue(_, _)                           => "unknown_queue"
  :too_many_ports(_)                             => "too_many_ports"
  :too_many_instructions(_)                      => "too_many_instructions"
  :wrong_readers(_, _, _)                        => "wrong_readers"
  :wrong_writers(_, _, _)                        => "wrong_writers"
  :bad_instruction(_, _, :clash(_, _))           => "clash"
  :bad_instruction(_, _, :drops_sample(_))       => "drops_sample"
  :bad_instruction(_, _, :contradiction(_, :room(_, _) | :open(_))) => "own_link"
  :bad_instruction(_, _, :contradiction(_, _))   => "contradiction"
  :bad_instruction(_, _, :no_tag_left(_))        => "no_tag_left"
  :bad_instruction(_, _, :unconnected_input(_))  => "unconnected_input"
  :bad_instruction(_, _, :unconnected_output(_)) => "unconnected_output"
  :bad_instruction(_, _, :queue_too_small(_, _)) => "queue_too_small"
}

test "a damaged network is refused just if it breaks a rule, and for a true reason" (seed: Int) {
  _ = check_damaged(seed)
}

test "the damaged networks reach all 15 kinds of error, and some are accepted" {
  set_time_limit(120s)
  var counts = Map<Text, Int>()
  for seed in 0..600 { counts.increment(check_damaged(seed)) }
  expect counts.size == 16 and counts["accepted"] > 100
}

test "no action that ignores the result lets a sample be consumed, even in the last instruction" {
  other: Action = each(:set(3), :clear(3), :discard(:in1), :close(:out0))
  drop = Instruction {
    name: "drop",
    compute: :value(:head(:in0)),
    actions: [:consume(:in0), other],
  }

  program = List.filled(63, Instruction { name: "filler" }) + [drop]
  expect refusal_of(
    [Processor { name: "p", inputs: ["a", "b"], outputs: ["c"], program }],
    [:source("a"), :source("b"), :sink("c")],
  ) == :bad_instruction("p", "drop", :drops_sample(:in0))
}
