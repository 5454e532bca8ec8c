// Damages valid networks at random, and checks that `Network` refuses just those that break a rule.

import random { Rng }
import triggered {
  Action, Condition, DesignError, Input, Instruction, Network, Output, Processor, Queue, Tag,
}
import ./helpers { all_tags_but }
import ./random_designs { RandomDesign, pick, random_design }
import ./rules_model { errors_in, name_of }

// Makes one change to any instruction of any processor. It may well leave the design valid.
fn damage_instruction(edit rng: Rng, edit design: RandomDesign) {
  (bit, tag) = (pick(edit rng, design.palette.bits), pick(edit rng, design.palette.tags))
  (input, output) = (pick(edit rng, Input.all), pick(edit rng, Output.all))
  edit processor = design.processors[rng.below(design.processors.size)]
  edit instruction = processor.program[rng.below(processor.program.size)]
  match rng.below(8) {
    0 | 1 | 2 => instruction.trigger.push(pick<Condition>(edit rng, [
      :on(bit),
      :off(bit),
      :sample(input),
      :tag(input, tag),
      :not_tag(input, tag),
      :ended(input),
      :open(output),
      :room(output, 1 + rng.below(4)),
    ]))
    3 | 4 => instruction.actions.push(pick<Action>(edit rng, [
      :store(bit),
      :test(bit),
      :set(bit),
      :clear(bit),
      :send(output, tag),
      :relay(input, output),
      :close(output),
      :consume(input),
      :discard(input),
    ]))
    5 => instruction.compute = :add(:constant(1), :head(input))
    6 => instruction.trigger.extend(all_tags_but(input, pick<List<Tag>>(edit rng, [[tag], []])))
    else => instruction.actions.retain(it => it is :set(_) | :clear(_) | :consume(_) | :discard(_))
  }
}

fn damage_wiring(edit rng: Rng, edit design: RandomDesign) {
  name = if rng.chance(0.8) { name_of(pick(edit rng, design.queues)) } else { "new" }
  edit processor = design.processors[rng.below(design.processors.size)]
  match rng.below(8) {
    0 => processor.inputs.push(name)
    1 => processor.outputs.push(name)
    2 => _ = processor.inputs.pop()
    3 => _ = processor.outputs.pop()
    4 => processor.name = "p0"
    5 => processor.program.grow_to(64 + rng.below(2), Instruction { name: "filler" })
    6 => design.queues.push(:source(name))
    else => design.queues[rng.below(design.queues.size)] =
      pick<Queue>(edit rng, [:source(name), :link(name, 1), :sink(name), :bounded_sink(name, 1)])
  }
}

fn refusal_of(processors: [Processor], queues: [Queue]) -> DesignError? {
  _ = Network(processors, queues) catch e { return e }
  none
}

// Returns the kind of error that the damaged design was refused with.
fn check_damaged(seed: Int) -> Text {
  var rng = random.new(seed)
  var design = random_design(edit rng)
  if rng.chance(0.6) {
    damage_instruction(edit rng, edit design)
  } else {
    damage_wiring(edit rng, edit design)
  }

  error = refusal_of(design.processors, design.queues) else {
    expect errors_in(design.processors, design.queues) == []
    return "accepted"
  }

  expect errors_in(design.processors, design.queues).has(error)
  kind_of(error)
}

table kind_of(error: DesignError) -> Str {
  :duplicate_queue(_)                            => "duplicate_queue"
  :duplicate_processor(_)                        => "duplicate_processor"
  :unknown_queue(_, _)                           => "unknown_queue"
  :too_many_ports(_)                             => "too_many_ports"
  :too_many_instructions(_)                      => "too_many_instructions"
  :wrong_readers(_, _, _)                        => "wrong_readers"
  :wrong_writers(_, _, _)                        => "wrong_writers"
  :bad_instruction(_, _, :clash(_, _))           => "clash"
  :bad_instruction(_, _, :drops_sample(_))       => "drops_sample"
  :bad_instruction(_, _, :contradiction(_, :room(_, _) | :open(_))) => "own_link"
  :bad_instruction(_, _, :contradiction(_, _))   => "contradiction"
  :bad_instruction(_, _, :no_tag_left(_))        => "no_tag_left"
  :bad_instruction(_, _, :unconnected_input(_))  => "unconnected_input"
  :bad_instruction(_, _, :unconnected_output(_)) => "unconnected_output"
  :bad_instruction(_, _, :queue_too_small(_, _)) => "queue_too_small"
}

test "a damaged network is refused just if it breaks a rule, and for a true reason" (seed: Int) {
  _ = check_damaged(seed)
}

test "the damaged networks reach all 15 kinds of error, and some are accepted" {
  set_time_limit(120s)
  var counts = Map<Text, Int>()
  for seed in 0..600 { counts.increment(check_damaged(seed)) }
  expect counts.size == 16 and counts["accepted"] > 100
}

test "no action that ignores the result lets a sample be consumed, even in the last instruction" {
  other: Action = each(:set(3), :clear(3), :discard(:in1), :close(:out0))
  drop = Instruction {
    name: "drop",
    compute: :value(:head(:in0)),
    actions: [:consume(:in0), other],
  }

  program = List.filled(63, Instruction { name: "filler" }) + [drop]
  expect refusal_of(
    [Processor { name: "p", inputs: ["a", "b"], outputs: ["c"], program }],
    [:source("a"), :source("b"), :sink("c")],
  ) == :bad_instruction("p", "drop", :drops_sample(:in0))
}
