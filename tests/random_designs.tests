// Makes valid networks at random. Each uses only a few bits, tags and registers, so that its
// instructions often compete and affect each other, but those few can be any.

import random { Rng }
import triggered {
  Action, Bit, Capacity, Condition, Input, Instruction, Network, Operand, Operation, Output,
  Processor, Queue, Register, Sample, Tag,
}
import ./model { demands }
import ./rules_model { flaws_at_own_links }

const values: List<Int> = [0, 1, -1, 2, 5, -77, Int.min_value(), Int.max_value()]

// Half of the networks close nothing, and ask for no end.
pub data Palette { bits: List<Bit>, tags: List<Tag>, registers: List<Register>, has_ends: Bool }

pub data RandomDesign { palette: Palette, processors: List<Processor>, queues: List<Queue> = [] }

pub fn pick<T: Copy>(edit rng: Rng, items: [T]) -> T { items[rng.below(items.size)] }

// Slips are likeliest at the ends of a range or of a byte, so those come up more often.
fn random_palette(edit rng: Rng) -> Palette {
  has_ends = rng.chance(0.5)
  if rng.chance(0.3) {
    return Palette { bits: [0, 7, 8, 15], tags: [0, 1, 255], registers: [0, 15], has_ends }
  }

  Palette {
    bits: rng.sample(List<Bit>.filled_by(16, bit => bit), 4),
    tags: rng.sample(List<Tag>.filled_by(256, tag => u8(tag)), 3),
    registers: rng.sample(List<Register>.filled_by(16, register => register), 2),
    has_ends,
  }
}

fn random_value(edit rng: Rng) -> Int {
  if rng.chance(0.2) { Int.wrap(rng.next()) } else { pick(edit rng, values) }
}

pub fn random_samples(edit rng: Rng, palette: Palette, count: Size) -> List<Sample> {
  List.filled_by(count, _ => Sample {
    value: random_value(edit rng),
    tag: pick(edit rng, palette.tags),
  })
}

// Some samples for a source, and whether it's closed after them.
pub data Delivery { source: Text, samples: List<Sample>, is_last: Bool }

// Returns a delivery for each source, which is its last with this chance.
pub fn random_deliveries(
  edit rng: Rng,
  design: RandomDesign,
  fewest: Size,
  most: Size,
  close_chance: F64,
) -> List<Delivery> {
  var deliveries = List<Delivery>()
  for queue in design.queues {
    :source(source) = queue else continue
    count = if fewest == most { most } else { rng.between(fewest, most) }
    samples = random_samples(edit rng, design.palette, count)
    is_last = close_chance > 0.0 and rng.chance(close_chance)
    deliveries.push(Delivery { source, samples, is_last })
  }

  deliveries
}

pub fn deliver(edit network: Network, deliveries: [Delivery]) {
  for it in deliveries {
    network.supply(it.source, it.samples)
    if it.is_last { network.close(it.source) }
  }
}

pub type Setting = register(Text, Register, Int) | bit(Text, Bit, Bool)

pub fn random_setting(edit rng: Rng, design: RandomDesign) -> Setting {
  name = pick(edit rng, design.processors).name
  if rng.chance(0.3) {
    :register(name, pick(edit rng, design.palette.registers), random_value(edit rng))
  } else {
    :bit(name, pick(edit rng, design.palette.bits), rng.chance(0.5))
  }
}

// Returns false if it's refused because it would wake a stopped processor.
pub fn try_setting(edit network: Network, setting: Setting) -> Bool {
  match setting {
    :register(name, register, value) => network.set_register(name, register, value)
    :bit(name, bit, is_on) => network.set_bit(name, bit, is_on) catch :stopped_processor(given) {
      expect given == name
      return false
    }
  }

  true
}

pub fn random_design(edit rng: Rng) -> RandomDesign {
  count = 1 + rng.below(4)
  palette = random_palette(edit rng)
  var design = RandomDesign {
    palette,
    processors: List.filled_by(count, at => Processor { name: "p{at}", program: [] }),
  }

  var capacities = List.filled(count, List<Int>())
  for number in 0..(2 + rng.below(4)) * count {
    (name, from, to) = ("q{number}", rng.below(count), rng.below(count))
    capacity: Capacity = 1 + rng.below(3)
    queue = pick<Queue>(edit rng, [
      :source(name),
      :source(name),
      :link(name, capacity),
      :link(name, capacity),
      :sink(name),
      :bounded_sink(name, capacity),
    ])
    if design.processors[from].outputs.size == 4 or design.processors[to].inputs.size == 4 {
      continue
    }

    if queue is :source(_) | :link(_, _) { design.processors[to].inputs.push(name) }
    if queue is not :source(_) {
      design.processors[from].outputs.push(name)
      capacities[from].push(capacity)
    }

    design.queues.push(queue)
  }

  for at, edit processor in design.processors {
    inputs = Input.all[..processor.inputs.size]
    for address in 0..1 + rng.below(7) {
      loop {
        var instruction =
          random_instruction(edit rng, palette, "i{address}", inputs, capacities[at])
        if palette.has_ends {
          add_ends(edit rng, edit instruction, inputs, Output.all[..processor.outputs.size])
        }

        if not flaws_at_own_links(design.queues, processor, instruction).is_empty() { continue }
        processor.program.push(instruction)
        break
      }
    }
  }

  design
}

fn add_ends(edit rng: Rng, edit instruction: Instruction, inputs: [Input], outputs: [Output]) {
  for input in inputs {
    wants_sample =
      demands(instruction).any(it => it is :sample(i) | :tag(i, _) | :not_tag(i, _) and i == input)
    if not wants_sample and rng.chance(0.3) { instruction.trigger.push(:ended(input)) }
  }

  close_chance = if instruction.trigger.any(it => it is :ended(_)) { 0.5 } else { 0.1 }
  for output in outputs {
    if rng.chance(0.05) { instruction.trigger.push(:open(output)) }
    if rng.chance(close_chance) {
      instruction.actions.insert(rng.below(instruction.actions.size + 1), :close(output))
    }
  }
}

fn random_instruction(
  edit rng: Rng,
  palette: Palette,
  name: Str,
  inputs: [Input],
  capacities: [Int],
) -> Instruction {
  Palette { bits, tags, registers, .. } = palette
  var trigger = List<Condition>(), actions: List<Action> = [:store(pick(edit rng, registers))]
  for bit in bits {
    if rng.chance(0.2) {
      trigger.push(pick<Condition>(edit rng, [:on(bit), :off(bit)]))
    }

    if rng.chance(0.3) {
      actions.push(pick<Action>(edit rng, [:set(bit), :clear(bit), :test(bit)]))
    }
  }

  (a, b) =
    (random_operand(edit rng, registers, inputs), random_operand(edit rng, registers, inputs))
  for input in inputs {
    tag = pick(edit rng, tags)
    if rng.chance(0.3) {
      trigger.push(pick<Condition>(edit rng, [
        :sample(input),
        :tag(input, tag),
        :not_tag(input, tag),
      ]))
    }

    if a == :head(input) and rng.chance(0.8) {
      actions.push(:consume(input))
    } else if rng.chance(0.2) {
      actions.push(:discard(input))
    }
  }

  for port, capacity in capacities {
    output = Output.all[port]
    if rng.chance(0.2) { trigger.push(:room(output, 1 + rng.below(capacity))) }
    if rng.chance(0.3) {
      actions.push(:send(output, pick(edit rng, tags)))
    } else if rng.chance(0.3) and rng.choice(inputs) is some(input) {
      actions.push(:relay(input, output))
    }
  }

  if not actions.any(it => it is :consume(_)) and rng.chance(0.5) { _ = actions.remove(0) }
  rng.shuffle(edit actions)
  Instruction { name, trigger, compute: random_operation(edit rng, a, b), actions }
}

fn random_operand(edit rng: Rng, registers: [Register], inputs: [Input]) -> Operand {
  if rng.chance(0.6) and rng.choice(inputs) is some(input) { return :head(input) }
  if rng.chance(0.5) {
    :register(pick(edit rng, registers))
  } else {
    :constant(random_value(edit rng))
  }
}

fn random_operation(edit rng: Rng, a: Operand, b: Operand) -> Operation {
  count = if rng.chance(0.3) { pick(edit rng, [0, 1, 13, 63]) } else { rng.below(64) }
  pick<Operation>(edit rng, [
    :value(a),
    :add(a, b),
    :subtract(a, b),
    :multiply(a, b),
    :min(a, b),
    :max(a, b),
    :bit_and(a, b),
    :bit_or(a, b),
    :bit_xor(a, b),
    :shift_left(a, count),
    :shift_right(a, count),
    :equal(a, b),
    :less(a, b),
    :at_most(a, b),
  ])
}
