// A network as its caller describes it, and the checks that it has to pass before it runs.

part design_rules

import ./escapes { one_line }
import ./instruction { Bit, Condition, Flaw, Instruction, port_count }
import ./selector { Port, max_instructions }

pub data Processor {
  name: Text,
  inputs: List<Text> = [],     // The names of the queues at in0, in1 and so on.
  outputs: List<Text> = [],    // The same for out0, out1 and so on.
  program: List<Instruction>,  // An earlier instruction has priority over a later one.
}

// No instruction sets the bit, clears it or records a result in it, so only the caller changes it.
pub spec fn Processor.is_callers(self, bit: Int) -> Bool {
  every instruction in @program {
    not (instruction.sets(bit) or instruction.clears(bit) or instruction.tests(bit))
  }
}

pub fn Processor.written_bits(self) -> List<Bit> {
  claim every bit: Bit { result.has(bit) == not @is_callers(bit) }

  var bits = List<Bit>()
  for instruction in @program {
    for action in instruction.actions {
      if action is :set(bit) | :clear(bit) | :test(bit) { _ = bits.push_unique(bit) }
    }
  }

  bits
}

pub type Capacity = Int where it >= 1

pub type Queue =
  | source(Text)                  // The caller supplies it, and a processor reads it.
  | link(Text, Capacity)          // A processor writes it, and a processor reads it.
  | sink(Text)                    // A processor writes it, and the caller collects it.
  | bounded_sink(Text, Capacity)  // The same, but once it's full its writer waits for the caller.

pub fn Queue.name(self) -> Str {
  match self {
    :source(name) | :link(name, _) | :sink(name) | :bounded_sink(name, _) => name
  }
}

pub fn Queue.capacity(self) -> Capacity {
  // No queue could ever hold the largest Int, so that's as good as no limit.
  claim result == if self is :link(_, n) | :bounded_sink(_, n) { n } else { Int.max_value() }

  match self {
    :source(_) | :sink(_) => Int.max_value()
    :link(_, capacity) | :bounded_sink(_, capacity) => capacity
  }
}

pub fn Queue.is_source(self) -> Bool { self is :source(_) }
pub fn Queue.is_sink(self) -> Bool { self is :sink(_) | :bounded_sink(_, _) }

pub type DesignError =
  | duplicate_queue(name: Text)
  | duplicate_processor(name: Text)
  | unknown_queue(processor: Text, queue: Text)
  | too_many_ports(processor: Text)
  | too_many_instructions(processor: Text)
  | bad_instruction(processor: Text, instruction: Text, flaw: Flaw)
  // Two readers could consume the same sample, and two writers could fill the same slot.
  | wrong_readers(queue: Text, found: Int, expected: Int)
  | wrong_writers(queue: Text, found: Int, expected: Int)

DesignError is Shown {
  fn text(self) -> Text {
    one_line(match self {
      :duplicate_queue(name) => "two queues are named {name}"
      :duplicate_processor(name) => "two processors are named {name}"
      :unknown_queue(processor, queue) => "{processor} uses {queue}, which isn't a declared queue"
      :too_many_ports(processor) => "{processor} has more than {port_count} inputs or outputs"
      :too_many_instructions(processor) =>
        "{processor} has more than {max_instructions} instructions"
      :bad_instruction(processor, instruction, flaw) => "in {processor}, {instruction}: {flaw}"
      :wrong_readers(queue, found, expected) =>
        "{queue} is read by {found.with_noun("input", "inputs")}, and should be by {expected}"
      :wrong_writers(queue, found, expected) =>
        "{queue} is written by {found.with_noun("output", "outputs")}, and should be by {expected}"
    })
  }
}

// The position of the queue at each of a processor's inputs, or at each of its outputs.
pub type Ports = List<Size> where it.size <= port_count

pub data Wiring { inputs: Ports, outputs: Ports }

// One end of a queue: a processor's position, and one of its inputs or outputs.
pub data End { core: Size, port: Port }

// A design that has passed its checks. The wiring is in the same order as the processors.
pub type Design {
  pub readonly processors: List<Processor>,
  pub readonly queues: List<Queue>,
  pub readonly wiring: List<Wiring>,
  directory: Directory,
  positions: Map<Text, Size>,  // Finds a processor by its name.
}
  claim @directory.is_for(@queues)
  claim are_positions(@positions, @processors)
  claim has_unique_processors(@processors)
  claim @wiring.size == @processors.size
  claim every at, processor in @processors { @wiring[at].is_for(processor, @queues) }
  claim every at, processor in @processors {
    every instruction in processor.program { @wiring[at].can_run(instruction) }
  }
  claim has_right_ends(@wiring, @queues)
  claim has_single_ends(@wiring)

pub fn Design.new(processors: [Processor], queues: [Queue]) -> Design fails DesignError {
  claim succeeds == is_valid(processors, queues)
  claim if succeeds { result.processors == processors and result.queues == queues }

  directory = Directory(queues)
  var wiring = List<Wiring>(), positions = Map<Text, Size>()
  for at, processor in processors {
    invariant are_positions(positions, processors[..at])

    if positions.has(processor.name) { fail :duplicate_processor(processor.name) }
    positions[processor.name] = at
    wiring.push(wire(processor, queues, directory))
  }

  proof counts_agree(processors, wiring, queues)
  check_ends(wiring, queues)
  prove every at, processor in processors {
    every instruction in processor.program { wiring[at].can_run(instruction) }
  } by {
    sound_can_run(wiring[at], processor, queues)
  }

  proof ends_are_single(wiring, queues)
  Design { processors, queues, wiring, directory, positions }
}

pub fn Design.find_processor(self, name: Str) -> Size? {
  claim if result is some(at) { at < @processors.size and @processors[at].name == name }
  claim every at, processor in @processors {
    if processor.name == name { result == at }
  }

  @positions.get(name)
}

pub fn Design.find_queue(self, name: Str) -> Size? {
  claim if result is some(at) { at < @queues.size and @queues[at].name() == name }
  claim every at, queue in @queues {
    if queue.name() == name { result == at }
  }

  @directory.positions.get(name)
}

// Finds a queue by its name.
type Directory { positions: Map<Text, Size> }

fn Directory.new(queues: [Queue]) -> Directory fails DesignError {
  claim succeeds == has_unique_queues(queues)
  claim if succeeds { result.is_for(queues) }

  var positions = Map<Text, Size>()
  for position, queue in queues {
    if positions.has(queue.name()) { fail :duplicate_queue(queue.name()) }
    positions[queue.name()] = position
  }

  Directory { positions }
}

fn wire(processor: Processor, queues: [Queue], directory: Directory) -> Wiring fails DesignError {
  proved require directory.is_for(queues)
  claim succeeds == fits(processor, queues)
  claim if succeeds { result.is_for(processor, queues) }

  if processor.program.size > max_instructions { fail :too_many_instructions(processor.name) }
  inputs = directory.find_ports(processor.name, processor.inputs)
  outputs = directory.find_ports(processor.name, processor.outputs)

  capacities: List<Int> = outputs.map(queue => queues[queue].capacity())
  prove capacities == processor.outputs.map(name => capacity_of(name, queues))
  for instruction in processor.program {
    if instruction.flaw(inputs.size, capacities) is some(flaw) {
      fail :bad_instruction(processor.name, instruction.name, flaw)
    }

    if flaw_at_own_link(instruction, processor, capacities) is some(flaw) {
      fail :bad_instruction(processor.name, instruction.name, flaw)
    }
  }

  Wiring { inputs, outputs }
}

// A link from a processor to itself can't hold a sample while all of its slots are free, or be
// open once it has ended.
fn flaw_at_own_link(instruction: Instruction, processor: Processor, capacities: [Int]) -> Flaw? {
  claim (result is none) == fits_own_links(instruction, processor, capacities)

  needs = instruction.needs()
  for at, room in needs {
    invariant every earlier in needs[..at] {
      every head in needs { not are_at_odds(head, earlier, processor, capacities) }
    }

    :room(output, _) | :open(output) = room else continue
    needs_every_slot = room is :room(_, slots)
      and capacities.get(Int(output)) is some(capacity)
      and slots >= capacity
    for head in needs {
      if head is :sample(input) | :tag(input, _) | :not_tag(input, _) | :ended(input)
          and (needs_every_slot or head is :ended(_))
          and processor.inputs.get(Int(input)) is some(queue)
          and processor.outputs.get(Int(output)) == queue {
        return :contradiction(head, room)
      }
    }
  }

  none
}

fn Directory.find_ports(self, processor: Str, names: [Text]) -> Ports fails DesignError {
  claim succeeds == (names.size <= port_count and every name in names { @positions.has(name) })
  claim if succeeds {
    result.size == names.size and every port, name in names { @positions.get(name) == result[port] }
  }

  if names.size > port_count { fail :too_many_ports(processor) }
  names.map(name => @positions.get(name) else fail DesignError.unknown_queue(processor, name))
}

// Each end of a queue belongs to the caller, or else to exactly one port.
fn check_ends(wiring: [Wiring], queues: [Queue]) fails DesignError {
  proved require every ports in wiring {
    every queue in ports.inputs + ports.outputs { queue < queues.size }
  }

  claim succeeds == has_right_ends(wiring, queues)

  var readers = List.filled(queues.size, 0), writers = List.filled(queues.size, 0)
  for done, ports in wiring {
    invariant every at in 0..queues.size {
      readers[at] == reader_count(wiring[..done], at)
        and writers[at] == writer_count(wiring[..done], at)
    }

    for port, queue in ports.inputs {
      invariant every at in 0..queues.size {
        readers[at] == reader_count(wiring[..done], at) + ports.inputs[..port].count(it => it == at)
      }

      readers[queue] += 1
    }

    for port, queue in ports.outputs {
      invariant every at in 0..queues.size {
        writers[at]
          == writer_count(wiring[..done], at) + ports.outputs[..port].count(it => it == at)
      }

      writers[queue] += 1
    }
  }

  for at, queue in queues {
    (reads, writes) = (Int(not queue.is_sink()), Int(not queue.is_source()))
    if readers[at] != reads { fail :wrong_readers(queue.name(), readers[at], reads) }
    if writers[at] != writes { fail :wrong_writers(queue.name(), writers[at], writes) }
  }
}
