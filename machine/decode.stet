// Turns an instruction into indexes and masks, so that firing it takes few branches.

import ./design { Wiring }
import ./instruction {
  Action, Bit, Input, Instruction, Operand, Operation, Output, Register, Tag, port_count,
  register_count,
}
import ./meaning { View }
import ./selector { Address }

// The registers, the inputs' first values and each instruction's two constants share one array, so
// an operand of any kind is just an index. A result that isn't stored goes to a slot nobody reads.
pub data File { slots: [Int; 256] = [0; 256] }

pub const first_head = register_count
const unread_slot = first_head + port_count
const first_constant = unread_slot + 1

pub type TagSource = fixed(Tag) | of_input(Input)

pub data Send { queue: Size, tag: TagSource }

pub data Decoded {
  opcode: Opcode,
  a: u8,
  b: u8,
  destination: u8 = unread_slot,

  removals: List<Size> = [],  // The positions of the queues that lose a sample.
  sends: List<Send> = [],
  closings: List<Size> = [],

  // These are masks of condition bits.
  written: u16 = 0,
  set: u16 = 0,
  tested: u16 = 0,
}

// Puts the instruction's constants in the file.
pub fn decode(
  instruction: Instruction,
  address: Address,
  wiring: Wiring,
  edit file: File,
) -> Decoded {
  proved require wiring.can_run(instruction) and wiring.has_no_repeats()
  claim result.removes(instruction.actions, wiring) and result.sends_as(instruction.actions, wiring)
  claim result.closes(instruction.actions, wiring)
  claim result.computes(instruction, address) and result.writes(instruction.actions)
  claim file.has_constants(instruction, address)
  claim every slot in 0..256 {
    if slot != constant_slot(address, 0) and slot != constant_slot(address, 1) {
      file.slots[slot] == (old file).slots[slot]
    }
  }

  [a, b] = instruction.compute.operands()
  var decoded = Decoded {
    opcode: opcode_of(instruction.compute),
    a: file.slot_of(a, u8(first_constant + 2 * address)),
    b: file.slot_of(b, u8(first_constant + 2 * address + 1)),
  }

  for at, action in instruction.actions {
    invariant decoded.computes(instruction, address) and decoded.writes(instruction.actions[..at])
    invariant decoded.removes(instruction.actions[..at], wiring)

    match action {
      :store(register) => decoded.destination = u8(register)
      :test(bit) => (decoded.tested, decoded.written) =
        (with_bit(decoded.tested, bit), with_bit(decoded.written, bit))
      :set(bit) => (decoded.set, decoded.written) =
        (with_bit(decoded.set, bit), with_bit(decoded.written, bit))
      :clear(bit) => decoded.written = with_bit(decoded.written, bit)
      :consume(input) | :discard(input) => decoded.removals.push(wiring.inputs[Int(input)])
      :send(output, tag) => decoded.add_send(wiring, output, :fixed(tag))
      :relay(input, output) => decoded.add_send(wiring, output, :of_input(input))
      :close(output) => decoded.closings.push(wiring.outputs[Int(output)])
    }
  }

  decoded
}

fn with_bit(mask: u16, bit: Bit) -> u16 {
  claim every b in 0..16 { has_bit(result, b) == (has_bit(mask, b) or b == bit) } by bits

  mask | (u16(1) << bit)
}

fn File.slot_of(edit self, operand: Operand, spare_slot: u8) -> u8 {
  match operand {
    :register(register) => u8(register)
    :head(input) => u8(first_head + Int(input))
    :constant(value) => {
      @slots[spare_slot] = value
      spare_slot
    }
  }
}

fn Decoded.add_send(edit self, wiring: Wiring, output: Output, tag: TagSource) {
  proved require Int(output) < wiring.outputs.size

  @sends.push(Send { queue: wiring.outputs[Int(output)], tag })
}

pub inline fn Decoded.next_bits(self, bits: u16, value: Int) -> u16 {
  claim every b in 0..16 {
    has_bit(result, b)
      == ((has_bit(bits, b) and not has_bit(@written, b))
        or has_bit(@set, b)
        or (has_bit(@tested, b) and value != 0))
  }

  (bits & ~@written) | @set | (@tested * u16(value != 0))
}

pub type Opcode =
  | add
  | subtract
  | multiply
  | min
  | max
  | bit_and
  | bit_or
  | bit_xor
  | shift_left
  | shift_right
  | equal
  | less
  | at_most

table opcode_of(operation: Operation) -> Opcode {
  :value(_)          => :add  // Its second operand is 0.
  :add(_, _)         => :add
  :subtract(_, _)    => :subtract
  :multiply(_, _)    => :multiply
  :min(_, _)         => :min
  :max(_, _)         => :max
  :bit_and(_, _)     => :bit_and
  :bit_or(_, _)      => :bit_or
  :bit_xor(_, _)     => :bit_xor
  :shift_left(_, _)  => :shift_left
  :shift_right(_, _) => :shift_right
  :equal(_, _)       => :equal
  :less(_, _)        => :less
  :at_most(_, _)     => :at_most
}

pub inline fn Opcode.apply(self, a: Int, b: Int) -> Int {
  proved require if self is :shift_left | :shift_right { 0 <= b < 64 }
  claim every view: View {
    every operation: Operation {
      [first, second] = operation.operands()
      if self == opcode_of(operation) and a == view.read(first) and b == view.read(second) {
        result == view.result_of(operation)
      }
    }
  }

  match self {
    :add => a +% b
    :subtract => a -% b
    :multiply => a *% b
    :min => min(a, b)
    :max => max(a, b)
    :bit_and => a & b
    :bit_or => a | b
    :bit_xor => a ^ b
    :shift_left => a <<% b
    :shift_right => a >> b
    :equal => Int(a == b)
    :less => Int(a < b)
    :at_most => Int(a <= b)
  }
}

spec fn constant_slot(address: Address, operand: Int) -> Int {
  first_constant + 2 * address + operand
}

spec fn slot_for(operand: Operand, spare_slot: Int) -> Int {
  match operand {
    :register(register) => register
    :head(input) => first_head + Int(input)
    :constant(_) => spare_slot
  }
}

pub spec fn File.has_constants(self, instruction: Instruction, address: Address) -> Bool {
  [a, b] = instruction.compute.operands()
  (if a is :constant(value) { @slots[constant_slot(address, 0)] == value })
    and (if b is :constant(value) { @slots[constant_slot(address, 1)] == value })
}

pub spec fn Decoded.computes(self, instruction: Instruction, address: Address) -> Bool {
  [a, b] = instruction.compute.operands()
  @opcode == opcode_of(instruction.compute)
    and @a == slot_for(a, constant_slot(address, 0))
    and @b == slot_for(b, constant_slot(address, 1))
}

// It changes the register and the bits that these actions do.
pub spec fn Decoded.writes(self, actions: [Action]) -> Bool {
  (@destination < register_count or @destination == unread_slot)
    and (every register: Register { (@destination == register) == actions.has(:store(register)) })
    and every bit: Bit {
      has_bit(@set, bit) == actions.has(:set(bit))
        and has_bit(@tested, bit) == actions.has(:test(bit))
        and has_bit(@written, bit)
          == (actions.has(:set(bit)) or actions.has(:test(bit)) or actions.has(:clear(bit)))
    }
}

// It lists the queue of each input that these actions remove from, once, and no other.
pub spec fn Decoded.removes(self, actions: [Action], wiring: Wiring) -> Bool {
  (every queue in @removals { wiring.inputs.has(queue) })
    and (every port, queue in wiring.inputs {
      @removals.has(queue) == actions.any(action => action.removes(port))
    })
    and every j in 0..@removals.size {
      every i in 0..j { @removals[i] != @removals[j] }
    }
}

// The same for the outputs that they send to, each with its tag.
pub spec fn Decoded.sends_as(self, actions: [Action], wiring: Wiring) -> Bool {
  (every send in @sends {
    any action in actions { send_of(action, wiring) == send }
  })
    and (every action in actions {
      if send_of(action, wiring) is some(send) { @sends.has(send) }
    })
    and every j in 0..@sends.size {
      every i in 0..j { @sends[i].queue != @sends[j].queue }
    }
}

// It lists the queue of each output that they close, and no other.
pub spec fn Decoded.closes(self, actions: [Action], wiring: Wiring) -> Bool {
  (every queue in @closings { wiring.outputs.has(queue) }) and every port, queue in wiring.outputs {
    @closings.has(queue) == actions.any(action => action.closes(port))
  }
}

pub spec fn send_of(action: Action, wiring: Wiring) -> Send? {
  match action {
    :send(output, tag) => Send { queue: try wiring.outputs.get(Int(output)), tag: :fixed(tag) }
    :relay(input, output) => Send {
      queue: try wiring.outputs.get(Int(output)),
      tag: :of_input(input),
    }
    else => none
  }
}
