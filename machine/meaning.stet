// What a processor does, in the plainest terms. Nothing here is built: it's what the claims compare
// the emulator with, so it mustn't call any of the emulator's code.

import ./instruction { Condition, Input, Instruction, Operand, Operation, Sample, port_count }

// All that belongs to one processor. The firings are counted for each instruction.
pub spec data Unit { bits: List<Bool>, registers: List<Int>, firings: List<Int> }

pub spec fn Unit.at_start(program: [Instruction]) -> Unit {
  Unit {
    bits: range_list(0, 16).map(_ => false),
    registers: range_list(0, 16).map(_ => 0),
    firings: program.map(_ => 0),
  }
}

// All that a processor can see: each input's first sample, and each output's free slots.
pub spec data View { unit: Unit, heads: [Sample?; port_count], free: [Int; port_count] }

pub spec fn View.holds(self, condition: Condition) -> Bool {
  match condition {
    :on(bit) => @unit.bits.get(bit) == true
    :off(bit) => @unit.bits.get(bit) == false
    :sample(input) => @heads[Int(input)] is not none
    :tag(input, tag) => @heads[Int(input)] is some(head) and head.tag == tag
    :not_tag(input, tag) => @heads[Int(input)] is some(head) and head.tag != tag
    :room(output, slots) => @free[Int(output)] >= slots
  }
}

pub spec fn View.is_ready(self, instruction: Instruction) -> Bool {
  every condition: Condition {
    if instruction.demands(condition) { @holds(condition) }
  }
}

// The position of the earliest instruction that's ready.
pub spec fn View.winner(self, program: [Instruction]) -> Int? {
  program.find_where(instruction => @is_ready(instruction))
}

pub spec fn View.can_read(self, operation: Operation) -> Bool {
  every input: Input {
    if operation.reads(input) { @heads[Int(input)] is not none }
  }
}

pub spec fn View.read(self, operand: Operand) -> Int {
  match operand {
    :head(input) => @heads[Int(input)]?.value else 0
    :register(register) => @unit.registers.get(register) else 0
    :constant(value) => value
  }
}

pub spec fn View.result_of(self, operation: Operation) -> Int {
  match operation {
    :value(a) => @read(a)
    :add(a, b) => Int.wrap(@read(a) + @read(b))
    :subtract(a, b) => Int.wrap(@read(a) - @read(b))
    :multiply(a, b) => Int.wrap(@read(a) * @read(b))
    :min(a, b) => min(@read(a), @read(b))
    :max(a, b) => max(@read(a), @read(b))
    :bit_and(a, b) => @read(a) & @read(b)
    :bit_or(a, b) => @read(a) | @read(b)
    :bit_xor(a, b) => @read(a) ^ @read(b)
    :shift_left(a, count) => Int.wrap(@read(a) << count)
    :shift_right(a, count) => @read(a) >> count
    :equal(a, b) => if @read(a) == @read(b) { 1 } else { 0 }
    :less(a, b) => if @read(a) < @read(b) { 1 } else { 0 }
    :at_most(a, b) => if @read(a) <= @read(b) { 1 } else { 0 }
  }
}

// The processor after the instruction at this position has fired, with this result.
pub spec fn Unit.after(self, instruction: Instruction, address: Int, value: Int) -> Unit {
  Unit {
    bits: range_list(0, @bits.size).map(bit => next_bit(instruction, bit, @bits[bit], value)),
    registers: range_list(0, @registers.size)
      .map(at => if instruction.stores(at) { value } else { @registers[at] }),
    firings: range_list(0, @firings.size)
      .map(at => @firings[at] + if at == address { 1 } else { 0 }),
  }
}

spec fn next_bit(instruction: Instruction, bit: Int, is_on: Bool, value: Int) -> Bool {
  if instruction.sets(bit) { return true }
  if instruction.tests(bit) { return value != 0 }
  is_on and not instruction.clears(bit)
}
