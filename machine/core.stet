// One processor as it runs. It never looks at a queue, but is told when one of its own changes.

import ./decode { Decoded, File, TagSource, decode, first_head }
import ./design { Wiring }
import ./instruction {
  Bit, Condition, Instruction, Register, Sample, Tag, bit_count, port_count, register_count,
}
import ./meaning { Unit, View }
import ./selector { Address, Port, Selector, is_ready, max_instructions }
import ./status { FreeSlots, Status }

pub type Core {
  bits: u16 = 0,
  pub readonly firings: List<Int>,
  pub readonly code: List<Decoded>,
  file: File,
  selector: Selector,
  pub readonly program: ProofOnly<List<Instruction>>,
  pub readonly wiring: ProofOnly<Wiring>,
}
  claim are_routed(@program, @wiring, @code)
  claim @code.size == @program.size
    and @firings.size == @program.size
    and @selector.needs.size == @program.size
  claim is_decoded(@program, @code) and has_constants(@program, @file)
  claim are_needs(@program, @selector.needs)
  claim @selector.status().bits == @bits

pub fn Core.new(program: [Instruction], wiring: Wiring) -> Core {
  require program.size <= max_instructions
  proved require every instruction in program { wiring.can_run(instruction) }
  proved require wiring.has_no_repeats()
  claim result.is_new(program, wiring)

  var file = File {}, code = List<Decoded>()
  for address, instruction in program {
    invariant every register in 0..register_count { file.slots[register] == 0 }

    code.push(decode(instruction, address, wiring, edit file))
  }

  selector = Selector(program.map(instruction => instruction.needs()))
  Core {
    firings: List.filled(program.size, 0),
    code,
    file,
    selector,
    program: proof_only(program),
    wiring: proof_only(wiring),
  }
}

pub fn Core.status(self) -> Status { @selector.status() }

pub fn Core.registers(self) -> [Int] {
  claim result == @unit().registers

  @file.slots[..register_count]
}

pub fn Core.set_register(edit self, register: Register, value: Int) {
  claim @unit() == (old self).unit().with_register(register, value)
  claim every port in 0..port_count {
    @head(port) == (old self).head(port)
      and @has_ended(port) == (old self).has_ended(port)
      and @free(port) == (old self).free(port)
  }

  @file.slots[register] = value
}

pub fn Core.set_bit(edit self, bit: Bit, is_on: Bool) {
  claim @unit() == (old self).unit().with_bit(bit, is_on)
  claim every port in 0..port_count {
    @head(port) == (old self).head(port)
      and @has_ended(port) == (old self).has_ended(port)
      and @free(port) == (old self).free(port)
  }

  @bits = @status().with_bit(bit, is_on).bits
  @selector.see_bits(@bits)
}

pub inline fn Core.see_head(edit self, input: Port, head: Sample?, is_closed: Bool) {
  claim @unit() == (old self).unit()
  claim every port in 0..port_count {
    @head(port) == (if port == input { head } else { (old self).head(port) })
      and @has_ended(port)
        == (if port == input { is_closed and head is none } else { (old self).has_ended(port) })
      and @free(port) == (old self).free(port)
  }

  if head is some(sample) {
    @file.slots[first_head + input] = sample.value
    @selector.see_front(input, :sample(sample.tag))
  } else {
    @selector.see_front(input, if is_closed { :ended } else { :empty })
  }
}

pub inline fn Core.see_room(edit self, output: Port, free: FreeSlots?) {
  claim @unit() == (old self).unit()
  claim every port in 0..port_count {
    @free(port) == (if port == output { free } else { (old self).free(port) })
      and @head(port) == (old self).head(port)
      and @has_ended(port) == (old self).has_ended(port)
  }

  @selector.see_room(output, free)
}

pub inline fn Core.pick(self) -> Address? {
  claim result == @view().winner(@program)

  proof readiness_agrees(self)
  @selector.pick()
}

// Does all of an instruction except moving samples, and returns its result.
pub inline fn Core.execute(edit self, address: Address) -> Int {
  spec was = (old self).view()

  proved require address < @program.size and @view().can_read(@program[address].compute)
  claim result == was.result_of(@program[address].compute)

  claim @unit() == (old self).unit().after(@program[address], address, result)
  claim every port in 0..port_count {
    @head(port) == (old self).head(port)
      and @has_ended(port) == (old self).has_ended(port)
      and @free(port) == (old self).free(port)
  }

  decoded = @code[address]
  value = @compute(address)
  @firings[address] += 1
  @file.slots[decoded.destination] = value
  @bits = decoded.next_bits(@bits, value)
  @selector.see_bits(@bits)
  spec instruction = @program[address]
  spec next = was.unit.after(instruction, address, value)
  prove decoded.writes(instruction.actions)
  prove every bit: Bit { @unit().bits[bit] == next.bits[bit] }
  prove every register: Register { @unit().registers[register] == next.registers[register] }
  value
}

inline fn Core.compute(self, address: Address) -> Int {
  proved require address < @program.size and @view().can_read(@program[address].compute)
  claim result == @view().result_of(@program[address].compute)

  decoded = @code[address]
  (a, b) = (@file.slots[decoded.a], @file.slots[decoded.b])
  spec operation = @program[address].compute
  prove decoded.computes(@program[address], address)
    and @file.has_constants(@program[address], address)

  // The slots that were decoded hold the operands.
  prove a == @view().read(operation.operands()[0]) and b == @view().read(operation.operands()[1])
  decoded.opcode.apply(a, b)
}

pub inline fn Core.tag(self, source: TagSource) -> Tag {
  proved require if source is :of_input(input) { @head(Int(input)) is not none }
  claim match source {
    :fixed(tag) => result == tag
    :of_input(input) => @head(Int(input))?.tag == result
  }

  match source {
    :fixed(tag) => tag
    :of_input(input) => {
      :sample(tag) = @selector.front(Int(input)) else never
      tag
    }
  }
}

pub spec fn Core.unit(self) -> Unit {
  opaque

  Unit {
    bits: range_list(0, bit_count).map(bit => has_bit(@bits, bit)),
    registers: @file.slots[..register_count],
    firings: @firings,
  }
}

// What it was last told about its queues.
pub spec fn Core.head(self, input: Port) -> Sample? {
  opaque

  :sample(tag) = @selector.status().fronts[input] else return none
  Sample { value: @file.slots[first_head + input], tag }
}

pub spec fn Core.has_ended(self, input: Port) -> Bool {
  opaque

  @selector.status().fronts[input] is :ended
}

pub spec fn Core.free(self, output: Port) -> Int? {
  opaque

  @selector.status().free[output]
}

pub spec fn Core.view(self) -> View {
  View {
    unit: @unit(),
    heads: [@head(0), @head(1), @head(2), @head(3)],
    ended: [@has_ended(0), @has_ended(1), @has_ended(2), @has_ended(3)],
    free: [@free(0), @free(1), @free(2), @free(3)],
  }
}

// A status is a view's bits, first tags, ends and free slots.
pub spec fn shows(status: Status, view: View) -> Bool {
  view.unit.bits.size == bit_count
    and (every bit in 0..bit_count { has_bit(status.bits, bit) == view.unit.bits[bit] })
    and every port in 0..port_count {
      status.free[port] == view.free[port]
        and status.fronts[port]
          == if view.heads[port] is some(head) {
            :sample(head.tag)
          } else if view.ended[port] {
            :ended
          } else {
            :empty
          }
    }
}

pub spec fn Core.is_new(self, program: [Instruction], wiring: Wiring) -> Bool {
  @program == program
    and @wiring == wiring
    and @unit() == Unit.at_start(program)
    and every port in 0..port_count {
      @head(port) is none and not @has_ended(port) and @free(port) == 0
    }
}

spec fn is_decoded(program: [Instruction], code: [Decoded]) -> Bool {
  code.size == program.size
    and program.size <= max_instructions
    and every address, instruction in program {
      code[address].computes(instruction, address) and code[address].writes(instruction.actions)
    }
}

spec fn are_routed(program: [Instruction], wiring: Wiring, code: [Decoded]) -> Bool {
  code.size == program.size and every address, instruction in program {
    code[address].removes(instruction.actions, wiring)
      and code[address].sends_as(instruction.actions, wiring)
      and code[address].closes(instruction.actions, wiring)
  }
}

spec fn has_constants(program: [Instruction], file: File) -> Bool {
  program.size <= max_instructions
    and every address, instruction in program { file.has_constants(instruction, address) }
}

spec fn are_needs(program: [Instruction], needs: [List<Condition>]) -> Bool {
  needs.size == program.size and every address, instruction in program {
    every condition: Condition {
      needs[address].has(condition) == instruction.demands(condition)
    }
  }
}

pub proof fn status_agrees(core: Core) {
  claim shows(core.status(), core.view())
  claim every condition: Condition {
    core.status().meets(condition) == core.view().holds(condition)
  }
}

proof fn readiness_agrees(core: Core) {
  claim every address, instruction in core.program {
    is_ready(core.selector.needs[address], core.status()) == core.view().is_ready(instruction)
  }

  status_agrees(core)
}
