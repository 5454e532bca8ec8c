// One processor as it runs. It never looks at a queue, but is told when one of its own changes.

import ./decode { Decoded, File, TagSource, decode, first_head }
import ./design { Wiring }
import ./instruction { Instruction, Sample, Tag, register_count }
import ./selector { Address, Port, Reading, Selector, Status, max_instructions, no_sample }

pub type Core {
  bits: u16 = 0,
  pub readonly firings: List<Int>,
  pub readonly code: List<Decoded>,
  file: File,
  selector: Selector,
}

// The program must have no flaws, and use only the ports that are wired.
pub fn Core.new(program: [Instruction], wiring: Wiring) -> Core {
  require program.size <= max_instructions

  var file = File {}, code = List<Decoded>()
  for address, instruction in program { code.push(decode(instruction, address, wiring, edit file)) }
  selector = Selector(program.map(instruction => instruction.needs()))
  Core { firings: List.filled(program.size, 0), code, file, selector }
}

pub fn Core.status(self) -> Status { @selector.status() }

pub fn Core.registers(self) -> [Int] { @file.slots[..register_count] }

pub inline fn Core.see_head(edit self, input: Port, head: Sample?) {
  if head is some(sample) {
    @file.slots[first_head + input] = sample.value
    @selector.see_tag(input, sample.tag)
  } else {
    @selector.see_tag(input, no_sample)
  }
}

pub inline fn Core.see_room(edit self, output: Port, free: Reading) {
  @selector.see_room(output, free)
}

pub inline fn Core.pick(self) -> Address? { @selector.pick() }

// Does all of an instruction except moving samples, and returns its result.
pub inline fn Core.execute(edit self, address: Address) -> Int {
  decoded = @code[address]
  @firings[address] += 1
  value = decoded.opcode.apply(@file.slots[decoded.a], @file.slots[decoded.b])
  @file.slots[decoded.destination] = value
  @bits = decoded.next_bits(@bits, value)
  @selector.see_bits(@bits)
  value
}

pub inline fn Core.tag(self, source: TagSource) -> Tag {
  match source {
    :fixed(tag) => tag
    :of_input(input) => u8(@selector.tag(Int(input)))
  }
}
