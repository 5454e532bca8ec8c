// One processor as it runs. A cycle has two phases: every core chooses, and then every core fires.
//
// `choose` only reads the queues, and latches all that the instruction will use. `fire` decides
// nothing, and only removes samples that were there and fills slots that were free when it chose.
// Since a queue has one reader and one writer, the order of the cores can't matter in either phase.

import masks
import ./decode { Decoded, File, decode, first_head }
import ./instruction { Instruction, Sample, max_slots, port_count, register_count }
import ./selector { Address, Reading, Selector, Status, max_instructions, no_sample }

pub data Fifo { samples: Deque<Sample> = Deque(), capacity: Int }

inline fn Fifo.tag_reading(self) -> Reading {
  if @samples.first() is some(head) { head.tag } else { no_sample }
}

// No trigger can ask for more than max_slots, so any more room looks the same to it.
inline fn Fifo.room_reading(self) -> Reading { u16(min(@capacity - @samples.size, max_slots)) }

// The position of the queue at each of a processor's inputs, or at each of its outputs.
pub type Ports = List<Size> where it.size <= port_count

pub type Core {
  pub readonly inputs: Ports,
  pub readonly outputs: Ports,
  status: Status = Status {},
  pub readonly firings: List<Int>,
  chosen: Address? = none,
  code: List<Decoded>,
  file: File,
  selector: Selector,
}

// The program must have no flaws, and use only the ports that are given.
pub fn Core.new(program: [Instruction], take inputs: Ports, take outputs: Ports) -> Core {
  require program.size <= max_instructions

  var file = File {}, code = List<Decoded>()
  for address, instruction in program { code.push(decode(instruction, address, edit file)) }
  firings = List.filled(program.size, 0)
  Core { inputs, outputs, firings, code, file, selector: Selector(program) }
}

pub fn Core.registers(self) -> [Int] { @file.slots[..register_count] }

// What the triggers would see if a cycle began now.
pub fn Core.current_status(self, queues: [Fifo]) -> Status {
  var status = @status
  for port, queue in @inputs { status.tags[port] = queues[queue].tag_reading() }
  for port, queue in @outputs { status.free[port] = queues[queue].room_reading() }
  status
}

// Returns whether an instruction is ready.
pub inline fn Core.choose(edit self, queues: [Fifo]) -> Bool {
  for port, queue in @inputs {
    if queues[queue].samples.first() is some(head) {
      @status.tags[port] = head.tag
      @file.slots[first_head + port] = head.value
    } else {
      @status.tags[port] = no_sample
    }
  }

  for port, queue in @outputs { @status.free[port] = queues[queue].room_reading() }

  @chosen = @selector.pick(@status)
  @chosen is not none
}

// Carries out the instruction that was chosen, if there is one.
pub inline fn Core.fire(edit self, edit queues: [Fifo]) {
  address = @chosen.take() else return
  decoded = @code[address]
  @firings[address] += 1

  value = decoded.opcode.apply(@file.slots[decoded.a], @file.slots[decoded.b])
  @file.slots[decoded.destination] = value
  @status.bits = decoded.next_bits(@status.bits, value)

  each_port(decoded.removes, port => {
    _ = queues[@inputs[port]].samples.pop_front() else panic("a removal needs a sample")
  })

  each_port(decoded.sends, port => {
    tag = match decoded.tags[port] {
      :fixed(fixed) => fixed
      :of_input(input) => u8(@status.tags[Int(input)])
    }

    queues[@outputs[port]].samples.push_back(Sample { value, tag })
  })
}

inline fn each_port(ports: u8, visit: fn(Int)) {
  var left = u64(ports)
  while left != 0 {
    visit(masks.first_set_bit(left))
    left = masks.clear_first_set_bit(left)
  }
}
