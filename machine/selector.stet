// Picks the instruction to fire, at a cost that doesn't depend on the size of the program.
//
// All that a trigger can look at is ten small numbers, called readings: two bytes of condition
// bits, the first tag in each input, and the free slots in each output. For each value of each
// reading, a table has a mask of the instructions that accept it. So the ready instructions are the
// AND of ten masks, and the winner is the lowest bit. A mask is only looked up when its reading
// changes, so a processor that's waiting doesn't poll its queues.

import ./instruction { Condition, Instruction, max_slots, port_count }

pub const max_instructions = 64  // A mask has a bit for each.

pub type Address = Int where 0 <= it < max_instructions
pub type Port = Int where 0 <= it < port_count
pub type Reading = u16 where it <= max_slots

pub const no_sample: Reading = 256  // What an empty input reads as. No tag is this large.

// What a processor's triggers see in one cycle.
pub data Status {
  bits: u16 = 0,
  tags: [Reading; port_count] = [no_sample; port_count],
  free: [Reading; port_count] = [0; port_count],
}

// The meaning of a condition. The tables are only a quick way to ask this of a whole program.
pub fn Status.meets(self, condition: Condition) -> Bool {
  match condition {
    :on(bit) => (@bits >> bit) & 1 == 1
    :off(bit) => (@bits >> bit) & 1 == 0
    :sample(input) => @tags[Int(input)] != no_sample
    :tag(input, tag) => @tags[Int(input)] == tag
    :not_tag(input, tag) => @tags[Int(input)] != no_sample and @tags[Int(input)] != tag
    :room(output, slots) => @free[Int(output)] >= slots
  }
}

// These are the positions of the readings' tables.
const low_bits = 0
const high_bits = 1
const first_input = 2
const first_output = first_input + port_count
const table_count = first_output + port_count

type Position = Int where 0 <= it < table_count

// The current masks are kept apart on purpose. Side by side, they'd be read by one vector load,
// which has to wait for the separate stores that have just changed them.
type Table { reading: Reading, current: u64, masks: [u64; max_slots + 1] }

inline fn Table.see(edit self, reading: Reading) {
  @reading = reading
  @current = @masks[reading]
}

pub type Selector { tables: [Table; table_count] }

// It starts with every bit off, every input empty and every output full.
pub fn Selector.new(program: [Instruction]) -> Selector {
  require program.size <= max_instructions

  var everything: u64 = 0
  for address in 0..program.size { everything |= u64(1) << address }

  blank = Table { reading: 0, current: 0, masks: [everything; max_slots + 1] }
  var selector = Selector { tables: [blank; table_count] }
  for address, instruction in program {
    for condition in instruction.needs() {
      for reading, edit mask in selector.tables[table_of(condition)].masks {
        if not accepts(condition, reading) { mask &= ~(u64(1) << address) }
      }
    }
  }

  selector.see_bits(0)
  for port in 0..port_count {
    selector.see_tag(port, no_sample)
    selector.see_room(port, 0)
  }

  selector
}

fn table_of(condition: Condition) -> Position {
  match condition {
    :on(bit) | :off(bit) => if bit < 8 { low_bits } else { high_bits }
    :sample(input) | :tag(input, _) | :not_tag(input, _) => first_input + Int(input)
    :room(output, _) => first_output + Int(output)
  }
}

// Whether a condition holds when the reading of its table has this value.
fn accepts(condition: Condition, reading: Int) -> Bool {
  match condition {
    :on(bit) => (reading >> (bit % 8)) & 1 == 1
    :off(bit) => (reading >> (bit % 8)) & 1 == 0
    :sample(_) => reading != no_sample
    :tag(_, tag) => reading == tag
    :not_tag(_, tag) => reading != no_sample and reading != tag
    :room(_, slots) => reading >= slots
  }
}

pub inline fn Selector.see_bits(edit self, bits: u16) {
  @tables[low_bits].see(bits & 0xff)
  @tables[high_bits].see(bits >> 8)
}

pub inline fn Selector.see_tag(edit self, input: Port, tag: Reading) {
  @tables[first_input + input].see(tag)
}

pub inline fn Selector.see_room(edit self, output: Port, free: Reading) {
  @tables[first_output + output].see(free)
}

pub inline fn Selector.tag(self, input: Port) -> Reading { @tables[first_input + input].reading }

// Returns the earliest instruction whose needs are all met.
pub inline fn Selector.pick(self) -> Address? {
  var ready = u64.max_value()
  for position in 0..table_count { ready &= @tables[position].current }
  if ready == 0 { none } else { ready.trailing_zeros() }
}
