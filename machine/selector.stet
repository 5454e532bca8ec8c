// Picks the instruction to fire, at a cost that doesn't depend on the size of the program.
//
// All that a trigger can look at is ten small numbers, called readings: two bytes of condition
// bits, the first tag in each input or its end, and the free slots in each output. For each value
// of each reading, a table has a mask of the instructions that accept it. So the ready instructions
// are the AND of ten masks, and the winner is the lowest bit. A mask is only looked up when its
// reading changes, so a processor that's waiting doesn't poll its queues.

import masks
import ./instruction { Bit, Condition, max_slots, port_count }

pub const max_instructions = 64  // A mask has a bit for each.
const max_reading = max_slots + 1

pub type Address = Int where 0 <= it < max_instructions
pub type Port = Int where 0 <= it < port_count
pub type Reading = u16 where it <= max_reading

// What an empty input reads as, while it's open and once it's closed. No tag is this large.
pub const no_sample: Reading = 256
pub const no_more_samples: Reading = 257

pub const no_more_room: Reading = max_slots + 1  // What a closed output reads as.

// What a processor's triggers see in one cycle.
pub data Status {
  bits: u16 = 0,
  tags: [Reading; port_count] = [no_sample; port_count],
  free: [Reading; port_count] = [0; port_count],
}

// The meaning of a condition. The tables are only a quick way to ask this of a whole program.
pub fn Status.meets(self, condition: Condition) -> Bool {
  match condition {
    :on(bit) => (@bits >> bit) & 1 == 1
    :off(bit) => (@bits >> bit) & 1 == 0
    :sample(input) => @tags[Int(input)] < no_sample
    :tag(input, tag) => @tags[Int(input)] == tag
    :not_tag(input, tag) => @tags[Int(input)] < no_sample and @tags[Int(input)] != tag
    :ended(input) => @tags[Int(input)] == no_more_samples
    :room(output, slots) => slots <= @free[Int(output)] < no_more_room
    :open(output) => @free[Int(output)] != no_more_room
  }
}

pub fn Status.with_bit(self, bit: Bit, is_on: Bool) -> Status {
  Status { ..self, bits: with_bit_as(@bits, bit, is_on) }
}

fn with_bit_as(bits: u16, bit: Bit, is_on: Bool) -> u16 {
  claim every b in 0..16 {
    has_bit(result, b) == if b == bit { is_on } else { has_bit(bits, b) }
  } by bits

  if is_on { bits | (u16(1) << bit) } else { bits & ~(u16(1) << bit) }
}

// These are the positions of the readings' tables.
const low_bits = 0
const high_bits = 1
const first_input = 2
const first_output = first_input + port_count
const table_count = first_output + port_count

type Position = Int where 0 <= it < table_count

// The current masks are kept apart on purpose. Side by side, they'd be read by one vector load,
// which has to wait for the separate stores that have just changed them.
type Table { reading: Reading, current: u64, masks: [u64; max_reading + 1] }

inline fn Table.see(edit self, reading: Reading) {
  @reading = reading
  @current = @masks[reading]
}

// Takes an instruction out of the masks of the readings that don't meet one of its conditions.
fn Table.restrict(edit self, address: Address, condition: Condition) {
  claim every r in 0..=max_reading {
    every a in 0..max_instructions {
      has_bit(@masks[r], a)
        == (has_bit((old @masks)[r], a) and (a != address or accepts(condition, r)))
    }
  }

  for reading in 0..max_reading + 1 {
    if not accepts(condition, reading) { @masks[reading] = without(@masks[reading], address) }
  }
}

fn without(mask: u64, address: Address) -> u64 {
  claim every a in 0..64 { has_bit(result, a) == (has_bit(mask, a) and a != address) } by bits

  mask & ~(u64(1) << address)
}

fn first_addresses(count: Size) -> u64 {
  require count <= max_instructions
  claim every a in 0..64 { has_bit(result, a) == (a < count) } by bits

  if count == 64 { u64.max_value() } else { (u64(1) << count) - 1 }
}

fn Table.new(needs: [List<Condition>], position: Position, reading: Reading) -> Table {
  require needs.size <= max_instructions
  claim result.is_for(needs, position) and result.reading == reading

  var table = Table { reading, current: 0, masks: [first_addresses(needs.size); max_reading + 1] }
  for address, conditions in needs {
    for at, condition in conditions {
      invariant every r in 0..=max_reading {
        every a in 0..max_instructions {
          has_bit(table.masks[r], a)
            == (a < needs.size
              and (a >= address or allows(needs[a], position, r))
              and (a != address or allows(conditions[..at], position, r)))
        }
      }

      if table_of(condition) == position { table.restrict(address, condition) }
    }
  }

  table.see(reading)
  table
}

pub type Selector {
  tables: [Table; table_count],
  pub readonly needs: ProofOnly<List<List<Condition>>>,
}
  claim @needs.size <= max_instructions
  claim every position in 0..table_count { @tables[position].is_for(@needs, position) }
  claim @tables[low_bits].reading < 256 and @tables[high_bits].reading < 256

// Takes each instruction's needs. It starts with every bit off, every input empty and every output
// full.
pub fn Selector.new(needs: [List<Condition>]) -> Selector {
  require needs.size <= max_instructions
  claim result.needs == needs and result.status() == Status {}

  var tables = [Table { reading: 0, current: 0, masks: [0; max_reading + 1] }; table_count]
  for position in 0..table_count {
    is_input = first_input <= position < first_output
    tables[position] = Table(needs, position, if is_input { no_sample } else { 0 })
  }

  Selector { tables, needs: proof_only(needs) }
}

// What it was last told.
pub fn Selector.status(self) -> Status {
  Status {
    bits: @tables[low_bits].reading | (@tables[high_bits].reading << 8),
    tags: [@tag(0), @tag(1), @tag(2), @tag(3)],
    free: [@free(0), @free(1), @free(2), @free(3)],
  }
}

fn table_of(condition: Condition) -> Position {
  match condition {
    :on(bit) | :off(bit) => if bit < 8 { low_bits } else { high_bits }
    :sample(input) | :tag(input, _) | :not_tag(input, _) | :ended(input) => first_input + Int(input)
    :room(output, _) | :open(output) => first_output + Int(output)
  }
}

// Whether a condition holds when the reading of its table has this value.
fn accepts(condition: Condition, reading: Int) -> Bool {
  match condition {
    :on(bit) => (reading >> (bit % 8)) & 1 == 1
    :off(bit) => (reading >> (bit % 8)) & 1 == 0
    :sample(_) => reading < no_sample
    :tag(_, tag) => reading == tag
    :not_tag(_, tag) => reading < no_sample and reading != tag
    :ended(_) => reading == no_more_samples
    :room(_, slots) => slots <= reading < no_more_room
    :open(_) => reading != no_more_room
  }
}

pub inline fn Selector.see_bits(edit self, bits: u16) {
  claim @needs == old @needs and @status() == Status { ..(old self).status(), bits }

  @tables[low_bits].see(bits & 0xff)
  @tables[high_bits].see(bits >> 8)
}

pub inline fn Selector.see_tag(edit self, input: Port, tag: Reading) {
  spec was = (old self).status()

  claim @needs == old @needs and @status() == Status { ..was, tags: @status().tags }
  claim every port in 0..port_count {
    @status().tags[port] == if port == input { tag } else { was.tags[port] }
  }

  @tables[first_input + input].see(tag)
}

pub inline fn Selector.see_room(edit self, output: Port, free: Reading) {
  spec was = (old self).status()

  claim @needs == old @needs and @status() == Status { ..was, free: @status().free }
  claim every port in 0..port_count {
    @status().free[port] == if port == output { free } else { was.free[port] }
  }

  @tables[first_output + output].see(free)
}

pub inline fn Selector.tag(self, input: Port) -> Reading { @tables[first_input + input].reading }

fn Selector.free(self, output: Port) -> Reading { @tables[first_output + output].reading }

// Returns the earliest instruction whose needs are all met.
pub inline fn Selector.pick(self) -> Address? {
  claim if result is some(address) {
    address < @needs.size and is_ready(@needs[address], @status())
  }

  claim every a in 0..(result else @needs.size) { not is_ready(@needs[a], @status()) }

  var ready = u64.max_value()
  for position in 0..table_count {
    invariant every a in 0..max_instructions {
      has_bit(ready, a) == every p in 0..position { has_bit(@tables[p].current, a) }
    }

    ready = both(ready, @tables[position].current)
  }

  prove every a in 0..max_instructions {
    has_bit(ready, a) == (a < @needs.size and is_ready(@needs[a], @status()))
  } by {
    tables_agree(self, a)
  }

  first_address(ready)
}

inline fn both(first: u64, second: u64) -> u64 {
  claim every a in 0..64 {
    has_bit(result, a) == (has_bit(first, a) and has_bit(second, a))
  } by bits

  first & second
}

inline fn first_address(mask: u64) -> Address? {
  claim if result is some(address) { has_bit(mask, address) }
  claim every a in 0..(result else max_instructions) { not has_bit(mask, a) }

  if mask == 0 { none } else { masks.first_set_bit(mask) }
}

// An instruction is in all ten current masks exactly when it's ready.
proof fn tables_agree(selector: Selector, a: Address) {
  claim (every p in 0..table_count { has_bit(selector.tables[p].current, a) })
    == (a < selector.needs.size and is_ready(selector.needs[a], selector.status()))

  prove every p in 0..table_count {
    has_bit(selector.tables[p].current, a)
      == (a < selector.needs.size and allows(selector.needs[a], p, selector.tables[p].reading))
  }

  if a < selector.needs.size {
    prove every condition in selector.needs[a] {
      selector.status().meets(condition)
        == accepts(condition, selector.tables[table_of(condition)].reading)
    }
  }
}

pub spec fn is_ready(conditions: [Condition], status: Status) -> Bool {
  every condition in conditions { status.meets(condition) }
}

// Whether a reading meets all of these conditions that belong to its table.
spec fn allows(conditions: [Condition], position: Position, reading: Int) -> Bool {
  every condition in conditions {
    table_of(condition) != position or accepts(condition, reading)
  }
}

spec fn Table.is_for(self, needs: [List<Condition>], position: Position) -> Bool {
  @current == @masks[@reading] and every r in 0..=max_reading {
    every a in 0..max_instructions {
      has_bit(@masks[r], a) == (a < needs.size and allows(needs[a], position, r))
    }
  }
}
