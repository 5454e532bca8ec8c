// Picks the instruction to fire, at a cost that doesn't depend on the size of the program.
//
// All that a trigger can look at is ten small numbers, called readings: two bytes of condition
// bits, the first tag in each input or its end, and the free slots in each output. For each value
// of each reading, a table has a mask of the instructions that accept it. So the ready instructions
// are the AND of ten masks, and the winner is the lowest bit. A mask is only looked up when its
// reading changes, so a processor that's waiting doesn't poll its queues.

import masks
import ./instruction { Condition, max_slots, port_count }
import ./status { FreeSlots, Front, Status }

pub const max_instructions = 64  // A mask has a bit for each.
const max_reading = max_slots + 1

pub type Address = Int where 0 <= it < max_instructions
pub type Port = Int where 0 <= it < port_count

// A reading is an index into a table, and no other module sees one.
type Reading = u16 where it <= max_reading

// An input reads as its first tag, or else as one of these, which are larger than any tag.
const empty_input: Reading = 256
const ended_input: Reading = 257

// An output reads as its free slots, or else as this.
const closed_output: Reading = max_slots + 1

inline fn input_reading(front: Front) -> Reading {
  match front {
    :sample(tag) => tag
    :empty => empty_input
    :ended => ended_input
  }
}

inline fn front_of(reading: Reading) -> Front {
  if reading < empty_input { return :sample(u8(reading)) }
  if reading == empty_input { :empty } else { :ended }
}

inline fn output_reading(free: FreeSlots?) -> Reading { free else closed_output }

inline fn free_of(reading: Reading) -> FreeSlots? {
  if reading == closed_output { none } else { reading }
}

// These are the positions of the readings' tables.
const low_bits = 0
const high_bits = 1
const first_input = 2
const first_output = first_input + port_count
const table_count = first_output + port_count

type Position = Int where 0 <= it < table_count

// The current masks are kept apart on purpose. Side by side, they'd be read by one vector load,
// which has to wait for the separate stores that have just changed them.
type Table { reading: Reading, current: u64, masks: [u64; max_reading + 1] }

inline fn Table.see(edit self, reading: Reading) {
  @reading = reading
  @current = @masks[reading]
}

// Takes an instruction out of the masks of the readings that don't meet one of its conditions.
fn Table.restrict(edit self, address: Address, condition: Condition) {
  claim every r in 0..=max_reading {
    every a in 0..max_instructions {
      has_bit(@masks[r], a)
        == (has_bit((old @masks)[r], a) and (a != address or is_met_by(condition, r)))
    }
  }

  for reading in 0..max_reading + 1 {
    if not is_met_by(condition, reading) { @masks[reading] = without(@masks[reading], address) }
  }
}

fn without(mask: u64, address: Address) -> u64 {
  claim every a in 0..64 { has_bit(result, a) == (has_bit(mask, a) and a != address) } by bits

  mask & ~(u64(1) << address)
}

fn first_addresses(count: Size) -> u64 {
  require count <= max_instructions
  claim every a in 0..64 { has_bit(result, a) == (a < count) } by bits

  if count == 64 { u64.max_value() } else { (u64(1) << count) - 1 }
}

fn Table.new(needs: [List<Condition>], position: Position, reading: Reading) -> Table {
  require needs.size <= max_instructions
  claim result.is_for(needs, position) and result.reading == reading

  var table = Table { reading, current: 0, masks: [first_addresses(needs.size); max_reading + 1] }
  for address, conditions in needs {
    for at, condition in conditions {
      invariant every r in 0..=max_reading {
        every a in 0..max_instructions {
          has_bit(table.masks[r], a)
            == (a < needs.size
              and (a >= address or allows(needs[a], position, r))
              and (a != address or allows(conditions[..at], position, r)))
        }
      }

      if table_of(condition) == position { table.restrict(address, condition) }
    }
  }

  table.see(reading)
  table
}

pub type Selector {
  tables: [Table; table_count],
  pub readonly needs: ProofOnly<List<List<Condition>>>,
}
  claim @needs.size <= max_instructions
  claim every position in 0..table_count { @tables[position].is_for(@needs, position) }
  claim @tables[low_bits].reading < 256 and @tables[high_bits].reading < 256

// Takes each instruction's needs. It starts with every bit off, every input empty and every output
// full.
pub fn Selector.new(needs: [List<Condition>]) -> Selector {
  require needs.size <= max_instructions
  claim result.needs == needs and result.status() == Status {}

  var tables = [Table { reading: 0, current: 0, masks: [0; max_reading + 1] }; table_count]
  for position in 0..table_count {
    is_input = first_input <= position < first_output
    tables[position] = Table(needs, position, if is_input { empty_input } else { 0 })
  }

  Selector { tables, needs: proof_only(needs) }
}

// What it was last told.
pub fn Selector.status(self) -> Status {
  Status {
    bits: @tables[low_bits].reading | (@tables[high_bits].reading << 8),
    fronts: [@front(0), @front(1), @front(2), @front(3)],
    free: [@free(0), @free(1), @free(2), @free(3)],
  }
}

fn table_of(condition: Condition) -> Position {
  match condition {
    :on(bit) | :off(bit) => if bit < 8 { low_bits } else { high_bits }
    :sample(input) | :tag(input, _) | :not_tag(input, _) | :ended(input) => first_input + Int(input)
    :room(output, _) | :open(output) => first_output + Int(output)
  }
}

// Whether a condition holds when the reading of its table has this value.
fn is_met_by(condition: Condition, reading: Int) -> Bool {
  match condition {
    :on(bit) => (reading >> (bit % 8)) & 1 == 1
    :off(bit) => (reading >> (bit % 8)) & 1 == 0
    :sample(_) => reading < empty_input
    :tag(_, tag) => reading == tag
    :not_tag(_, tag) => reading < empty_input and reading != tag
    :ended(_) => reading == ended_input
    :room(_, slots) => slots <= reading < closed_output
    :open(_) => reading != closed_output
  }
}

pub inline fn Selector.see_bits(edit self, bits: u16) {
  claim @needs == old @needs and @status() == Status { ..(old self).status(), bits }

  @tables[low_bits].see(bits & 0xff)
  @tables[high_bits].see(bits >> 8)
}

pub inline fn Selector.see_front(edit self, input: Port, front: Front) {
  spec was = (old self).status()

  claim @needs == old @needs and @status() == Status { ..was, fronts: @status().fronts }
  claim every port in 0..port_count {
    @status().fronts[port] == if port == input { front } else { was.fronts[port] }
  }

  @tables[first_input + input].see(input_reading(front))
}

pub inline fn Selector.see_room(edit self, output: Port, free: FreeSlots?) {
  spec was = (old self).status()

  claim @needs == old @needs and @status() == Status { ..was, free: @status().free }
  claim every port in 0..port_count {
    @status().free[port] == if port == output { free } else { was.free[port] }
  }

  @tables[first_output + output].see(output_reading(free))
}

pub inline fn Selector.front(self, input: Port) -> Front {
  front_of(@tables[first_input + input].reading)
}

fn Selector.free(self, output: Port) -> FreeSlots? {
  free_of(@tables[first_output + output].reading)
}

// Returns the earliest instruction whose needs are all met.
pub inline fn Selector.pick(self) -> Address? {
  claim if result is some(address) {
    address < @needs.size and is_ready(@needs[address], @status())
  }

  claim every a in 0..(result else @needs.size) { not is_ready(@needs[a], @status()) }

  var ready = u64.max_value()
  for position in 0..table_count {
    invariant every a in 0..max_instructions {
      has_bit(ready, a) == every p in 0..position { has_bit(@tables[p].current, a) }
    }

    ready = both(ready, @tables[position].current)
  }

  prove every a in 0..max_instructions {
    has_bit(ready, a) == (a < @needs.size and is_ready(@needs[a], @status()))
  } by {
    tables_agree(self, a)
  }

  first_address(ready)
}

inline fn both(first: u64, second: u64) -> u64 {
  claim every a in 0..64 {
    has_bit(result, a) == (has_bit(first, a) and has_bit(second, a))
  } by bits

  first & second
}

inline fn first_address(mask: u64) -> Address? {
  claim if result is some(address) { has_bit(mask, address) }
  claim every a in 0..(result else max_instructions) { not has_bit(mask, a) }

  if mask == 0 { none } else { masks.first_set_bit(mask) }
}

// An instruction is in all ten current masks exactly when it's ready.
proof fn tables_agree(selector: Selector, a: Address) {
  claim (every p in 0..table_count { has_bit(selector.tables[p].current, a) })
    == (a < selector.needs.size and is_ready(selector.needs[a], selector.status()))

  prove every p in 0..table_count {
    has_bit(selector.tables[p].current, a)
      == (a < selector.needs.size and allows(selector.needs[a], p, selector.tables[p].reading))
  }

  if a < selector.needs.size {
    prove every condition in selector.needs[a] {
      selector.status().meets(condition)
        == is_met_by(condition, selector.tables[table_of(condition)].reading)
    }
  }
}

pub spec fn is_ready(conditions: [Condition], status: Status) -> Bool {
  every condition in conditions { status.meets(condition) }
}

// Whether a reading meets all of these conditions that belong to its table.
spec fn allows(conditions: [Condition], position: Position, reading: Int) -> Bool {
  every condition in conditions {
    table_of(condition) != position or is_met_by(condition, reading)
  }
}

spec fn Table.is_for(self, needs: [List<Condition>], position: Position) -> Bool {
  @current == @masks[@reading] and every r in 0..=max_reading {
    every a in 0..max_instructions {
      has_bit(@masks[r], a) == (a < needs.size and allows(needs[a], position, r))
    }
  }
}
