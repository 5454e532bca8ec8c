// What a processor's triggers see in one cycle.

import ./instruction { Bit, Condition, Tag, max_slots, port_count }

// What's at the front of an input.
pub type Front =
  | sample(Tag)
  | empty  // It's still open.
  | ended  // It's empty, and closed too.

// No trigger can ask for more than max_slots, so any more room looks the same to it.
pub type FreeSlots = u16 where it <= max_slots

pub data Status {
  bits: u16 = 0,
  fronts: [Front; port_count] = [:empty; port_count],
  free: [FreeSlots?; port_count] = [0; port_count],  // This is none for an output that's closed.
}

// The meaning of a condition. The selector is only a quick way to ask this of a whole program.
pub fn Status.meets(self, condition: Condition) -> Bool {
  match condition {
    :on(bit) => (@bits >> bit) & 1 == 1
    :off(bit) => (@bits >> bit) & 1 == 0
    :sample(input) => @fronts[Int(input)] is :sample(_)
    :tag(input, tag) => @fronts[Int(input)] is :sample(found) and found == tag
    :not_tag(input, tag) => @fronts[Int(input)] is :sample(found) and found != tag
    :ended(input) => @fronts[Int(input)] is :ended
    :room(output, slots) => @free[Int(output)] is some(free) and free >= slots
    :open(output) => @free[Int(output)] is not none
  }
}

pub fn Status.with_bit(self, bit: Bit, is_on: Bool) -> Status {
  Status { ..self, bits: with_bit_as(@bits, bit, is_on) }
}

fn with_bit_as(bits: u16, bit: Bit, is_on: Bool) -> u16 {
  claim every b in 0..16 {
    has_bit(result, b) == if b == bit { is_on } else { has_bit(bits, b) }
  } by bits

  if is_on { bits | (u16(1) << bit) } else { bits & ~(u16(1) << bit) }
}
