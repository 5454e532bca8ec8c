// Explains why a processor can't fire.

part stall_rules

import ./design { Processor }
import ./escapes { one_line }
import ./instruction { Condition, Instruction, Slots, Tag, port_count }
import ./status { Status }

// No other processor can change this one's bits or remove its samples. So an instruction that's
// ruled out by the bits isn't listed, and one that sees a wrong tag can't end the stall. Only a
// setting can wake a jammed or halted processor, and not if it's stopped.
pub type Stall =
  | waiting(List<Wait>)  // One of these sees no wrong tag. What it lacks may never come.
  | jammed(List<Wait>)   // Each of these sees a wrong tag.
  | halted               // Its bits rule out every instruction.

pub data Wait { instruction: Text, blockers: List<Blocker> }

pub type Blocker =
  | empty(queue: Text)
  | ended(queue: Text)      // It's empty, and closed too.
  | not_ended(queue: Text)  // It's still open, or still has samples.
  | wrong_tag(queue: Text, found: Tag)
  | no_room(queue: Text, free: Int, needed: Slots)
  | closed(queue: Text)

// Returns none if some instruction is ready.
pub fn stall_of(processor: Processor, status: Status) -> Stall? {
  proved require fits_ports(processor, status)
  claim is_reason(result, processor, status)

  var waits = List<Wait>()
  for at, instruction in processor.program {
    invariant every earlier in processor.program[..at] { not can_fire(earlier, status) }
    invariant are_waits(waits, candidates(processor.program[..at], status), processor, status)

    unmet = instruction.needs().filter(need => not status.meets(need))
    prove every need: Condition { unmet.has(need) == lacks(instruction, need, status) }
    prove unmet.any(need => need is :on(_) | :off(_)) == is_ruled_out(instruction, status)
    if unmet.is_empty() { return none }
    if unmet.any(need => need is :on(_) | :off(_)) { continue }
    waits.push(Wait { instruction: instruction.name, blockers: blockers(processor, status, unmet) })
    prove waits[waits.size - 1].is_for(instruction, processor, status)
  }

  if waits.is_empty() { return :halted }
  is_jammed = waits.all(wait => wait.blockers.any(blocker => blocker is :wrong_tag(_, _)))
  if is_jammed { :jammed(waits) } else { :waiting(waits) }
}

// Gives one blocker for each port that has an unmet need, with the inputs first.
fn blockers(processor: Processor, status: Status, unmet: [Condition]) -> List<Blocker> {
  proved require fits_ports(processor, status) and every need in unmet { not status.meets(need) }
  claim every blocker in result {
    any need in unmet { blocker_for(need, processor, status) == blocker }
  }

  claim every need in unmet {
    if blocker_for(need, processor, status) is some(blocker) {
      result.any(it => it.covers(blocker))
    }
  }

  var found = List<Blocker>()
  for port, queue in processor.inputs {
    invariant are_listed(found, unmet, port, 0, processor, status)

    if unmet.any(
      need => need is :sample(input) | :tag(input, _) | :not_tag(input, _) and Int(input) == port
    ) {
      found.push(match status.fronts[port] {
        :sample(tag) => :wrong_tag(queue, tag)
        :empty => :empty(queue)
        :ended => :ended(queue)
      })
    }

    if unmet.any(need => need is :ended(input) and Int(input) == port) {
      found.push(:not_ended(queue))
    }
  }

  for port, queue in processor.outputs {
    invariant are_listed(found, unmet, port_count, port, processor, status)

    if status.free[port] is some(free) {
      if unmet.filter_map(need => slots_needed(need, port)).max() is some(needed) {
        found.push(:no_room(queue, free, needed))
      }
    } else if unmet.any(need => need is :room(output, _) | :open(output) and Int(output) == port) {
      found.push(:closed(queue))
    }
  }

  found
}

fn slots_needed(need: Condition, port: Int) -> Slots? {
  if need is :room(output, slots) and Int(output) == port { slots } else { none }
}

pub fn Stall.lines(self) -> List<Text> {
  match self {
    :waiting(waits) => waits.map(wait => "waiting: {wait}")
    :jammed(waits) => waits.map(wait => "jammed: {wait}")
    :halted => ["halted: {@reason()}"]
  }
}

// All that blocks it, on one line.
pub fn Stall.reason(self) -> Text {
  match self {
    :waiting(waits) | :jammed(waits) => waits.map(wait => "{wait}").join(", ")
    :halted => "its condition bits rule out every instruction"
  }
}

Stall is Shown {
  fn text(self) -> Text { @lines().join("\n") }
}

Wait is Shown {
  fn text(self) -> Text {
    one_line("{@instruction} ({@blockers.map(blocker => "{blocker}").join(", ")})")
  }
}

Blocker is Shown {
  fn text(self) -> Text {
    one_line(match self {
      :empty(queue) => "{queue} is empty"
      :ended(queue) => "{queue} has ended"
      :not_ended(queue) => "{queue} hasn't ended"
      :wrong_tag(queue, found) => "{queue} starts with tag {found}"
      :no_room(queue, 0, 1) => "{queue} is full"
      :no_room(queue, free, needed) => "{queue} has {free} of the {needed} free slots needed"
      :closed(queue) => "{queue} is closed"
    })
  }
}
