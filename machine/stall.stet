// Explains why a processor can't fire.

import ./design { Processor }
import ./instruction { Bit, Condition, Instruction, Slots, Tag, port_count }
import ./selector { Status, no_sample }

// Only a processor's own firing changes its bits or removes its samples. So an instruction that's
// ruled out by the bits isn't listed, and one that sees a wrong tag can't end the stall.
pub type Stall =
  | waiting(List<Wait>)  // One of these only lacks a sample or room.
  | jammed(List<Wait>)   // Each of these sees a wrong tag, so it will never fire again.
  | halted               // Its bits rule out every instruction, so it will never fire again.

pub data Wait { instruction: Text, blockers: List<Blocker> }

pub type Blocker =
  | empty(queue: Text)
  | wrong_tag(queue: Text, found: Tag)
  | no_room(queue: Text, free: Int, needed: Slots)

// Returns none if some instruction is ready.
pub fn stall_of(processor: Processor, status: Status) -> Stall? {
  proved require is_possible(processor, status)
  claim is_reason(result, processor, status)

  var waits = List<Wait>()
  for at, instruction in processor.program {
    invariant every earlier in processor.program[..at] { not can_fire(earlier, status) }
    invariant are_waits(waits, candidates(processor.program[..at], status), processor, status)

    unmet = instruction.needs().filter(need => not status.meets(need))
    prove every need: Condition { unmet.has(need) == lacks(instruction, need, status) }
    prove unmet.any(need => need is :on(_) | :off(_)) == is_ruled_out(instruction, status)
    if unmet.is_empty() { return none }
    if unmet.any(need => need is :on(_) | :off(_)) { continue }
    waits.push(Wait { instruction: instruction.name, blockers: blockers(processor, status, unmet) })
    prove waits[waits.size - 1].is_for(instruction, processor, status)
  }

  if waits.is_empty() { return :halted }
  is_jammed = waits.all(wait => wait.blockers.any(blocker => blocker is :wrong_tag(_, _)))
  if is_jammed { :jammed(waits) } else { :waiting(waits) }
}

// Gives one blocker for each port that has an unmet need, with the inputs first.
fn blockers(processor: Processor, status: Status, unmet: [Condition]) -> List<Blocker> {
  proved require is_possible(processor, status) and every need in unmet { not status.meets(need) }
  claim every blocker in result {
    any need in unmet { blocker_for(need, processor, status) == blocker }
  }

  claim every need in unmet {
    if blocker_for(need, processor, status) is some(blocker) {
      result.any(it => it.covers(blocker))
    }
  }

  var found = List<Blocker>()
  for port, queue in processor.inputs {
    invariant are_listed(found, unmet, port, 0, processor, status)

    if unmet.any(
      need => need is :sample(input) | :tag(input, _) | :not_tag(input, _) and Int(input) == port
    ) {
      tag = status.tags[port]
      found.push(if tag == no_sample { :empty(queue) } else { :wrong_tag(queue, u8(tag)) })
    }
  }

  for port, queue in processor.outputs {
    invariant are_listed(found, unmet, port_count, port, processor, status)

    if unmet.filter_map(need => slots_needed(need, port)).max() is some(needed) {
      found.push(:no_room(queue, status.free[port], needed))
    }
  }

  found
}

fn slots_needed(need: Condition, port: Int) -> Slots? {
  if need is :room(output, slots) and Int(output) == port { slots } else { none }
}

// It has no more ports than the hardware does, and an input that has no queue is empty.
pub spec fn is_possible(processor: Processor, status: Status) -> Bool {
  processor.inputs.size <= port_count
    and processor.outputs.size <= port_count
    and every port in processor.inputs.size..port_count { status.tags[port] == no_sample }
}

pub spec fn is_reason(stall: Stall?, processor: Processor, status: Status) -> Bool {
  allowed = candidates(processor.program, status)
  (stall is none) == processor.program.any(instruction => can_fire(instruction, status))
    and match stall {
      none => true
      some(:halted) => allowed.size == 0
      some(:jammed(waits)) => are_waits(waits, allowed, processor, status)
        and allowed.size > 0
        and allowed.all(it => sees_wrong_tag(it, status))
      some(:waiting(waits)) => are_waits(waits, allowed, processor, status)
        and allowed.any(it => not sees_wrong_tag(it, status))
    }
}

spec fn lacks(instruction: Instruction, need: Condition, status: Status) -> Bool {
  instruction.demands(need) and not status.meets(need)
}

pub spec fn can_fire(instruction: Instruction, status: Status) -> Bool {
  every need: Condition { not lacks(instruction, need, status) }
}

spec fn is_ruled_out(instruction: Instruction, status: Status) -> Bool {
  instruction.trigger.any(need => need is :on(_) | :off(_) and not status.meets(need))
}

spec fn sees_wrong_tag(instruction: Instruction, status: Status) -> Bool {
  instruction.trigger.any(
    need => need is :tag(input, _) | :not_tag(input, _)
      and status.meets(:sample(input))
      and not status.meets(need)
  )
}

// The instructions that the bits allow.
spec fn candidates(program: [Instruction], status: Status) -> [Instruction] {
  program.filter(instruction => not is_ruled_out(instruction, status))
}

spec fn are_waits(
  waits: [Wait],
  instructions: [Instruction],
  processor: Processor,
  status: Status,
) -> Bool {
  waits.size == instructions.size
    and every at, wait in waits { wait.is_for(instructions[at], processor, status) }
}

// Each blocker is for something that the instruction lacks, and nothing that it lacks is left out.
spec fn Wait.is_for(self, instruction: Instruction, processor: Processor, status: Status) -> Bool {
  opaque

  claim if result and is_possible(processor, status) {
    @blockers.any(it => it is :wrong_tag(_, _)) == sees_wrong_tag(instruction, status)
  }

  @instruction == instruction.name
    and (every blocker in @blockers {
      any need: Condition {
        lacks(instruction, need, status) and blocker_for(need, processor, status) == blocker
      }
    })
    and every need: Condition {
      if lacks(instruction, need, status)
          and blocker_for(need, processor, status) is some(blocker) {
        @blockers.any(it => it.covers(blocker))
      }
    }
}

spec fn blocker_for(need: Condition, processor: Processor, status: Status) -> Blocker? {
  match need {
    :on(_) | :off(_) => none
    :sample(input) | :tag(input, _) | :not_tag(input, _) => {
      queue = try processor.inputs.get(Int(input))
      tag = status.tags[Int(input)]
      if tag == no_sample { :empty(queue) } else { :wrong_tag(queue, u8(tag)) }
    }
    :room(output, slots) =>
      :no_room(try processor.outputs.get(Int(output)), status.free[Int(output)], slots)
  }
}

// The needs at this many inputs and outputs have their blockers.
spec fn are_listed(
  found: [Blocker],
  unmet: [Condition],
  inputs: Int,
  outputs: Int,
  processor: Processor,
  status: Status,
) -> Bool {
  every need in unmet {
    is_reached = (need is :sample(input) | :tag(input, _) | :not_tag(input, _)
        and Int(input) < inputs)
      or (need is :room(output, _) and Int(output) < outputs)
    if is_reached and blocker_for(need, processor, status) is some(blocker) {
      found.any(it => it.covers(blocker))
    }
  }
}

// Of two needs for room in one queue, only the larger is listed.
spec fn Blocker.covers(self, other: Blocker) -> Bool {
  self == other
    or (self is :no_room(a, _, more) and other is :no_room(b, _, less) and a == b and more >= less)
}

pub fn Stall.lines(self) -> List<Text> {
  match self {
    :waiting(waits) => waits.map(wait => "waiting: {wait}")
    :jammed(waits) => waits.map(wait => "jammed: {wait}")
    :halted => ["halted: its condition bits rule out every instruction"]
  }
}

Stall is Shown {
  fn text(self) -> Text { @lines().join("\n") }
}

Wait is Shown {
  fn text(self) -> Text {
    "{@instruction} ({@blockers.map(blocker => "{blocker}").join(", ")})"
  }
}

Blocker is Shown {
  fn text(self) -> Text {
    match self {
      :empty(queue) => "{queue} is empty"
      :wrong_tag(queue, found) => "{queue} starts with tag {found}"
      :no_room(queue, 0, 1) => "{queue} is full"
      :no_room(queue, free, needed) => "{queue} has {free} of the {needed} free slots needed"
    }
  }
}
