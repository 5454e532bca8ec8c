// What it means for a stall's reason to be true.

part of stall

// The processor has no more ports than the hardware does, and the status shows an input that has no
// queue as open and empty.
pub spec fn fits_ports(processor: Processor, status: Status) -> Bool {
  processor.inputs.size <= port_count
    and processor.outputs.size <= port_count
    and every port in processor.inputs.size..port_count { status.fronts[port] is :empty }
}

// It's none just if something can fire. Otherwise it's of the right kind, and lists each
// instruction that the bits allow, in order.
pub spec fn is_reason(stall: Stall?, processor: Processor, status: Status) -> Bool {
  allowed = candidates(processor.program, status)
  (stall is none) == processor.program.any(instruction => can_fire(instruction, status))
    and match stall {
      none => true
      some(:halted) => allowed.size == 0
      some(:jammed(waits)) => are_waits(waits, allowed, processor, status)
        and allowed.size > 0
        and allowed.all(it => sees_wrong_tag(it, status))
      some(:waiting(waits)) => are_waits(waits, allowed, processor, status)
        and allowed.any(it => not sees_wrong_tag(it, status))
    }
}

spec fn lacks(instruction: Instruction, need: Condition, status: Status) -> Bool {
  instruction.demands(need) and not status.meets(need)
}

pub spec fn can_fire(instruction: Instruction, status: Status) -> Bool {
  every need: Condition { not lacks(instruction, need, status) }
}

spec fn is_ruled_out(instruction: Instruction, status: Status) -> Bool {
  instruction.trigger.any(need => need is :on(_) | :off(_) and not status.meets(need))
}

spec fn sees_wrong_tag(instruction: Instruction, status: Status) -> Bool {
  instruction.trigger.any(
    need => need is :tag(input, _) | :not_tag(input, _)
      and status.meets(:sample(input))
      and not status.meets(need)
  )
}

// The instructions that the bits allow.
spec fn candidates(program: [Instruction], status: Status) -> [Instruction] {
  program.filter(instruction => not is_ruled_out(instruction, status))
}

spec fn are_waits(
  waits: [Wait],
  instructions: [Instruction],
  processor: Processor,
  status: Status,
) -> Bool {
  waits.size == instructions.size
    and every at, wait in waits { wait.is_for(instructions[at], processor, status) }
}

// Each blocker is for something that the instruction lacks, and nothing that it lacks is left out.
spec fn Wait.is_for(self, instruction: Instruction, processor: Processor, status: Status) -> Bool {
  opaque

  claim if result and fits_ports(processor, status) {
    @blockers.any(it => it is :wrong_tag(_, _)) == sees_wrong_tag(instruction, status)
  }

  @instruction == instruction.name
    and (every blocker in @blockers {
      any need: Condition {
        lacks(instruction, need, status) and blocker_for(need, processor, status) == blocker
      }
    })
    and every need: Condition {
      if lacks(instruction, need, status)
          and blocker_for(need, processor, status) is some(blocker) {
        @blockers.any(it => it.covers(blocker))
      }
    }
}

spec fn blocker_for(need: Condition, processor: Processor, status: Status) -> Blocker? {
  match need {
    :on(_) | :off(_) => none
    :sample(input) | :tag(input, _) | :not_tag(input, _) => {
      queue = try processor.inputs.get(Int(input))
      if status.fronts[Int(input)] is :sample(tag) { return :wrong_tag(queue, tag) }
      if status.meets(:ended(input)) { :ended(queue) } else { :empty(queue) }
    }
    :ended(input) => :not_ended(try processor.inputs.get(Int(input)))
    :room(output, slots) => {
      queue = try processor.outputs.get(Int(output))
      free = status.free[Int(output)] else return :closed(queue)
      :no_room(queue, free, slots)
    }
    :open(output) => :closed(try processor.outputs.get(Int(output)))
  }
}

// The needs at this many inputs and outputs have their blockers.
spec fn are_listed(
  found: [Blocker],
  unmet: [Condition],
  inputs: Int,
  outputs: Int,
  processor: Processor,
  status: Status,
) -> Bool {
  every need in unmet {
    is_reached = (need is :sample(input) | :tag(input, _) | :not_tag(input, _) | :ended(input)
        and Int(input) < inputs)
      or (need is :room(output, _) | :open(output) and Int(output) < outputs)
    if is_reached and blocker_for(need, processor, status) is some(blocker) {
      found.any(it => it.covers(blocker))
    }
  }
}

// Of two needs for room in one queue, only the larger is listed.
spec fn Blocker.covers(self, other: Blocker) -> Bool {
  self == other
    or (self is :no_room(a, _, more) and other is :no_room(b, _, less) and a == b and more >= less)
}
