// Builds the state that suits an instruction best, to prove that it can be ready. It has the bits
// that the instruction asks for, one sample wherever it needs one, and no other samples. Only
// the inputs that it needs to have ended are closed.

import ./design { Design, Wiring }
import ./instruction { Condition, Input, Instruction, Output, Sample, Slots, Tag, bit_count }
import ./meaning { State, Stream, Unit }

spec fn needs_sample(instruction: Instruction, input: Input) -> Bool {
  any need: Condition {
    instruction.demands(need) and need is :sample(i) | :tag(i, _) | :not_tag(i, _) and i == input
  }
}

spec fn best_tag(instruction: Instruction, input: Input) -> Tag {
  match instruction.trigger.first_where(need => need is :tag(i, _) and i == input) {
    some(:tag(_, tag)) => tag
    else => u8(
      range_list(0, 256).first_where(tag => not instruction.trigger.has(:not_tag(input, u8(tag))))
        else 0
    )
  }
}

spec fn best_stream(instruction: Instruction, wiring: Wiring, queue: Int) -> Stream {
  is_closed =
    instruction.trigger.any(need => need is :ended(it) and wiring.inputs.get(Int(it)) == queue)
  input = Input.all.first_where(
    it => wiring.inputs.get(Int(it)) == queue and needs_sample(instruction, it)
  ) else return Stream { gone: [], waiting: [], is_closed }
  Stream { gone: [], waiting: [Sample { value: 0, tag: best_tag(instruction, input) }], is_closed }
}

spec fn best_unit(instruction: Instruction) -> Unit {
  bits = range_list(0, bit_count)
    .map(bit => instruction.trigger.any(need => need is :on(n) and n == bit))
  Unit { bits, registers: [], firings: [] }
}

pub spec fn best_case(design: Design, instruction: Instruction, wiring: Wiring) -> State {
  State {
    units: design.processors.map(_ => best_unit(instruction)),
    streams: range_list(0, design.queues.size)
      .map(queue => best_stream(instruction, wiring, queue)),
  }
}

pub proof fn best_case_is_ready(design: Design, at: Size, address: Size) {
  require at < design.processors.size, address < design.processors[at].program.size

  spec instruction = design.processors[at].program[address]
  spec state = best_case(design, instruction, design.wiring[at])

  claim state.fits(design) and every stream in state.streams { stream.waiting.size <= 1 }
  claim state.view(design, at).is_ready(instruction)

  prove every need: Condition {
    if instruction.demands(need) { state.view(design, at).holds(need) }
  } by {
    need_is_met(design, at, address, need)
  }
}

proof fn need_is_met(design: Design, at: Size, address: Size, need: Condition) {
  require at < design.processors.size, address < design.processors[at].program.size

  spec instruction = design.processors[at].program[address]
  spec state = best_case(design, instruction, design.wiring[at])

  require instruction.demands(need)

  claim state.view(design, at).holds(need)

  prove if need is :room(output, _) | :open(output) {
    design.wiring[at].outputs.get(Int(output)) is some(queue) and not state.streams[queue].is_closed
  } by {
    prove every other in instruction.trigger { instruction.demands(other) }
  }

  match need {
    :on(_) | :off(_) => {}
    :sample(input) | :tag(input, _) | :not_tag(input, _) => {
      prove needs_sample(instruction, input)
      prove state.head(design, at, Int(input))
        == Sample { value: 0, tag: best_tag(instruction, input) }
      tag_is_accepted(instruction, input)
    }
    :ended(input) => prove state.has_ended(design, at, Int(input))
    :room(output, slots) => {
      leaves_room(design, at, address, output, slots)
      prove state.free(design, at, Int(output)) is some(free) and free >= slots
    }
    :open(output) => prove state.free(design, at, Int(output)) is not none
  }
}

proof fn leaves_room(design: Design, at: Size, address: Size, output: Output, slots: Slots) {
  require at < design.processors.size, address < design.processors[at].program.size

  spec instruction = design.processors[at].program[address]

  require instruction.demands(:room(output, slots))

  claim design.wiring[at].outputs.get(Int(output)) is some(queue)
    and best_stream(instruction, design.wiring[at], queue).waiting.size + slots
      <= design.queues[queue].capacity()
}

proof fn tag_is_accepted(instruction: Instruction, input: Input) {
  require instruction.is_consistent(), instruction.leaves_a_tag()
  claim every need in instruction.trigger {
    (if need is :tag(i, tag) and i == input { best_tag(instruction, input) == tag })
      and (if need is :not_tag(i, tag) and i == input { best_tag(instruction, input) != tag })
  }
}
