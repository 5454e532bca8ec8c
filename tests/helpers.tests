import triggered { Input, Instruction, Network, Processor, Sample }

pub fn pass(input: Input = :in0) -> Instruction {
  Instruction {
    name: "pass",
    compute: :value(:head(input)),
    actions: [:consume(input), :relay(input, :out0)],
  }
}

// A processor that passes each sample on unchanged.
pub fn repeater(name: Str, from: Str, to: Str) -> Processor {
  Processor { name, inputs: [from], outputs: [to], program: [pass()] }
}

// The same, but it closes its output once its input has ended.
pub fn closing_repeater(name: Str, from: Str, to: Str) -> Processor {
  end = Instruction { name: "end", trigger: [:ended(:in0)], actions: [:close(:out0)] }
  Processor { name, inputs: [from], outputs: [to], program: [end, pass()] }
}

pub fn numbered(count: Size) -> List<Sample> { List.filled_by(count, value => Sample { value }) }

pub fn samples_of(values: [Int]) -> List<Sample> { values.map(value => Sample { value }) }

pub fn stall_text(network: Network, name: Str = "p") -> Text {
  if network.report().processors[name].stall is some(stall) { "{stall}" } else { "ready" }
}
