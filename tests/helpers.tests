import triggered { Instruction, Processor, Sample }

// A processor that passes each sample on unchanged.
pub fn repeater(name: Str, from: Str, to: Str) -> Processor {
  pass = Instruction {
    name: "pass",
    compute: :value(:head(:in0)),
    actions: [:consume(:in0), :relay(:in0, :out0)],
  }

  Processor { name, inputs: [from], outputs: [to], program: [pass] }
}

pub fn numbered(count: Size) -> List<Sample> { List.filled_by(count, value => Sample { value }) }
