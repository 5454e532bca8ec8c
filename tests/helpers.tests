// Small programs, networks and runs that several files of tests use.

import triggered {
  Condition, Input, Instruction, Network, Processor, Queue, Register, Report, Sample, Tag,
}

pub fn pass(input: Input = :in0) -> Instruction {
  Instruction {
    name: "pass",
    compute: :value(:head(input)),
    actions: [:consume(input), :relay(input, :out0)],
  }
}

// A processor that passes each sample on unchanged.
pub fn repeater(name: Str, from: Str, to: Str) -> Processor {
  Processor { name, inputs: [from], outputs: [to], program: [pass()] }
}

// The same, but it closes its output once its input has ended.
pub fn closing_repeater(name: Str, from: Str, to: Str) -> Processor {
  end = Instruction { name: "end", trigger: [:ended(:in0)], actions: [:close(:out0)] }
  Processor { name, inputs: [from], outputs: [to], program: [end, pass()] }
}

// It passes from its first input while bit 0 is off, and from its second while it's on.
pub fn picker(first: Str, second: Str) -> Processor {
  program = [
    Instruction { ..pass(:in0), name: "take_{first}", trigger: [:off(0)] },
    Instruction { ..pass(:in1), name: "take_{second}", trigger: [:on(0)] },
  ]

  Processor { name: "p", inputs: [first, second], outputs: ["out"], program }
}

// A network of one processor, p, which reads these sources and writes the sink.
pub fn alone(
  program: [Instruction],
  sources: [Text] = ["raw"],
  take sink: Queue = :sink("out"),
) -> Network {
  Network(
    [Processor { name: "p", inputs: sources, outputs: [sink.name()], program }],
    sources.map(name => Queue.source(name)) + [sink],
  )
}

// A network that clips each sample at the value in this register.
pub fn clipper(threshold: Register) -> Network {
  alone([Instruction { ..pass(), compute: :min(:head(:in0), :register(threshold)) }])
}

// A trigger that rules out every other tag, which is how one asks for any of several.
pub fn all_tags_but(input: Input, spared: [Tag]) -> List<Condition> {
  List
    .filled_by(256, tag => u8(tag))
    .filter(tag => not spared.has(tag))
    .map(tag => Condition.not_tag(input, tag))
}

pub fn numbered(count: Size) -> List<Sample> { List.filled_by(count, value => Sample { value }) }

pub fn samples_of(values: [Int]) -> List<Sample> { values.map(value => Sample { value }) }

fn settle(edit network: Network) { expect network.run(999) == :stalled }

// Runs until it stalls, and returns the report.
pub fn settled(edit network: Network) -> Report {
  settle(edit network)
  network.report()
}

// Runs until it stalls, and returns the values that came out.
pub fn drain(edit network: Network) -> List<Int> {
  settle(edit network)
  network.collect("out").map(sample => sample.value)
}

// The same, after supplying raw.
pub fn feed(edit network: Network, samples: [Sample]) -> List<Int> {
  network.supply("raw", samples)
  drain(edit network)
}

pub fn stall_text(network: Network, name: Str = "p") -> Text {
  if network.report().processors[name].stall is some(stall) { "{stall}" } else { "ready" }
}
