// Runs a million samples in one batch through a chain of processors, outside the tests' sandbox.

import triggered { Instruction, Network, Processor, Queue, Sample }

const stages = 8
const count = 1_000_000

fn main() -> u8 {
  increment = Instruction {
    name: "increment",
    compute: :add(:head(:in0), :constant(1)),
    actions: [:consume(:in0), :relay(:in0, :out0)],
  }

  processors = List.filled_by(stages, at => Processor {
    name: "p{at}",
    inputs: ["q{at}"],
    outputs: ["q{at + 1}"],
    program: [increment],
  })

  links = List.filled_by(stages - 1, at => Queue.link("q{at + 1}", 2))
  var network = Network(processors, links + [:source("q0"), :sink("q{stages}")])
  network.supply("q0", List.filled_by(count, at => Sample { value: at, tag: u8(at % 256) }))
  stop = network.run(2 * count)

  expected = List.filled_by(count, at => Sample { value: at + stages, tag: u8(at % 256) })
  if stop == :stalled
      and network.cycles == count + stages - 1
      and network.collect("q{stages}") == expected {
    return 0
  }

  Log.line("wrong output, {network.report()}")
  1
}
