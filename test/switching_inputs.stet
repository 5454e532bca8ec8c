// Switches the input of every processor in a long chain, by a bit that no instruction writes.

import triggered { Input, Instruction, Network, Processor, Queue }

const count = 16_000
const time_limit = 2s

fn pass(input: Input) -> Instruction {
  Instruction {
    name: "pass",
    compute: :value(:head(input)),
    actions: [:consume(input), :relay(input, :out0)],
  }
}

// Each passes from a source of its own while bit 0 is off, and from the one before while it's on.
fn chain() -> Network {
  processors = List.filled_by(count, at => Processor {
    name: "p{at}",
    inputs: ["s{at}", "q{at}"],
    outputs: ["q{at + 1}"],
    program: [
      Instruction { ..pass(:in0), trigger: [:off(0)] },
      Instruction { ..pass(:in1), trigger: [:on(0)] },
    ],
  })

  var queues: List<Queue> = [:source("q0"), :sink("q{count}")]
  for at in 1..count { queues.push(:link("q{at}", 2)) }
  for at in 0..count { queues.push(:source("s{at}")) }
  Network(processors, queues)
}

fn main() -> u8 {
  var network = chain()
  start = Clock.monotonic()
  for at in 0..count {
    network.set_bit("p{at}", 0, true)
    if Clock.monotonic() - start >= time_limit {
      Log.line("only {at} of the {count} processors were switched in {time_limit}")
      return 1
    }
  }

  if not network.report().processors.all((_, it) => it.bits_on == [0]) {
    Log.line("a setting was lost")
    return 1
  }

  0
}
