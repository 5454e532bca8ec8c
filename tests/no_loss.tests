// Follows numbered samples through a network, without relying on the package's own counts.

import triggered { Input, Instruction, Network, Output, Processor, Sample }
import ./helpers { repeater }

fn move(from: Input, to: Output) -> Instruction {
  Instruction {
    name: "move",
    compute: :value(:head(from)),
    actions: [:consume(from), :relay(from, to)],
  }
}

type Small = Int where 1 <= it <= 4
type Step = supply(Bool, Small) | run(Small) | collect

// A splitter deals samples to whichever of two paths has room, and a joiner takes from whichever
// has a sample. One path is longer, so samples overtake each other.
fn diamond(short: Small, long: Small, last: Small) -> Network {
  splitter = Processor {
    name: "splitter",
    inputs: ["a", "b"],
    outputs: ["short", "long"],
    program: [move(:in0, :out0), move(:in0, :out1), move(:in1, :out1), move(:in1, :out0)],
  }

  joiner = Processor {
    name: "joiner",
    inputs: ["late", "short"],
    outputs: ["out"],
    program: [move(:in0, :out0), move(:in1, :out0)],
  }

  Network(
    [splitter, repeater("delay", "long", "late"), joiner],
    [
      :source("a"),
      :source("b"),
      :link("short", short),
      :link("long", long),
      :link("late", 1),
      :bounded_sink("out", last),
    ],
  )
}

test "every sample comes out exactly once" (short: Small, long: Small, last: Small, steps: [Step]) {
  var network = diamond(short, long, last), supplied = List<Sample>(), collected = List<Sample>()
  for step in steps {
    match step {
      :supply(is_first, count) => {
        samples = List.filled_by(count, at => Sample { value: supplied.size + at, tag: u8(at) })
        network.supply(if is_first { "a" } else { "b" }, samples)
        supplied.extend(samples)
      }
      :run(cycles) => _ = network.run(cycles)
      :collect => collected.extend(network.collect("out"))
    }

    queues = network.report().queues
    expect collected.size + queues.values().sum(ledger => ledger.waiting) == supplied.size
    expect queues["short"].waiting <= short and queues["long"].waiting <= long
    expect queues["late"].waiting <= 1 and queues["out"].waiting <= last
  }

  for _ in supplied {
    expect network.run(999) == :stalled
    collected.extend(network.collect("out"))
  }

  expect collected.sorted_by(sample => sample.value) == supplied
}
