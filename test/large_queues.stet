// Fills each kind of queue with millions of samples, in runs of millions of cycles.

import triggered { Instruction, Ledger, Network, Processor, Queue, Sample }

const capacity = 2_200_000
const count = 5_000_000

// A counter sends 1, 2, 3 and so on for as long as it has room, and a repeater passes them on.
fn counting(take link: Queue, take sink: Queue) -> Network {
  next = Instruction {
    name: "next",
    compute: :add(:register(0), :constant(1)),
    actions: [:store(0), :send(:out0, 0)],
  }

  pass = Instruction {
    name: "pass",
    compute: :value(:head(:in0)),
    actions: [:consume(:in0), :send(:out0, 0)],
  }

  Network(
    [
      Processor { name: "counter", outputs: ["link"], program: [next] },
      Processor { name: "repeater", inputs: ["link"], outputs: ["sink"], program: [pass] },
    ],
    [link, sink],
  )
}

fn numbers(first: Int, size: Size) -> List<Sample> {
  List.filled_by(size, at => Sample { value: first + at })
}

fn plain_sink_takes_a_whole_run() -> Bool {
  var network = counting(:link("link", 2), :sink("sink"))
  network.run(count) == :out_of_cycles
    and network.cycles == count
    and network.collect("sink") == numbers(1, count - 1)
}

fn bounded_queues_fill_exactly() -> Bool {
  var network = counting(:link("link", capacity), :bounded_sink("sink", capacity))
  network.run(count) == :stalled
    and network.cycles == 2 * capacity
    and network.report().queues["link"]
      == Ledger { entered: 2 * capacity, consumed: capacity, waiting: capacity }
    and network.collect("sink") == numbers(1, capacity)
    and network.run(count) == :stalled
    and network.collect("sink") == numbers(capacity + 1, capacity)
}

fn main() -> u8 {
  if not plain_sink_takes_a_whole_run() {
    Log.line("a long run into a plain sink went wrong")
    return 1
  }

  if not bounded_queues_fill_exactly() {
    Log.line("filling a large link and a large sink went wrong")
    return 1
  }

  0
}
