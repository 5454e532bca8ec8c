// Runs the telescope's network on a short observation, in which the west antenna's data comes late.

import triggered { Network, Sample }
import ./telescope { end, interference, merger, power_of, reading_at, time_of, trimmer }

fn run_and_print(edit network: Network) {
  if network.run(1000) is :out_of_cycles { Console.print("still running") }
  for sample in network.collect("signal") {
    Console.print(
      if sample.tag == end { "end" } else { "time {time_of(sample)}, power {power_of(sample)}" }
    )
  }

  Console.print("{network.report()}")
}

fn main() {
  var network = Network(
    [merger("merge", "east", "west", "merged"), trimmer("trim", "merged", "signal", 100)],
    [:source("east"), :source("west"), :link("merged", 2), :sink("signal")],
  )

  finished = Sample { value: 0, tag: end }
  network.supply("east", [reading_at(1, 340), reading_at(4, 12), reading_at(6, 910), finished])
  network.supply("west", [reading_at(2, 505), reading_at(3, 65_000, interference)])
  run_and_print(edit network)

  Console.print("\nThe rest of west arrives.")
  network.supply("west", [reading_at(5, 100), reading_at(7, 99), finished])
  run_and_print(edit network)
}
