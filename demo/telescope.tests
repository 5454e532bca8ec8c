import triggered { Network }

type Heard { delay: u8, power: u8, is_flagged: Bool }

// Times rise strictly, and one antenna has the odd ones, so there's only one right order.
fn stream(heard: [Heard], start: u32) -> List<Sample> {
  var time = start, samples = List<Sample>()
  for it in heard {
    time += 2 + 2 * u32(it.delay % 4)
    samples.push(reading_at(time, it.power, if it.is_flagged { interference } else { clean }))
  }

  samples
}

test "the network sorts and filters each observation" (observations: [(List<Heard>, List<Heard>)]) {
  var network = Network(
    [merger("merge", "east", "west", "merged"), trimmer("trim", "merged", "signal", 100)],
    [:source("east"), :source("west"), :link("merged", each(1, 2)), :sink("signal")],
  )

  finished = Sample { value: 0, tag: end }
  var expected = List<Sample>()
  for (first, second) in observations {
    (east, west) = (stream(first, 0), stream(second, 1))
    network.supply("east", east + [finished])
    network.supply("west", west + [finished])
    kept = (east + west).filter(sample => sample.tag == clean and power_of(sample) >= 100)
    expected.extend(kept.sorted_by(time_of) + [finished])
  }

  expect network.run(1_000_000) == :stalled
  expect network.collect("signal") == expected
}
