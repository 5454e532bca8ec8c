import triggered { Network }

type Heard { delay: u8, power: u8, is_flagged: Bool }

// Times rise strictly, and one antenna has the odd ones, so there's only one right order.
fn stream(heard: [Heard], start: u32) -> List<Sample> {
  var time = start, samples = List<Sample>()
  for it in heard {
    time += 2 + 2 * u32(it.delay % 4)
    samples.push(reading_at(time, it.power, if it.is_flagged { interference } else { clean }))
  }

  samples
}

test "the network sorts and filters each observation" (observations: [(List<Heard>, List<Heard>)]) {
  var network = Network(
    [merger("merge", "east", "west", "merged"), trimmer("trim", "merged", "signal", 100)],
    [:source("east"), :source("west"), :link("merged", each(1, 2)), :sink("signal")],
  )

  finished = Sample { value: 0, tag: end }
  var expected = List<Sample>()
  for (first, second) in observations {
    (east, west) = (stream(first, 0), stream(second, 1))
    network.supply("east", east + [finished])
    network.supply("west", west + [finished])
    kept = (east + west).filter(sample => sample.tag == clean and power_of(sample) >= 100)
    expected.extend(kept.sorted_by(time_of) + [finished])
  }

  expect network.run(1_000_000) == :stalled
  expect network.collect("signal") == expected
}

// Times may repeat, within a stream or across the two, and then any order will do for those.
test "the network keeps each reading that's strong enough, in order of time" (
  first: [(u32, u16)],
  second: [(u32, u16)],
  noise_floor: u16,
) {
  var network = Network(
    [merger("merge", "east", "west", "merged"), trimmer("trim", "merged", "signal", noise_floor)],
    [:source("east"), :source("west"), :link("merged", 2), :sink("signal")],
  )

  finished = Sample { value: 0, tag: end }
  has_ties = each(false, true)
  var expected = List<(Int, Int)>()
  for (name, heard) in [("east", first), ("west", second)] {
    timed = heard.map(((time, power)) => (if has_ties { time % 3 } else { time }, power))
    for (time, power) in timed.sorted_by(it => it.0) {
      network.supply(name, [reading_at(time, power)])
      if power >= noise_floor { expected.push((time, power)) }
    }

    network.supply(name, [finished])
  }

  expect network.run(1_000_000) == :stalled
  var signal = network.collect("signal")
  expect signal.pop() == finished
  expect signal.map(time_of).is_sorted()
  expect signal.map(sample => (time_of(sample), power_of(sample))).sorted() == expected.sorted()
}
