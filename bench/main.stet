// Times the package on a long observation, and checks the output against a sort and a filter.
//
// Usage: bench [READINGS_PER_ANTENNA]

import random { Rng }
import triggered { Network, Sample }
import ../demo/telescope { clean, end, interference, merger, power_of, reading_at, trimmer }

const antennas: List<Text> = ["a", "b", "c", "d"]
const noise_floor = 100
const batch_size = 4096

type Readings = Int where 0 <= it <= 100_000_000  // Any more, and a time might not fit in a u32.

fn telescope() -> Network {
  Network(
    [
      trimmer("trim_a", "a", "trimmed_a", noise_floor),
      trimmer("trim_b", "b", "trimmed_b", noise_floor),
      trimmer("trim_c", "c", "trimmed_c", noise_floor),
      trimmer("trim_d", "d", "trimmed_d", noise_floor),
      merger("merge_ab", "trimmed_a", "trimmed_b", "ab"),
      merger("merge_cd", "trimmed_c", "trimmed_d", "cd"),
      merger("merge_all", "ab", "cd", "signal"),
    ],
    [
      :source("a"),
      :source("b"),
      :source("c"),
      :source("d"),
      :link("trimmed_a", 4),
      :link("trimmed_b", 4),
      :link("trimmed_c", 4),
      :link("trimmed_d", 4),
      :link("ab", 4),
      :link("cd", 4),
      :sink("signal"),
    ],
  )
}

// The gaps, powers and flags are random, so the host can't predict which instruction is next.
fn observation(edit rng: Rng, count: Readings) -> List<Sample> {
  var samples = List<Sample>(), time: u32 = 0
  for _ in 0..count {
    time += u32(1 + rng.below(8))
    samples.push(
      reading_at(time, u16(rng.below(400)), if rng.chance(0.1) { interference } else { clean })
    )
  }

  samples.push(Sample { value: 0, tag: end })
  samples
}

fn expected_signal(streams: [List<Sample>]) -> List<Sample> {
  var kept =
    streams.flat_map(stream => stream.filter(it => it.tag == clean and power_of(it) >= noise_floor))
  kept.sort_by_int(sample => sample.value)
  kept.push(Sample { value: 0, tag: end })
  kept
}

fn main() -> u8 {
  count = Readings.of(if Env.args() is [word] { word.to_int() else -1 } else { 5_000_000 }) else {
    Log.line("usage: bench [READINGS_PER_ANTENNA]")
    return 2
  }

  var rng = random.new(1)
  streams = antennas.map(_ => observation(edit rng, count))

  start = Clock.monotonic()
  var network = telescope(), signal = List<Sample>()
  for from in 0..count + 1 by batch_size {
    for at, name in antennas {
      network.supply(name, streams[at][from..].first_items(batch_size))
    }

    _ = network.run(Int.max_value())
    signal.append(network.collect("signal"))
  }

  elapsed = Clock.monotonic() - start
  if signal != expected_signal(streams) {
    Log.line("the output is wrong")
    return 1
  }

  firings = network.report().processors.values().sum(activity => activity.firings.sum(it => it.1))
  Console.print(
    "{antennas.size * count} readings in, {signal.size - 1} out, {network.cycles} cycles, {firings} firings"
  )
  Log.line("{elapsed}, or {(elapsed.float_seconds() * 1e9 / F64(firings)).to_fixed(1)} ns a firing")
  0
}
