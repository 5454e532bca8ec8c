// What a setting may change, in random networks.

import random
import triggered { Ledger, Network }
import ./model { is_callers }
import ./random_designs { deliver, random_deliveries, random_design, random_setting, try_setting }

// This doesn't rely on the model. It also shows that random settings reach each kind of outcome.
test "a setting changes nothing but what it names, and what follows from that" {
  set_time_limit(120s)
  var refused = 0, left_stopped = 0, stopped = 0, readied = 0
  for seed in 0..200 {
    var rng = random.new(seed)
    design = random_design(edit rng)
    var network = Network(design.processors, design.queues)
    deliver(
      edit network,
      random_deliveries(edit rng, design, fewest: 9, most: 9, close_chance: 0.0),
    )
    for _ in 0..20 {
      _ = network.run(rng.below(2))
      (setting, before) = (random_setting(edit rng, design), network.report())
      if not try_setting(edit network, setting) {
        expect setting is :bit(name, _, _) and before.stopped.has(name)
        expect network.report() == before
        refused += 1
        continue
      }

      after = network.report()
      var expected = copy before.processors
      match setting {
        :register(name, register, value) => expected[name].registers[register] = value
        :bit(name, bit, is_on) => {
          edit it = expected[name]
          it.bits_on =
            (it.bits_on.filter(other => other != bit) + [bit].filter(_ => is_on)).sorted()
          it.stall = after.processors[name].stall
          was = before.processors[name]
          left_stopped += Int(before.stopped.has(name) and it.bits_on != was.bits_on)
          stopped += Int(after.stopped.size > before.stopped.size)
          readied += Int(was.stall is not none and it.stall is none)
        }
      }

      expect after.processors == expected and after.cycles == before.cycles
      for name, was in before.queues {
        expect Ledger { ..after.queues[name], stranded: was.stranded } == was
      }
    }
  }

  expect refused >= 5 and left_stopped >= 5 and stopped >= 5 and readied >= 5
}

test "a caller's bit is never refused, and stops, strands and blames nothing" (seed: Int) {
  var rng = random.new(seed)
  design = random_design(edit rng)
  var network = Network(design.processors, design.queues)
  deliver(edit network, random_deliveries(edit rng, design, fewest: 0, most: 8, close_chance: 0.3))
  for processor in design.processors {
    for bit in design.palette.bits.filter(bit => is_callers(processor, bit)) {
      for is_on in [true, rng.chance(0.5)] {
        _ = network.run(rng.below(3))
        before = network.report()
        network.set_bit(processor.name, bit, is_on)
        after = network.report()
        expect after.stopped == before.stopped and after.causes == before.causes
        expect after.queues == before.queues
      }
    }
  }
}
