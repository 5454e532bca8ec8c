import random
import triggered { Network }
import ./random_designs { deliver, random_deliveries, random_design, random_setting, try_setting }

// Processors are emulated in the order that they're listed, so this reorders them.
test "the order of the processors and queues changes nothing" (seed: Int, has_settings: Bool) {
  var rng = random.new(seed)
  var design = random_design(edit rng)
  var listed = Network(design.processors, design.queues)
  if rng.chance(0.5) { design.processors.reverse() } else { rng.shuffle(edit design.processors) }
  rng.shuffle(edit design.queues)
  var reordered = Network(design.processors, design.queues)
  expect reordered.report().processors.keys() == design.processors.map(it => it.name)
  stopped = reordered.report().stopped
  expect stopped.keys() == design.processors.map(it => it.name).filter(name => stopped.has(name))
  expect reordered.report().queues.keys() == design.queues.map(it => Text(it.name()))

  close_chance = if design.palette.has_ends { 0.7 } else { 0.0 }
  deliveries = random_deliveries(edit rng, design, fewest: 30, most: 30, close_chance: close_chance)
  deliver(edit listed, deliveries)
  deliver(edit reordered, deliveries)

  for _ in 0..40 {
    if has_settings and rng.chance(0.3) {
      setting = random_setting(edit rng, design)
      expect try_setting(edit listed, setting) == try_setting(edit reordered, setting)
    }

    expect listed.run(1) == reordered.run(1)
    expect listed.report() == reordered.report()
    for queue in design.queues {
      if queue is :sink(name) | :bounded_sink(name, _) {
        expect listed.collect(name) == reordered.collect(name)
      }
    }
  }
}
