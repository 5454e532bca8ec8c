import random
import triggered { Cause, Network, Report, Verdict }
import ./model { Model }
import ./random_designs {
  Delivery, Setting, random_deliveries, random_design, random_setting, try_setting,
}

fn deliver_to_both(edit network: Network, edit model: Model, delivery: Delivery) {
  Delivery { source, samples, is_last } = delivery
  if model.is_closed(source) {
    expect network.supply(source, samples) fails :closed_source(given) and given == source
  } else {
    network.supply(source, samples)
    model.supply(source, samples)
  }

  if is_last {
    network.close(source)
    model.close(source)
  }
}

fn set_both(edit network: Network, edit model: Model, setting: Setting) {
  is_accepted = try_setting(edit network, setting)
  match setting {
    :register(name, register, value) => model.set_register(name, register, value)
    :bit(name, bit, is_on) => expect model.set_bit(name, bit, is_on) == is_accepted
  }

  expect network.report() == model.report()
}

// Runs a random network on the package and the model, in several bursts, and compares all that a
// caller can see after each. Returns the last report.
fn compare_with_model(seed: Int, settings_per_run: Size = 0) -> Report {
  var rng = random.new(seed)
  design = random_design(edit rng)
  var network = Network(design.processors, design.queues)
  var model = Model(design.processors, design.queues)
  close_chance = if design.palette.has_ends { 0.3 } else { 0.0 }
  for _ in 0..5 {
    deliveries = random_deliveries(edit rng, design, fewest: 0, most: 8, close_chance: close_chance)
    for delivery in deliveries { deliver_to_both(edit network, edit model, delivery) }
    for _ in 0..settings_per_run {
      set_both(edit network, edit model, random_setting(edit rng, design))
    }

    cycles = rng.below(16)
    expect network.run(cycles) == model.run(cycles)
    expect network.report() == model.report()
    for queue in design.queues {
      if queue is :sink(name) | :bounded_sink(name, _) and rng.chance(0.7) {
        expect network.collect(name) == model.collect(name)
      }
    }
  }

  report = network.report()
  expect report == model.report()
  for _, it in report.queues {
    expect it.entered == it.consumed + it.discarded + it.collected + it.waiting
  }

  report
}

test "a random network behaves as the plain model does" (seed: Int) { _ = compare_with_model(seed) }

test "so does one whose caller sets registers and bits" (seed: Int) {
  set_time_limit(120s)
  _ = compare_with_model(seed, settings_per_run: 3)
}

test "the random networks are busy, and reach every kind of stall, verdict and cause" {
  set_time_limit(120s)
  var kinds = Set<Text>(), verdicts = Set<Verdict>(), causes = Set<Cause>()
  var consumed = 0, discarded = 0, collected = 0, live_clogs = 0
  for seed in 0..360 {
    report = compare_with_model(seed)
    verdicts.add(report.verdict)
    causes.extend(report.causes.values())
    for name, activity in report.processors {
      if not report.stopped.has(name) { live_clogs += activity.clogs.size }
      kinds.add(if activity.stall is some(stall) { "{stall}".cut(':').0 } else { "ready" })
    }

    for _, ledger in report.queues {
      consumed += ledger.consumed
      discarded += ledger.discarded
      collected += ledger.collected
    }
  }

  expect kinds == Set<Text>.of(["ready", "waiting", "jammed", "halted"])
  expect verdicts == Set.of(Verdict.all) and causes == Set.of(Cause.all)
  expect consumed > 600 and discarded > 600 and collected > 600 and live_clogs > 20
}
