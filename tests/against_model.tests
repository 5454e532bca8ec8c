import random
import triggered { Cause, Network, Report, Verdict }
import ./model { Model }
import ./random_designs { Setting, random_design, random_samples, random_setting, try_setting }

fn set_both(edit network: Network, edit model: Model, setting: Setting) {
  is_accepted = try_setting(edit network, setting)
  match setting {
    :register(name, register, value) => model.set_register(name, register, value)
    :bit(name, bit, is_on) => expect model.set_bit(name, bit, is_on) == is_accepted
  }

  expect network.report() == model.report()
}

// Runs a random network on the package and the model, in several bursts, and compares all that a
// caller can see after each. Returns the last report.
fn compare_with_model(seed: Int, settings_per_run: Size = 0) -> Report {
  var rng = random.new(seed)
  design = random_design(edit rng)
  var network = Network(design.processors, design.queues)
  var model = Model(design.processors, design.queues)
  for _ in 0..5 {
    for queue in design.queues {
      if queue is :source(name) {
        samples = random_samples(edit rng, design.palette, rng.below(9))
        if model.is_closed(name) {
          expect network.supply(name, samples) fails :closed_source(given) and given == name
        } else {
          network.supply(name, samples)
          model.supply(name, samples)
        }

        if design.palette.has_ends and rng.chance(0.3) {
          network.close(name)
          model.close(name)
        }
      }
    }

    for _ in 0..settings_per_run {
      set_both(edit network, edit model, random_setting(edit rng, design))
    }

    cycles = rng.below(16)
    expect network.run(cycles) == model.run(cycles)
    expect network.report() == model.report()
    for queue in design.queues {
      if queue is :sink(name) | :bounded_sink(name, _) and rng.chance(0.7) {
        expect network.collect(name) == model.collect(name)
      }
    }
  }

  report = network.report()
  expect report == model.report()
  for _, it in report.queues {
    expect it.entered == it.consumed + it.discarded + it.collected + it.waiting
  }

  report
}

test "a random network behaves as the plain model does" (seed: Int) { _ = compare_with_model(seed) }

test "so does one whose caller sets registers and bits" (seed: Int) {
  set_time_limit(120s)
  _ = compare_with_model(seed, settings_per_run: 3)
}

test "the random networks are busy, and reach every kind of stall, verdict and cause" {
  set_time_limit(120s)
  var kinds = Set<Text>(), verdicts = Set<Verdict>(), causes = Set<Cause>()
  var consumed = 0, discarded = 0, collected = 0, live_clogs = 0
  for seed in 0..360 {
    report = compare_with_model(seed)
    verdicts.add(report.verdict)
    causes.extend(report.causes.values())
    for name, activity in report.processors {
      if not report.stopped.has(name) { live_clogs += activity.clogs.size }
      kinds.add(if activity.stall is some(stall) { "{stall}".cut(':').0 } else { "ready" })
    }

    for _, ledger in report.queues {
      consumed += ledger.consumed
      discarded += ledger.discarded
      collected += ledger.collected
    }
  }

  expect kinds == Set<Text>.of(["ready", "waiting", "jammed", "halted"])
  expect verdicts == Set.of(Verdict.all) and causes == Set.of(Cause.all)
  expect consumed > 600 and discarded > 600 and collected > 600 and live_clogs > 20
}
