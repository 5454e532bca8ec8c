import random
import sim
import tasks
import triggered {
  Action, Bit, Instruction, Ledger, NameError, Network, Operation, Processor, Register, Sample,
}
import ./helpers { alone, drain, feed, pass, repeater, samples_of, stall_text }
import ./model { is_callers }
import ./random_designs { deliver, random_deliveries, random_design, random_setting, try_setting }

fn sending(compute: Operation) -> Instruction { Instruction { ..pass(), compute } }
fn clipper() -> Network { alone([sending(:min(:head(:in0), :register(0)))]) }

test "a threshold can be changed between runs" {
  var network = clipper()
  network.set_register("p", 0, 100)
  expect feed(edit network, samples_of([7, 250])) == [7, 100]
  network.set_register("p", 0, 50)
  expect feed(edit network, samples_of([60, 20])) == [50, 20]

  report = network.report()
  expect report.cycles == 4 and report.processors["p"].firings == [("pass", 4)]
  expect report.processors["p"].registers[0] == 50
}

test "a setting leaves the samples on their way, and the other processors, as they were" {
  program = [sending(:add(:head(:in0), :register(15)))]
  a = Processor { name: "a", inputs: ["raw"], outputs: ["mid"], program }
  b = Processor { name: "b", inputs: ["mid"], outputs: ["out"], program }
  var network = Network(each([a, b], [b, a]), [:source("raw"), :link("mid", 2), :sink("out")])
  network.supply("raw", samples_of([1, 2, 3, 4]))
  expect network.run(2) == :out_of_cycles and network.collect("out") == samples_of([1])

  network.set_register("a", 15, 10)
  expect drain(edit network) == [2, 13, 14] and network.cycles == 5
  expect network.report().processors["b"].registers[15] == 0
}

test "a register that was set lasts until an instruction stores to it" {
  sum = sending(:add(:head(:in0), :register(0)))
  var network = alone([Instruction { ..sum, actions: sum.actions + [:store(0)] }])
  network.set_register("p", 0, 100)
  expect feed(edit network, samples_of([1, 2])) == [101, 103]
  expect network.report().processors["p"].registers[0] == 103

  network.set_register("p", 0, Int.max_value())
  expect feed(edit network, samples_of([1])) == [Int.min_value()]
}

test "each register takes any value, and the report changes in nothing else" {
  register = each(List<Register>.filled_by(16, it => it))
  value = each(0, -1, Int.min_value(), Int.max_value())
  var network = alone([sending(:bit_xor(:head(:in0), :register(register)))])
  network.supply("raw", samples_of([5]))
  var expected = network.report()
  expected.processors["p"].registers[register] = value

  network.set_register("p", register, value)
  expect network.report() == expected
  expect drain(edit network) == [5 ^ value]
}

// The values, of which one has tag 1.
fn flagging(flagged: Int, values: [Int]) -> List<Sample> {
  values.map(value => Sample { value, tag: u8(value == flagged) })
}

test "a bit switches trimming off, and on again" {
  var network = alone([
    Instruction { ..pass(), name: "bypass", trigger: [:on(15)] },
    Instruction { name: "skip", trigger: [:tag(:in0, 1)], actions: [:discard(:in0)] },
    pass(),
  ])

  expect feed(edit network, flagging(2, [1, 2, 3])) == [1, 3]
  network.set_bit("p", 15, true)
  network.set_bit("p", 15, true)
  expect feed(edit network, flagging(5, [4, 5])) == [4, 5]
  network.set_bit("p", 15, false)
  expect feed(edit network, flagging(6, [6, 7])) == [7]
  expect network.report().processors["p"].firings == [("bypass", 2), ("skip", 2), ("pass", 3)]
}

// It passes from its first input while bit 0 is off, and from its second while it's on.
fn picker(first: Str, second: Str) -> Processor {
  program = [
    Instruction { ..pass(:in0), name: "take_{first}", trigger: [:off(0)] },
    Instruction { ..pass(:in1), name: "take_{second}", trigger: [:on(0)] },
  ]

  Processor { name: "p", inputs: [first, second], outputs: ["out"], program }
}

fn switch() -> Network {
  Network([picker("east", "west")], [:source("east"), :source("west"), :sink("out")])
}

test "a report shows a bit, and the stall that it ends, with no run in between" {
  var network = switch()
  network.supply("west", samples_of([8]))
  expect drain(edit network) == [] and network.report().verdict == :waiting
  expect stall_text(network) == "waiting: take_east (east is empty)"

  network.set_bit("p", 0, true)
  report = network.report()
  expect report.processors["p"].bits_on == [0] and report.processors["p"].stall is none
  expect report.cycles == 0 and report.verdict == :running
  expect drain(edit network) == [8] and stall_text(network) == "waiting: take_west (west is empty)"
}

// Nothing is stopped or stranded, and it's up to the caller.
fn is_idle(network: Network) -> Bool {
  report = network.report()
  report.verdict == :waiting
    and report.stopped.is_empty()
    and report.queues.all((_, ledger) => ledger.stranded == 0)
}

test "a bit pauses a processor and resumes it, and can still be set once that has finished" {
  var network = alone([Instruction { ..pass(), trigger: [:off(0)] }])
  network.supply("raw", samples_of([1, 2, 3]))
  expect network.run(1) == :out_of_cycles and network.collect("out") == samples_of([1])

  network.set_bit("p", 0, true)
  expect drain(edit network) == [] and is_idle(network)
  expect network.report().processors["p"].stall == :halted
  network.set_bit("p", 0, false)
  expect drain(edit network) == [2, 3]

  network.close("raw")
  expect network.report().verdict == :finished
  for is_on in [true, false] {
    network.set_bit("p", 0, is_on)
    expect network.report().verdict == :finished
  }
}

test "a change of mode can take two settings" {
  var network = alone([
    Instruction { ..pass(), name: "normal", trigger: [:off(0), :off(1)] },
    Instruction { ..pass(), name: "calibrate", trigger: [:on(0), :on(1)] },
  ])

  network.supply("raw", samples_of([1, 2, 3]))
  network.set_bit("p", 0, true)
  network.set_bit("p", 1, true)
  expect drain(edit network) == [1, 2, 3]
  expect network.report().processors["p"].firings == [("normal", 0), ("calibrate", 3)]
}

test "a bypass can be turned on after an odd tag has arrived" {
  var network = alone([
    Instruction { ..pass(), name: "bypass", trigger: [:on(15)] },
    Instruction { ..pass(), trigger: [:tag(:in0, 0)] },
  ])

  expect feed(edit network, [Sample { value: 1, tag: 9 }] + samples_of([2, 3])) == []
  expect stall_text(network) == "jammed: pass (raw starts with tag 9)" and is_idle(network)
  network.set_bit("p", 15, true)
  expect drain(edit network) == [1, 2, 3]
}

test "a processor can be switched to west once east has ended" {
  var network = switch()
  network.supply("east", samples_of([1]))
  network.supply("west", samples_of([8]))
  network.close("east")
  network.close("west")
  expect drain(edit network) == [1] and is_idle(network)
  network.set_bit("p", 0, true)
  expect drain(edit network) == [8] and network.report().verdict == :finished
}

test "a processor can be switched away from a writer that has stopped" {
  var network = Network(
    [picker("link", "east"), repeater("feed", "west", "link")],
    [:source("east"), :source("west"), :link("link", 2), :sink("out")],
  )

  network.supply("east", samples_of([8]))
  network.close("west")
  network.set_bit("p", 0, true)
  expect drain(edit network) == [8]
  expect network.report().stopped.keys() == ["feed"] and network.report().verdict == :waiting
}

test "a processor that writes its own bit stops itself for good" {
  once = Instruction { ..pass(), trigger: [:off(0)], actions: pass().actions + [:set(0)] }
  var network = alone([once])
  expect feed(edit network, samples_of([1, 2])) == [1]

  report = network.report()
  expect report.stopped.keys() == ["p"] and report.causes.get("p") == :dead_end
  expect report.verdict == :stuck and report.queues["raw"].stranded == 1
  expect network.set_bit("p", 0, false) fails :stopped_processor("p")
}

test "each bit can be set alone, and lasts until an instruction changes it" {
  all = List<Bit>.filled_by(16, it => it)
  (bit, others_are_on) = (each(all), each(false, true))
  once = Instruction { name: "once", trigger: [:on(bit)], actions: [:send(:out0, 0), :clear(bit)] }
  var network = alone([once, pass()])
  others = all.filter(it => others_are_on and it != bit)
  for other in others { network.set_bit("p", other, true) }
  expect drain(edit network) == []

  network.set_bit("p", bit, true)
  expect network.report().processors["p"].bits_on == (others + [bit]).sorted()
  network.set_bit("p", bit, false)
  expect network.report().processors["p"].bits_on == others and drain(edit network) == []

  network.set_bit("p", bit, true)
  expect drain(edit network) == [0] and network.report().processors["p"].bits_on == others
}

// This never fires, but it makes these bits the program's, and not the caller's.
fn writing(bits: [Bit]) -> Instruction {
  actions = bits.map(bit => Action.set(bit)) + [:clear(9)]
  Instruction { name: "never", trigger: [:on(9)], actions }
}

test "a setting can't wake a processor that its bits have stopped" {
  var network = alone([Instruction { ..pass(), trigger: [:on(0), :on(1)] }, writing([0, 1])])
  network.supply("raw", samples_of([1]))

  // These leave it stopped.
  network.set_register("p", 3, 9)
  network.set_bit("p", 1, false)
  network.set_bit("p", 0, true)
  before = network.report()
  expect before.processors["p"].registers[3] == 9 and before.processors["p"].bits_on == [0]
  expect before.stopped.has("p")

  expect network.set_bit("p", 1, true) fails :stopped_processor("p")
  expect network.report() == before and drain(edit network) == []
}

test "a setting can't wake a processor whose input has ended, even if it would only wait" {
  var p = picker("east", "west")
  p.program.push(writing([0]))
  var network = Network([p], [:source("east"), :source("west"), :sink("out")])
  network.close("east")
  expect network.set_bit("p", 0, true) fails :stopped_processor("p")
  expect network.report().verdict == :finished
}

test "a processor in deadlock can be switched to a writer that's stopped, and to no other" {
  program = [
    Instruction { ..pass(:in0), trigger: [:off(0)] },
    Instruction { ..pass(:in1), trigger: [:on(0)] },
    Instruction { ..pass(:in2), trigger: [:on(1)] },
    Instruction { ..pass(:in3), trigger: [:on(2)] },
    writing([0, 1, 2]),
  ]

  var network = Network(
    [
      Processor { name: "p", inputs: ["back", "dead", "live", "raw"], outputs: ["forth"], program },
      repeater("q", "forth", "back"),
      Processor { name: "halted", outputs: ["dead"], program: [] },
      repeater("relay", "far", "live"),
    ],
    [
      :source("raw"),
      :source("far"),
      :link("forth", 1),
      :link("back", 1),
      :link("dead", 1),
      :link("live", 1),
    ],
  )

  network.supply("raw", samples_of([1]))
  expect network.report().causes.keys() == ["p", "q"]
  expect network.set_bit("p", each(1, 2), true) fails :stopped_processor("p")
  network.set_bit("p", 0, true)
  expect network.report().causes.keys() == ["halted"]
}

test "setting a bit that the program writes may stop a processor for good" {
  var network = alone([Instruction { ..pass(), trigger: [:off(0)] }, writing([0])])
  network.set_bit("p", 0, true)
  expect network.report().verdict == :finished
  expect network.set_bit("p", 0, false) fails :stopped_processor("p")
}

test "a processor that also waits on an open source can be paused and resumed" {
  program = [
    Instruction { ..pass(), trigger: [:on(0)] },
    Instruction { name: "idle", actions: [:discard(:in1)] },
  ]

  var network = Network(
    [Processor { name: "p", inputs: ["raw", "spare"], outputs: ["out"], program }],
    [:source("raw"), :source("spare"), :sink("out")],
  )

  for value in [1, 2] {
    expect feed(edit network, samples_of([value])) == [] and network.report().verdict == :waiting
    network.set_bit("p", 0, true)
    expect drain(edit network) == [value]
    network.set_bit("p", 0, false)
  }
}

// This doesn't rely on the model. It also shows that random settings reach each kind of outcome.
test "a setting changes nothing but what it names, and what follows from that" {
  set_time_limit(120s)
  var refused = 0, left_stopped = 0, stopped = 0, readied = 0
  for seed in 0..200 {
    var rng = random.new(seed)
    design = random_design(edit rng)
    var network = Network(design.processors, design.queues)
    deliver(
      edit network,
      random_deliveries(edit rng, design, fewest: 9, most: 9, close_chance: 0.0),
    )
    for _ in 0..20 {
      _ = network.run(rng.below(2))
      (setting, before) = (random_setting(edit rng, design), network.report())
      if not try_setting(edit network, setting) {
        expect setting is :bit(name, _, _) and before.stopped.has(name)
        expect network.report() == before
        refused += 1
        continue
      }

      after = network.report()
      var expected = copy before.processors
      match setting {
        :register(name, register, value) => expected[name].registers[register] = value
        :bit(name, bit, is_on) => {
          edit it = expected[name]
          it.bits_on =
            (it.bits_on.filter(other => other != bit) + [bit].filter(_ => is_on)).sorted()
          it.stall = after.processors[name].stall
          was = before.processors[name]
          left_stopped += Int(before.stopped.has(name) and it.bits_on != was.bits_on)
          stopped += Int(after.stopped.size > before.stopped.size)
          readied += Int(was.stall is not none and it.stall is none)
        }
      }

      expect after.processors == expected and after.cycles == before.cycles
      for name, was in before.queues {
        expect Ledger { ..after.queues[name], stranded: was.stranded } == was
      }
    }
  }

  expect refused >= 5 and left_stopped >= 5 and stopped >= 5 and readied >= 5
}

test "a caller's bit is never refused, and stops, strands and blames nothing" (seed: Int) {
  var rng = random.new(seed)
  design = random_design(edit rng)
  var network = Network(design.processors, design.queues)
  deliver(edit network, random_deliveries(edit rng, design, fewest: 0, most: 8, close_chance: 0.3))
  for processor in design.processors {
    for bit in design.palette.bits.filter(bit => is_callers(processor, bit)) {
      for is_on in [true, rng.chance(0.5)] {
        _ = network.run(rng.below(3))
        before = network.report()
        network.set_bit(processor.name, bit, is_on)
        after = network.report()
        expect after.stopped == before.stopped and after.causes == before.causes
        expect after.queues == before.queues
      }
    }
  }
}

type Use = in_an_instruction | as_a_register | as_a_bit

fn panics(use: Use, number: Int) -> Bool {
  tasks.isolated(() => {
    var network = clipper()
    match use {
      :in_an_instruction => _ = alone([sending(:min(:head(:in0), :register(number)))])
      :as_a_register => network.set_register("p", number, 1)
      :as_a_bit => network.set_bit("p", number, true)
    }

    false
  }) catch tasks.StopReport(_) {
    true
  }
}

test "a number that's out of range panics, as it does in an instruction" {
  sim.allow_panics(1)
  number = each(-1, 0, 15, 16)
  expect panics(each(Use.all), number) == (number is -1 | 16)
}

test "only a processor can be set" {
  var network = clipper()
  network.set_register("p", 0, 100)
  network.supply("raw", samples_of([7, 250]))
  (name, before) = (each("nobody", "raw", ""), network.report())
  expect network.set_register(name, 0, 1) fails :no_such_processor(given) and given == name
  expect network.set_bit(name, 0, each(true, false)) fails :no_such_processor(given)
    and given == name
  expect network.report() == before
}

expect "{NameError.no_such_processor("typo")}" == "there's no processor named typo"

expect "{NameError.stopped_processor("p")}"
  == "the processor p is stopped for good, and that setting would wake it"
