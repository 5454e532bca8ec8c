// Setting a bit that the program writes too, which is refused if it would wake a stopped processor.

import triggered { Action, Bit, Instruction, NameError, Network, Processor }
import ./helpers { alone, drain, feed, pass, picker, repeater, samples_of }

test "each bit can be set alone, and lasts until an instruction changes it" {
  all = List<Bit>.filled_by(16, it => it)
  (bit, others_are_on) = (each(all), each(false, true))
  once = Instruction { name: "once", trigger: [:on(bit)], actions: [:send(:out0, 0), :clear(bit)] }
  var network = alone([once, pass()])
  others = all.filter(it => others_are_on and it != bit)
  for other in others { network.set_bit("p", other, true) }
  expect drain(edit network) == []

  network.set_bit("p", bit, true)
  expect network.report().processors["p"].bits_on == (others + [bit]).sorted()
  network.set_bit("p", bit, false)
  expect network.report().processors["p"].bits_on == others and drain(edit network) == []

  network.set_bit("p", bit, true)
  expect drain(edit network) == [0] and network.report().processors["p"].bits_on == others
}

test "a processor that writes its own bit stops itself for good" {
  once = Instruction { ..pass(), trigger: [:off(0)], actions: pass().actions + [:set(0)] }
  var network = alone([once])
  expect feed(edit network, samples_of([1, 2])) == [1]

  report = network.report()
  expect report.stopped.keys() == ["p"] and report.causes.get("p") == :dead_end
  expect report.verdict == :stuck and report.queues["raw"].stranded == 1
  expect network.set_bit("p", 0, false) fails :stopped_processor("p")
}

// This never fires, but it makes these bits the program's, and not the caller's.
fn writing(bits: [Bit]) -> Instruction {
  actions = bits.map(bit => Action.set(bit)) + [:clear(9)]
  Instruction { name: "never", trigger: [:on(9)], actions }
}

test "a setting can't wake a processor that its bits have stopped" {
  var network = alone([Instruction { ..pass(), trigger: [:on(0), :on(1)] }, writing([0, 1])])
  network.supply("raw", samples_of([1]))

  // These leave it stopped.
  network.set_register("p", 3, 9)
  network.set_bit("p", 1, false)
  network.set_bit("p", 0, true)
  before = network.report()
  expect before.processors["p"].registers[3] == 9 and before.processors["p"].bits_on == [0]
  expect before.stopped.has("p")

  expect network.set_bit("p", 1, true) fails :stopped_processor("p")
  expect network.report() == before and drain(edit network) == []
}

test "a setting can't wake a processor whose input has ended, even if it would only wait" {
  var p = picker("east", "west")
  p.program.push(writing([0]))
  var network = Network([p], [:source("east"), :source("west"), :sink("out")])
  network.close("east")
  expect network.set_bit("p", 0, true) fails :stopped_processor("p")
  expect network.report().verdict == :finished
}

test "a processor in deadlock can be switched to a writer that's stopped, and to no other" {
  program = [
    Instruction { ..pass(:in0), trigger: [:off(0)] },
    Instruction { ..pass(:in1), trigger: [:on(0)] },
    Instruction { ..pass(:in2), trigger: [:on(1)] },
    Instruction { ..pass(:in3), trigger: [:on(2)] },
    writing([0, 1, 2]),
  ]

  var network = Network(
    [
      Processor { name: "p", inputs: ["back", "dead", "live", "raw"], outputs: ["forth"], program },
      repeater("q", "forth", "back"),
      Processor { name: "halted", outputs: ["dead"], program: [] },
      repeater("relay", "far", "live"),
    ],
    [
      :source("raw"),
      :source("far"),
      :link("forth", 1),
      :link("back", 1),
      :link("dead", 1),
      :link("live", 1),
    ],
  )

  network.supply("raw", samples_of([1]))
  expect network.report().causes.keys() == ["p", "q"]
  expect network.set_bit("p", each(1, 2), true) fails :stopped_processor("p")
  network.set_bit("p", 0, true)
  expect network.report().causes.keys() == ["halted"]
}

test "setting a bit that the program writes may stop a processor for good" {
  var network = alone([Instruction { ..pass(), trigger: [:off(0)] }, writing([0])])
  network.set_bit("p", 0, true)
  expect network.report().verdict == :finished
  expect network.set_bit("p", 0, false) fails :stopped_processor("p")
}

expect "{NameError.stopped_processor("p")}"
  == "the processor p is stopped for good, and that setting would wake it"
