import triggered { Action, Instruction, Ledger, NameError, Network, Processor, Sample }
import ./helpers { alone, closing_repeater, numbered, repeater, samples_of, stall_text }

fn passing() -> Network {
  Network([repeater("p", "in", "out")], [:source("in"), :sink("out")])
}

test "a closed source keeps its samples, and closing it again is harmless" {
  var network = passing()
  network.supply("in", numbered(3))
  for _ in 0..each(1, 2) { network.close("in") }
  expect network.report().queues["in"] == Ledger { entered: 3, waiting: 3, is_closed: true }
  expect network.run(99) == :stalled and network.collect("out") == numbered(3)
  expect stall_text(network, "p") == "waiting: pass (in has ended)"
  expect "{network.report().queues["in"]}" == "3 entered, 3 consumed, closed"
  expect not network.report().queues["out"].is_closed
}

test "a closed source can't be supplied, even with nothing" {
  var network = passing()
  network.close("in")
  before = network.report()
  expect network.supply("in", numbered(each(0, 1))) fails :closed_source("in")
  expect network.report() == before
}

expect "{NameError.closed_source("east")}" == "the source east is closed"

test "the caller can only close a source" {
  var network = Network(
    [repeater("first", "in", "mid"), repeater("second", "mid", "out")],
    [:source("in"), :link("mid", 1), :sink("out")],
  )

  name = each("mid", "out", "typo")
  expect network.close(name) fails :no_such_source(given) and given == name
  expect network.report().queues.all((_, ledger) => not ledger.is_closed)
}

test "an input has ended once it's both closed and empty" {
  total = Instruction {
    name: "total",
    trigger: [:ended(:in0), :off(0)],
    compute: :value(:register(0)),
    actions: [:send(:out0, 0), :set(0)],
  }

  add = Instruction {
    name: "add",
    compute: :add(:head(:in0), :register(0)),
    actions: [:consume(:in0), :store(0)],
  }

  var network = alone([total, add], ["in"])
  expect stall_text(network, "p") == "waiting: total (in hasn't ended)\nwaiting: add (in is empty)"
  network.supply("in", numbered(5))
  network.close("in")
  expect network.run(99) == :stalled and network.cycles == 6
  expect network.collect("out") == [Sample { value: 10 }]
}

test "a last sample that's sent with a close comes before the end, in any order" {
  actions: List<Action> = each([:send(:out0, 0), :close(:out0)], [:close(:out0), :send(:out0, 0)])
  last = Instruction { name: "last", compute: :value(:constant(7)), actions }
  a = Processor { name: "a", outputs: ["link"], program: [last] }
  b = closing_repeater("b", "link", "out")
  var network = Network(each([a, b], [b, a]), [:link("link", 1), :sink("out")])
  expect network.run(99) == :stalled and network.cycles == 3

  report = network.report()
  expect report.processors["a"].firings == [("last", 1)]
  expect report.processors["b"].firings == [("end", 1), ("pass", 1)]
  expect report.verdict == :finished and network.collect("out") == samples_of([7])
}

test "others see a close in the next cycle" {
  close = Instruction { name: "close", actions: [:close(:out0)] }
  a = Processor { name: "a", outputs: ["link"], program: [close] }
  b = closing_repeater("b", "link", "out")
  var network = Network(each([a, b], [b, a]), [:link("link", 1), :sink("out")])
  expect network.run(1) == :out_of_cycles and not network.report().queues["out"].is_closed
  expect network.run(1) == :stalled and network.report().queues["out"].is_closed
}

test "a close needs no free slot, and a closed sink can be collected" {
  var network =
    Network([closing_repeater("b", "in", "out")], [:source("in"), :bounded_sink("out", 2)])
  network.supply("in", samples_of([1, 2, 3, 4]))
  network.close("in")
  expect network.run(99) == :stalled
  expect network.report().verdict == :waiting and network.report().stopped.is_empty()
  expect stall_text(network, "b") == "waiting: end (in hasn't ended)\nwaiting: pass (out is full)"

  expect network.collect("out") == samples_of([1, 2])
  expect network.run(99) == :stalled and network.report().queues["out"].is_closed
  expect network.report().verdict == :finished and network.collect("out") == samples_of([3, 4])
  expect stall_text(network, "b")
    == "waiting: end (out is closed)\nwaiting: pass (in has ended, out is closed)"
}

test "an instruction isn't ready if an output that it closes, sends to or wants room in is closed" {
  close = Instruction { name: "close", trigger: [:off(0)], actions: [:close(:out0), :set(0)] }
  late = each(
    Instruction { name: "late", actions: [:close(:out0)] },
    Instruction { name: "late", actions: [:send(:out0, 0)] },
    Instruction { name: "late", trigger: [:room(:out0, 256)] },
    Instruction {
      name: "late",
      trigger: [:room(:out0, 2)],
      actions: [:send(:out0, 0), :close(:out0)],
    },
  )

  var network =
    Network([Processor { name: "p", outputs: ["out"], program: [close, late] }], [:sink("out")])
  expect network.run(99) == :stalled and network.cycles == 1
  expect stall_text(network) == "waiting: late (out is closed)"
}
