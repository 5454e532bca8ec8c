import triggered { Instruction, Ledger, NameError, Network, Processor, Sample }
import ./helpers { numbered, repeater }

fn stall_text(network: Network, name: Str) -> Text {
  if network.report().processors[name].stall is some(stall) { "{stall}" } else { "ready" }
}

fn passing() -> Network {
  Network([repeater("p", "in", "out")], [:source("in"), :sink("out")])
}

test "a closed source keeps its samples, and closing it again is harmless" {
  var network = passing()
  network.supply("in", numbered(3))
  for _ in 0..each(1, 2) { network.close("in") }
  expect network.report().queues["in"] == Ledger { entered: 3, waiting: 3, is_closed: true }
  expect network.run(99) == :stalled and network.collect("out") == numbered(3)
  expect stall_text(network, "p") == "waiting: pass (in has ended)"
  expect "{network.report().queues["in"]}" == "3 entered, 3 consumed, closed"
  expect not network.report().queues["out"].is_closed
}

test "a closed source can't be supplied, even with nothing" {
  var network = passing()
  network.close("in")
  before = network.report()
  expect network.supply("in", numbered(each(0, 1))) fails :closed_source("in")
  expect network.report() == before
}

expect "{NameError.closed_source("east")}" == "the source east is closed"

test "the caller can only close a source" {
  var network = Network(
    [repeater("first", "in", "mid"), repeater("second", "mid", "out")],
    [:source("in"), :link("mid", 1), :sink("out")],
  )

  name = each("mid", "out", "typo")
  expect network.close(name) fails :no_such_source(given) and given == name
  expect network.report().queues.all((_, ledger) => not ledger.is_closed)
}

test "an input has ended once it's both closed and empty" {
  total = Instruction {
    name: "total",
    trigger: [:ended(:in0), :off(0)],
    compute: :value(:register(0)),
    actions: [:send(:out0, 0), :set(0)],
  }

  add = Instruction {
    name: "add",
    compute: :add(:head(:in0), :register(0)),
    actions: [:consume(:in0), :store(0)],
  }

  var network = Network(
    [Processor { name: "p", inputs: ["in"], outputs: ["out"], program: [total, add] }],
    [:source("in"), :sink("out")],
  )

  expect stall_text(network, "p") == "waiting: total (in hasn't ended)\nwaiting: add (in is empty)"
  network.supply("in", numbered(5))
  network.close("in")
  expect network.run(99) == :stalled and network.cycles == 6
  expect network.collect("out") == [Sample { value: 10 }]
}
