import triggered { Capacity, Instruction, Ledger, NameError, Network, Sample }
import ./helpers { alone, drain, feed, numbered, pass, repeater, samples_of }

fn chain(capacity: Capacity) -> Network {
  Network(
    [repeater("first", "in", "mid"), repeater("second", "mid", "out")],
    [:source("in"), :link("mid", capacity), :sink("out")],
  )
}

test "samples come out as they went in, however they're batched" (batches: [(List<Sample>, u8)]) {
  var network = chain(2), supplied = List<Sample>(), collected = List<Sample>()
  for (batch, cycles) in batches {
    network.supply("in", batch)
    supplied.extend(batch)
    _ = network.run(cycles % 8)
    collected.extend(network.collect("out"))
  }

  expect network.run(supplied.size + 1) == :stalled
  expect collected + network.collect("out") == supplied
}

test "a sample takes a cycle to cross a link" {
  var network = chain(2)
  network.supply("in", numbered(1))
  expect network.run(1) == :out_of_cycles and network.collect("out") == []
  expect network.run(1) == :stalled and network.collect("out") == numbered(1)
}

test "a slot that's freed can't be filled until the next cycle" {
  (capacity, cycles): (Capacity, Int) = each((1, 20), (2, 11), (Int.max_value(), 11))
  var network = chain(capacity)
  network.supply("in", numbered(10))
  expect network.run(99) == :stalled and network.cycles == cycles
}

test "a full sink holds its writer back until it's collected" {
  var network = Network([repeater("only", "in", "out")], [:source("in"), :bounded_sink("out", 300)])
  network.supply("in", numbered(500))
  expect network.run(999) == :stalled and network.collect("out") == numbered(300)
  expect network.run(999) == :stalled and network.collect("out") == numbered(500)[300..]
}

test "a run of no cycles fires nothing, and leaves no choice behind" {
  urgent = Instruction { name: "urgent", actions: [:discard(:in0), :send(:out0, 1)] }
  idle = Instruction { name: "idle", actions: [:send(:out0, 2)] }
  var network = alone([urgent, idle], ["in"])
  expect network.run(0) == :out_of_cycles and network.cycles == 0
  network.supply("in", numbered(1))
  expect network.run(3) == :out_of_cycles and network.cycles == 3
  expect network.collect("out").map(sample => sample.tag) == [1, 2, 2]
}

test "a network with nothing to do stalls at once" {
  var network = each(chain(1), Network([], []))
  expect network.run(Int.max_value()) == :stalled and network.cycles == 0
}

test "the caller can only supply a source and collect a sink" {
  var network = chain(1)
  name = each("mid", "typo")
  expect network.supply(name, numbered(1)) fails :no_such_source(given) and given == name
  expect network.supply("out", numbered(1)) fails :no_such_source("out")
  expect network.collect(name) fails :no_such_sink(given) and given == name
  expect network.collect("in") fails :no_such_sink("in")
}

expect "{NameError.no_such_source("typo")}" == "there's no source named typo"
expect "{NameError.no_such_sink("typo")}" == "there's no sink named typo"

test "a last-resort discard throws away good samples, but only while the output is full" {
  program = [
    Instruction { ..pass(), trigger: [:tag(:in0, 0)] },
    Instruction { name: "drop", actions: [:discard(:in0)] },
  ]

  var bounded = alone(program, sink: :bounded_sink("out", 2)), plain = alone(program)
  expect feed(edit bounded, samples_of([1, 2, 3, 4, 5])) == [1, 2]
  expect bounded.report().queues["raw"] == Ledger { entered: 5, consumed: 2, discarded: 3 }
  expect feed(edit plain, samples_of([1, 2, 3, 4, 5])) == [1, 2, 3, 4, 5]
  expect plain.report().queues["raw"] == Ledger { entered: 5, consumed: 5 }
}

test "a copy of a network runs apart from the original" {
  var original = alone([Instruction { ..pass(), compute: :add(:head(:in0), :register(0)) }])
  original.supply("raw", samples_of([1, 2, 3]))
  expect original.run(1) == :out_of_cycles

  var copied = copy original
  copied.set_register("p", 0, 10)
  copied.close("raw")
  expect drain(edit copied) == [1, 12, 13] and copied.report().verdict == :finished
  expect drain(edit original) == [1, 2, 3] and original.report().verdict == :waiting
}
