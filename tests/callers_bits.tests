// Pausing and switching a processor by a bit that its program doesn't write.

import triggered { Instruction, Network, Sample }
import ./helpers { alone, drain, feed, pass, picker, repeater, samples_of, stall_text }

// The values, of which one has tag 1.
fn flagging(flagged: Int, values: [Int]) -> List<Sample> {
  values.map(value => Sample { value, tag: u8(value == flagged) })
}

test "a bit switches trimming off, and on again" {
  var network = alone([
    Instruction { ..pass(), name: "bypass", trigger: [:on(15)] },
    Instruction { name: "skip", trigger: [:tag(:in0, 1)], actions: [:discard(:in0)] },
    pass(),
  ])

  expect feed(edit network, flagging(2, [1, 2, 3])) == [1, 3]
  network.set_bit("p", 15, true)
  network.set_bit("p", 15, true)
  expect feed(edit network, flagging(5, [4, 5])) == [4, 5]
  network.set_bit("p", 15, false)
  expect feed(edit network, flagging(6, [6, 7])) == [7]
  expect network.report().processors["p"].firings == [("bypass", 2), ("skip", 2), ("pass", 3)]
}

fn switch() -> Network {
  Network([picker("east", "west")], [:source("east"), :source("west"), :sink("out")])
}

test "a report shows a bit, and the stall that it ends, with no run in between" {
  var network = switch()
  network.supply("west", samples_of([8]))
  expect drain(edit network) == [] and network.report().verdict == :waiting
  expect stall_text(network) == "waiting: take_east (east is empty)"

  network.set_bit("p", 0, true)
  report = network.report()
  expect report.processors["p"].bits_on == [0] and report.processors["p"].stall is none
  expect report.cycles == 0 and report.verdict == :running
  expect drain(edit network) == [8] and stall_text(network) == "waiting: take_west (west is empty)"
}

// Nothing is stopped or stranded, and it's up to the caller.
fn is_idle(network: Network) -> Bool {
  report = network.report()
  report.verdict == :waiting
    and report.stopped.is_empty()
    and report.queues.all((_, ledger) => ledger.stranded == 0)
}

test "a bit pauses a processor and resumes it, and can still be set once that has finished" {
  var network = alone([Instruction { ..pass(), trigger: [:off(0)] }])
  network.supply("raw", samples_of([1, 2, 3]))
  expect network.run(1) == :out_of_cycles and network.collect("out") == samples_of([1])

  network.set_bit("p", 0, true)
  expect drain(edit network) == [] and is_idle(network)
  expect network.report().processors["p"].stall == :halted
  network.set_bit("p", 0, false)
  expect drain(edit network) == [2, 3]

  network.close("raw")
  expect network.report().verdict == :finished
  for is_on in [true, false] {
    network.set_bit("p", 0, is_on)
    expect network.report().verdict == :finished
  }
}

test "a processor can start out paused, and be resumed and paused again" {
  var network = alone([Instruction { ..pass(), trigger: [:on(0)] }])
  for value in [1, 2] {
    expect feed(edit network, samples_of([value])) == [] and network.report().verdict == :waiting
    network.set_bit("p", 0, true)
    expect drain(edit network) == [value]
    network.set_bit("p", 0, false)
  }
}

test "a change of mode can take two settings" {
  var network = alone([
    Instruction { ..pass(), name: "normal", trigger: [:off(0), :off(1)] },
    Instruction { ..pass(), name: "calibrate", trigger: [:on(0), :on(1)] },
  ])

  network.supply("raw", samples_of([1, 2, 3]))
  network.set_bit("p", 0, true)
  network.set_bit("p", 1, true)
  expect drain(edit network) == [1, 2, 3]
  expect network.report().processors["p"].firings == [("normal", 0), ("calibrate", 3)]
}

test "a bypass can be turned on after an odd tag has arrived" {
  var network = alone([
    Instruction { ..pass(), name: "bypass", trigger: [:on(15)] },
    Instruction { ..pass(), trigger: [:tag(:in0, 0)] },
  ])

  expect feed(edit network, [Sample { value: 1, tag: 9 }] + samples_of([2, 3])) == []
  expect stall_text(network) == "jammed: pass (raw starts with tag 9)" and is_idle(network)
  network.set_bit("p", 15, true)
  expect drain(edit network) == [1, 2, 3]
}

test "a processor can be switched to west once east has ended" {
  var network = switch()
  network.supply("east", samples_of([1]))
  network.supply("west", samples_of([8]))
  network.close("east")
  network.close("west")
  expect drain(edit network) == [1] and is_idle(network)
  network.set_bit("p", 0, true)
  expect drain(edit network) == [8] and network.report().verdict == :finished
}

test "a processor can be switched away from a writer that has stopped" {
  var network = Network(
    [picker("link", "east"), repeater("feed", "west", "link")],
    [:source("east"), :source("west"), :link("link", 2), :sink("out")],
  )

  network.supply("east", samples_of([8]))
  network.close("west")
  network.set_bit("p", 0, true)
  expect drain(edit network) == [8]
  expect network.report().stopped.keys() == ["feed"] and network.report().verdict == :waiting
}
