// The random networks are small, so these reach the limits by hand.

import triggered { Action, Input, Instruction, Ledger, Network, Output, Processor, Queue, Sample }
import ./helpers { alone, numbered, repeater, settled }
import ./model { Model }

test "a processor can use all of its instructions, registers and ports" {
  program = List.filled_by(64, at => {
    var actions: List<Action> = [:store(at % 16), :test(at % 16)]
    for port in 0..4 {
      actions.extend([:discard(Input.all[port]), :relay(Input.all[port], Output.all[3 - port])])
    }

    Instruction {
      name: "i{at}",
      trigger: [:tag(:in3, u8(4 * at))],
      compute: :subtract(:constant(1000 * at), :constant(at)),
      actions,
    }
  })

  sources: List<Text> = ["a", "b", "c", "d"]
  sinks: List<Text> = ["w", "x", "y", "z"]
  processors = [Processor { name: "p", inputs: sources, outputs: sinks, program }]
  queues = sources.map(name => Queue.source(name)) + sinks.map(name => Queue.sink(name))
  var network = Network(processors, queues), model = Model(processors, queues)
  for port, name in sources {
    samples = List.filled_by(64, at => Sample { value: 0, tag: u8(4 * at + 3 - port) })
    network.supply(name, samples)
    model.supply(name, samples)
  }

  expect network.run(99) == model.run(99) and network.report() == model.report()
  for port, name in sinks {
    expect network.collect(name)
      == List.filled_by(64, at => Sample { value: 999 * at, tag: u8(4 * at + port) })
  }
}

test "a trigger can ask for the most slots, in a queue that has more" {
  fill = Instruction { name: "fill", trigger: [:room(:out0, 256)], actions: [:send(:out0, 0)] }
  var network = Network(
    [Processor { name: "p", outputs: ["out"], program: [fill] }],
    [:bounded_sink("out", 300)],
  )
  expect network.run(999) == :stalled and network.cycles == 45
  expect network.report().processors["p"].stall is some(:waiting([wait]))
    and wait.blockers == [:no_room("out", 255, 256)]
}

test "a network can have more processors than a mask has bits" {
  processors = List.filled_by(70, at => repeater("p{at}", "q{at}", "q{at + 1}"))
  links = List.filled_by(69, at => Queue.link("q{at + 1}", 2))
  var network = Network(processors, links + [:source("q0"), :sink("q70")])
  network.supply("q0", numbered(80))
  expect network.run(999) == :stalled and network.cycles == 80 + 69
  expect network.collect("q70") == numbered(80)
}

test "a huge queue has room, whatever the low bits of its capacity are" {
  capacity = (1 << each(9..63)) + each(0, 1)
  burst = Instruction { name: "burst", trigger: [:room(:out0, 256)], actions: [:send(:out0, 0)] }
  var network = Network(
    [Processor { name: "p", outputs: ["out"], program: [burst] }],
    [:bounded_sink("out", capacity)],
  )

  expect network.run(3) == :out_of_cycles and network.collect("out").size == 3
}

test "a huge limit on cycles is kept, whatever its low bits are" {
  var network = Network([repeater("only", "in", "out")], [:source("in"), :sink("out")])
  network.supply("in", numbered(3))
  expect network.run(1 << each(2..63)) == :stalled and network.cycles == 3
}

test "an output that has 256 or 257 free slots is open" {
  program = [
    Instruction { name: "fill", trigger: [:room(:out0, 256)], actions: [:send(:out0, 0)] },
    Instruction { name: "end", trigger: [:open(:out0)], actions: [:close(:out0)] },
  ]

  var network = alone(program, [], :bounded_sink("out", 257))
  report = settled(edit network)
  expect report.cycles == 3 and report.processors["p"].firings == [("fill", 2), ("end", 1)]
  expect report.queues["out"] == Ledger { entered: 2, waiting: 2, is_closed: true }
  expect report.verdict == :finished
}
