import triggered { Instruction, Ledger, Network, Processor, Sample }
import ./helpers { alone, pass, repeater, samples_of, settled }

// Runs five samples through a filter, until a full sink stops it.
fn filtered() -> Network {
  skip = Instruction { name: "skip", trigger: [:tag(:in0, 1)], actions: [:discard(:in0), :set(4)] }
  keep = Instruction {
    name: "keep",
    compute: :value(:head(:in0)),
    actions: [:consume(:in0), :send(:out0, 0), :store(2)],
  }

  filter = Processor { name: "filter", inputs: ["in"], outputs: ["mid"], program: [skip, keep] }
  var network = Network(
    [filter, repeater("tail", "mid", "out")],
    [:source("in"), :link("mid", 1), :bounded_sink("out", 1)],
  )

  network.supply("in", [1, 2, 3, 4, 5].map(value => Sample { value, tag: u8(value == 2) }))
  _ = network.run(99)
  _ = network.collect("out")
  _ = network.run(99)
  network
}

test "the report counts each instruction's firings, and shows the processor's state" {
  filter = filtered().report().processors["filter"]
  expect filter.firings == [("skip", 1), ("keep", 3)]
  expect filter.bits_on == [4]
  expect filter.registers == [0, 0, 4] + List.filled(13, 0)
}

test "the report accounts for every sample" {
  queues = filtered().report().queues
  expect queues["in"] == Ledger { entered: 5, consumed: 3, discarded: 1, waiting: 1 }
  expect queues["mid"] == Ledger { entered: 3, consumed: 2, waiting: 1 }
  expect queues["out"] == Ledger { entered: 2, collected: 1, waiting: 1 }
}

test "a report can be printed" {
  expect "{filtered().report()}" == """
    after 5 cycles
    verdict: waiting for the caller
    processor filter: skip 1, keep 3
      waiting: skip (in starts with tag 0)
      waiting: keep (mid is full)
    processor tail: pass 2
      waiting: pass (out is full)
    queue in: 5 entered, 3 consumed, 1 discarded, 1 waiting
    queue mid: 3 entered, 2 consumed, 1 waiting
    queue out: 2 entered, 1 collected, 1 waiting
    """
}

test "a report says when a processor has no program" {
  expect "{Network([Processor { name: "idle", program: [] }], []).report()}" == """
    after 0 cycles
    verdict: finished
    processor idle (stopped): no program
      halted: its condition bits rule out every instruction
    """
}

test "a sample that's stored and then overwritten counts as consumed" {
  keep = Instruction { ..pass(), actions: [:consume(:in0), :store(0)] }
  var network =
    Network([Processor { name: "p", inputs: ["raw"], program: [keep] }], [:source("raw")])
  network.supply("raw", samples_of([1, 2, 3]))
  report = settled(edit network)
  expect report.processors["p"].registers[0] == 3 and report.verdict == :waiting
  expect report.queues["raw"] == Ledger { entered: 3, consumed: 3 }
}

test "instructions that share a name are counted and listed apart" {
  var network = alone([u8(0), 255].map(tag => Instruction { ..pass(), trigger: [:tag(:in0, tag)] }))
  samples = [Sample { value: 1, tag: 255 }, Sample { value: 2 }, Sample { value: 3, tag: 255 }]
  network.supply("raw", samples)
  network.close("raw")
  report = settled(edit network)
  expect network.collect("out") == samples and report.verdict == :finished
  expect "{report}".lines()[2..5].join("\n") == """
    processor p (stopped): pass 1, pass 2
      waiting: pass (raw has ended)
      waiting: pass (raw has ended)
    """
}
