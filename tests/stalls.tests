import triggered { Instruction, Network, Sample, Stall, Wait }
import ./helpers { alone, numbered, repeater, stall_text }

fn with_small_sink(program: [Instruction]) -> Network {
  alone(program, ["a", "b"], :bounded_sink("out", 3))
}

fn stall(network: Network) -> Stall? { network.report().processors["p"].stall }

test "the reason follows what the caller supplies and collects, even between runs" {
  sum = Instruction {
    name: "sum",
    compute: :add(:head(:in0), :head(:in1)),
    actions: [:consume(:in0), :consume(:in1), :send(:out0, 0)],
  }

  var network = with_small_sink([sum])
  expect stall(network)
    == :waiting([Wait { instruction: "sum", blockers: [:empty("a"), :empty("b")] }])
  network.supply("a", numbered(9))
  expect stall_text(network) == "waiting: sum (b is empty)"
  network.supply("b", numbered(9))
  expect stall(network) is none
  expect network.run(99) == :stalled and stall_text(network) == "waiting: sum (out is full)"
  _ = network.collect("out")
  expect stall(network) is none
}

test "a trigger can wait for room for a whole burst" {
  head = Instruction {
    name: "head",
    trigger: [:off(0), :room(:out0, 2)],
    actions: [:send(:out0, 0), :set(0)],
  }

  body = Instruction { name: "body", trigger: [:on(0)], actions: [:send(:out0, 1), :clear(0)] }
  var network = with_small_sink([head, body])
  expect network.run(99) == :stalled and network.cycles == 2
  expect stall_text(network) == "waiting: head (out has 1 of the 2 free slots needed)"
}

test "a sample that no instruction accepts jams its processor, and is kept" {
  var network = with_small_sink([
    Instruction { name: "x", trigger: [:tag(:in0, 1)], actions: [:discard(:in0)] },
  ])
  network.supply("a", [Sample { value: 0, tag: 255 }, Sample { value: 0, tag: 1 }])
  expect network.run(99) == :stalled and stall_text(network) == "jammed: x (a starts with tag 255)"
  expect network.report().queues["a"].waiting == 2
}

test "a processor halts when its bits rule out every instruction" {
  var network =
    with_small_sink([Instruction { name: "once", trigger: [:off(7)], actions: [:set(7)] }])
  expect network.run(99) == :stalled and stall(network) == :halted
  expect stall(with_small_sink([])) == :halted
}

test "in a deadlock, each processor names the queue that it's waiting on" {
  var network = Network(
    [repeater("ping", "left", "right"), repeater("pong", "right", "left")],
    [:link("left", 1), :link("right", 1)],
  )

  expect network.run(99) == :stalled
  expect stall_text(network, "ping") == "waiting: pass (left is empty)"
  expect stall_text(network, "pong") == "waiting: pass (right is empty)"
}
