// An instruction whose needs could never all hold is refused, and one that only just can is kept.

import triggered {
  Action, Capacity, Condition, Flaw, Instruction, Network, Processor, Sample, Slots,
}
import ./helpers { all_tags_but, numbered }

// Keeps a running total in a link to itself, and skips any sample that it can't add.
fn totaller(capacity: Capacity) -> Network {
  start = Instruction { name: "start", trigger: [:off(0)], actions: [:send(:out0, 0), :set(0)] }
  add = Instruction {
    name: "add",
    compute: :add(:head(:in0), :head(:in1)),
    actions: [:consume(:in0), :consume(:in1), :send(:out0, 0), :send(:out1, 0)],
  }

  skip = Instruction { name: "skip", actions: [:discard(:in0)] }
  program = [start, add, skip]
  Network(
    [Processor { name: "p", inputs: ["in", "total"], outputs: ["total", "out"], program }],
    [:source("in"), :link("total", capacity), :sink("out")],
  )
}

test "a link to itself needs two slots for one instruction to read and write it" {
  var network = totaller(2)
  network.supply("in", numbered(4))
  expect network.run(99) == :stalled
  expect network.collect("out").map(sample => sample.value) == [0, 1, 3, 6]

  flaw = Flaw.contradiction(:sample(:in1), :room(:out0, 1))
  expect totaller(1) fails :bad_instruction("p", "add", found) and found == flaw
}

fn looped(trigger: [Condition], capacity: Capacity, actions: [Action] = []) -> Network {
  program = [Instruction { name: "x", trigger, actions }]
  Network(
    [Processor { name: "p", inputs: ["in", "loop"], outputs: ["loop"], program }],
    [:source("in"), :link("loop", capacity)],
  )
}

test "a trigger can't ask for a sample in a link to itself, and for all of its slots too" {
  slots: Slots = each(1, 2, 256)
  head: Condition = each(:sample(:in1), :tag(:in1, 7), :not_tag(:in1, 7))
  room = Condition.room(:out0, slots)
  expect looped([head, room], slots + 1) succeeds
  expect looped([:sample(:in0), room], slots) succeeds

  trigger = each([head, room], [room, head])
  flaw = Flaw.contradiction(head, room)
  expect looped(trigger, slots) fails :bad_instruction("p", "x", found) and found == flaw
}

test "a trigger can't ask for a link to itself to have ended, and for room in it too" {
  expect looped([:ended(:in0), :room(:out0, 1)], 9) succeeds
  expect looped([:room(:out0, 1), :ended(:in1)], 9) fails :bad_instruction(
    "p",
    "x",
    :contradiction(:ended(:in1), :room(:out0, 1)),
  )
}

test "an instruction can't send to a link to itself, or close it, once it has ended" {
  (action, need): (Action, Condition) =
    each((:send(:out0, 0), :room(:out0, 1)), (:close(:out0), :open(:out0)))

  expect looped([:ended(:in0), :sample(:in1)], 2, [action]) succeeds
  expect looped([:ended(:in1)], 2, [action]) fails :bad_instruction("p", "x", found)
    and found == :contradiction(:ended(:in1), need)
}

test "an instruction can close a link to itself that's full" {
  expect looped([:sample(:in1)], 1, [:close(:out0)]) succeeds
}

test "a trigger may rule out all tags but one, and no more" {
  tag: u8 = each(0, 100, 255)
  var network = looped(all_tags_but(:in0, [tag]), 1)
  network.supply("in", [Sample { value: 0, tag }])
  expect network.run(1) == :out_of_cycles

  expect looped(all_tags_but(:in0, []), 1) fails :bad_instruction("p", "x", :no_tag_left(:in0))
}
