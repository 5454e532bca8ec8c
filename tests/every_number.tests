// Tries every register, condition bit, shift count and tag, since a random network has only a few.

import triggered { Action, Bit, Instruction, Network, Operation, Sample }
import ./helpers { alone }

// Fires the instructions once each and in order, by giving each a tag and a sample of its own.
fn after_running(steps: [(Operation, List<Action>)]) -> Network {
  var network = alone(List.filled_by(steps.size, at => Instruction {
    name: "step {at}",
    trigger: [:tag(:in0, u8(at))],
    compute: steps[at].0,
    actions: steps[at].1 + [:discard(:in0)],
  }))

  network.supply("raw", List.filled_by(steps.size, at => Sample { value: 0, tag: u8(at) }))
  expect network.run(99) == :stalled and network.cycles == steps.size
  network
}

fn results(take steps: List<(Operation, List<Action>)>, operations: [Operation]) -> List<Int> {
  for operation in operations { steps.push((operation, [:send(:out0, 0)])) }
  var network = after_running(steps)
  network.collect("out").map(sample => sample.value)
}

test "each register gives back what was stored in it, as either operand" {
  stored = List.filled_by(16, register => 100 + register)
  stores = List<(Operation, List<Action>)>.filled_by(16, register => {
    (:value(:constant(stored[register])), [:store(register)])
  })

  expect after_running(stores).report().processors["p"].registers == stored
  expect results(stores, List.filled_by(16, at => Operation.value(:register(at)))) == stored
  expect results(stores, List.filled_by(16, at => Operation.add(:constant(0), :register(at))))
    == stored
}

test "an action on a bit changes that bit and no other" {
  all = List<Bit>.filled_by(16, bit => bit)
  (bit, were_on) = (each(all), each(false, true))
  (action, value, is_on): (Action, Int, Bool) = each(
    (:set(bit), 0, true),
    (:clear(bit), 1, false),
    (:test(bit), 1 << 40, true),
    (:test(bit), 0, false),
  )

  setup = all.filter(_ => were_on).map(it => Action.set(it))
  network = after_running([(:value(:constant(0)), setup), (:value(:constant(value)), [action])])
  expect network.report().processors["p"].bits_on
    == all.filter(it => if it == bit { is_on } else { were_on })
}

test "a shift by n doubles or halves n times" {
  value = each(1, -1, 0x0123_4567_89ab_cdef, -0x7654_3210_fedc_ba99)
  var doubled: List<Int> = [value], halved: List<Int> = [value]
  for count in 0..63 {
    doubled.push(doubled[count] *% 2)
    halved.push(halved[count].floor_div(2))
  }

  expect results([], List.filled_by(64, n => Operation.shift_left(:constant(value), n))) == doubled
  expect results([], List.filled_by(64, n => Operation.shift_right(:constant(value), n))) == halved
}

test "a trigger tells its tag from all the others, which a relay passes on" {
  samples = List.filled_by(256, tag => Sample { value: 0, tag: u8(tag) })
  unwanted: u8 = each(0, 1, 127, 128, 200, 255)
  var network = alone([
    Instruction {
      name: "keep",
      trigger: [:not_tag(:in0, unwanted)],
      actions: [:discard(:in0), :relay(:in0, :out0)],
    },
    Instruction { name: "skip", trigger: [:tag(:in0, unwanted)], actions: [:discard(:in0)] },
  ])

  network.supply("raw", samples)
  expect network.run(999) == :stalled
  expect network.collect("out") == samples.filter(sample => sample.tag != unwanted)
}
