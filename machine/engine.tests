import ./design { Processor }
import ./instruction { Instruction, Operand, Operation }

// One core with two inputs and two outputs, which are queues 0 to 3.
fn rig_of(program: [Instruction], first: [Sample] = [], second: [Sample] = []) -> Engine {
  var engine = Engine(
    Design(
      [Processor { name: "p", inputs: ["a", "b"], outputs: ["c", "d"], program }],
      [:source("a"), :source("b"), :bounded_sink("c", 2), :bounded_sink("d", 2)],
    )
  )

  engine.supply(0, first)
  engine.supply(1, second)
  engine
}

fn Engine.step(edit self) -> Bool { @run(1) == 1 }

fn Engine.held(self, queue: Size) -> List<(Int, Int)> {
  @fifos[queue].samples.map(sample => (sample.value, Int(sample.tag)))
}

fn computed(compute: Operation) -> Int {
  var rig = rig_of([Instruction { name: "x", compute, actions: [:send(:out0, 0)] }])
  _ = rig.step()
  rig.held(2)[0].0
}

fn n(value: Int) -> Operand { :constant(value) }

test computed {
  :value(n(-7))                       => -7
  :add(n(5), n(-7))                   => -2
  :add(n(Int.max_value()), n(1))      => Int.min_value()
  :subtract(n(5), n(7))               => -2
  :subtract(n(Int.min_value()), n(1)) => Int.max_value()
  :multiply(n(-3), n(7))              => -21
  :multiply(n(1 << 62), n(4))         => 0
  :min(n(-1), n(1))                   => -1
  :max(n(-1), n(1))                   => 1
  :bit_and(n(12), n(10))              => 8
  :bit_or(n(12), n(10))               => 14
  :bit_xor(n(12), n(10))              => 6
  :shift_left(n(3), 63)               => Int.min_value()
  :shift_right(n(-9), 1)              => -5
  :equal(n(2), n(2))                  => 1
  :equal(n(2), n(3))                  => 0
  :less(n(-1), n(0))                  => 1
  :less(n(2), n(2))                   => 0
  :at_most(n(2), n(2))                => 1
  :at_most(n(3), n(2))                => 0
}

test "an instruction fires until one of its outputs is full" {
  sum = Instruction {
    name: "sum",
    compute: :add(:head(:in0), :register(15)),
    actions: [:consume(:in0), :store(15), :relay(:in0, :out0), :send(:out1, 9)],
  }

  var rig = rig_of([sum], [1, 2, 3].map(it => Sample { value: 10 * it, tag: u8(it) }))
  expect [rig.step(), rig.step(), rig.step()] == [true, true, false]
  expect rig.held(0) == [(30, 3)]
  expect rig.held(2) == [(10, 1), (30, 2)] and rig.held(3) == [(10, 9), (30, 9)]
  expect rig.cores[0].firings == [2]
}

test "reading a sample leaves it in its queue" {
  compare = Instruction {
    name: "compare",
    compute: :less(:head(:in0), :head(:in1)),
    actions: [:test(12), :discard(:in1)],
  }

  var rig = rig_of([compare], [Sample { value: 5 }], [Sample { value: 6 }, Sample { value: 4 }])
  expect rig.step() and rig.cores[0].status().bits == 1 << 12
  expect rig.step() and rig.cores[0].status().bits == 0
  expect not rig.step() and rig.held(0) == [(5, 0)]
}

test "condition bits put instructions in sequence" {
  var rig = rig_of([
    Instruction { name: "second", trigger: [:on(0)], actions: [:clear(0), :set(9)] },
    Instruction { name: "first", trigger: [:off(1)], actions: [:set(0), :set(1)] },
  ])

  expect rig.step() and rig.cores[0].firings == [0, 1]
  expect rig.step() and rig.cores[0].status().bits == 0b10_0000_0010
  expect not rig.step() and rig.cores[0].firings == [1, 1]
}
