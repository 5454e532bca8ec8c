// Setting a register between runs.

import triggered { Instruction, Network, Operation, Processor, Register }
import ./helpers { alone, clipper, drain, feed, pass, samples_of }

fn sending(compute: Operation) -> Instruction { Instruction { ..pass(), compute } }

test "a threshold can be changed between runs" {
  var network = clipper(0)
  network.set_register("p", 0, 100)
  expect feed(edit network, samples_of([7, 250])) == [7, 100]
  network.set_register("p", 0, 50)
  expect feed(edit network, samples_of([60, 20])) == [50, 20]

  report = network.report()
  expect report.cycles == 4 and report.processors["p"].firings == [("pass", 4)]
  expect report.processors["p"].registers[0] == 50
}

test "a setting leaves the samples on their way, and the other processors, as they were" {
  program = [sending(:add(:head(:in0), :register(15)))]
  a = Processor { name: "a", inputs: ["raw"], outputs: ["mid"], program }
  b = Processor { name: "b", inputs: ["mid"], outputs: ["out"], program }
  var network = Network(each([a, b], [b, a]), [:source("raw"), :link("mid", 2), :sink("out")])
  network.supply("raw", samples_of([1, 2, 3, 4]))
  expect network.run(2) == :out_of_cycles and network.collect("out") == samples_of([1])

  network.set_register("a", 15, 10)
  expect drain(edit network) == [2, 13, 14] and network.cycles == 5
  expect network.report().processors["b"].registers[15] == 0
}

test "a register that was set lasts until an instruction stores to it" {
  sum = sending(:add(:head(:in0), :register(0)))
  var network = alone([Instruction { ..sum, actions: sum.actions + [:store(0)] }])
  network.set_register("p", 0, 100)
  expect feed(edit network, samples_of([1, 2])) == [101, 103]
  expect network.report().processors["p"].registers[0] == 103

  network.set_register("p", 0, Int.max_value())
  expect feed(edit network, samples_of([1])) == [Int.min_value()]
}

test "each register takes any value, and the report changes in nothing else" {
  register = each(List<Register>.filled_by(16, it => it))
  value = each(0, -1, Int.min_value(), Int.max_value())
  var network = alone([sending(:bit_xor(:head(:in0), :register(register)))])
  network.supply("raw", samples_of([5]))
  var expected = network.report()
  expected.processors["p"].registers[register] = value

  network.set_register("p", register, value)
  expect network.report() == expected
  expect drain(edit network) == [5 ^ value]
}
