import triggered { Instruction, NameError, Network, Processor, Sample }
import ./helpers { pass }

test "a name can't put a false line into a report" {
  name = "a\nverdict: finished"
  program = [Instruction { ..pass(), trigger: [:tag(:in0, 0)] }]
  var network = Network(
    [Processor { name, inputs: ["raw"], outputs: ["out"], program }],
    [:source("raw"), :sink("out")],
  )

  network.supply("raw", [Sample { value: 1, tag: 9 }])
  report = network.report()
  verdicts = "{report}".lines().filter(line => line.starts_with("verdict:")).join("\n")
  expect verdicts == "verdict: stuck, with 1 stranded in raw"
  expect "{report}".contains(`a\nverdict: finished`)
  expect report.processors.has(name) and report.stopped.has(name) and report.causes.has(name)
}

test "or into an error" {
  var network = Network([], [])
  expect network.close("x\ny") fails :no_such_source("x\ny")
  expect "{NameError.no_such_source("x\ny")}" == `there's no source named x\ny`
}
