const queues: List<Queue> = [:source("in"), :link("mid", 2), :sink("out")]

fn idle(name: Str, inputs: [Text], outputs: [Text]) -> Processor {
  Processor { name, inputs, outputs, program: [] }
}

fn error_of(processors: [Processor]) -> Text {
  _ = Design(processors, queues) catch e { return "{e}" }
  "none"
}

test "names are resolved to positions" {
  design = Design([idle("b", ["mid"], ["out"]), idle("a", ["in"], ["mid"])], queues)
  expect design.wiring
    == [Wiring { inputs: [1], outputs: [2] }, Wiring { inputs: [0], outputs: [1] }]
}

test "a processor may feed itself" {
  expect error_of([idle("a", ["in", "mid"], ["mid", "out"])]) == "none"
}

test "each end of a queue has exactly one owner" {
  whole = idle("a", ["in", "mid"], ["mid", "out"])
  (inputs, outputs, message): (List<Text>, List<Text>, Text) = each(
    (["in"], [], "in is read by 2 inputs, and should be by 1"),
    (["out"], [], "out is read by 1 input, and should be by 0"),
    ([], ["in"], "in is written by 1 output, and should be by 0"),
    ([], ["mid"], "mid is written by 2 outputs, and should be by 1"),
  )

  expect error_of([whole, idle("b", inputs, outputs)]) == message
}

test "a queue can't be left open, or be at two ports of one processor" {
  expect error_of([idle("a", ["in"], ["mid", "out"])])
    == "mid is read by 0 inputs, and should be by 1"
  expect Design([idle("a", ["in", "mid"], ["mid"])], queues) fails :wrong_writers("out", 0, 1)
  expect Design([idle("a", ["in", "in"], [])], queues) fails :wrong_readers("in", 2, 1)
}

test "a name means one thing" {
  expect error_of([idle("a", [], []), idle("a", [], [])]) == "two processors are named a"
  expect error_of([idle("a", [], ["otu"])]) == "a uses otu, which isn't a declared queue"
  expect Design([], [:source("q"), :sink("q")]) fails :duplicate_queue("q")
  expect "{DesignError.duplicate_queue("q")}" == "two queues are named q"
}

test "a processor has to fit the hardware" {
  nothing = Instruction { name: "nothing" }
  expect Design([Processor { name: "a", program: List.filled(64, nothing) }], []) succeeds
  expect error_of([Processor { name: "a", program: List.filled(65, nothing) }])
    == "a has more than 64 instructions"
  expect error_of([idle("a", List.filled(5, "in"), [])]) == "a has more than 4 inputs or outputs"
}

test "an instruction is checked against its processor's queues" {
  burst = Instruction { name: "burst", trigger: [:room(:out0, 256), :room(:out1, 3)] }
  expect error_of([Processor { name: "a", outputs: ["out", "mid"], program: [burst] }])
    == "in a, burst: the queue at out1 has fewer than 3 slots"
}
