import triggered { Cause, Instruction, Ledger, Network, Processor, Report, Sample }
import ./helpers { drain, pass, repeater, samples_of }

// It passes tag 0 from east, and anything from its other input.
fn joiner(other: Str) -> Processor {
  program = [
    Instruction { ..pass(:in0), name: "take_east", trigger: [:tag(:in0, 0)] },
    Instruction { ..pass(:in1), name: "take_west" },
  ]

  Processor { name: "join", inputs: ["east", other], outputs: ["out"], program }
}

fn with_two_sources(processor: Processor) -> Network {
  Network([processor], [:source("east"), :source("west"), :sink("out")])
}

fn with_an_odd_tag() -> List<Sample> {
  [Sample { value: 1 }, Sample { value: 2, tag: 9 }, Sample { value: 3 }]
}

// The verdict's line, and those of the causes.
fn summary(report: Report) -> Text { "{report}".lines()[1..2 + report.causes.size].join("\n") }

fn blames_only_join(report: Report) -> Bool {
  report.verdict == :stuck and report.causes == Map<Text, Cause>.of_pairs([("join", :dead_end)])
}

test "a tag that no instruction accepts is reported, though its reader can go on" {
  var network = with_two_sources(joiner("west"))
  network.supply("east", with_an_odd_tag())
  expect drain(edit network) == [1]
  expect blames_only_join(network.report()) and network.report().stopped.is_empty()
  expect summary(network.report()) == """
    verdict: stuck, with 2 stranded in east
      join is a dead end: take_east (east starts with tag 9), take_west (west is empty); east is clogged by tag 9
    """

  network.supply("west", samples_of([8]))
  expect blames_only_join(network.report()) and network.report().processors["join"].stall is none
  expect summary(network.report()) == """
    verdict: stuck, with 2 stranded in east
      join is a dead end: east is clogged by tag 9
    """

  expect drain(edit network) == [8]
}

test "a sample that's only looked at isn't stranded" {
  add = Instruction {
    name: "add",
    compute: :add(:head(:in0), :head(:in1)),
    actions: [:consume(:in1), :send(:out0, 0)],
  }

  var network = with_two_sources(Processor { ..joiner("west"), program: [add] })
  network.supply("east", samples_of([100]))
  network.supply("west", samples_of([1, 2]))
  expect drain(edit network) == [101, 102]
  expect network.report().verdict == :waiting and network.report().queues["east"].stranded == 0
}

test "a clog isn't blamed on a stopped writer of another input" {
  (join, feed) = (joiner("late"), repeater("feed", "west", "late"))
  var network = Network(each([feed, join], [join, feed]), [
    :source("east"),
    :source("west"),
    :link("late", 2),
    :sink("out"),
  ])

  network.supply("east", with_an_odd_tag())
  network.supply("west", samples_of([8]))
  network.close("east")
  network.close("west")
  expect drain(edit network) == [1, 8]

  report = network.report()
  expect report.stopped.size == 2 and report.queues["east"].stranded == 2
  expect blames_only_join(report)
}

test "a queue that's never read is clogged by any sample, and each clog is given" {
  var join = joiner("west")
  join.program[1] = Instruction { name: "end", trigger: [:ended(:in1)], actions: [:close(:out0)] }
  var network = with_two_sources(join)
  network.supply("west", samples_of([8]))
  expect blames_only_join(network.report()) and network.report().stopped.is_empty()

  network.supply("east", with_an_odd_tag())
  expect drain(edit network) == [1]
  expect summary(network.report()).ends_with("; east is clogged by tag 9; west is clogged by tag 0")
}

test "a tag isn't a clog if an instruction would accept it, whatever else that one lacks" {
  var join = joiner("west")
  join.program.push(Instruction {
    name: "never",
    trigger: [:on(0), :not_tag(:in0, 7), :tag(:in1, 5)],
    actions: [:clear(0)],
  })

  var network = with_two_sources(join)
  tag = each(u8(7), 9)
  network.supply("east", [Sample { value: 1, tag }])
  expect network.report().verdict == if tag == 7 { :stuck } else { :waiting }
}

test "stranded samples are listed in the order of the queues, and clogs in that of the inputs" {
  program = [
    Instruction { ..pass(:in0), name: "take_west", trigger: [:tag(:in0, 0)] },
    Instruction { ..pass(:in1), name: "take_east", trigger: [:tag(:in1, 0)] },
  ]

  var network =
    with_two_sources(Processor { name: "p", inputs: ["west", "east"], outputs: ["out"], program })
  network.supply("east", [Sample { value: 1, tag: 7 }, Sample { value: 2 }])
  network.supply("west", [Sample { value: 3, tag: 9 }])
  expect summary(network.report()) == """
    verdict: stuck, with 2 stranded in east, 1 stranded in west
      p is a dead end: take_west (west starts with tag 9), take_east (east starts with tag 7); west is clogged by tag 9; east is clogged by tag 7
    """
}

test "samples that are held up behind a clog aren't stranded while their reader isn't stopped" {
  var network = Network(
    [repeater("feed", "raw", "mid"), Processor { ..joiner("west"), inputs: ["mid", "west"] }],
    [:source("raw"), :link("mid", 1), :source("west"), :sink("out")],
  )

  network.supply("raw", [Sample { value: 1, tag: 9 }] + samples_of([2, 3]))
  network.supply("west", samples_of([8]))
  expect drain(edit network) == [8]

  report = network.report()
  expect blames_only_join(report) and report.stopped.is_empty()
  expect report.queues["mid"] == Ledger { entered: 1, waiting: 1, stranded: 1 }
  expect report.queues["raw"] == Ledger { entered: 3, consumed: 1, waiting: 2 }
}
