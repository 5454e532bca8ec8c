import random
import triggered { Cause, Instruction, Network, Processor, Report, Sample }
import ./helpers { numbered, pass, repeater, samples_of, settled }
import ./random_designs { random_design, random_samples, random_setting, try_setting }

fn stranded(report: Report) -> List<(Text, Int)> {
  report.queues.map((name, it) => (name, it.stranded)).filter(it => it.1 != 0)
}

fn causes(report: Report) -> List<(Text, Cause)> { report.causes.map((name, it) => (name, it)) }

fn merger() -> Processor {
  (compared, is_east) = (0, 1)
  take_from = [pass(:in0), pass(:in1)].map(it => Instruction {
    ..it,
    actions: it.actions + [:clear(compared)],
  })

  Processor {
    name: "merge",
    inputs: ["east", "west"],
    outputs: ["out"],
    program: [
      Instruction {
        name: "compare",
        trigger: [:off(compared)],
        compute: :at_most(:head(:in0), :head(:in1)),
        actions: [:test(is_east), :set(compared)],
      },
      Instruction { ..take_from[0], trigger: [:on(compared), :on(is_east)] },
      Instruction { ..take_from[1], trigger: [:on(compared), :off(is_east)] },
      Instruction { ..pass(:in0), trigger: [:ended(:in1)] },
      Instruction { ..pass(:in1), trigger: [:ended(:in0)] },
      Instruction { name: "end", trigger: [:ended(:in0), :ended(:in1)], actions: [:close(:out0)] },
    ],
  }
}

test "a merge waits until both of its sources are closed, and then finishes" {
  var network = Network([merger()], [:source("east"), :source("west"), :sink("out")])
  network.supply("east", samples_of([1, 4, 6]))
  network.supply("west", samples_of([2, 3]))
  expect network.report().verdict == :running
  expect "{network.report()}".lines()[1] == "verdict: running"
  expect settled(edit network).verdict == :waiting
  expect network.collect("out") == samples_of([1, 2, 3])

  network.close("west")
  expect settled(edit network).verdict == :waiting and network.collect("out") == samples_of([4, 6])

  network.close("east")
  report = settled(edit network)
  expect report.processors["merge"].firings.last() == ("end", 1)
  expect report.queues["out"].is_closed and report.verdict == :finished

  expect network.supply("east", numbered(1)) fails :closed_source("east")
  expect network.report().queues["east"].entered == 3
  expect network.close("east") succeeds
  expect network.close("out") fails :no_such_source("out")
}

// Join needs a sample on both paths, but one path fills before the other delivers.
fn lopsided() -> Network {
  copy_both = Instruction {
    ..pass(),
    name: "copy",
    actions: pass().actions + [:relay(:in0, :out1)],
  }

  thin = [
    Instruction { name: "first", trigger: [:off(0)], actions: [:discard(:in0), :set(0)] },
    Instruction { name: "second", trigger: [:off(1)], actions: [:discard(:in0), :set(1)] },
    Instruction { ..pass(), trigger: [:on(1)], actions: pass().actions + [:clear(0), :clear(1)] },
  ]

  add = Instruction {
    name: "add",
    compute: :add(:head(:in0), :head(:in1)),
    actions: [:consume(:in0), :consume(:in1), :send(:out0, 0)],
  }

  Network(
    [
      Processor { name: "fork", inputs: ["raw"], outputs: ["left", "right"], program: [copy_both] },
      Processor { name: "thin", inputs: ["right"], outputs: ["thinned"], program: thin },
      Processor { name: "join", inputs: ["left", "thinned"], outputs: ["joined"], program: [add] },
      repeater("tail", "joined", "out"),
    ],
    [
      :source("raw"),
      :link("left", 2),
      :link("right", 2),
      :link("thinned", 2),
      :link("joined", 2),
      :sink("out"),
    ],
  )
}

test "a deadlock is stuck, even while its source is open" {
  var network = lopsided()
  expect network.report().verdict == :waiting and network.report().stopped.is_empty()

  network.supply("raw", numbered(5))
  report = settled(edit network)
  expect report.cycles == 3 and report.verdict == :stuck
  expect report.stopped.keys() == ["fork", "thin", "join", "tail"]
  expect stranded(report) == [("raw", 3), ("left", 2)] and report.queues["raw"].waiting == 3
  expect causes(report) == [("fork", :deadlock), ("join", :deadlock), ("thin", :deadlock)]
  expect "{report}".lines()[1..5].join("\n") == """
    verdict: stuck, with 3 stranded in raw, 2 stranded in left
      fork is in deadlock: copy (left is full)
      join is in deadlock: add (thinned is empty)
      thin is in deadlock: pass (right is empty)
    """
}

test "a jam stops the processor that feeds it, and no other" {
  picky = Instruction { ..pass(), trigger: [:tag(:in0, 0)] }
  b = Processor { name: "b", inputs: ["mid"], outputs: ["out"], program: [picky] }
  var network = Network(
    [repeater("a", "raw", "mid"), b, repeater("c", "other", "other_out")],
    [:source("raw"), :link("mid", 2), :sink("out"), :source("other"), :sink("other_out")],
  )

  network.supply("raw", [1, 2, 3, 4, 5].map(value => Sample { value, tag: u8(value == 2) }))
  report = settled(edit network)
  expect network.collect("out") == samples_of([1]) and report.verdict == :stuck
  expect stranded(report) == [("raw", 2), ("mid", 2)] and report.stopped.keys() == ["a", "b"]
  expect causes(report) == [("b", :dead_end)]
  expect "{report}" == """
    after 3 cycles
    verdict: stuck, with 2 stranded in raw, 2 stranded in mid
      b is a dead end: pass (mid starts with tag 1); mid is clogged by tag 1
    processor a (stopped): pass 3
      waiting: pass (mid is full)
    processor b (stopped): pass 1
      jammed: pass (mid starts with tag 1)
    processor c: pass 0
      waiting: pass (other is empty)
    queue raw: 5 entered, 3 consumed, 2 waiting (2 stranded)
    queue mid: 3 entered, 1 consumed, 2 waiting (2 stranded)
    queue out: 1 entered, 1 waiting
    queue other: 0 entered
    queue other_out: 0 entered
    """

  // Stuck comes before running.
  network.supply("other", numbered(1))
  expect network.report().verdict == :stuck and network.run(0) == :out_of_cycles
}

// The merger's west comes through a processor that doesn't pass the end on.
fn merged_without_an_end(east: [Int]) -> Report {
  var network = Network(
    [merger(), repeater("relay", "far", "west")],
    [:source("east"), :source("far"), :link("west", 2), :sink("out")],
  )

  network.supply("east", samples_of(east))
  network.supply("far", samples_of([2, 3]))
  network.close("east")
  network.close("far")
  report = settled(edit network)
  expect network.collect("out") == samples_of([1, 2, 3])
  report
}

test "an end that isn't passed on gets a merge stuck only if it has samples left" {
  report = merged_without_an_end([1, 4, 6])
  expect report.verdict == :stuck and stranded(report) == [("east", 2)]
  expect causes(report) == [("relay", :dead_end)]

  drained = merged_without_an_end([1])
  expect drained.verdict == :finished and drained.causes.is_empty()
}

test "a processor can't help itself" {
  var network = Network([repeater("p", "loop", "loop")], [:link("loop", 2)])
  expect settled(edit network).verdict == :finished
}

test "a network that has finished gets stuck if an open source is supplied" {
  var network = Network([Processor { name: "p", inputs: ["in"], program: [] }], [:source("in")])
  expect network.report().verdict == :finished
  network.supply("in", numbered(1))
  expect network.report().verdict == :stuck
  expect "{network.report()}".lines()[2]
    == "  p is a dead end: its condition bits rule out every instruction; in is clogged by tag 0"
}

expect Network([], []).report().verdict == :finished

// This doesn't rely on the definitions that the package and the model share.
test "whatever the caller does, what's stopped or stranded never moves and what's closed gets nothing" (
  seed: Int,
  has_settings: Bool,
) {
  var rng = random.new(seed)
  design = random_design(edit rng)
  var network = Network(design.processors, design.queues), before = network.report()
  for _ in 0..40 {
    match rng.choice(design.queues) {
      some(:source(name)) if rng.chance(0.2) => network.close(name)
      some(:source(name)) if not before.queues[name].is_closed =>
        network.supply(name, random_samples(edit rng, design.palette, rng.below(4)))
      some(:sink(name) | :bounded_sink(name, _)) => _ = network.collect(name)
      else => {}
    }

    if has_settings {
      _ = try_setting(edit network, random_setting(edit rng, design))
    }

    _ = network.run(rng.below(3))
    now = network.report()
    expect now.stopped.has_all(before.stopped)
    expect (now.verdict == :stuck) == not now.causes.is_empty()
    for name in before.stopped {
      expect now.processors[name].firings == before.processors[name].firings
    }

    for name, was in before.queues {
      expect now.queues[name].stranded >= was.stranded
      if was.stranded > 0 {
        expect now.queues[name].consumed == was.consumed
        expect now.queues[name].discarded == was.discarded
      }

      if was.is_closed {
        expect now.queues[name].is_closed and now.queues[name].entered == was.entered
      }
    }

    before = now
  }
}
