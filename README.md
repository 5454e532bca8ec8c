# triggered
A radio telescope's signal team has to merge the sample streams from its antennas, and trim out what it doesn't want. This Stet package emulates a network of small processors that do that job. You write their instructions, connect them by named queues and supply samples. You get back the output streams, and a report of what fired, where the samples went and why each stalled processor is waiting.

The processors have no program counter, so they never spend a cycle on polling. Each instruction has a *trigger* that says what it needs, and in every cycle each processor fires its earliest instruction that's ready.

## Merging and trimming two streams
Make a program with `stet new . tool empty`, or use one that you have, and add the package with `stet add PATH_TO_THIS_FOLDER radio/triggered`. Your project checks the package again, so allow about a minute for that and your first `stet prove`. Then put this in src/main.stet, and run it with `stet run src/main.stet`. It merges two rising streams into one, throws away the flagged samples and clips the rest at 100.

```stet
import radio/triggered { Condition, Input, Instruction, Network, Processor, Sample, Tag }

const flagged: Tag = 1

// These are two of the merger's condition bits.
const compared = 0
const east_is_first = 1

fn merger() -> Processor {
  program = [
    Instruction {
      name: "compare",
      trigger: [:off(compared)],
      compute: :at_most(:head(:in0), :head(:in1)),
      actions: [:test(east_is_first), :set(compared)],
    },
    pass("take_east", :in0, [:on(compared), :on(east_is_first)]),
    pass("take_west", :in1, [:on(compared), :off(east_is_first)]),
    pass("drain_east", :in0, [:ended(:in1)]),
    pass("drain_west", :in1, [:ended(:in0)]),
    Instruction { name: "end", trigger: [:ended(:in0), :ended(:in1)], actions: [:close(:out0)] },
  ]

  Processor { name: "merge", inputs: ["east", "west"], outputs: ["merged"], program }
}

fn pass(name: Str, input: Input, trigger: [Condition]) -> Instruction {
  Instruction {
    name,
    trigger,
    compute: :value(:head(input)),
    actions: [:consume(input), :relay(input, :out0), :clear(compared)],
  }
}

fn trimmer() -> Processor {
  program = [
    Instruction { name: "skip", trigger: [:tag(:in0, flagged)], actions: [:discard(:in0)] },
    Instruction {
      name: "clip",
      compute: :min(:head(:in0), :constant(100)),
      actions: [:consume(:in0), :relay(:in0, :out0)],
    },
    Instruction { name: "end", trigger: [:ended(:in0)], actions: [:close(:out0)] },
  ]

  Processor { name: "trim", inputs: ["merged"], outputs: ["clean"], program }
}

fn main() {
  var network = Network(
    [merger(), trimmer()],
    [:source("east"), :source("west"), :link("merged", 2), :sink("clean")],
  )

  network.supply("east", [10, 40, 250].map(value => Sample { value }))
  network.supply("west", [Sample { value: 20, tag: flagged }, Sample { value: 30 }])
  run_and_print(edit network)

  // The merger can't send 40 until it knows that west has nothing smaller to come.
  network.close("west")
  network.close("east")
  run_and_print(edit network)
  Console.print("merged: {network.report().queues["merged"]}")
}

fn run_and_print(edit network: Network) {
  if network.run(1000) is :out_of_cycles { Console.print("still running") }
  values = network.collect("clean").map(sample => sample.value)
  Console.print("{values}, {network.report().verdict}")
}
```
```text
[10, 30], waiting
[40, 100], finished
merged: 5 entered, 4 consumed, 1 discarded, closed
```

A queue has *ended* once it's closed and empty. Nothing closes by itself, so each processor passes the end on. A closed queue never reopens, so if one network has to serve many observations, end each with a marker, as demo/telescope.stet does. To run that demo from this folder, use `stet run demo/main.stet`.

## Writing instructions
A processor has up to 64 instructions, four inputs (`:in0` to `:in3`) and four outputs (`:out0` to `:out3`). It has 16 condition bits that start off, and 16 registers that start at 0. A sample has a 64-bit value, and a tag from 0 to 255.

An instruction is ready when its whole `trigger` holds, each input that it uses has a sample, and each output that it sends to has a free slot. Any output that it closes, sends to or wants room in has to be open.

| Field | What goes in it |
|-|-|
| `trigger` | The conditions are `:on(bit)`, `:off(bit)`, `:sample(input)`, `:tag(input, tag)`, `:not_tag(input, tag)`, `:ended(input)`, `:open(output)` and `:room(output, slots)`, for 1 to 256 slots. |
| `compute` | This gives the result, which is otherwise 0. It's `:value(a)`, or `:add`, `:subtract`, `:multiply`, `:min`, `:max`, `:bit_and`, `:bit_or`, `:bit_xor`, `:equal`, `:less` or `:at_most` of `(a, b)`, or `:shift_left` or `:shift_right` of `(a, count)`. An operand is `:head(input)`, `:register(n)` or `:constant(n)`. Arithmetic is signed and wraps, and a comparison gives 1 or 0. |
| `actions` | These happen all at once. `:store(register)` keeps the result, `:test(bit)` records whether it's nonzero, `:send(output, tag)` sends it, and `:relay(input, output)` sends it with that input's tag. `:set(bit)` and `:clear(bit)` change a bit. `:consume(input)` removes a sample whose value was used, and `:discard(input)` throws one away. `:close(output)` closes an output after any send, and needs no free slot. |

- **Give a `discard` a trigger of its own.** An instruction whose input is empty or whose output is full loses to a later one that's ready. So a last-resort `discard` also throws away good samples, and when you supply and collect can change the result.
- **A consumed sample may still be wasted.** It only has to go into a result that's stored, tested or sent, so one that's multiplied by 0, or stored and never read, counts as consumed.
- **A link needs a capacity of 2 to carry a sample in every cycle,** because a sent sample, a freed slot or a close is only seen in the next one. A link from a processor to itself needs 2 if one instruction both reads and writes it.

## Running a network
| Call | What it does |
|-|-|
| `Network(processors, queues)` | Builds a network. A queue is `:source(name)`, `:link(name, capacity)`, `:sink(name)` or `:bounded_sink(name, capacity)`. It fails with a `DesignError` if something is miswired, or if an instruction is ambiguous, contradicts itself or would silently drop a sample. |
| `supply(source, samples)` | Adds samples to a source that's open. |
| `close(source)` | Says that a source will get no more samples. Those that it has are still read. |
| `run(max_cycles)` | Runs until nothing can fire (`:stalled`) or the cycles are used up (`:out_of_cycles`). You can make any call and run again. |
| `collect(sink)` | Removes and returns what a sink holds. |
| `set_register(processor, register, value)`, `set_bit(processor, bit, is_on)` | Makes a *setting*, as described below. |
| `report()` | Returns the `verdict`, its `causes` and the `stopped` processors. Its `processors[name]` has `firings`, `stall`, `clogs`, `bits_on` and `registers`. Its `queues[name]` has `entered`, `consumed`, `discarded`, `collected`, `waiting`, `stranded` and `is_closed`. |

A call that's refused fails with a `NameError`, and changes nothing. That may be for a wrong name (`:no_such_source`, `:no_such_sink` or `:no_such_processor`), or because it's too late (`:closed_source` or `:stopped_processor`). A call panics if `max_cycles` is negative, or if a bit, register, shift, slot count or capacity is out of range.

A name can be any text, and a program reads it back unchanged. In printed text, its control characters and line or paragraph separators become escapes such as `\n`, so two names can print alike.

## Finished, waiting or stuck
A processor that can't fire has a *stall*. That's `:halted` if its bits allow no instruction, `:jammed` if a wrong tag blocks each one that they allow, and otherwise `:waiting`. The last two say which queues block each instruction. A stall doesn't say whether what's wanted will ever come, or whether a setting could help. These three conditions are permanent:
- A processor is *stopped* if each of its instructions needs something that can't come, or that could only come from another stopped processor. NOTES.md has the exact rule.
- An input is *clogged* if no instruction that needs a sample there accepts the first one's tag. So any sample clogs an input that's never read.
- The samples in a clogged queue, or in a stopped processor's inputs, are *stranded*. They still count as waiting.

The report's verdict is the first of these that fits:

| Verdict | When |
|-|-|
| `:stuck` | A sample is stranded. |
| `:running` | Something can fire. |
| `:finished` | Every processor is stopped. The sinks may still hold samples, and needn't be closed. |
| `:waiting` | It needs you to supply, close, collect or set a bit. |

A stuck report names its causes. Each is a `:dead_end`, which waits on no other processor, or is in `:deadlock`, on a ring of processors that wait on each other. A dead end whose input "has ended" has often forgotten to close its output. Here, a sample with an unexpected tag clogs a link:

```stet
import radio/triggered { Condition, Input, Instruction, Network, Processor, Sample }

fn pass(name: Str, input: Input, trigger: [Condition] = []) -> Instruction {
  Instruction {
    name,
    trigger,
    compute: :value(:head(input)),
    actions: [:consume(input), :relay(input, :out0)],
  }
}

fn main() {
  pass_all = pass("pass", :in0)
  feed = Processor { name: "feed", inputs: ["raw"], outputs: ["mid"], program: [pass_all] }
  program = [pass("take_mid", :in0, [:tag(:in0, 0)]), pass("take_west", :in1)]
  join = Processor { name: "join", inputs: ["mid", "west"], outputs: ["out"], program }
  var network =
    Network([feed, join], [:source("raw"), :link("mid", 1), :source("west"), :sink("out")])

  network.supply("raw", [Sample { value: 1, tag: 9 }, Sample { value: 2 }, Sample { value: 3 }])
  network.supply("west", [Sample { value: 8 }])
  _ = network.run(1000)
  Console.print("{network.report()}")
}
```
```text
after 1 cycle
verdict: stuck, with 1 stranded in mid
  join is a dead end: take_mid (mid starts with tag 9), take_west (west is empty); mid is clogged by tag 9
processor feed: pass 1
  waiting: pass (mid is full)
processor join: take_mid 0, take_west 1
  waiting: take_mid (mid starts with tag 9)
  waiting: take_west (west is empty)
queue raw: 3 entered, 1 consumed, 2 waiting
queue mid: 1 entered, 1 waiting (1 stranded)
queue west: 1 entered, 1 consumed
queue out: 1 entered, 1 waiting
```

A report doesn't find everything that will never move:
- **Samples that are held up behind a clog may not be counted as stranded.** The two in raw can never get through. But join can still read west, so neither it nor feed is stopped.
- **A bad tag isn't a clog if some instruction would accept it,** even one that never fires or only looks at the sample. An instruction that needs the sample and has no tag condition there accepts any tag. So if the verdict is `:waiting`, look for a `:wrong_tag` in the stall.
- **Being stopped is judged by the wiring.** A processor that isn't reported as stopped may never fire again either, or never take its samples. So `:waiting` and `:running` don't mean that every sample will get through.

## Changing a threshold, or pausing
Before or between runs, you can give a register any 64-bit value, or turn a bit on or off. That takes no cycle and moves no sample. The next cycle and the next report see it, and it lasts until you or an instruction change it.

```stet
import radio/triggered { Bit, Instruction, Network, Processor, Register, Sample }

const threshold: Register = 0
const paused: Bit = 0

fn main() {
  clip = Instruction {
    name: "clip",
    trigger: [:off(paused)],
    compute: :min(:head(:in0), :register(threshold)),
    actions: [:consume(:in0), :relay(:in0, :out0)],
  }

  trim = Processor { name: "trim", inputs: ["raw"], outputs: ["clean"], program: [clip] }
  var network = Network([trim], [:source("raw"), :sink("clean")])
  network.set_register("trim", threshold, 100)
  network.supply("raw", [7, 250].map(value => Sample { value }))
  run_and_print(edit network)

  network.set_bit("trim", paused, true)
  network.supply("raw", [60, 20].map(value => Sample { value }))
  network.close("raw")
  run_and_print(edit network)

  network.set_register("trim", threshold, 50)
  network.set_bit("trim", paused, false)
  run_and_print(edit network)
}

fn run_and_print(edit network: Network) {
  _ = network.run(1000)
  values = network.collect("clean").map(sample => sample.value)
  Console.print("{values}, {network.report().verdict}")
}
```
```text
[7, 100], waiting
[], waiting
[50, 20], finished
```

A bit is *the caller's* if none of the processor's instructions has a `:set`, `:clear` or `:test` of it, counting those that can never fire. Use such a bit to pause, bypass or switch inputs at any time. A processor that only a caller's bit holds back isn't stopped, even if you never set that bit.

**Don't start, pause or switch a processor with a bit that its program writes.** If such bits rule out every instruction, the processor is stopped for good, even before the first run, and even if it was you who set them. `set_bit` then fails with `:stopped_processor` for any setting that would wake it, whether or not you've asked for a report.

## Speed
Picking an instruction takes a few mask operations, however long the program is. The benchmark trims and merges 20 million readings on seven processors. Its 110 million firings took 3.3 s on one core of a cloud server. To run it, use `stet build bench/main.stet -o tmp/bench && tmp/bench`.

A processor takes about 23 KB, and adds to the time of every cycle even while it's stalled, so one sample took 4 s to cross a chain of 16,000. A report takes time in proportion to the network, apart from sorting a stuck one's names. Setting a bit that the program writes can take nearly as long. Other settings are as quick in a network of any size.

## What's proved
machine/meaning.stet says plainly what a cycle does, with no masks or caches. The real calls are proved to do just that, for every design and any number of cycles, with or without settings. The files named here are in machine/.

- Each processor fires its earliest ready instruction once in a cycle, and no other. A run only stops early when nothing can fire (promises.stet, network.stet).
- No sample is consumed twice or silently dropped. Each enters a queue once and leaves it at most once, in order, and no queue overfills (promises.stet, instruction.stet).
- The order in which you list the processors changes no output, and only reorders the report (any_order.stet).
- A stopped processor never fires again, and a stranded sample never leaves its queue. Every later report agrees (for_good.stet).
- A closed queue gets nothing more, and its reader sees the end just when it has taken the last sample (for_good.stet).
- A setting changes only what it names. One that names a processor is refused just if it would wake a stopped one (network.stet, waking.stet).
- Setting a caller's bit is never refused, and changes neither who is stopped nor what's stranded (for_good.stet).
- A report's counts, bits, registers, stalls, clogs, stopped processors, stranded samples and verdict are true (network.stet, report.stet).
- A design is accepted just when it keeps the rules here and in NOTES.md. Each accepted instruction would be ready in some state, though a run may never get there (design.stet, promises.stet).
- No index, conversion or shift can fail. `stet add` mentions five panics and three guards. Four of the panics are in Stet's `graph` package, and the rest only check that no count passes 2^63.

## What's only tested
- The proofs take meaning.stet and the rules beside it as right. So the tests compare random networks with a second emulator (tests/model.tests), and damaged designs with a second copy of the rules (tests/rules_model.tests).
- It's proved who holds stranded samples, and who waits on whom, but following that to a cause is only tested. The proofs assume that the `graph` package gives an answer.
- Which error is given, and all printed text, are only tested.
- It's only tested that a report lists its processors, queues, causes and blockers in order, that it repeats no blocker, and that the order of the queues changes nothing else.
- The results of the demo and of these examples are only tested.
- Nothing is proved about speed or memory, except that setting a caller's bit never searches the network.
