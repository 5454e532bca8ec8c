# triggered
A Stet package that emulates small processors with no program counter. Each instruction has a trigger over condition bits, input tags and free output slots, and in every cycle each processor fires its earliest instruction that's ready. You write the instructions, connect the processors by named queues and supply tagged samples. You get back the output streams, the firing counts, the reason that each stalled processor is waiting, and whether the network finished or got stuck.

Add it to a program with `stet add PATH_TO_THIS_FOLDER radio/triggered`. This one throws away flagged samples, and clips the rest at 100:

```stet
import radio/triggered { Instruction, Network, Processor, Sample, Tag }

const flagged: Tag = 1

fn main() {
  skip = Instruction { name: "skip", trigger: [:tag(:in0, flagged)], actions: [:discard(:in0)] }
  clip = Instruction {
    name: "clip",
    compute: :min(:head(:in0), :constant(100)),
    actions: [:consume(:in0), :relay(:in0, :out0)],
  }

  trim = Processor { name: "trim", inputs: ["raw"], outputs: ["clean"], program: [skip, clip] }
  var network = Network([trim], [:source("raw"), :sink("clean")])

  network.supply("raw", [Sample { value: 7 }, Sample { value: 9, tag: flagged }, Sample { value: 250 }])
  if network.run(1000) is :out_of_cycles { Console.print("still running") }
  Console.print("{network.collect("clean").map(sample => sample.value)}")
  Console.print("{network.report()}")
}
```
```text
[7, 100]
after 3 cycles
verdict: waiting for the caller
processor trim: skip 1, clip 2
  waiting: skip (raw is empty)
  waiting: clip (raw is empty)
queue raw: 3 entered, 2 consumed, 1 discarded
queue clean: 2 entered, 2 collected
```

demo/ links a merger to a trimmer, and demo/telescope.stet has their programs. To run it: `stet build demo/main.stet -o tmp/demo && tmp/demo`.

## Instructions
A processor has up to 64 instructions, in order of priority. It has 16 condition bits that start off, 16 registers that start at 0, and up to four inputs (`:in0` to `:in3`) and four outputs (`:out0` to `:out3`). A sample has a 64-bit value and a tag from 0 to 255.

| Field | What goes in it |
|-|-|
| `trigger` | Conditions that must all hold: `:on(bit)`, `:off(bit)`, `:sample(input)`, `:tag(input, tag)`, `:not_tag(input, tag)`, `:ended(input)`, `:open(output)` and `:room(output, slots)`, for up to 256 slots. An instruction also waits for a sample in each input that it uses, and for a slot in each output that it sends to. It isn't ready if an output that it closes, sends to or wants room in is closed. |
| `compute` | The result, which is 0 if you leave this out. It's `:value(a)`, or `:add`, `:subtract`, `:multiply`, `:min`, `:max`, `:bit_and`, `:bit_or`, `:bit_xor`, `:equal`, `:less` or `:at_most` of `(a, b)`, or `:shift_left` or `:shift_right` of `(a, count)`. An operand is `:head(input)`, `:register(n)` or `:constant(n)`. Arithmetic is signed and wraps, and a comparison gives 1 or 0. |
| `actions` | These happen all at once. `:store(register)` keeps the result, `:test(bit)` records whether it's nonzero, `:send(output, tag)` sends it, and `:relay(input, output)` sends it with that input's tag. `:set(bit)` and `:clear(bit)` change a bit. `:consume(input)` removes a sample whose value was used, and `:discard(input)` throws one away. `:close(output)` closes an output, after any sample that the instruction sends there, and needs no free slot. |

## Networks
| Call | What it does |
|-|-|
| `Network(processors, queues)` | Builds a network. A queue is `:source(name)`, `:link(name, capacity)`, `:sink(name)` or `:bounded_sink(name, capacity)`. It fails with a `DesignError` if something is miswired, or an instruction is ambiguous, contradicts itself or would drop a sample without saying so. |
| `supply(source, samples)` | Adds samples to a source. It fails with `:closed_source` if that's closed. |
| `close(source)` | Says that a source will get no more samples. Those that it has are still read. |
| `set_register(processor, register, value)` | Gives a register any 64-bit value. |
| `set_bit(processor, bit, is_on)` | Turns a condition bit on or off. If the processor's program writes that bit too, it fails with `:stopped_processor` when it would wake a stopped processor. |
| `run(max_cycles)` | Runs until nothing can fire (`:stalled`) or the cycles are used up (`:out_of_cycles`). You can supply, close, collect, make settings and run again. |
| `collect(sink)` | Removes and returns what a sink holds. |
| `report()` | Returns the `verdict`, its `causes` and the `stopped` processors. It also has `processors[name]`, with `firings`, `stall`, `clogs`, `bits_on` and `registers`, and `queues[name]`, which counts the samples that `entered`, and were `consumed`, `discarded`, `collected` or are still `waiting`, and says how many of those are `stranded` and whether the queue `is_closed`. |

All the processors share one clock, and see the queues as they were when the cycle began. So a sample that's sent, or a close, is seen in the next cycle, and a slot that's freed can be filled in the next cycle. A link needs a capacity of 2 to carry a sample in every cycle. So does a link from a processor to itself, if one instruction both reads and writes it.

An instruction whose output is full loses to a later one that's ready. So give a `discard` a trigger of its own: one that's just the last resort also throws away good samples whenever the output is full.

A stall is `:halted` if the bits allow no instruction, `:jammed` if a wrong tag blocks every one that they allow, and otherwise `:waiting`. The last two list those instructions, with each queue that blocks them: an input is `:empty`, `:ended`, `:not_ended` or has a `:wrong_tag`, and an output has `:no_room` or is `:closed`. `:waiting` doesn't say that what's wanted will ever come, and the other two don't say that no setting could help. For that, see whether the processor is stopped.

A name can be any text, and a program reads it back as it was given. In the text of a report, a stall or an error, its control characters and line or paragraph separators are shown as escapes, such as `\n` or `\u{1b}`.

## Ending a stream
The caller closes a source, and an instruction closes an output. A queue has *ended* once it's closed and empty. Nothing closes by itself, so each processor has to pass the end on. This merge does:

```stet
import radio/triggered { Condition, Input, Instruction, Network, Processor, Sample }

const compared = 0
const east_is_first = 1

fn pass(name: Str, input: Input, trigger: [Condition]) -> Instruction {
  Instruction {
    name,
    trigger,
    compute: :value(:head(input)),
    actions: [:consume(input), :relay(input, :out0), :clear(compared)],
  }
}

fn main() {
  program = [
    Instruction {
      name: "compare",
      trigger: [:off(compared)],
      compute: :at_most(:head(:in0), :head(:in1)),
      actions: [:test(east_is_first), :set(compared)],
    },
    pass("take_east", :in0, [:on(compared), :on(east_is_first)]),
    pass("take_west", :in1, [:on(compared), :off(east_is_first)]),
    pass("drain_east", :in0, [:ended(:in1)]),
    pass("drain_west", :in1, [:ended(:in0)]),
    Instruction { name: "end", trigger: [:ended(:in0), :ended(:in1)], actions: [:close(:out0)] },
  ]

  merge = Processor { name: "merge", inputs: ["east", "west"], outputs: ["merged"], program }
  var network = Network([merge], [:source("east"), :source("west"), :sink("merged")])
  network.supply("east", [1, 4, 6].map(value => Sample { value }))
  network.supply("west", [2, 3].map(value => Sample { value }))
  run_and_print(edit network)
  network.close("west")
  run_and_print(edit network)
  network.close("east")
  run_and_print(edit network)
}

fn run_and_print(edit network: Network) {
  _ = network.run(1000)
  values = network.collect("merged").map(sample => sample.value)
  Console.print("{values}, {network.report().verdict}")
}
```
```text
[1, 2, 3], waiting
[4, 6], waiting
[], finished
```

## Finished or stuck
A processor is *stopped* if each of its instructions needs something that can't come, or that could only come from another stopped processor. That's judged by the wiring, and NOTES.md has the exact rule. A stopped processor never fires again, so the samples in its inputs are *stranded*. So are all those in a *clogged* input, where no instruction that needs a sample there accepts the first one's tag, even if the processor can still fire. The verdict is the first of these that fits:

| Verdict | When |
|-|-|
| `:stuck` | A sample is stranded. |
| `:running` | Something can fire. |
| `:finished` | Every processor is stopped. The sinks may still have samples to collect, and needn't be closed. |
| `:waiting` | It needs the caller to supply, close, collect or set a bit. |

A stuck report starts at the readers of stranded samples, and follows what they wait on. Its `causes` has each processor that it finds to be a `:dead_end`, which waits on no other, or in `:deadlock`, on a ring of waits. Its text begins with them, and with what blocks each:

    after 3 cycles
    verdict: stuck, with 3 stranded in raw, 2 stranded in left
      fork is in deadlock: copy (left is full)
      join is in deadlock: add (thinned is empty)
      thin is in deadlock: pass (right is empty)

A dead end whose input "has ended" has often forgotten to close its output. The reader of a clogged queue is always a dead end, and its line ends with each such queue and its tag:

    verdict: stuck, with 2 stranded in east
      join is a dead end: east is clogged by tag 9

An input that no instruction needs a sample from is clogged by any sample. **A bad tag isn't found this way if some instruction would accept it,** even one that never gets to fire, such as a bypass that's off, or one that only looks at the sample. Only the tag conditions on that input count, and an instruction that has none accepts any tag. The verdict may then be `:waiting`, so look for a `:wrong_tag` in the stall.

## Changing a threshold or a mode
Before the first run or between runs, the caller can set a processor's register or condition bit. A setting takes no cycle and moves no sample. The next cycle and the next report see it, and it lasts until an instruction or the caller changes it. This keeps a threshold in a register:

```stet
import radio/triggered { Instruction, Network, Processor, Register, Sample }

const threshold: Register = 0

fn main() {
  clip = Instruction {
    name: "clip",
    compute: :min(:head(:in0), :register(threshold)),
    actions: [:consume(:in0), :relay(:in0, :out0)],
  }

  trim = Processor { name: "trim", inputs: ["raw"], outputs: ["clean"], program: [clip] }
  var network = Network([trim], [:source("raw"), :sink("clean")])

  network.set_register("trim", threshold, 100)
  observe(edit network, [7, 250])
  network.set_register("trim", threshold, 50)
  observe(edit network, [60, 20])
}

fn observe(edit network: Network, values: [Int]) {
  network.supply("raw", values.map(value => Sample { value }))
  _ = network.run(1000)
  Console.print("{network.collect("clean").map(sample => sample.value)}")
}
```
```text
[7, 100]
[50, 20]
```

A name that isn't a processor's fails with `:no_such_processor`, and a setting that fails changes nothing.

## Pausing and switching
A bit is *the caller's* if none of the processor's instructions has a `:set`, `:clear` or `:test` of it. Setting such a bit is never refused, and never changes who is stopped. So use one to pause a processor, turn on a bypass or switch inputs, even after an odd tag has arrived or an input has ended:

```stet
import radio/triggered { Bit, Instruction, Network, Processor, Sample }

const paused: Bit = 0

fn main() {
  pass = Instruction {
    name: "pass",
    trigger: [:off(paused)],
    compute: :value(:head(:in0)),
    actions: [:consume(:in0), :relay(:in0, :out0)],
  }

  gate = Processor { name: "gate", inputs: ["raw"], outputs: ["out"], program: [pass] }
  var network = Network([gate], [:source("raw"), :sink("out")])
  network.supply("raw", [1, 2, 3].map(value => Sample { value }))
  network.close("raw")

  network.set_bit("gate", paused, true)
  run_and_print(edit network)
  network.set_bit("gate", paused, false)
  run_and_print(edit network)
}

fn run_and_print(edit network: Network) {
  _ = network.run(1000)
  values = network.collect("out").map(sample => sample.value)
  Console.print("{values}, {network.report().verdict}")
}
```
```text
[], waiting
[1, 2, 3], finished
```

A processor that only a caller's bit holds back isn't stopped, even if you never set that bit.

**A bit that the program writes can't wake a stopped processor.** `set_bit` fails with `:stopped_processor` if the processor is stopped and wouldn't be afterward, whether or not you've asked for a report. If such bits rule out every instruction, the processor is stopped for good, even before the first run, and even if it was you who set them. So don't let the program write a bit that you pause, start or switch it with.

## Speed
Picking an instruction is an AND of ten masks and a count of trailing zeros, however long the program is. The benchmark trims and merges 20 million random readings on seven processors. That's 110 million firings, and took 3.3 s (30 ns each) on one core of a cloud server. A processor takes about 23 KB, and adds to the time of every cycle even while it's stalled, so one sample took 4 s to cross a chain of 16,000. A report takes time in proportion to the network, apart from sorting a stuck one's names. Setting a register or a caller's bit looks only at its processor, so it's as quick in a network of any size. Setting a bit that the program writes can take nearly as long as a report, if it changes what the processor could be waiting for. To run the benchmark: `stet build bench/main.stet -o tmp/bench && tmp/bench`.

## What's proved, and what's tested
machine/meaning.stet says plainly what a cycle does, with no masks or caches, and keeps every sample that has passed through each queue. `Network`, `supply`, `close`, `set_register`, `set_bit`, `run` and `collect` are proved to do just what it says, for every design, size of queue and number of cycles. So these are proved of the real calls:
- **Firing.** In each cycle, a processor fires its earliest ready instruction once, and no other. Ready means that its whole trigger holds, the samples that it uses are there, and its outputs have room and aren't closed. Its result, registers, bits, sends and closes are as described above. `run` stops before its limit only when nothing can fire. (machine/promises.stet, machine/network.stet)
- **No sample is consumed twice or silently dropped.** One that's supplied or sent joins its queue once, at the back, and no queue overfills. It leaves once, from the front, when its reader consumes or discards it or the caller collects it. An instruction only consumes a sample that it reads, and then stores, tests or sends the result. Nothing says that the result depends on the sample or is ever used, so multiplying it by 0 counts, and so does storing it in a register that's never read. (machine/promises.stet, machine/instruction.stet)
- **A setting changes only the register or bit that it names,** and no sample or count. One that fails changes nothing. It fails just when the name isn't a processor's, or the bit would wake a stopped processor. So setting a bit that the program writes is accepted if it stops the processor, and setting it back is refused, even with no run in between. All the rest of this list holds after settings too. (machine/network.stet, machine/stopping_rules.stet)
- **Setting a caller's bit is never refused,** and changes neither who is stopped nor what's stranded. It never starts the search for stopped processors, but its speed is only tested. (machine/for_good.stet, machine/network.stet)
- **A closed queue gets nothing.** Whatever calls follow, it stays closed and no sample enters it. Its reader sees the end exactly when it has taken the last sample. (machine/for_good.stet)
- **A processor that's reported as stopped never fires again,** whatever calls follow, settings included, and every later report has it as stopped. The reverse isn't promised: one that isn't reported as stopped may never fire again either, or never take the samples in its inputs. So a verdict of `:waiting` or `:running` doesn't mean that every sample will get through. (machine/for_good.stet)
- **A sample that's reported as stranded is never consumed or discarded,** whatever calls follow, and every later report has it as stranded. (machine/for_good.stet)
- **The order of the processors changes nothing.** Two networks that list the same processors in different orders are both accepted or both refused. After the same calls, each run ends in the same way and on the same cycle, and they give the same outputs. Their reports are the same too, verdicts and causes included, apart from the order that things are listed in. (machine/any_order.stet)
- **The report's counts, stalls and verdict are true.** It has each processor's real firings, bits and registers. Each queue's counts match its samples, and add up. A stall is reported exactly when nothing is ready, is of the right kind, and lists each instruction that the bits allow, with every queue that blocks it and no other. The closed queues, the clogs, the stopped processors, the stranded samples and the verdict are just those that NOTES.md defines. (machine/report.stet, machine/clogs.stet, machine/stall_rules.stet, machine/stopping_rules.stet)
- **A design is accepted exactly when it keeps the rules** here and in NOTES.md. (machine/design_rules.stet)
- **No accepted instruction asks for the impossible.** Some bits, some closes, and some samples that fit in its queues, would make it ready. Nothing says that a run gets there, or that an earlier instruction wouldn't win. (machine/promises.stet)
- **No index, conversion or shift in the package can fail.** Your own project checks that again, so allow about a minute for `stet add` and your first `stet prove`.

The proofs take meaning.stet and the rules beside it as right. So those are also tested, by comparing random networks with a second plain emulator (tests/model.tests), and damaged ones with a second copy of the rules (tests/refusals.tests).

Only tested:
- Which `DesignError` or `NameError` is given, and what it names.
- Which processors a stuck report names as causes. It's proved who holds stranded samples, and who waits on whom. Following those waits to a dead end or a deadlock is only tested. That uses Stet's `graph` package, which the proofs assume gives an answer.
- The text of a report, a stall or an error, including its escapes, and that an instruction's blockers and a processor's clogs are in order, with no repeats.
- That a report lists processors and queues in the order given and causes by name, and that the order of the queues changes nothing else.
- What the demo's processors compute.

A call panics if `max_cycles` is negative, or if a bit, register, shift, slot count or capacity is out of range. `stet add` also mentions five panics and three guards. Four of the panics are in the `graph` package, and the rest only check that no count passes 2^63. Nothing is proved about speed or memory.
