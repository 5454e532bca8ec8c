# triggered
A Stet package that emulates small processors with no program counter. Each instruction has a trigger over condition bits, input tags and free output slots, and in every cycle each processor fires its earliest instruction that's ready. You write the instructions, connect the processors by named queues and supply tagged samples. You get back the output streams, the firing counts, and the reason that each stalled processor is waiting.

Add it to a program with `stet add PATH_TO_THIS_FOLDER radio/triggered`. This one throws away flagged samples, and clips the rest at 100:

```stet
import radio/triggered { Instruction, Network, Processor, Sample, Tag }

const flagged: Tag = 1

fn main() {
  skip = Instruction { name: "skip", trigger: [:tag(:in0, flagged)], actions: [:discard(:in0)] }
  clip = Instruction {
    name: "clip",
    compute: :min(:head(:in0), :constant(100)),
    actions: [:consume(:in0), :relay(:in0, :out0)],
  }

  trim = Processor { name: "trim", inputs: ["raw"], outputs: ["clean"], program: [skip, clip] }
  var network = Network([trim], [:source("raw"), :sink("clean")])

  network.supply("raw", [Sample { value: 7 }, Sample { value: 9, tag: flagged }, Sample { value: 250 }])
  if network.run(1000) is :out_of_cycles { Console.print("still running") }
  Console.print("{network.collect("clean").map(sample => sample.value)}")
  Console.print("{network.report()}")
}
```
```text
[7, 100]
after 3 cycles
verdict: waiting for the caller
processor trim: skip 1, clip 2
  waiting: skip (raw is empty)
  waiting: clip (raw is empty)
queue raw: 3 entered, 2 consumed, 1 discarded
queue clean: 2 entered, 2 collected
```

demo/ links a merger to a trimmer, and demo/telescope.stet has their programs. To run it: `stet build demo/main.stet -o tmp/demo && tmp/demo`.

## Instructions
A processor has up to 64 instructions, in order of priority. It has 16 condition bits that start off, 16 registers that start at 0, and up to four inputs (`:in0` to `:in3`) and four outputs (`:out0` to `:out3`). A sample has a 64-bit value and a tag from 0 to 255.

| Field | What goes in it |
|-|-|
| `trigger` | Conditions that must all hold: `:on(bit)`, `:off(bit)`, `:sample(input)`, `:tag(input, tag)`, `:not_tag(input, tag)` and `:room(output, slots)`, for up to 256 slots. An instruction also waits for a sample in each input that it uses, and for a slot in each output that it sends to. |
| `compute` | The result, which is 0 if you leave this out. It's `:value(a)`, or `:add`, `:subtract`, `:multiply`, `:min`, `:max`, `:bit_and`, `:bit_or`, `:bit_xor`, `:equal`, `:less` or `:at_most` of `(a, b)`, or `:shift_left` or `:shift_right` of `(a, count)`. An operand is `:head(input)`, `:register(n)` or `:constant(n)`. Arithmetic is signed and wraps, and a comparison gives 1 or 0. |
| `actions` | These happen all at once. `:store(register)` keeps the result, `:test(bit)` records whether it's nonzero, `:send(output, tag)` sends it, and `:relay(input, output)` sends it with that input's tag. `:set(bit)` and `:clear(bit)` change a bit. `:consume(input)` removes a sample whose value was used, and `:discard(input)` throws one away. |

## Networks
| Call | What it does |
|-|-|
| `Network(processors, queues)` | Builds a network. A queue is `:source(name)`, `:link(name, capacity)`, `:sink(name)` or `:bounded_sink(name, capacity)`. It fails with a `DesignError` if something is miswired, or an instruction is ambiguous, contradicts itself or would drop a sample without saying so. |
| `supply(source, samples)` | Adds samples to a source. |
| `run(max_cycles)` | Runs until nothing can fire (`:stalled`) or the cycles are used up (`:out_of_cycles`). You can supply, collect and run again. |
| `collect(sink)` | Removes and returns what a sink holds. |
| `report()` | Returns `processors[name]`, with `firings`, `stall`, `bits_on` and `registers`, and `queues[name]`, which counts the samples that `entered`, and were `consumed`, `discarded`, `collected` or are still `waiting`. |

All the processors share one clock, and see the queues as they were when the cycle began. So a sample that's sent can be read in the next cycle, and a slot that's freed can be filled in the next cycle. A link needs a capacity of 2 to carry a sample in every cycle. So does a link from a processor to itself, if one instruction both reads and writes it.

An instruction whose output is full loses to a later one that's ready. So give a `discard` a trigger of its own: one that's just the last resort also throws away good samples whenever the output is full.

A stall is `:waiting` if a sample or some room could end it, `:jammed` if a wrong tag blocks every instruction that the bits allow, or `:halted` if the bits allow none. The first two list those instructions, with each queue that blocks them. `:waiting` doesn't say that the sample or the room will ever come, so a deadlock is `:waiting` too.

## Speed
Picking an instruction is an AND of ten masks and a count of trailing zeros, however long the program is. The benchmark trims and merges 20 million random readings on seven processors. That's 110 million firings, and took 3.3 s (30 ns each) on one core of a cloud server. A processor takes about 23 KB, and adds to the time of every cycle even while it's stalled, so one sample took 4 s to cross a chain of 16,000. To run it: `stet build bench/main.stet -o tmp/bench && tmp/bench`.

## What's proved, and what's tested
machine/meaning.stet says plainly what a cycle does, with no masks or caches, and keeps every sample that has passed through each queue. `Network`, `supply`, `run` and `collect` are proved to do just what it says, for every design, size of queue and number of cycles. So these are proved of the real calls:
- **Firing.** In each cycle, a processor fires its earliest ready instruction once, and no other. Ready means that its whole trigger holds, the samples that it uses are there, and its outputs have room. Its result, registers, bits and sends are as described above. `run` stops before its limit only when nothing can fire. (machine/promises.stet, machine/network.stet)
- **No sample is consumed twice or silently dropped.** One that's supplied or sent joins its queue once, at the back, and no queue overfills. It leaves once, from the front, when its reader consumes or discards it or the caller collects it. An instruction only consumes a sample that it reads, and then stores, tests or sends the result. Nothing says that the result depends on the sample or is ever used, so multiplying it by 0 counts, and so does storing it in a register that's never read. (machine/promises.stet, machine/instruction.stet)
- **The order of the processors changes nothing.** Two networks that list the same processors in different orders are both accepted or both refused. After the same calls, they give the same outputs, stops and cycle counts, and equal reports. (machine/any_order.stet)
- **The report is true.** It has each processor's real firings, bits and registers. Each queue's counts match its samples, and add up. A stall is reported exactly when nothing is ready, is of the right kind, and lists each instruction that the bits allow, with every queue that blocks it and no other. (machine/report.stet, machine/stall_rules.stet)
- **A design is accepted exactly when it keeps the rules** here and in NOTES.md. (machine/design_rules.stet)
- **No accepted instruction asks for the impossible.** Some bits, and some samples that fit in its queues, would make it ready. Nothing says that a run gets there, or that an earlier instruction wouldn't win. (machine/promises.stet)
- **No index, conversion or shift in the package can fail.** Your own `stet prove` checks that again, which takes about half a minute the first time.

The proofs take meaning.stet and the rules beside it as right. So those are also tested, by comparing random networks with a second plain emulator (tests/model.tests), and damaged ones with a second copy of the rules (tests/refusals.tests).

Only tested:
- Which `DesignError` or `NameError` is given, and what it names.
- The text of a report, a stall or an error, and that an instruction's blockers are in order, with no repeats.
- That a report lists processors and queues in the order given, and that the order of the queues changes nothing else.
- What the demo's processors compute.

Checked at run time, with a panic: `max_cycles` isn't negative, a bit, register, shift, slot count or capacity is in range, and no count passes 2^63. Those counts are the one `panic` and three guards that `stet add` mentions. Nothing is proved about speed or memory.
