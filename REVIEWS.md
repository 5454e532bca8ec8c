# Reviews

## 2027-01-09, at 60810d8
**No bug found.**

### What was tried
All of it ran in built programs, and all but the demo and the benchmark used the package as a dependency.
- 6,000 random designs, against a new emulator and design checker in Python. They had up to 7 processors and 64 instructions, links to themselves, capacities from 1 to 2^63 - 1, extreme values and shifts, and names such as `望遠鏡` and `a,b`. 678 were rightly refused, each naming the right instruction. The rest got 31 calls each, including settings, closes and wrong names. Every output, error and printed report matched, with its causes and their order.
- Miswired designs, numbers that are out of range, the largest `max_cycles`, and a network that's copied in mid-run.
- Large inputs: a backlog of 4 million samples, run a cycle at a time with settings in between (1.3 s); building and reporting on a stuck chain of 100,000 processors (3.2 s); and building 100 processors of 64 instructions with 500 conditions each (3.5 s).
- README.md's examples, the demo and the benchmark.

### For the owner to decide
These follow README.md and NOTES.md, so they aren't counted as bugs, but each could hurt a user. The worst is first.
1. **One `set_bit` can stop a processor for good, and gives no warning.** Take "pass" (bit 0 is off), and supply 1, 2, 3. Turning bit 0 on succeeds, but turning it off again fails with `:stopped_processor`, though nothing ran in between. The three samples are stranded, and no call gets them back. Likewise, a processor with "normal" (bits 0 and 1 are off) and "calibrate" (both are on) can't change mode: the first of the two settings stops it. The ticket's aim was to change a mode without losing samples. This bears on the open question in NOTES.md.
2. **The ticket's case 5 can't read east to its end, and then west.** Supply 1 to east and 8 to west, close east, and run. Turning bit 0 on then fails, and the 8 is stranded. It's the same open question.
3. **README.md's way around those, a spare open source, hides a jam.** Take "pass" (bit 0 is off, and the tag is 0) and "idle" (discard from spare). Supply 1, 2, 3, where 2 has tag 9, close raw, and run. Two samples can never move, but the verdict is "waiting for the caller", the stall isn't `:jammed`, and none is stranded. The stall's text does show the tag. It only becomes stuck once the spare is closed, and without a jam it can't finish until then either. The same verdict is given for a processor that waits for the end of a link whose writer is alive but has no `close`.
4. **A last-resort `discard` throws away good samples when the output is full.** With "pass" (the tag is 0), then "drop" (no trigger), and a bounded sink of 2, five good samples give 1, 2. The other three are counted as discarded, and README.md warns of it.
5. **A sample that's stored and then overwritten counts as consumed.** If the one instruction stores its sample in register 0, then 1, 2, 3 leave only the 3, and the report has 3 consumed and none discarded.
6. **Switching every processor's input by a bit takes quadratic time.** On chains of 1,000, 2,000 and 4,000, it took 0.5 s, 1.9 s and 7.8 s, so 16,000 would take about two minutes. The spec speaks of only a few processors.

## 2027-01-09, at 43c5316
**No bug found.** This review looked where the one above didn't.

### What was tried
All but the benchmark and the release used the package as a dependency.
- **Known answers, with many ties and extreme values,** supplied and run in small random pieces:
  - 3,000 trees of README.md's merge, with up to 32 sources and a bounded sink, against a stable sort. Each finished, and none of its reports on the way said stuck.
  - 3,000 networks of the demo's merger and trimmer, in either order, with late data, several observations and a slow collector, against a sort and a filter.
  - Moving sums over 1 to 1,000 samples, with a link to itself as the delay line, including widths of 254 to 258.
  - The 13 operations of two operands on 144 pairs of values, against Python.
- **Other builds.** A `--dev` build printed the same bytes for all of those, and so did JavaScript and Wasm builds, with 300 of each kind of network. `stet release` passes.
- **The ticket's "as fast".** The benchmark takes 261.8 million machine instructions for 200,000 readings, both before the ticket and now.
- **Changing one argument.** 20 million samples took 1.1 s through programs of 1 instruction, and 1.3 s through programs of 64. In batches, 200 million took no more memory than 20 million. A backlog of a million doesn't slow single cycles, and a report after every cycle stays linear. A million samples also run in seconds or less under `stet run` and `stet test`.
- **Odd uses:** 16 tasks that each run a copy of one network, a network kept in a map, one with no processors, a processor with no ports, and names that are empty, shared or look like a report's own text.

### For the owner to decide
These follow README.md and NOTES.md, so they aren't counted as bugs. The worst is first, and the first two bear on the open question in NOTES.md.
1. **A bypass bit is refused when it's most needed.** Take "bypass" (bit 15 is on: pass) and "pass" (the tag is 0). Turn bit 15 on, and supply 1, 2, 3, where 1 has tag 9: a run gives 1, 2, 3. But supply them first, and turning the bit on fails with `:stopped_processor`, though nothing has run and raw is open. All three are stranded for good. So one unexpected tag is enough, with no mistaken setting, and the order of two calls between runs decides it.
2. **README.md's advice on switching inputs isn't always enough.** It says to switch away from an input before that ends. Let "feed" pass from west to a link, with no `close`, and let "pick" pass from the link while bit 0 is off, and from east while it's on. Supply 8 to east, and close west. The link is still open, but turning bit 0 on fails, and the 8 is stranded. The other advice, a spare source, can't be followed by a processor that already uses its four inputs.
3. **A stuck report can name only a processor that isn't the trouble.** Take the same "feed", and a "join" with "take_east" (the tag is 0: pass from east) and "take_late" (pass from the link). Supply 1, 2, 3 to east, where 2 has tag 9, supply 8 to west, close both, and run. The only cause is "feed is a dead end: pass (west has ended)", though the two samples are stranded by the tag, which shows only in join's stall further down. Giving feed a `close`, as README.md suggests, frees neither sample. Only then is join named.
4. **A report's text prints names as they are.** A processor named `a\nverdict: finished` puts lines that begin "verdict: finished" into a stuck report. That only matters if names come from outside, and the text is parsed or logged.
