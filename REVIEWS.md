# Reviews

## 2027-01-09, at 60810d8
**No bug found.**

### What was tried
All of it ran in built programs, and all but the demo and the benchmark used the package as a dependency.
- 6,000 random designs, against a new emulator and design checker in Python. They had up to 7 processors and 64 instructions, links to themselves, capacities from 1 to 2^63 - 1, extreme values and shifts, and names such as `望遠鏡` and `a,b`. 678 were rightly refused, each naming the right instruction. The rest got 31 calls each, including settings, closes and wrong names. Every output, error and printed report matched, with its causes and their order.
- Miswired designs, numbers that are out of range, the largest `max_cycles`, and a network that's copied in mid-run.
- Large inputs: a backlog of 4 million samples, run a cycle at a time with settings in between (1.3 s); building and reporting on a stuck chain of 100,000 processors (3.2 s); and building 100 processors of 64 instructions with 500 conditions each (3.5 s).
- README.md's examples, the demo and the benchmark.

### For the owner to decide
These follow README.md and NOTES.md, so they aren't counted as bugs, but each could hurt a user. The worst is first.
1. **One `set_bit` can stop a processor for good, and gives no warning.** Take "pass" (bit 0 is off), and supply 1, 2, 3. Turning bit 0 on succeeds, but turning it off again fails with `:stopped_processor`, though nothing ran in between. The three samples are stranded, and no call gets them back. Likewise, a processor with "normal" (bits 0 and 1 are off) and "calibrate" (both are on) can't change mode: the first of the two settings stops it. The ticket's aim was to change a mode without losing samples. This bears on the open question in NOTES.md.
2. **The ticket's case 5 can't read east to its end, and then west.** Supply 1 to east and 8 to west, close east, and run. Turning bit 0 on then fails, and the 8 is stranded. It's the same open question.
3. **README.md's way around those, a spare open source, hides a jam.** Take "pass" (bit 0 is off, and the tag is 0) and "idle" (discard from spare). Supply 1, 2, 3, where 2 has tag 9, close raw, and run. Two samples can never move, but the verdict is "waiting for the caller", the stall isn't `:jammed`, and none is stranded. The stall's text does show the tag. It only becomes stuck once the spare is closed, and without a jam it can't finish until then either. The same verdict is given for a processor that waits for the end of a link whose writer is alive but has no `close`.
4. **A last-resort `discard` throws away good samples when the output is full.** With "pass" (the tag is 0), then "drop" (no trigger), and a bounded sink of 2, five good samples give 1, 2. The other three are counted as discarded, and README.md warns of it.
5. **A sample that's stored and then overwritten counts as consumed.** If the one instruction stores its sample in register 0, then 1, 2, 3 leave only the 3, and the report has 3 consumed and none discarded.
6. **Switching every processor's input by a bit takes quadratic time.** On chains of 1,000, 2,000 and 4,000, it took 0.5 s, 1.9 s and 7.8 s, so 16,000 would take about two minutes. The spec speaks of only a few processors.
