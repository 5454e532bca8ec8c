# Notes

## Open questions
There are none.

## Rules that must always hold
1. An instruction fires only when its whole trigger holds, the samples that it uses are there, its outputs have room, and each output that it closes, sends to or wants room in is open.
2. In each cycle, a processor that has a ready instruction fires exactly one, and it's the earliest. That holds after a setting too.
3. No sample is consumed twice or silently dropped. Each one that enters a queue leaves it once, in order, or is still there, and the counts say which.
4. The order in which processors are emulated never changes the result: no output, verdict or cause.
5. A processor is reported as stalled exactly when it can't fire, and the reason is true. That holds after a setting too.
6. A processor that's reported as stopped never fires again, whatever the caller does.
7. No sample enters a queue after it's closed, and a reader never sees the end before the last sample.
8. A setting changes only the one register or bit that it names. It moves no sample, and changes no count.
9. Setting a bit that's the caller's is never refused, and never changes who is stopped.
10. A sample that's reported as stranded is never consumed or discarded, whatever the caller does.

## Other rules
Designs:
- A processor has 64 instructions, 16 condition bits, 16 registers, 4 inputs and 4 outputs. A sample is a 64-bit value and an 8-bit tag. A network may have any number of processors.
- Each end of a queue belongs to exactly one port or to the caller. To copy a stream, send one result to two outputs.
- A processor may feed itself through a link, and a port that no instruction uses may still have a queue.
- Processors' names are unique, and so are queues'. Instructions' names needn't be, though a stall or an error gives only the name.
- A trigger may ask for a number of free slots. Each send needs one anyway.
- A trigger may ask for an output to be open.
- Two actions of one instruction can't have the same bit, input or output, and only one can be a `store`. The exception is that it may send to an output and close it.
- An instruction has to say `discard` to throw a sample away, and each queue's discards are counted. That includes a marker that's only recognized by its tag.
- `consume` is refused unless the sample is an operand, and the result is stored, tested or sent. It needn't make a difference: a sample that's multiplied by 0, or stored and never read, counts as consumed.
- An instruction is refused if its needs could never all hold: two of them contradict each other, it rules out all 256 tags, or it asks for more slots than the queue has. An input can't both have ended and have a sample. In a link from a processor to itself, a sample that it needs takes up one of the slots, and the link can't both have ended and be open.
- An instruction that can never win, or needs a bit that nothing sets or an end that nothing brings, is accepted.
- A design that breaks several rules is refused for just one, and which can depend on the order that it's given in.

Running:
- Arithmetic wraps at 64 bits.
- The caller's timing may change the result. An instruction whose input is still empty, or whose bounded sink hasn't been collected, loses to a later one that's ready, even to a `discard`.
- A cycle in which nothing fires isn't counted. A run that stalls just as its cycles are used up returns `:stalled`. So does one that has finished or got stuck.
- Sources and plain sinks have no limit but memory.
- Queues start open, never close by themselves and never reopen. Closing one keeps its samples, and a closed sink can still be collected. A queue has *ended* when it's closed and empty.
- The caller may close a source, any number of times. Supplying it then fails, even with no samples.
- Closing an output needs no free slot, and others see it in the next cycle.

Settings:
- Before or between runs, the caller may give a processor's register any 64-bit value, or turn one of its bits on or off. That takes no cycle, the next cycle and the next report see it, and it lasts until an instruction or the caller changes it. Setting what's already there is harmless.
- A bit is *the caller's* if none of its processor's instructions sets it, clears it or records a result in it. An instruction counts even if it can never fire.
- A setting fails if the name isn't a processor's, or if it would wake a stopped processor, which is to leave it no longer stopped. It then changes nothing. Any other setting is accepted, including one of a stopped processor's registers, a bit that leaves it stopped, and a bit of the program's that stops it for good.
- A register's or a bit's number has the same type as in an instruction, so one that's out of range is a compile error or a panic.

Reports:
- A stall is *jammed* only by wrong tags, and *halted* only by the bits. So a processor that's blocked by an ended input or a closed output is *waiting*, though it may also be stopped. One that's jammed or halted needn't be stopped, since a caller's bit may free it.
- A sample or an end that's wanted from an open, empty queue can come only from its writer, and room in an open queue only from its reader. That *helper* is found by the wiring alone, and may be the caller. The caller is also the helper for a bit that's the caller's, even if it never sets one. Any other unmet need is *hopeless*, and so is one whose helper is the processor itself.
- The *stopped* processors are the largest group in which each member's every instruction has an unmet need that's hopeless, or whose helper is in the group.
- A processor's input is *clogged* if it has a sample, and no instruction that needs a sample there accepts the first one's tag. Only an instruction's tag conditions on that input count, and one that has none accepts any tag. Clogging changes neither who is stopped nor any stall.
- All the samples in a clogged queue or in a stopped processor's inputs are *stranded*, and still count as waiting.
- The verdict is the first that fits: *stuck* if a sample is stranded, *running* if something can fire, *finished* if every processor is stopped, and otherwise *waiting*. So a network with no processors has finished, and one that has finished gets stuck if a source that's still open is supplied.
- A stopped processor *waits on* the stopped helpers of its unmet needs, leaving out any instruction that has a hopeless one. But the reader of a clogged queue waits on none. The causes are among the readers of stranded samples and all that their waits lead to: one that waits on none is a *dead end*, and one on a ring of waits is *in deadlock*.
- A cause's line gives its stall, if it has one, and then each of its clogged inputs with the tag, in the order of its inputs.
- In a text, a name's tab, newline and carriage return are `\t`, `\n` and `\r`. The rest of U+0000 to U+001F and U+007F to U+009F, and U+2028 and U+2029, are in hex, as in `\u{1b}`. Nothing else is escaped, not even a backslash, so two names can print alike.
- A report lists processors and queues in the order that they were given, and causes in order of name.

The package:
- A user's first build checks the package again.
