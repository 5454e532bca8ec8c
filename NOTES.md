# Notes

## Rules that must always hold
These hold whatever the caller does, settings included.
1. In each cycle, a processor fires its earliest ready instruction, if it has one, and no other. Ready means that its whole trigger holds, the samples that it uses are there, its outputs have room, and each output that it closes, sends to or wants room in is open.
2. No sample is consumed twice or silently dropped. Each one that enters a queue leaves it once, in order, or is still there, and the counts say which.
3. The order in which processors are emulated never changes the result: no output, verdict or cause.
4. A processor is reported as stalled exactly when it can't fire, and the reason is true.
5. A processor that's reported as stopped never fires again, and a sample that's reported as stranded is never consumed or discarded.
6. No sample enters a queue after it's closed, and a reader never sees the end before the last sample.
7. A setting changes only the one register or bit that it names. It moves no sample, and changes no count.
8. Setting a bit that's the caller's is never refused, and never changes who is stopped.

## Other rules
Designs:
- A network may have any number of processors. Sources and plain sinks have no limit but memory.
- Each end of a queue belongs to exactly one port or to the caller. A port that no instruction uses may still have a queue.
- Processors' names are unique, and so are queues'. Instructions' names needn't be, though a stall or an error gives only the name.
- Two actions of one instruction can't have the same bit, input or output, and only one can be a `store`. But it may send to an output and close it, or send one result to several outputs.
- `consume` is refused unless the sample is an operand, so a marker that's only recognized by its tag needs `discard`.
- An instruction is refused if its needs could never all hold: two of them contradict each other, it rules out all 256 tags, or it asks for more slots than the queue has. An input can't both have ended and have a sample. In a link from a processor to itself, a sample that it needs takes up one of the slots, and the link can't both have ended and be open.
- An instruction that can never win, or needs a bit that nothing sets or an end that nothing brings, is accepted.
- A design that breaks several rules is refused for just one, and which can depend on the order that it's given in.

Running:
- A cycle in which nothing fires isn't counted. A run returns `:stalled` whenever it ends with nothing ready, even if its cycles are just used up, or it has finished or got stuck.
- Queues start open. A source may be closed any number of times, and supplying it then fails even with no samples. A closed sink can still be collected.
- A setting that wakes no stopped processor is accepted, even if it sets what's already there, or a stopped processor's register, or a bit that leaves it stopped. To *wake* one is to leave it no longer stopped.
- A setting's register or bit has the same type as in an instruction, so one that's out of range may already be a compile error.

Reports:
- A sample or an end that's wanted from an open, empty queue can come only from its writer, and room in an open queue only from its reader. That *helper* may be the caller, who is also the helper for a caller's bit. Any other unmet need is *hopeless*, and so is one whose helper is the processor itself.
- The *stopped* processors are the largest group in which each member's every instruction has an unmet need that's hopeless, or whose helper is in the group. So a network with no processors has finished, and one that has finished gets stuck if a source that's still open is supplied.
- A stopped processor *waits on* the stopped helpers of its unmet needs, leaving out any instruction that has a hopeless one. But the reader of a clogged queue waits on none, and so is a dead end. The causes are found among the readers of stranded samples, and all that they wait on, directly or not.
- A stall lists each instruction that the bits allow, with every queue that blocks it. An input is `:empty`, `:ended`, `:not_ended` or has a `:wrong_tag`, and an output has `:no_room` or is `:closed`.
- A report lists processors and queues in the order that they were given, and causes in order of name. A cause's line gives its stall, if it has one, and then each of its clogged inputs with the tag, in the order of its inputs.
- In a text, a name's tab, newline and carriage return are `\t`, `\n` and `\r`. The rest of U+0000 to U+001F and U+007F to U+009F, and U+2028 and U+2029, are in hex, as in `\u{1b}`. Nothing else is escaped, not even a backslash.
