# Notes

## Open questions
These are for the owner.
- **Is a sample "silently dropped" if it's consumed but makes no difference?** An instruction may multiply it by 0, or store it in a register that's never read, and it's counted as consumed, not discarded. The plainest cases could be refused, but that would also refuse a gain that's set to 0.
- **May the caller's timing change the result?** Today it can. An instruction whose input is still empty, or whose bounded sink hasn't been collected, loses to a later one that's ready, even to a `discard`. That follows from the brief's firing rule. The alternative is to make the later one wait.
- **Should a report point out a deadlock?** A stall's reason looks at one processor. So it's `:waiting` even if the only processor that could end the wait has halted, is waiting for this one, or is this one. The alternative is a fourth kind of stall.
- **Should an instruction that can never win be refused?** One that's behind an instruction that's always ready, or needs a bit that nothing sets, is accepted, and shows 0 firings.
- **Should instructions' names be unique?** They needn't be, but a stall or an error gives only the name, so it can't tell two apart. The alternatives are to refuse the repeat, or to give the position too.

SPEC.md is a short brief, so these were decided here.
- **Does a trigger ask for one free slot, or for a number of them?** It may ask for a number, so that a processor can make sure of room for a whole burst. Each send needs one anyway.
- **Is trimming a sample "dropping" it?** Yes, so it mustn't be silent. An instruction has to say `discard` to throw a sample away, and each queue's discards are counted.
- **How large is a "small" processor?** It has 64 instructions, 16 condition bits, 16 registers, 4 inputs and 4 outputs, so that a set of instructions is one machine word. A sample is a 64-bit value and an 8-bit tag. A network may have any number of processors.
- **What happens on overflow?** Arithmetic wraps at 64 bits, as it does in hardware.

## Rules that must always hold
1. An instruction fires only when its whole trigger holds, the samples that it uses are there, and its outputs have room.
2. In each cycle, a processor that has a ready instruction fires exactly one, and it's the earliest.
3. No sample is consumed twice or silently dropped. Each one that enters a queue leaves it once, in order, or is still there, and the counts say which.
4. The order in which processors are emulated never changes the result.
5. A processor is reported as stalled exactly when it can't fire, and the reason is true.

## Other rules
- Each end of a queue belongs to exactly one port or to the caller. To copy a stream, send one result to two outputs.
- A processor may feed itself through a link, and a port that no instruction uses may still have a queue.
- Processors' names are unique, and so are queues'.
- Two actions of one instruction can't have the same bit, input or output, and only one can be a `store`.
- `consume` is refused unless the sample is an operand, and the result is stored, tested or sent. An end marker that's only recognized by its tag is removed with `discard`, and counted as discarded.
- An instruction is refused if its needs could never all hold: two of them contradict each other, it rules out all 256 tags, or it asks for more slots than the queue has. In a link from a processor to itself, a sample that it needs takes up one of those slots.
- A cycle in which nothing fires isn't counted. A run that stalls just as its cycles are used up returns `:stalled`.
- Sources and plain sinks have no limit but memory.
- A report lists processors and queues in the order that they were given. A design that breaks several rules is refused for just one, and which can depend on that order.
