# triggered
An emulator for small processors that have no program counter. It's being built: see SPEC.md and NOTES.md.
