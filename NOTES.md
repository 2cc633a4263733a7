# Notes

## Open questions about the spec
SPEC.md has no data sheet for the board, so all but the last of these are assumptions about it. Check them against the hardware.

- **How does a window relocate?** We assume that it replaces an address's upper bits, so both its base and its target have to be multiples of its size. A plan that obeys this also works on a board that adds an offset.
- **What are the size limits?** We assume 32-bit addresses, and windows from 256 bytes to 4G. A map can give another smallest size. Every window has eight slices, however small it is.
- **Which window wins?** We assume the one with the highest number. A slice that's off lets the address through to the windows below it, a window with no permissions blocks it, and an address that no window takes faults.
- **What are the registers?** We assume three for each window, laid out as README.md says.
- **What runs during a task switch?** We assume that the code that makes the writes bypasses the windows, and that no task runs until it has made them all. Partway through, the registers may give access that neither task has: if a window goes from writable memory to read-only memory, that's writable between its TARGET and its CONTROL. The alternative is to turn a window off while it's moved, which takes up to two more writes.
- **What does "another range uses" mean in rule 6?** We take addresses to belong to a task, so padding may take addresses that only another task uses, but not its memory. Two ranges with exactly the same memory count as one buffer, so they may be given the same spare memory, even if one task can write it and another can execute it. The alternative is to pad neither, which would leave no plan for a buffer with a ragged edge.

## Rules that must always hold
1. Every address that I asked for goes to exactly the destination that I asked for, with exactly those permissions.
2. A task can't reach any address that I didn't ask for.
3. The board can load every window: its size is a power of two within the limits, and its base and target are aligned to that size. That holds after each write of a switch, too.
4. After a switch's writes, the registers are exactly the next task's, with nothing left from the task before.
5. If no plan is found, I'm told so and get no register settings. My ranges are never widened for me.
6. Padding that's suggested really helps, with no line that could be left out, and never takes addresses or memory that another range uses.

## Other rules
- If any task doesn't fit, no registers are printed, even for the tasks that do.
- Fewer windows come before fewer writes.
- A range can only be relocated by a multiple of the smallest window. Padding can't mend that.
- A task's need for windows is counted up to 64. Beyond that, it's reported as more than 8.
- Finding a task's windows gets the full `--steps`, and so does each try at padding it: one with the shared ranges, and if that fails, one without. If the steps run out while padding, the best so far is suggested, and the output doesn't say that they ran out.
- Tasks are padded in the map's order, so an earlier one may take spare memory that a later one needed. A task that couldn't be padded isn't tried again, so the padded map may get more suggestions.
- Padding that fails its check isn't printed. The reasons for having no plan still are, and the exit code is 4.
- A shared range is only padded if every task that fitted still does.
- A decimal number can't start with 0, since 08000000 is probably hexadecimal with its 0x left off.
- Lines end in LF or CR LF. A comment that goes on after a lone CR is refused, since it may be hiding a range.
- Names have only letters, digits, `_`, `-` and `.`. Tasks' names have to differ, and ranges' needn't.
- A switch goes one way, and one that's listed twice is printed once.
