# Notes

## Rules that must always hold
1. Every address that I asked for goes to exactly the destination that I asked for, with exactly those permissions.
2. A task can't reach any address that I didn't ask for.
3. The board can load every window: its size is a power of two within the limits, and its base and target are aligned to that size. That holds after each write of a switch, too, whichever task was running.
4. After a switch's writes, the registers are exactly the next task's, with nothing left from the task before. The list for `switch * -> TASK` leaves exactly TASK's registers whichever task was running, even TASK itself.
5. If no plan is found, I'm told so and get no register settings. My ranges are never widened for me.
6. Padding that's suggested really helps, with no line that could be left out, and never takes addresses or memory that another range uses.
7. A placed buffer stays inside its pool, and never shares a byte with another buffer or with a range whose target I fixed. All ranges of one named buffer get the same target.
8. The targets that are printed are the ones that the registers use, and rules 1 to 6 hold with them. For rule 6, that's once the lines are in the map and everything is placed anew.
9. With the default steps, a pool of up to twelve buffers fails only if they can't be placed.
10. A map that has a plan with no lone `as` keeps one, however many are added. An `as` is lone if no other range gives its name.
11. If a refusal doesn't say that the steps ran out, a larger `--steps` gives the same answer.

## Other rules
The owner has decided these thirteen:
- **Relocation.** A window replaces an address's upper bits, so both its base and its target have to be multiples of its size.
- **Sizes.** Addresses have 32 bits, and windows go from 256 bytes to 4G. A map can give another smallest size. Every window has eight slices, however small it is.
- **Priority.** The window with the highest number wins. A slice that's off lets the address through to the windows below it, a window with no permissions blocks it, and an address that no window takes faults.
- **Registers.** There are three for each window, laid out as README.md says.
- **Task switches.** The code that makes the writes bypasses the windows, and no task runs until it has made them all. So partway through, the registers may give access that neither task has.
- **"Another range uses", in rule 6.** Addresses belong to a task, so padding may take addresses that only another task uses, but not its memory. Two ranges with exactly the same memory count as one buffer, so they may be given the same spare memory, even if one task can write it and another can execute it.
- **When a pool fails.** It fails only if its buffers can't all be given targets that a window could reach. If they can, but a task then needs too many windows, the task is named, and padding may be suggested.
- **Padding a named buffer.** Only its largest ranges grow. A smaller one would gain bytes that the larger one uses, against rule 6.
- **A buffer's size, in the way by hand.** It may take up its own size or the rounded one. The planner tries both, so it does as well as either.
- **Writing a CONTROL twice.** The list for `switch * -> TASK` may, where rule 3 needs it: if no order of single writes keeps a window aligned from every task, it's switched off first. The list still writes no other register, and has no write that could be left out.
- **Padding a device.** Padding may grow a device's range like any other. A `---` range prevents that.
- **Buffers that don't touch,** even once padded, needn't share a relocation.
- **Whose `--steps`.** Each task gets its own, and pools may share theirs.

Pools:
- The same map and options always give the same targets.
- With the default steps, a map gets a plan whenever placing its buffers by hand would give one, with no more windows in total. README.md describes that way. Where memory is tight, windows are spent on looser alignment. Fifty tasks with four buffers each take under ten seconds, however tight the pool.
- Pools, buffers and tasks have separate names, so one of each may be called the same.
- Of two pools that clash, or two ranges that put one buffer in two pools, the later line is the one that's refused.
- If the ranges of a named buffer start at addresses that no one target suits, the first of them is suited, and the tasks of the others are named.
- Padding may take a range with a fixed target into a pool's free memory, if the buffers can still be placed.
- Placing by hand always runs to its end, whatever `--steps` is. The search after it gets the full `--steps`, of which a fiftieth may go on random retries, or a fifth of that if there are over 64 buffers and some task can't fit anyway. Each way of joining buffers that touch gets its own `--steps` too, and a fifth of `--steps` may go on cutting their runs. Using up one of those shares counts as running out of steps.
- Where padding doesn't work with the best targets that the pools have, all the tasks that are left share one `--steps` for trying poorer ones. So in a large, tight map, some may be left unhelped that a larger `--steps` would help.
- Telling which padded lines are needed gets seven times `--steps` for placing the map. If those run out, the last third of the lines are taken back and it's tried again with a third of the steps, so fewer tasks are helped.

The rest:
- If any task doesn't fit, no registers are printed, even for the tasks that do.
- Fewer windows come before fewer writes.
- A range can only be relocated by a multiple of the smallest window. Padding can't mend that.
- A task's need for windows is counted up to 64. Beyond that, it's reported as more than 8.
- Finding a task's windows gets the full `--steps`, and so does each try at padding it: one with the shared ranges, and if that fails, one without. If the steps run out while padding, the best so far is suggested.
- Tasks are padded in the map's order, so an earlier one may take spare memory that a later one needed. A task that couldn't be padded isn't tried again, so the padded map may get more suggestions.
- Padding that fails its check isn't printed. The reasons for having no plan still are, and the exit code is 4.
- A shared range is only padded if every task that fitted still does.
- A decimal number can't start with 0, since 08000000 is probably hexadecimal with its 0x left off.
- Lines end in LF or CR LF. A comment that goes on after a lone CR is refused, since it may be hiding a range.
- Names have only letters, digits, `_`, `-` and `.`. Tasks' names have to differ, as do pools', and ranges' needn't.
- A switch goes one way, and one that's listed twice is printed once.
- With `switch * -> TASK`, every task gets the registers that it would get with a switch from each other task in that line's place, in the map's order. So an ordinary switch to TASK that's listed as well counts once when windows are numbered, though it keeps its own list.
