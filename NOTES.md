# Notes

## Rules that must always hold
1. Every address that I asked for goes to exactly the destination that I asked for, with exactly those permissions.
2. A task can't reach any address that I didn't ask for.
3. The board can load every window: its size is a power of two within the limits, and its base and target are aligned to that size. That holds after each write of a switch, too, whichever task was running.
4. After a switch's writes, the registers are exactly the next task's, with nothing left from the task before. The list for `switch * -> TASK` leaves exactly TASK's registers whichever task was running, even TASK itself.
5. If no plan is found, I'm told so and get no register settings, even for the tasks that fit. My ranges are never widened for me.
6. Padding that's suggested really helps, with no line that could be left out, and never takes addresses or memory that another range uses. Addresses belong to a task, so it may take those that only another task uses. Two ranges with exactly the same memory may be given the same spare memory, even if one task can write it and another can execute it.
7. A placed buffer stays inside its pool, and never shares a byte with another buffer or with a range whose target I fixed. All ranges of one named buffer get the same target.
8. The targets that are printed are the ones that the registers use, and rules 1 to 6 hold with them. For rule 6, that's once the lines are in the map and everything is placed anew.
9. With the default steps, a pool of up to twelve buffers fails only if they can't be placed.
10. A map that has a plan with no lone `as` keeps one, however many are added. An `as` is lone if no other range gives its name.
11. If a refusal doesn't say that the steps ran out, a larger `--steps` gives the same answer.

## Other rules
### The map
- A decimal number can't start with 0, since 08000000 is probably hexadecimal with its 0x left off.
- Lines end in LF or CR LF. A comment that goes on after a lone CR is refused, since it may be hiding a range.
- A line that ends in permissions is a range, even if it's named `pool`.
- Names have only letters, digits, `_`, `-` and `.`. Tasks' names have to differ, as do pools', and ranges' needn't. A pool, a buffer and a task may have the same name.
- Of two pools that clash, or two ranges that put one buffer in two pools, the later line is the one that's refused.

### Windows and switches
- Fewer windows come before fewer writes.
- A task's need for windows is counted up to 64. Beyond that, it's reported as more than 8.
- A switch goes one way, and one that's listed twice is printed once.
- The list for `switch * -> TASK` is printed at its place among the switches, with the lowest window first and no write that could be left out. With only one other task it's the ordinary switch from that one, and with none it's empty.
- With `switch * -> TASK`, every task gets the registers that it would get with a switch from each other task in that line's place, in the map's order. So an ordinary switch to TASK that's listed as well counts once when windows are numbered, though it keeps its own list.

### Pools
- A pool fails only if its buffers can't all be given targets that a window could reach. If they can, but a task then needs too many windows, the task is named, and padding may be suggested.
- The way by hand takes the buffers largest first, rounds each size up to a power of two, at least the smallest window, and gives the buffer the lowest free memory that relocates its first range by a multiple of that. The buffer may take up its own size or the rounded one. With the default steps, a map gets a plan whenever either would give one, with no more windows in total.
- If the way by hand gets no plan, other orders and alignments are searched, so where memory is tight, windows are spent on looser alignment.
- Buffers may be placed as one where a task's ranges touch, and have the same pool and permissions, even if they're shared or named. Nothing can follow a range that's smaller than its named buffer.
- Only one buffer can lie on each side of another, so where several tasks want that memory, it's tried for the first of them in the map. The others need windows of their own, and don't fit if their ranges meet partway through a slice.
- If the ranges of a named buffer start at addresses that no one target suits, the first of them is suited, and the tasks of the others are named.

### Padding
- Tasks are padded in the map's order, so an earlier one may take spare memory that a later one needed. A task that couldn't be padded isn't tried again, so the padded map may get more suggestions.
- A range with `as` only grows if no range of its buffer is larger, since it would gain bytes that the larger one uses.
- A buffer may be padded up to the next, so that they can be placed as one. A task that fits may be padded too, if that lets it give up its place to another.
- Padding may take a range with a fixed target into a pool's free memory, if the buffers can still be placed.
- Padding that fails its check isn't printed, but the reasons for having no plan still are.

### Shares of `--steps`
- Placing by hand always runs to its end, whatever `--steps` is. The search after it gets the full `--steps`, of which a fiftieth may go on random retries, or a fifth of that if there are over 64 buffers and some task can't fit anyway. Each way of joining buffers that touch gets its own `--steps` too, and a fifth of `--steps` may go on cutting their runs. Using up one of those shares counts as running out of steps.
- Each try at padding a task gets the full `--steps`: one with the shared ranges, and if that fails, one without. If they run out, the best so far is suggested.
- Where padding doesn't work with the best targets that the pools have, all the tasks that are left share one `--steps` for trying poorer ones. So in a large, tight map, some may be left unhelped that a larger `--steps` would help.
- Telling which padded lines are needed gets seven times `--steps` for placing the map. If those run out, the last third of the lines are taken back and it's tried again with a third of the steps, so fewer tasks are helped. Rounding every buffer, which is the last resort, gets what that has left of one `--steps`.
