# memplan
Fits a firmware's memory map into a board's eight translation windows. Given the ranges that each task needs, it finds the fewest windows that give exactly those, by overlapping windows and switching off slices. It prints each task's registers and the writes at each task switch. If a task doesn't fit, it says why, and suggests padding that would help. It can also choose where stacks and buffers go.

    stet build                           # writes tmp/main
    tmp/main examples/sensor-node.map    # prints a plan
    tmp/main examples/too-tight.map      # has no plan, and suggests padding
    tmp/main examples/pooled.map         # places buffers in a pool

With no file, it reads standard input. `--steps N` bounds the search for each task, and the one for targets. The default is about two seconds' work, and only padding and tight pools usually get near it. Each task gets its own steps, so many tasks that are hard to pad can take that long each. Pools may share theirs, so two tight pools in one map may need more steps than either would alone.

If there's no plan, and the steps cut short any search, for windows, targets or padding, the output ends with a blank line and this one. Without it, a larger `--steps` gives the same answer.

    The steps ran out. A larger --steps may do better.

| Exit code | Meaning |
|-|-|
| 0 | A plan was printed |
| 1 | No plan was found |
| 2 | The map or an option is wrong, or the map can't be read |
| 3 | The output couldn't be written |
| 4 | A plan, a placement or some padding failed its check, which is a bug |

## The map
    smallest-window 256     # optional: a power of two, from 8 up

    shared                  # ranges that every task gets
      code   0x0000_0000  184K  r-x  -> 0x0800_0000

    task radio
      stack  0x3000_0000  3K    rw-  -> 0x2000_2000
      spi    0x4000_0800  1K    rw-

    task idle
      stack  0x3000_0000  512   rw-  -> 0x2000_3000

    switch idle -> radio    # if no switch is listed, any task may follow any other

A range is `NAME START SIZE PERMISSIONS`, with `-> TARGET` if it's relocated. Numbers are decimal or start with `0x`, and may end in K, M or G. A task's ranges can't overlap, but ranges may go to the same memory. A range with the permissions `---` gives no access, and keeps padding out of its memory. It keeps only its own task's padding out of its addresses, unless it's shared.

`switch * -> TASK` asks for one list of writes that works whichever task was running, as for a fault handler. It counts as a listed switch. `*` can't stand after the arrow.

## Pools
    pool ram 0x2000_0000 11K

    task camera
      stack   0x3000_0000  3K  rw-  in ram
      frame   0x3100_0000  2K  rw-  in ram as frame

    task radio
      header  0x3200_0000  1K  r--  in ram as frame

`pool NAME START SIZE` declares spare memory, and gives no access to it. It may stand anywhere, and doesn't end a section. Pools can't overlap. A line that ends in permissions is a range, even if it's named `pool`.

A range that ends with `in POOL` is a buffer of its own, which is placed once even if it's shared. Ranges that end with `in POOL as BUFFER` and give the same BUFFER get one target, and that buffer is as large as the largest of them. A `---` range can't be placed in a pool.

Each buffer goes whole in its pool's free memory, which is all that no range with a fixed target goes to, in any task. The planner first tries the usual way by hand: it takes the buffers largest first, rounds each size up to a power of two, at least the smallest window, and gives the buffer the lowest free memory that relocates its first range by a multiple of that. If that gets no plan, it searches other orders and alignments, and tries placing buffers that touch as one. The same map and options always give the same targets.

Buffers may be placed as one where a task's ranges touch, and have the same pool and permissions, even if they're shared or named. Only one buffer can lie on each side of another, so where several tasks want that memory, it's tried for the first of them in the map. The others need windows of their own, and don't fit if their ranges meet partway through a slice. Nothing can follow a range that's smaller than its named buffer.

An `as` that no other range gives doesn't cost a plan that the map has without such names. It may even gain one in a tight pool, since the planner then also tries cutting runs of buffers in each place. If the steps run out there, more such names may lose that gain again.

Buffers that don't touch, even once padded, aren't made to share a relocation. So a task with more than eight of those may be refused, though targets chosen by hand would let them share windows.

A plan begins with the targets, and the rest is what the map would print with those written in. For examples/pooled.map:

    pool ram: 11,264 bytes placed, 0 free
      line 8: stack -> 0x20000800
      line 9: frame -> 0x20000000
      line 12: stack -> 0x20001400
      line 13: header -> 0x20000000
      line 16: stack -> 0x20002000

With no plan, no targets are printed. If a pool fails, it gets one of these lines, and then no task is named and no padding is suggested:

    pool ram: needs 5,120 bytes, and has 4,096 free
    pool ram: no placement was found

The second means that the bytes would suffice. They may be in gaps that are too small, or out of reach: a buffer can only be moved by a multiple of the smallest window. With the default steps, a pool of up to twelve buffers only gets this line if there's no placement, whatever other pools the map has. With more buffers, one may be missed.

## The plan
For the first map above, the output has these lines among others:

    task idle: 3 of 8 windows
      window  BASE        TARGET      CONTROL     size  access  slices
      W0      0x00000000  0x08000000  0x00100051  128K  r-x     ########
      W1      0x00020000  0x08020000  0x000f8051  64K   r-x     #######.
      W2      0x30000000  0x20003000  0x00080031  512   rw-     ########
      W3      0x40000800  0x40000800  0x00000000  off

    switch idle -> radio: 3 writes
      W2.TARGET = 0x20002000
      W2.CONTROL = 0x000bc031
      W3.CONTROL = 0x00090031

Load all 24 registers for the first task, even those of windows that are off, since a later switch may only turn one on. After that, make each switch's writes in the order that they're printed, which keeps every window aligned. Partway through, the windows may give access that neither task has, so the code that makes the writes has to bypass them.

A window is a power of two in size, and sends the addresses from BASE to those from TARGET. Both are multiples of its size. Of the windows that have an address in a slice that's on, the one with the highest number decides, and if there's none, the address faults. **The spec has no data sheet, so NOTES.md lists what the owner has decided about the board.**

| Bits of CONTROL | Meaning |
|-|-|
| 0 | The window is on |
| 4, 5, 6 | Read, write, execute |
| 8 to 15 | Each switches off an eighth of the window, lowest first |
| 16 to 20 | n, for a size of 2^(n+1) bytes |

## Entering a task from anywhere
    switch * -> fault: 2 writes
      W1.TARGET = 0x20000800
      W2.CONTROL = 0x00000000

This list leaves exactly `fault`'s registers whichever task was running, even `fault` itself. It writes each register that differs between `fault` and any other task, and no other, with the lowest window first. No write could be left out. With only one other task it's the ordinary switch from that one, and with none it's empty.

It's printed at its place among the switches, and an ordinary switch to the same task keeps its own list. Every task gets the registers that it would get if the line were replaced by a switch from each other task, in the map's order.

A window may have to shrink from one task and grow from another, so that no order of single writes keeps it aligned from both. Only then is it switched off first, and its CONTROL written twice. Here the stack is to be 1K, from 4K in one task and from 256 bytes at 0x20001100 in another:

    switch * -> fault: 3 writes
      W0.CONTROL = 0x00000000
      W0.TARGET = 0x20000400
      W0.CONTROL = 0x00090031

## Padding
Padding is never applied for you. It's printed as lines to put in the map, with the tasks that would then fit. It stays out of the memory of every other range in the map, except one with exactly the same memory, which counts as the same buffer. It can't know about memory that the map leaves out, so list anything that has to stay out of reach as a `---` range. That goes for devices too: padding may grow a device's range over its neighbors, unless a `---` range is in the way. Every line is needed, and the padding is small, but it may not be the least possible.

A pooled range's line keeps its `in POOL` and any `as BUFFER`, and what's said to fit does once the padded map is placed anew. In a tight pool, it takes a placement of the whole map to tell whether a line is needed. That uses several cores, and if the steps run out, fewer tasks are padded. Fifty tasks with four buffers each take under ten seconds on four cores. A range with `as` only grows upward, and only if no range of its buffer is larger. A buffer may be padded up to the next, so that they can be placed as one. A task that fits may be padded too, if that lets it give up its place to another.

## What's proved
The proofs run from the bytes that are read to the bytes that are printed. They're about runs that read a map and end with exit code 0 or 1, and they take the board to be as NOTES.md says.

**Reading.** A map that's accepted has all that its lines say, and nothing else. Each number and permission is what it spells, each range is in the section that it's written under, and no line is skipped unless it's blank or a comment. The tasks, the switches, the pools and the smallest window are those that were given, or the defaults, and each range has the pool and the buffer that its line names. No two pools have one name, and no task's ranges overlap.

**Placing.** The search for targets isn't proved, and its answer is checked on every run. It's proved that no plan can skip that check, and that in the map that's then planned:
- Only the targets of pooled ranges differ from what was written.
- Each pooled range's memory is inside the pool that it names.
- It shares no byte with any other range's, in any task, unless both give the same BUFFER. If they do, they have the same target.

**The plan.** The search isn't proved. Its answer is checked on every run, before any of it is printed, at the boundaries of its ranges and slices. It's proved that no plan can skip that check, that the plan is for the placed map with nothing widened, and that the check reads CONTROL's bits as the table above has them. It passes if and only if, for all 2^32 addresses of each task:
- Every address in a range goes to exactly its destination, with exactly its permissions.
- Every other address faults.
- Every window that's on obeys the size and alignment limits.

**Switches.** For `switch * -> TASK`, these hold whichever task in the map was running:
- A switch's writes leave exactly the next task's registers.
- Every window obeys the size and alignment limits after each write.
- A register is only written if the next task has a different value there from a task that may be running.

**Printing.** With exit code 0, the output has all of these, with none wrong, missing or added:
- Each pool's name, and its ranges' lines, names and targets. Those are the targets that the plan was checked against.
- Each task's name and 24 registers.
- Each switch's tasks, or its `*`, and its writes in order.

With exit code 1, the output begins "No plan was found", and the code that prints a plan isn't run.

**Padding.** Its search isn't proved either, and its answer too is checked on every run. It's proved that no suggestion can skip that check, and that each printed line reads as the padded range and names the line to replace. Once all of those lines are replaced and the buffers are placed anew:
- Each padded range keeps its name, its permissions and its addresses, and either their destinations or its pool and buffer. No `---` range is padded, and none with `as` grows downward.
- The buffers can be placed, and the rules for placing hold.
- No padding takes the memory of another range in any task, or of that range's padding, unless the two had exactly the same memory.
- No task's ranges overlap, counting the shared ones.
- Every task fits, except those that the suggestion names after "every task but".
- Every task that fitted still does, and at least one that didn't now does.
- Each line is needed: if it alone were left as it was, a task would stop fitting, or the buffers couldn't be placed. For a task with buffers, this is only partly proved. The check may just try that task with its buffers, and its other ranges with the same permissions, not relocated at all. That no targets could do better is only tested.

Here "fits" and "can be placed" mean that the planner's searches succeed with the same `--steps`, and the proofs assume that those searches end without a panic. So a line that's needed may pad more than it has to, and a larger `--steps` or targets chosen by hand may do without it.

## What's only tested
- **That a valid map is accepted,** and the messages for one that isn't. Generated maps are written in each style and read back. Refusing pools that overlap, a buffer in two pools and a `---` range in one is only tested too.
- **That targets are found, and pass their check.** Generated maps have to do as well as a plain copy of the way by hand, and up to seven buffers of 1K to 4K, at round addresses, have to fill their pool exactly with a plan. Up to twelve, at any slice's edge, have to be placed in a pool that they fill, and up to six are compared with trying every order. "No placement was found" for a larger pool, or a task that's named, doesn't mean that no placement would work. A larger `--steps` may find one, but some are missed however large it is. A plan's targets aren't always those with the fewest windows. The rest of the output is compared with that of the map with the targets written in.
- **That naming or sharing a buffer doesn't cost a plan.** Names are added to generated maps in tight and roomy pools, and buffers that touch have to get a plan in a roomy one, whichever are shared.
- **That a plan is found if one exists, with the fewest windows,** unless the steps run out, and that the search's answer passes its check. The search is compared with trying every sequence of windows on tiny maps, and has to match random sets of up to eight windows at full size.
- **That switches take few writes.** Windows are chosen for each task alone and then numbered to suit its neighbors, so the total may not be the least possible.
- **The rest of what's said of `switch * -> TASK`:** that it's printed once and at its place, that its windows come lowest first, that no write could be left out, that CONTROL is only written twice where no order of single writes works, that with one other task it matches the ordinary switch, and that the tasks get the same registers as with the switches spelled out.
- **That padding is found, is small, and passes its check.** "No padding was found" doesn't mean that there's none: a larger `--steps`, or another order of tasks, may find some. The printed lines are put in generated maps, which are then planned again. A linker's sections in a roomy pool have to be offered no more than would close their gaps and round their end.
- **The time that it takes.** slow/fifty.sh times fifty tasks in pools from full to roomy.
- **That a refusal says when the steps ran out.** Generated maps are run with ever more steps, and a refusal that doesn't say so has to stay the same.
- **The words that only explain:** the counts of windows, writes, boundaries and bytes, the order of a pool's ranges, the size, access and slices columns, which pools and tasks are blamed when there's no plan and why, and the amounts in a padded line's comment.
- **The options, opening the input, and exit codes 2 and 3.**

A separate model of the board also loads the printed registers, follows the printed switches, and compares what each task can reach. Nothing has been tried on a real board.
