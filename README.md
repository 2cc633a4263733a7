# memplan
memplan works out the register settings that give each task in a firmware just the memory that it needs, on a board that has no page tables.

That board has eight *windows* instead. A window takes a block of addresses whose size is a power of two, sends them to other memory, and says whether they may be read, written or executed. Windows may overlap, and each can switch off any of its eight *slices*. You write a *map*, which lists the ranges of addresses that each task needs. memplan finds the fewest windows that give exactly those, and the register writes to make at each task switch.

## Making a plan
This map is in examples/first.map. Each range has a name, a start, a size and permissions. If its addresses go to other memory, that *target* follows an arrow.

    shared                  # ranges that every task gets
      code   0x0000_0000  184K  r-x  -> 0x0800_0000

    task radio
      stack  0x3000_0000  3K    rw-  -> 0x2000_2000
      spi    0x4000_0800  1K    rw-

    task idle
      stack  0x3000_0000  512   rw-  -> 0x2000_3000

    switch idle -> radio

Build the program, and run it on the map:

    stet build
    tmp/main examples/first.map

It prints this plan:

    task radio: 4 of 8 windows
      window  BASE        TARGET      CONTROL     size  access  slices
      W0      0x00000000  0x08000000  0x00100051  128K  r-x     ########
      W1      0x00020000  0x08020000  0x000f8051  64K   r-x     #######.
      W2      0x30000000  0x20002000  0x000bc031  4K    rw-     ######..
      W3      0x40000800  0x40000800  0x00090031  1K    rw-     ########
      W4      0x00000000  0x00000000  0x00000000  off
      W5      0x00000000  0x00000000  0x00000000  off
      W6      0x00000000  0x00000000  0x00000000  off
      W7      0x00000000  0x00000000  0x00000000  off

    task idle: 3 of 8 windows
      window  BASE        TARGET      CONTROL     size  access  slices
      W0      0x00000000  0x08000000  0x00100051  128K  r-x     ########
      W1      0x00020000  0x08020000  0x000f8051  64K   r-x     #######.
      W2      0x30000000  0x20003000  0x00080031  512   rw-     ########
      W3      0x40000800  0x40000800  0x00000000  off
      W4      0x00000000  0x00000000  0x00000000  off
      W5      0x00000000  0x00000000  0x00000000  off
      W6      0x00000000  0x00000000  0x00000000  off
      W7      0x00000000  0x00000000  0x00000000  off

    switch idle -> radio: 3 writes
      W2.TARGET = 0x20002000
      W2.CONTROL = 0x000bc031
      W3.CONTROL = 0x00090031

    Checked at 61 boundaries: every address gets exactly what the map asks for.

Each window has three registers: BASE, TARGET and CONTROL. The columns after those explain CONTROL, and a dot is a slice that's off. So radio's 3K stack takes a 4K window with its last two slices off.

Load all 24 registers for the first task, even those of windows that are off, since a later switch may only turn one on. After that, make each switch's writes in the order that they're printed, which keeps every window aligned. Partway through, the windows may give access that neither task has. So the code that makes the writes has to bypass the windows, and no task may run until it has made them all.

## When there's no plan
memplan never widens a range for you. If a task doesn't fit, it says why, and may suggest *padding*, which is extra bytes that would make the ranges easier to cover. For example, `tmp/main examples/too-tight.map` prints:

    No plan was found.

    task logger: needs 12 windows, and the board has 8

    With 160 bytes of padding, every task would fit:
      stack    0x30000000  4416  rw-  -> 0x20002000  # line 4: 32 more above
      samples  0x20010000  32K   r--  -> 0x20010000  # line 5: 32 more above
      journal  0x20020000  16K   rw-  -> 0x20020000  # line 6: 32 more below, 64 more above
    Padding gives access to more memory. If that memory is spare, put these lines in the map.

## How far to trust it
It's proved that a printed plan gives each task exactly what its map asks for and nothing more, and that the board can load every window, even partway through a switch. It's also proved that suggested padding makes the tasks fit that it says it will. The windows, the targets and the padding are found by searches, whose answers have to pass a proved check on every run.

The searches themselves are only tested, so it isn't proved that memplan finds a plan whenever there is one, or the fewest windows. Nothing has been tried on a real board. [What's proved](#whats-proved) and [What's only tested](#whats-only-tested) have the details.

## The command
    tmp/main [--steps N] [MAP]

With no file, it reads standard input. `--steps N` bounds the searches. The default is about two seconds' work, and only padding and tight pools usually get near it. Each task gets its own steps, so many tasks that are hard to pad can take that long each. Pools may share theirs, so two tight pools in one map may need more steps than either would alone. NOTES.md says how else the steps are shared out.

If there's no plan, and the steps cut short any search, the output ends with a blank line and this one:

    The steps ran out. A larger --steps may do better.

| Exit code | Meaning |
|-|-|
| 0 | A plan was printed |
| 1 | No plan was found |
| 2 | The map or an option is wrong, or the map can't be read |
| 3 | The output couldn't be written |
| 4 | A plan, a placement or some padding failed its check, which is a bug |

## The board
The spec has no data sheet, so the project's owner has decided the following.

Addresses have 32 bits, and windows go from 256 bytes to 4G, unless the map gives another smallest size. Every window has eight slices, however small it is. A window sends the addresses from BASE to those from TARGET by replacing their upper bits, so both have to be multiples of its size. A range can therefore only be moved by a multiple of the smallest window, and padding can't mend that.

Of the windows that have an address in a slice that's on, the one with the highest number decides. If that one has no permissions, or there's none, the address faults.

| Bits of CONTROL | Meaning |
|-|-|
| 0 | The window is on |
| 4, 5, 6 | Read, write, execute |
| 8 to 15 | Each switches off an eighth of the window, lowest first |
| 16 to 20 | n, for a size of 2^(n+1) bytes |

## The map
| Line | Meaning |
|-|-|
| `task NAME` | The ranges below are this task's |
| `shared` | The ranges below are every task's |
| `NAME START SIZE PERMISSIONS` | A range, which may end with `-> TARGET`, `in POOL` or `in POOL as BUFFER` |
| `switch FROM -> TO` | One task may follow another. If no switch is listed, any may follow any other |
| `switch * -> TASK` | TASK may be entered from anywhere. This counts as a listed switch |
| `pool NAME START SIZE` | Spare memory, in which memplan chooses targets |
| `smallest-window SIZE` | The board's smallest window, which is a power of two from 8 up |

A `#` begins a comment. Numbers are decimal or start with `0x`, and may end in K, M or G. A task's ranges can't overlap, but ranges may go to the same memory. A range with the permissions `---` gives no access, and keeps padding out of its memory. It keeps only its own task's padding out of its addresses, unless it's shared. examples/sensor-node.map is a larger map, and NOTES.md has the finer points of the format.

### Entering a task from anywhere
`switch * -> TASK` asks for one list of writes that works whichever task was running, even TASK itself, as for a fault handler. It writes each register that differs between TASK and any other task, and no other. `*` can't stand after the arrow.

A window may have to shrink from one task and grow from another, so that no order of single writes keeps it aligned from both. Only then is it switched off first, and its CONTROL written twice. Here the stack is to be 1K, from 4K in one task and from 256 bytes at 0x20001100 in another:

    switch * -> fault: 3 writes
      W0.CONTROL = 0x00000000
      W0.TARGET = 0x20000400
      W0.CONTROL = 0x00090031

### Pools
If you don't mind where a stack or a buffer goes, memplan can choose its target from a pool. In examples/pooled.map, three tasks have lines like these:

    pool ram 0x2000_0000 11K

    task camera
      stack   0x3000_0000  3K    rw-  in ram
      frame   0x3100_0000  2K    rw-  in ram as frame

The plan begins with the targets, and the rest is what the map would print with those written in. The same map and options always give the same targets.

    pool ram: 11,264 bytes placed, 0 free
      line 8: stack -> 0x20000800
      line 9: frame -> 0x20000000
      line 12: stack -> 0x20001400
      line 13: header -> 0x20000000
      line 16: stack -> 0x20002000

A `pool` line gives no access. It may stand anywhere, and doesn't end a section. Pools can't overlap. A range that ends with `in POOL` is a *buffer* of its own, which is placed once even if it's shared. Ranges that give the same BUFFER after `as` get one target, and that buffer is as large as the largest of them. A `---` range can't be placed in a pool.

Each buffer goes whole in its pool's free memory, which is all that no range with a fixed target goes to, in any task. memplan first tries the usual way by hand, which is largest first with each size rounded up. If that gets no plan, it searches further. NOTES.md has the details.

With no plan, no targets are printed. If a pool fails, it gets one of these lines, and then no task is named and no padding is suggested:

    pool ram: needs 5,120 bytes, and has 4,096 free
    pool ram: no placement was found

The second means that the bytes would suffice. They may be in gaps that are too small, or where no window can move a buffer.

### Padding
Padding is printed as lines to put in the map, with the tasks that would then fit. It stays out of the memory of every other range in the map, except one with exactly the same memory, which counts as the same buffer. It can't know about memory that the map leaves out, so list anything that has to stay out of reach as a `---` range. That goes for devices too: padding may grow a device's range over its neighbors, unless a `---` range is in the way. A pooled range's line keeps its `in POOL` and any `as BUFFER`, and its target is then chosen anew.

## Limits
- In a pool of more than twelve buffers, a placement may be missed. With the default steps, a smaller pool only fails if there's none, whatever other pools the map has.
- Buffers that don't touch, even once padded, aren't made to share a relocation. So a task with more than eight of those may be refused, though targets chosen by hand would let them share windows.
- An `as` that no other range gives may happen to gain a plan in a tight pool. If the steps run out there, more such names may lose that gain again.
- Every padded line is needed, and the padding is small, but it may not be the least possible.
- Padding in a tight pool uses several cores. Fifty tasks with four buffers each take under ten seconds on four, however tight the pool.

## What's proved
The proofs run from the bytes that are read to the bytes that are printed. They're about runs that read a map and end with exit code 0 or 1, and they take the board to be as this page describes it.

**Reading.** A map that's accepted has all that its lines say, and nothing else. Each number and permission is what it spells, each range is in the section that it's written under, and no line is skipped unless it's blank or a comment. The tasks, the switches, the pools and the smallest window are those that were given, or the defaults, and each range has the pool and the buffer that its line names. No two pools have one name, and no task's ranges overlap.

**Placing.** The search for targets isn't proved, and its answer is checked on every run. It's proved that no plan can skip that check, and that in the map that's then planned:
- Only the targets of pooled ranges differ from what was written.
- Each pooled range's memory is inside the pool that it names.
- It shares no byte with any other range's, in any task, unless both give the same BUFFER. If they do, they have the same target.

**The plan.** The search isn't proved. Its answer is checked on every run, before any of it is printed, at the boundaries of its ranges and slices. It's proved that no plan can skip that check, that the plan is for the placed map with nothing widened, and that the check reads CONTROL's bits as the table above has them. It passes if and only if, for all 2^32 addresses of each task:
- Every address in a range goes to exactly its destination, with exactly its permissions.
- Every other address faults.
- Every window that's on obeys the size and alignment limits.

**Switches.** For `switch * -> TASK`, these hold whichever task in the map was running:
- A switch's writes leave exactly the next task's registers.
- Every window obeys the size and alignment limits after each write.
- A register is only written if the next task has a different value there from a task that may be running.

**Printing.** With exit code 0, the output has all of these, with none wrong, missing or added:
- Each pool's name, and its ranges' lines, names and targets. Those are the targets that the plan was checked against.
- Each task's name and 24 registers.
- Each switch's tasks, or its `*`, and its writes in order.

With exit code 1, the output begins "No plan was found", and the code that prints a plan isn't run.

**Padding.** Its search isn't proved either, and its answer too is checked on every run. It's proved that no suggestion can skip that check, and that each printed line reads as the padded range and names the line to replace. Once all of those lines are replaced and the buffers are placed anew:
- Each padded range keeps its name, its permissions and its addresses, and either their destinations or its pool and buffer. No `---` range is padded, and none with `as` grows downward.
- The buffers can be placed, and the rules for placing hold.
- No padding takes the memory of another range in any task, or of that range's padding, unless the two had exactly the same memory.
- No task's ranges overlap, counting the shared ones.
- Every task fits, except those that the suggestion names after "every task but".
- Every task that fitted still does, and at least one that didn't now does.
- Each line is needed: if it alone were left as it was, a task would stop fitting, or the buffers couldn't be placed. For a task with buffers, this is only partly proved. The check may just try that task with its buffers, and its other ranges with the same permissions, not relocated at all. That no targets could do better is only tested.

Here "fits" and "can be placed" mean that the planner's searches succeed with the same `--steps`, and the proofs assume that those searches end without a panic. So a line that's needed may pad more than it has to, and a larger `--steps` or targets chosen by hand may do without it.

## What's only tested
- **A valid map is accepted, and a wrong one gets the right message.** Generated maps are written in each style and read back. Refusing pools that overlap, a buffer in two pools and a `---` range in one is only tested too.
- **A plan is found if one exists, with the fewest windows,** unless the steps run out. The search is compared with trying every sequence of windows on tiny maps, and has to match random sets of up to eight windows at full size.
- **Targets are found.** Generated maps have to do as well as a plain copy of the way by hand. Up to twelve buffers have to be placed in a pool that they fill, and up to six are compared with trying every order. In a larger pool, or where a task is named, a placement that works may be missed however large `--steps` is. A plan's targets aren't always those with the fewest windows.
- **Naming or sharing a buffer doesn't cost a plan.** Names are added to generated maps in tight and roomy pools, and buffers that touch have to get a plan in a roomy one, whichever are shared.
- **Switches take few writes.** Windows are chosen for each task alone and then numbered to suit its neighbors, so the total may not be the least possible. What this page and NOTES.md say of `switch * -> TASK` is only tested, apart from the three points under "Switches" above.
- **Padding is found, and is small.** The printed lines are put in generated maps, which are then planned again. "No padding was found" doesn't mean that there's none: a larger `--steps`, or another order of tasks, may find some.
- **Each search's answer passes its check,** so that exit code 4 doesn't occur.
- **A refusal says when the steps ran out.** Generated maps are run with ever more steps, and a refusal that doesn't say so has to stay the same.
- **The words that only explain are right.** Those are the counts of windows, writes, boundaries and bytes, the order of a pool's ranges, the size, access and slices columns, which pools and tasks are blamed and why, and the amounts in a padded line's comment.
- **The options, opening the input, and exit codes 2 and 3 work as described,** and so do the times under "Limits".

A separate model of the board also loads the printed registers, follows the printed switches, and compares what each task can reach.

## Working on it
src/main.stet is the command. It has src/packing.stet choose targets and src/plan.stet find windows, and if a task doesn't fit, it has src/advice.stet suggest padding. src/end_to_end/ has the tests of what it prints, and NOTES.md has the rules that must always hold. These commands check a change:

    stet prove --thorough
    stet test --thorough --scripts

slow/fifty.sh times fifty tasks in pools from full to roomy. It takes a few minutes on a quiet machine, and prints nothing if every map is answered in time. It needs `PROGRAM` to name the built program:

    stet build
    PROGRAM=tmp/main sh slow/fifty.sh
