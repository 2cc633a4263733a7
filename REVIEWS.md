# Reviews

## 2027-01-07, at 0c7535c
No wrong register, write, target or padded line was found, and no panic or exit code 4. There are two smaller bugs, both in tight pools.

### What was tried
- 70,000 random maps with pools, named buffers, guards, `*`, five smallest windows, both ends of the address space and small `--steps`. A separate model of the board checked each plan, each switch after every write, and the rules for `*`. Suggested padding was put in the map and planned again, whole and with a line left out.
- 56,000 tasks made from random windows. None was given more windows than it was made from.
- 96,000 pools made from a known placement that fills them exactly, and 4,400 small maps that plain rounding mends. Padding was suggested for all of the latter.
- Several hundred maps of 10 to 150 tasks with four buffers each, timed in pools from tight to roomy.
- A byte order mark, CR and CR LF, bad UTF-8, huge and signed numbers, 4G ranges and pools, ranges named like keywords, and bad options.

### Bug 1: a pool of six buffers fails though they can be placed, however large `--steps` is
    pool ram 0x20000000 3296
    task a
      x 0x30000000 320 rw- in ram
    task b
      x 0x340000c0 608 rw- in ram
    task c
      x 0x35000020 704 rw- in ram
    task d
      x 0x31000040 512 rw- in ram
    task e
      x 0x32000040 672 rw- in ram
    task f
      x 0x330000e0 480 rw- in ram

**The right answer** is a plan. The owner has decided in NOTES.md that a pool "fails only if its buffers can't all be given targets that a window could reach". With the targets 0x20000000, 0x200007c0, 0x20000a20, 0x20000140, 0x20000340 and 0x200005e0 written in, in that order, the program prints a plan with at most 4 windows for a task.

**The program** prints `pool ram: no placement was found`, and exits with 1. README.md warns that a placement may be missed, and says that a larger `--steps` may find one. But with `--steps 1000000000000` it gives the same answer, in 0.01 s, though six buffers have only 720 orders.

Of about 19,000 exactly filled pools of 2 to 12 buffers whose addresses were multiples of 32, as here, 717 got no plan. Where addresses and sizes were multiples of 256, 21 of about 78,000 got none, and a larger `--steps` mended both that were tried.

### Bug 2: fifty tasks with four buffers each can take over half a minute
    awk 'BEGIN {
      print "pool ram 0x20000000 1812K\nshared\ncode 0 184K r-x -> 128M"
      print "io0 1024M 1K rw-\nio1 1025M 1K rw-"
      for (i = 0; i < 50; i++) {
        print "task t" i
        for (k = 0; k < 4; k++)
          printf "b%d 0x3%d000000 %d rw- in ram\n", k, k, 128 * (1 + (13*i + 29*k) % 128)
      }
    }' | tmp/main

**The right answer** comes in a few seconds. NOTES.md says "Fifty tasks with four buffers each take seconds at most", and README.md calls the default steps about two seconds' work.

**The program** took 35 s on an idle machine, and 57 s on a busy one, to refuse the map and suggest 103 lines of padding. With a pool of 4M it takes 0.2 s. More than twenty other such maps took over 15 s on the busy machine. All needed padding, and had pools 0 to 15% larger than their buffers.

### For the owner to decide
README.md or NOTES.md names each of these, so they aren't counted as bugs.
- **Should padding be kept small around device registers?** For bug 2's map, the suggestion grows `io0` and `io1` from 1K to 256K each, in `shared`, to save one window. Pasting it gives every task write access to any device in that 510K that the map doesn't list. The lines say how much they add, and a `---` range prevents it.
- **Should the output say when the search for targets or padding ran out of steps?** A map of eight buffers in a full pool with three guards got `task t0: needs 15 windows, and the board has 8`, which reads as final. With a larger `--steps` it got a plan, with 7 windows for that task. A user may change the firmware for nothing.
- **May the list for `*` write a CONTROL twice?** This is the open question in NOTES.md. It happened for 156 windows in the random maps, and each time no order of single writes kept the window aligned from every task. Firmware that keeps one value for each register, and not the list in order, would lose the write that switches the window off.

## 2027-01-07, a second review, at 4526b7b
The code is as it was, so the two bugs above are still open. This review looked at buffers that lie next to each other, several pools, the size of padding, and files and streams. It found no panic, no exit code 4 and no padding that failed to help. There are two more bugs, both in pools with room to spare. README.md warns that padding and placements may be missed, but these maps have one task and a few lines, and `--steps 1000000000000` changes nothing.

### What was tried
- 115,000 random maps of buffers that touch or nearly do, with up to three pools, named and shared buffers, guards, and `--steps` from 100 up. Suggested padding was put in the map and planned again.
- 48,000 maps that fitted until some ranges were cut short. Padding was suggested for every task, and in all but four it was no more than had been cut.
- 5,000 maps of sections laid out as a linker would, and 2,000 with and without an `as`.
- 1,300 tight pools with one thing changed: a larger pool, another order of tasks, or a second pool with tasks of its own.
- Maps of 10 and 50 tasks with up to 50 ranges each, timed with a roomy pool and with none.
- Links, a folder, closed and full streams, a slow writer, a slow reader of a non-blocking pipe, UTF-16, the same map twice, the program piped into itself, and two examples cut at every byte. Nothing was wrong there.

### Bug 3: no padding is found for two buffers that are a few bytes apart
    pool ram 0x20000000 1M
    task a
      data 0x30000000 1004 rw- in ram
      bss  0x300003f0 1040 rw- in ram

**The right answer** is to suggest 4 more bytes for `data`. With 1008 in place of 1004, the program prints a plan of one window. It suggests those 4 bytes itself if the targets 0x20000000 and 0x200003f0 are written in, and the ticket for pools (ed2d9c2) says "Padding works for pooled ranges too".

**The program** names the edge of `data`, prints `No padding was found that would help.`, and exits with 1. A user who rounds `data` up to the multiple of 32 that the message gives runs into `bss`.

This is what a linker gives when it aligns each section to 8 or 16 bytes. Of 2,000 such maps, with two to four sections for a task in a 16M pool, 1,652 had a task left unhelped. For each of those, the padding that's suggested with fixed targets gave the pooled map a plan. With sections that touch, or are aligned to 32 or 256, none of 3,000 was left unhelped.

Padding is also missed for nine 1K buffers end to end, if the last is cut to 1,000 bytes. Its 24 bytes give a plan, and with eight buffers they're suggested.

### Bug 4: naming a buffer loses the plan, with the pool almost empty
    pool ram 0x20000000 1M
    task a
      data  0x30000000 1500 rw- in ram as log
      bss   0x300005dc 548  rw- in ram
      stack 0x31000000 3K   rw- in ram

**The right answer** is a plan of two windows, with the targets 0x20001000, 0x200015dc and 0x20000000. The program prints just that if `as log` is left off, and no other range gives that name, so the two maps ask for the same thing. README.md says that the planner "tries placing buffers that touch as one", and makes no exception for named ones.

**The program** prints `task a: data (line 3) has an edge at 0x300005dc, and slices begin at multiples of 32`, finds no padding, and exits with 1. That edge needn't move, so the message sends the user to change a layout that works.

Of 2,000 such maps of one to three tasks, all had a plan without the `as`, and 295 had none with it. The map above also gets no plan if `data` has no `as` and is moved to `shared`.

### For the owner to decide
README.md or NOTES.md allows each of these, so they aren't counted as bugs.
- **Should buffers that don't touch be able to share a relocation?** One task with nine 512-byte buffers, 1K apart from 0x30000000, in a pool of 1M, gets `has more than 8 combinations of relocation and permissions` and no padding. That reads as a fact about the map, but the planner chose those relocations. With targets 1K apart from 0x20000000, the task takes 3 windows.
- **Should one pool's answer depend on another's?** Of 676 pairs of tight maps that each had a plan, and had no pool or task in common, 16 had none when put in one file. The output gave counts such as `needs 51 windows`. A larger `--steps` mended all 11 that were tried, each within 1.5 s. This adds to the question above about saying when the steps ran out.
- **Should `--steps` bound the whole run?** It's given anew for each task, so maps with no buffers can be slow too. Fifty tasks that differ only in their stack's target, and share 48 device ranges that can't be made to fit, took 40 s to get no padding, and one of them alone took 0.7 s. Fifty tasks with 33 ranges each took 79 s, with four runs going at once.

## Since then
All four bugs are fixed, and a refusal now says when the steps ran out. NOTES.md has the owner's answers to the other questions.
