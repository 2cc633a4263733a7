# Reviews

## 2027-01-07, at 0c7535c
No wrong register, write, target or padded line was found, and no panic or exit code 4. There are two smaller bugs, both in tight pools.

### What was tried
- 70,000 random maps with pools, named buffers, guards, `*`, five smallest windows, both ends of the address space and small `--steps`. A separate model of the board checked each plan, each switch after every write, and the rules for `*`. Suggested padding was put in the map and planned again, whole and with a line left out.
- 56,000 tasks made from random windows. None was given more windows than it was made from.
- 96,000 pools made from a known placement that fills them exactly, and 4,400 small maps that plain rounding mends. Padding was suggested for all of the latter.
- Several hundred maps of 10 to 150 tasks with four buffers each, timed in pools from tight to roomy.
- A byte order mark, CR and CR LF, bad UTF-8, huge and signed numbers, 4G ranges and pools, ranges named like keywords, and bad options.

### Bug 1: a pool of six buffers fails though they can be placed, however large `--steps` is
    pool ram 0x20000000 3296
    task a
      x 0x30000000 320 rw- in ram
    task b
      x 0x340000c0 608 rw- in ram
    task c
      x 0x35000020 704 rw- in ram
    task d
      x 0x31000040 512 rw- in ram
    task e
      x 0x32000040 672 rw- in ram
    task f
      x 0x330000e0 480 rw- in ram

**The right answer** is a plan. The owner has decided in NOTES.md that a pool "fails only if its buffers can't all be given targets that a window could reach". With the targets 0x20000000, 0x200007c0, 0x20000a20, 0x20000140, 0x20000340 and 0x200005e0 written in, in that order, the program prints a plan with at most 4 windows for a task.

**The program** prints `pool ram: no placement was found`, and exits with 1. README.md warns that a placement may be missed, and says that a larger `--steps` may find one. But with `--steps 1000000000000` it gives the same answer, in 0.01 s, though six buffers have only 720 orders.

Of about 19,000 exactly filled pools of 2 to 12 buffers whose addresses were multiples of 32, as here, 717 got no plan. Where addresses and sizes were multiples of 256, 21 of about 78,000 got none, and a larger `--steps` mended both that were tried.

### Bug 2: fifty tasks with four buffers each can take over half a minute
    awk 'BEGIN {
      print "pool ram 0x20000000 1812K\nshared\ncode 0 184K r-x -> 128M"
      print "io0 1024M 1K rw-\nio1 1025M 1K rw-"
      for (i = 0; i < 50; i++) {
        print "task t" i
        for (k = 0; k < 4; k++)
          printf "b%d 0x3%d000000 %d rw- in ram\n", k, k, 128 * (1 + (13*i + 29*k) % 128)
      }
    }' | tmp/main

**The right answer** comes in a few seconds. NOTES.md says "Fifty tasks with four buffers each take seconds at most", and README.md calls the default steps about two seconds' work.

**The program** took 35 s on an idle machine, and 57 s on a busy one, to refuse the map and suggest 103 lines of padding. With a pool of 4M it takes 0.2 s. More than twenty other such maps took over 15 s on the busy machine. All needed padding, and had pools 0 to 15% larger than their buffers.

### For the owner to decide
README.md or NOTES.md names each of these, so they aren't counted as bugs.
- **Should padding be kept small around device registers?** For bug 2's map, the suggestion grows `io0` and `io1` from 1K to 256K each, in `shared`, to save one window. Pasting it gives every task write access to any device in that 510K that the map doesn't list. The lines say how much they add, and a `---` range prevents it.
- **Should the output say when the search for targets or padding ran out of steps?** A map of eight buffers in a full pool with three guards got `task t0: needs 15 windows, and the board has 8`, which reads as final. With a larger `--steps` it got a plan, with 7 windows for that task. A user may change the firmware for nothing.
- **May the list for `*` write a CONTROL twice?** This is the open question in NOTES.md. It happened for 156 windows in the random maps, and each time no order of single writes kept the window aligned from every task. Firmware that keeps one value for each register, and not the list in order, would lose the write that switches the window off.
