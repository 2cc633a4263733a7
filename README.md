# memplan
Fits a firmware's memory map into a board's eight translation windows. Given the ranges that each task needs, it finds the fewest windows that give exactly those, by overlapping windows and switching off slices. It prints each task's registers and the writes at each task switch. If a task doesn't fit, it says why, and suggests padding that would help.

    stet build                           # writes tmp/main
    tmp/main examples/sensor-node.map    # prints a plan
    tmp/main examples/too-tight.map      # has no plan, and suggests padding

With no file, it reads standard input. `--steps N` bounds the search for each task. The default is about two seconds' work, and only the search for padding usually gets near it.

| Exit code | Meaning |
|-|-|
| 0 | A plan was printed |
| 1 | No plan was found |
| 2 | The map or an option is wrong, or the map can't be read |
| 3 | The output couldn't be written |
| 4 | The search's answer failed its check, which is a bug |

## The map
    smallest-window 256     # optional: a power of two, from 8 up

    shared                  # ranges that every task gets
      code   0x0000_0000  184K  r-x  -> 0x0800_0000

    task radio
      stack  0x3000_0000  3K    rw-  -> 0x2000_2000
      spi    0x4000_0800  1K    rw-

    task idle
      stack  0x3000_0000  512   rw-  -> 0x2000_3000

    switch idle -> radio    # if no switch is listed, any task may follow any other

A range is `NAME START SIZE PERMISSIONS`, with `-> TARGET` if it's relocated. Numbers are decimal or start with `0x`, and may end in K, M or G. A task's ranges can't overlap, but ranges may go to the same memory. A range with the permissions `---` gives no access, and keeps padding out of its addresses and its memory.

## The plan
For that map, the output has these lines among others:

    task idle: 3 of 8 windows
      window  BASE        TARGET      CONTROL     size  access  slices
      W0      0x00000000  0x08000000  0x00100051  128K  r-x     ########
      W1      0x00020000  0x08020000  0x000f8051  64K   r-x     #######.
      W2      0x30000000  0x20003000  0x00080031  512   rw-     ########
      W3      0x40000800  0x40000800  0x00000000  off

    switch idle -> radio: 3 writes
      W2.TARGET = 0x20002000
      W2.CONTROL = 0x000bc031
      W3.CONTROL = 0x00090031

Load all 24 registers for the first task, even those of windows that are off, since a later switch may only turn one on. After that, make each switch's writes.

A window is a power of two in size, and sends the addresses from BASE to those from TARGET. Both are multiples of its size. Of the windows that have an address in a slice that's on, the one with the highest number decides, and if there's none, the address faults. **The spec has no data sheet, so NOTES.md lists what's assumed about the board.**

| Bits of CONTROL | Meaning |
|-|-|
| 0 | The window is on |
| 4, 5, 6 | Read, write, execute |
| 8 to 15 | Each switches off an eighth of the window, lowest first |
| 16 to 20 | n, for a size of 2^(n+1) bytes |

## Padding
Padding is never applied for you. It's printed as lines to put in the map, with the tasks that would then fit. It stays out of the memory of every other range in the map, except one with exactly the same memory, which counts as the same buffer. It can't know about memory that the map leaves out, so list anything that has to stay out of reach as a `---` range. The padding is small, but may not be the least possible.

## What's proved
Every plan is checked on every run, before any of it is printed, at the boundaries of its ranges and slices. It's proved that no plan can skip that check, and that passing it means, for all 2^32 addresses of each task:
- Every address in a range goes to exactly its destination, with exactly its permissions.
- Every other address faults.
- Every window that's on obeys the size and alignment limits.

It's also proved that the plan is for the map as it was read, with nothing widened, and that a switch's writes turn one task's registers into exactly the next one's, without writing a value that's already there.

## What's only tested
- **Reading the map, printing the plan, and the positions of CONTROL's bits.** A separate model of the board loads the printed registers, follows the printed switches, and compares what each task can reach.
- **That a plan is found if one exists, with the fewest windows,** unless the steps run out. The search is compared with trying every sequence of windows on tiny maps, and has to match random sets of up to eight windows at full size.
- **That switches take few writes.** Windows are chosen for each task alone and then numbered to suit its neighbors, so the total may not be the least possible.
- **That padding helps, and keeps clear of other ranges.** Generated maps are padded as suggested and planned again.
