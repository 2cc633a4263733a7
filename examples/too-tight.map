# This task needs more windows than the board has.
task logger
  code     0x0000_0000  0x2dfa0  r-x  -> 0x0800_0000
  stack    0x3000_0000  0x1120   rw-  -> 0x2000_2000
  samples  0x2001_0000  0x7fe0   r--
  journal  0x2002_0020  0x3fa0   rw-
  uart     0x4000_0800  1K       rw-
