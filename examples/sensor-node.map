# A sensor node with three tasks. Each has its stack at the same address.
shared
  code     0x0000_0000  184K    r-x  -> 0x0800_0000
  config   0x0002_e000  8K      r--  -> 0x0802_e000
  mailbox  0x2000_0000  768     rw-

task sensor
  stack    0x3000_0000  3K      rw-  -> 0x2000_1000
  samples  0x2001_0000  0x7fe0  rw-
  adc      0x4000_0400  1K      rw-
  i2c      0x4000_1000  1K      rw-
  timer    0x4000_1c00  1K      rw-

task radio
  stack    0x3000_0000  3K      rw-  -> 0x2000_2000
  samples  0x2001_0000  0x7fe0  r--
  spi      0x4000_0800  1K      rw-

task idle
  stack    0x3000_0000  512     rw-  -> 0x2000_3000

switch idle -> sensor
switch sensor -> radio
switch radio -> idle
