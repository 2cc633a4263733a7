shared                  # ranges that every task gets
  code   0x0000_0000  184K  r-x  -> 0x0800_0000

task radio
  stack  0x3000_0000  3K    rw-  -> 0x2000_2000
  spi    0x4000_0800  1K    rw-

task idle
  stack  0x3000_0000  512   rw-  -> 0x2000_3000

switch idle -> radio
