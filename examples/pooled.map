# The planner chooses where the stacks and the frame go.
pool ram 0x2000_0000 11K

shared
  code    0x0000_0000  128K  r-x  -> 0x0800_0000

task camera
  stack   0x3000_0000  3K    rw-  in ram
  frame   0x3100_0000  2K    rw-  in ram as frame

task radio
  stack   0x3000_0000  3K    rw-  in ram
  header  0x3200_0000  1K    r--  in ram as frame

task idle
  stack   0x3000_0000  3K    rw-  in ram
