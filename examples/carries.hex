# Three additions that take different times, and a branch that abandons what was fetched after it.
11FF  # 00  set r1 255
1201  # 01  set r2 1
4322  # 02  add r3 r2 r2    1 + 1 has a carry chain of 1 bit
4412  # 03  add r4 r1 r2    255 + 1 has one of 8
5511  # 04  sub r5 r1 r1    255 - 255 has one of all 32
E508  # 05  jz r5 08
1663  # 06  set r6 99       fetched, but dropped
D100  # 07  store r1 [r0]   the same
0000  # 08  halt
