# Finds the greatest common divisor of 1071 and 462 by subtraction, and leaves it in r1.
1104  # 00  set r1 4
212F  # 01  append r1 47    r1 = 1071
1201  # 02  set r2 1
22CE  # 03  append r2 206   r2 = 462
6312  # 04  less r3 r1 r2
F308  # 05  jnz r3 08
5112  # 06  sub r1 r1 r2
E004  # 07  jz r0 04        r0 is never written, so this always jumps
E10B  # 08  jz r1 0b
5221  # 09  sub r2 r2 r1
F204  # 0a  jnz r2 04
8112  # 0b  or r1 r1 r2     one of them is 0
0000  # 0c  halt
