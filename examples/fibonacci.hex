# Stores the first 12 Fibonacci numbers in memory.
1201  # 00  set r2 1        r1 and r2 are the latest two numbers
140C  # 01  set r4 12
D230  # 02  store r2 [r3]
4512  # 03  add r5 r1 r2
3301  # 04  addi r3 1
8122  # 05  or r1 r2 r2
9634  # 06  xor r6 r3 r4    comparing by xor needs no carries
8255  # 07  or r2 r5 r5
F602  # 08  jnz r6 02
0000  # 09  halt
