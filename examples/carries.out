                                 | self-timed: finished at, in ns  | clocked: finished at, in ns
at  instruction      color carry |   fetch  decode execute   write |   fetch  decode execute   write | effect
00  set r1 255       red         |      10      18      24      30 |      38      76     114     152 | r1 = 255
01  set r2 1         red         |      22      30      36      42 |      76     114     152     190 | r2 = 1
02  add r3 r2 r2     red       1 |      34      42      49      55 |     114     152     228     266 | r3 = 2
03  add r4 r1 r2     red       8 |      46      54      68      74 |     152     228     266     304 | r4 = 256
04  sub r5 r1 r1     red      32 |      58      66     108     114 |     228     266     304     342 | r5 = 0
05  jz r5 08         red         |      70      80     120     126 |     266     304     380     418 | taken
06  set r6 99        red         |      84     124     130         |                                 | dropped
07  store r1 [r0]    red         |     128     136     142         |                                 | dropped
08  halt             blue        |     140     148     154     160 |     418     456     494     532 | halt

halted at 08, after 7 instructions
r1 = 255
r2 = 1
r3 = 2
r4 = 256

self-timed  160 ns, with 2 stale instructions dropped
clocked     532 ns, in 14 cycles of 38 ns
speedup     3.33
additions   3, with a mean longest carry chain of 13.7 bits out of 32
