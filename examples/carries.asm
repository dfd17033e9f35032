# Three additions that take different times, and a branch that abandons what was fetched after it.
        set r1 255
        set r2 1
        add r3 r2 r2    # r3 = 1 + 1
        add r4 r1 r2    # r4 = 255 + 1
        sub r5 r1 r1    # r5 = 255 - 255
        jz r5 done      # r5 is zero, so this jumps over the next two
        set r6 99
        store r1 [r0]
done:   halt
