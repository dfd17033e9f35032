# Sorts the first r1 words of memory, smallest first, by insertion.
        init [0] 31 4 15 9 26
        init r1 5

next:   addi r2 1           # the first r2 words are in order
        less r3 r2 r1
        jz r3 done
        load r4 [r2]        # the word to insert
        or r5 r2 r2         # the gap that it leaves
shift:  or r6 r5 r5
        addi r6 -1
        load r7 [r6]
        less r3 r4 r7
        jz r3 insert
        store r7 [r5]       # a larger word moves up into the gap
        or r5 r6 r6
        jnz r5 shift
insert: store r4 [r5]
        jz r0 next          # r0 stays 0, so this always jumps
done:   halt
