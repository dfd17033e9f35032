# unclocked
This is an emulator for a small processor that has no clock, for students who want to see how such a machine behaves. Each stage passes its work on when it has finished and the next has room, and an addition takes as long as its carries really do. The command runs a program, and prints its timings beside those of the same pipeline on a clock.

## A first run
This program is examples/carries.asm:

```text
# Three additions that take different times, and a branch that abandons what was fetched after it.
        set r1 255
        set r2 1
        add r3 r2 r2    # r3 = 1 + 1
        add r4 r1 r2    # r4 = 255 + 1
        sub r5 r1 r1    # r5 = 255 - 255
        jz r5 done      # r5 is zero, so this jumps over the next two
        set r6 99
        store r1 [r0]
done:   halt
```

Build the command, and then run the program with it:

    stet build -o tmp/unclocked
    tmp/unclocked --asm examples/carries.asm

```text
                                 | self-timed: finished at, in ns  | clocked: finished at, in ns
at  instruction      color carry |   fetch  decode execute   write |   fetch  decode execute   write | effect
00  set r1 255       red         |      10      18      24      30 |      38      76     114     152 | r1 = 255
01  set r2 1         red         |      22      30      36      42 |      76     114     152     190 | r2 = 1
02  add r3 r2 r2     red       1 |      34      42      49      55 |     114     152     228     266 | r3 = 2
03  add r4 r1 r2     red       8 |      46      54      68      74 |     152     228     266     304 | r4 = 256
04  sub r5 r1 r1     red      32 |      58      66     108     114 |     228     266     304     342 | r5 = 0
05  jz r5 08         red         |      70      80     120     126 |     266     304     380     418 | taken
06  set r6 99        red         |      84     124     130         |                                 | dropped
07  store r1 [r0]    red         |     128     136     142         |                                 | dropped
08  halt             blue        |     140     148     154     160 |     418     456     494     532 | halt

halted at 08, after 7 instructions
r1 = 255
r2 = 1
r3 = 2
r4 = 256

self-timed  160 ns, with 2 stale instructions dropped
clocked     532 ns, in 14 cycles of 38 ns
speedup     3.33
additions   3, with a mean longest carry chain of 13.7 bits out of 32
```

Each row of the table is one instruction, on its way through four stages: fetch, decode, execute and write.

- The **at** column has the instruction's address, in hex, and the **effect** column says what it did.
- The **self-timed** columns say when each stage finished with it, in nanoseconds from the start. The **clocked** columns say the same for a machine whose every cycle has to allow for the slowest case.
- The **carry** column says how many bits an addition's longest carry had to cross. That's 1 for 1 + 1 and 8 for 255 + 1, so the second addition spends 7 ns longer in execute. On the clock, they take the same time.
- The **color** changes at each branch that's taken. The machine had already begun to fetch 06 and 07 when the branch at 05 turned it from red to blue. Those two are *stale*: they still have the old color, so they're **dropped**, and change nothing.

The summary under the table says how the run ended, and lists the registers and memory words that aren't zero. It then compares the two machines. Here the one without a clock was 3.33 times as fast.

`--show summary` prints the summary alone, and `--show events` prints every handshake, in time order, in place of the table. Other options change the delays, which changes the timings but never the answer. Here are some things to try:

    tmp/unclocked --asm examples/carries.asm --show events
    tmp/unclocked --hex examples/gcd.hex --show summary --branch 100     # more is dropped, but r1 is still 21
    tmp/unclocked --hex examples/fibonacci.hex --show summary --carry 0 --handshake 20   # the clock wins

## The machine
There are 16 registers and 256 words of data memory, each of 32 bits, and zero at first unless it's given a starting value. Arithmetic is unsigned, and wraps. The program has a read-only memory of its own, for 256 instructions. Each is two bytes, with the high byte first, and the first to run is at 00. The address after ff is 00, so a program of all 256 instructions can't run past its end.

| Hex | Instruction | What it does |
|-|-|-|
| `0000` | `halt` | Stops |
| `1dkk` | `set d k` | d = k |
| `2dkk` | `append d k` | d = 256 d + k |
| `3dkk` | `addi d k` | d = d + k, with k from -128 to 127 |
| `4dab`, `5dab` | `add d a b`, `sub d a b` | d = a + b, d = a - b |
| `6dab` | `less d a b` | d = 1 if a < b, or else 0 |
| `7dab`, `8dab`, `9dab` | `and`, `or`, `xor` | d = a and b, and so on, bit by bit |
| `Adab`, `Bdab` | `shl d a b`, `shr d a b` | d = a shifted left or right by b bits, which is 0 if b is over 31 |
| `Cda0`, `Dda0` | `load d [a]`, `store d [a]` | d = memory word a, memory word a = d |
| `Edtt`, `Fdtt` | `jz d t`, `jnz d t` | Goes to address t if d is zero, or if it isn't |

Here d, a and b are registers. Any other word is a fault, and so is running past the program's end, or using a memory word over 255.

**Handshakes.** An instruction goes through fetch, decode, execute and write. A stage that has finished offers its work, and holds it until the next stage accepts. It has room again once the acknowledgment gets back. Only write changes registers and memory. Execute reads its registers as it accepts an instruction, so it waits if write is about to change one of them.

**Carries.** `add`, `addi`, `sub` and `less` use a ripple-carry adder. A carry chain is the bit position that makes a carry, and each position above that passes it on. Positions that could pass a carry on, but get none, cost nothing. Chains run side by side, so only the longest counts. Subtraction adds the complement with a carry in, whose chain is the positions that pass it on. That's why subtracting equal numbers takes all 32.

**Colors.** Fetch gives each instruction its current color. A taken branch flips execute's color at once, and fetch's when the news gets there. Execute drops every instruction of the wrong color.

**Delays.** Each delay has an option, and may be up to 1,000,000 ns. A stage's own is at least 1 ns, and the others may be 0.

| Delay | Default, in ns | What it's for |
|-|-:|-|
| `--fetch`, `--decode`, `--execute`, `--write` | 10, 8, 6, 6 | Each stage's own work |
| `--carry` | 1 | Added to execute for each bit of the longest carry chain |
| `--memory` | 12 | Added to write for a load or a store |
| `--handshake` | 2 | An acknowledgment's way back |
| `--branch` | 4 | A taken branch's way from execute to fetch |

**The clocked equivalent** has the same stages, and each takes one cycle. A cycle has to fit the slowest of fetch, decode, execute with 32 carries, execute with a branch, and write with memory, whether or not the program does them. Waiting for a register costs one cycle, a taken branch costs two, and handshakes cost nothing.

**The summary's speedup** is the clocked time over the self-timed one. It and the mean chain are exact ratios, rounded to the nearest last digit, with a half going up.

## Writing a program
### Assembly
With `--asm`, the program is assembly. This longer one is examples/sort.asm:

```text
# Sorts the first r1 words of memory, smallest first, by insertion.
        init [0] 31 4 15 9 26
        init r1 5

next:   addi r2 1           # the first r2 words are in order
        less r3 r2 r1
        jz r3 done
        load r4 [r2]        # the word to insert
        or r5 r2 r2         # the gap that it leaves
shift:  or r6 r5 r5
        addi r6 -1
        load r7 [r6]
        less r3 r4 r7
        jz r3 insert
        store r7 [r5]       # a larger word moves up into the gap
        or r5 r6 r6
        jnz r5 shift
insert: store r4 [r5]
        jz r0 next          # r0 stays 0, so this always jumps
done:   halt
```

    tmp/unclocked --asm examples/sort.asm --show summary    # [0] to [4] end as 4, 9, 15, 26, 31

A line has at most one instruction, `const` or `init`. Words are separated by spaces, tabs or commas. Case matters, except in hex digits. A number is decimal, perhaps with a minus, or hex after `0x`, and has at most 32 characters.

- **Instructions** are written as a run's table prints them: `addi r1 -1`, `load r2 [r3]`, `jz r5 08`. The registers are `r0` to `r15`. `set` and `append` take 0 to 255, and `addi` takes -128 to 127. `illegal 0123` takes four hex digits that are an illegal word.
- **Labels.** A line may begin with one, such as `loop:`. It names the next instruction's address, even if none follows, which after 256 instructions is 00. A name has 1 to 32 ASCII letters, digits or underscores, doesn't begin with a digit, and isn't exactly two hex digits, like `ad`. There may be 1,000, all different. A jump's target is a label, earlier or later, or exactly two hex digits.
- **Values** are numbers from -2147483648 to 4294967295. Negative ones wrap, so -1 is 4294967295.
- **`const r1 1071`** becomes one `set` and the fewest `append`s that make that value. Each is an ordinary instruction, with its own address, row and time.

### Starting values
A program can be given its data in its file or on the command line. This sorts other data:

    tmp/unclocked --asm examples/sort.asm --init '[0]=5,3,9,1,8,2' --init r1=6

- **`init r1 1071`** gives a register its starting value, and **`init [16] 5 3 9`** does so for memory words 16, 17 and 18. It can't go past word 255. Wherever it's written, it applies before the run. It takes no address, row or time, and doesn't count toward the limit.
- **`--init r1=1071`** and **`--init '[16]=5,3,9'`** do the same for raw, hex and assembly programs, with no spaces or empty values. The option may be repeated, and overrides the file for just the registers and words that it names. Giving one twice in the file, or twice on the command line, is a mistake.
- **Numbers have no thousands separators.** In a list of starting values, any value but the first that's exactly three digits and begins with 0 is a mistake, whatever separates it. So `1,071` and `1,000,000` are refused, but `1,500` is still two values, 1 and 500.

### Hex and raw bytes
With `--hex`, the program is pairs of hex digits, as in examples/carries.hex, which is the first program above. With neither option, it's raw bytes. In any format, `-` in place of a file reads standard input:

    printf '\021\052\000\000' | tmp/unclocked -    # set r1 42, halt

Hex and assembly may be any size, and a `#` begins a comment that ends with its line. Lines may end in LF, CR LF or CR, and the file may begin with a UTF-8 byte-order mark.

### Mistakes
The first mistake in a file is reported, with its line. If there's no other, that's the first use of an undefined label. A file with no instructions is refused as empty.

If a message quotes a word of assembly, of `--init` or of `--until` that has a character outside ASCII, it gives the first one's code, as in `U+00A0 is not ASCII`. Bytes that aren't UTF-8 count as `U+FFFD`. A mistake in hex that's found at a byte over 127 says `not ASCII` too.

With neither `--hex` nor `--asm`, a program looks like text if it isn't empty and none of its first 512 bytes is below 32, other than tab, LF and CR. It's still run or refused as raw bytes, and after all else, this line goes to standard error. The rule misses some text, such as UTF-16.

    unclocked: this looks like text, so you may have meant --hex or --asm

## How a run ends
A run ends just as its last instruction is completed. The exit code says why it ended, or why there was no run.

| Exit code | Meaning |
|-:|-|
| 0 | The program halted. |
| 1 | The program had a fault. |
| 2 | The program's file or an option was refused. |
| 3 | The run reached its limit. |
| 4 | Output was lost. |
| 5 | The run reached the target of `--until`. |

`--limit N` ends the run after N instructions. Stale ones aren't counted, so that the delays can't change the answer. The limit is 1,000,000 by default, and may be from 1 to 10,000,000,000.

`--until TARGET` times the first part of a program, and shows the registers and memory at that point. TARGET is exactly two hex digits, or with `--asm`, one of the file's labels. This runs the sort until it has made room for its first word:

    tmp/unclocked --asm examples/sort.asm --show summary --until insert    # or --until 0d

The summary begins `reached the target at 0d, after 13 instructions`, and the exit code is 5. All else is printed just as it would be with `--limit 13`.

- The run ends the first time that the program comes to TARGET, as the last instruction ahead of it is completed. The one at TARGET isn't carried out, even if it's a halt, is illegal or is past the program's end.
- The fetch that opens the run doesn't count, so `--until 00` waits for the program to come back. Nor does a stale fetch, so a target just after a loop is reached when the loop ends, whatever the delays. One that's only ever jumped over is never reached, even if the table shows it as fetched.
- A halt, a fault or the limit that comes sooner ends the run as usual. If the last instruction ahead of TARGET is also the last that the limit allows, the run has reached the target.
- A badly written TARGET, or a label without `--asm`, is refused before the program is read. A label that the file doesn't define is refused if the program has no mistake. Each exits with 2.

## What's proved, and what's tested
These rules are **proved** for every program, all starting values and all delays.

- **The answer.** The registers, the memory and the reason for stopping are what running the instructions one at a time would give. So the delays can't change the answer, and an instruction from an abandoned path never writes anything or stops the machine.
- **The end.** The machine never jams. Every run ends where the program stops, first comes to its target or has completed exactly `--limit` instructions.
- **Handshakes and colors.** A stage keeps its work unchanged until the next stage has it, execute drops it for its color, or write completes it. Execute changes color exactly when it finishes a taken branch, and fetch when the news gets there.
- **Time.** A stage starts as soon as it's allowed to, and everything takes exactly its delay, which for an addition follows its longest carry chain. No event is overwritten, and self-timed time never runs backward or overflows. The clocked machine's cycle is just long enough for the slowest work.
- **Loading.** The run uses the bytes, delays, limit and target that were read, and each starting value comes from `--init`, or else the file, or else is zero. A number is a value exactly if it's in the range above, and a `const` makes it with one `set` and the fewest `append`s. Turning a word into an instruction and back loses nothing.
- **The report.** The speedup and the mean chain are correctly rounded from the totals that they're given. The hint about text comes after the run or the refusal, and leaves the exit code alone.

**The proofs stop** in these places.

- They don't cover reading or printing text. They begin with the options, numbers, labels and instructions as they were read, and end with the answer that's handed to the summary. A few parts of reading have proofs of their own, such as how much of a file is kept, but the total memory that's used is neither proved nor tested.
- "One at a time" uses the emulator's own meaning for each instruction, and "allowed to" uses its own rule for when a stage may start. That those match this page is only tested.
- A run that ends may not end soon. With a very slow `--branch`, an endless loop can take an hour or more to reach the default limit. A run also waits for whatever is reading its output.
- That the clocked times and the summary's totals and ratios fit in 64 bits is checked as the program runs. The limits on delays and on a run's length are there to keep them so.

These things are **only tested**, mostly against separate, plain models that were written from this page.

- What instructions mean is compared with an interpreter, on all 65,536 words and on generated programs. Each of those words is also printed and assembled back.
- The stages' waits, the order of events that are due together, the clocked cycles, the totals and the lines of each view are compared with a model, on generated programs, delays and limits. A run with a target is compared with the same run with a limit.
- What's read from hex and assembly, and the line that a mistake is reported on, are compared with a plain parser and a plain assembler, on generated files that come in pieces.
- The options, the messages, the exit codes, the layout and which programs get the hint are tried on examples, and some of them on generated input too.
