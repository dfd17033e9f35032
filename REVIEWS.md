# Reviews

## 2027-01-08, at c130cc5
**No bug was found.**

### What was tried
- 6,000 generated runs, each in all three views, against a model written for this review from README.md and NOTES.md. They mixed raw, hex and assembly programs, line ends, starting values, delays, limits and targets, and ended in all six ways. The table's rows, the answer, both machines' total times, the event log's completions and the exit code agreed every time.
- About 70 odd lines and options: the edges of numbers, labels and `init`, overlong words, bytes that aren't UTF-8, and bad `--init` and `--until` arguments.
- Input through a link, a split pipe, a partly read file and a closed standard input, and the program's own output as input. Output to a full disk, a closed descriptor and a closed pipe.
- README.md's examples, sorting all 256 words, a run of 200,000,000 instructions (55 s), and 1 GB of comments and line ends as hex and as assembly (under 14 MB of memory).

### For the owner to decide
These follow the written rules, but could hurt a user. The worst is first.

1. **With a slow branch, the default limit doesn't end an endless loop soon.** You settled that stale instructions don't count toward the limit, and this is what it costs. With `--hex --show summary`, `3101 e000` takes 0.2 s. It takes 4 s with `--branch 1000`, and 43 s with `--branch 10000`. With `--branch 1000000`, just 2,000 instructions took 8 s, so the default million would be silent for about an hour. The table is 230 MB with the default delays, and 5 GB with `--branch 1000`.
2. **`--until` passes over a target that the table shows as fetched.** This is the open question in NOTES.md. Take the lines `jz r0 end`, `skip: set r1 1` and `end: halt`, with `--asm --until skip`. The table has 01 fetched at 22 ns and dropped, and the run halts with exit code 0. The ticket's words, "the first time that the instruction at TARGET is fetched", would give 5. I'd keep it as it is, since otherwise the delays could change the answer.
3. **Text is run as raw bytes if `--hex` or `--asm` is forgotten.** It needs only an even size of at most 512 bytes. `unclocked examples/fibonacci.hex` reports `fault: illegal instruction at 19, after 26 instructions`, with `r0 = 1952854381`, and no hint of the cause.
4. **A thousands separator splits a memory value in two.** `--init '[0]=1,071'` and `init [0] 1,071` each give `[0] = 1` and `[1] = 71` with no warning, though the summary writes its own times and counts with such commas.
