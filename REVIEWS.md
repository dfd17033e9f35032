# Reviews

## 2027-01-08, at c130cc5
**No bug was found.**

### What was tried
- 6,000 generated runs, each in all three views, against a model written for this review from README.md and NOTES.md. They mixed raw, hex and assembly programs, line ends, starting values, delays, limits and targets, and ended in all six ways. The table's rows, the answer, both machines' total times, the event log's completions and the exit code agreed every time.
- About 70 odd lines and options: the edges of numbers, labels and `init`, overlong words, bytes that aren't UTF-8, and bad `--init` and `--until` arguments.
- Input through a link, a split pipe, a partly read file and a closed standard input, and the program's own output as input. Output to a full disk, a closed descriptor and a closed pipe.
- README.md's examples, sorting all 256 words, a run of 200,000,000 instructions (55 s), and 1 GB of comments and line ends as hex and as assembly (under 14 MB of memory).

### For the owner to decide
These follow the written rules, but could hurt a user. The worst is first.

1. **With a slow branch, the default limit doesn't end an endless loop soon.** You settled that stale instructions don't count toward the limit, and this is what it costs. With `--hex --show summary`, `3101 e000` takes 0.2 s. It takes 4 s with `--branch 1000`, and 43 s with `--branch 10000`. With `--branch 1000000`, just 2,000 instructions took 8 s, so the default million would be silent for about an hour. The table is 230 MB with the default delays, and 5 GB with `--branch 1000`.
2. **`--until` passes over a target that the table shows as fetched.** This is the open question in NOTES.md. Take the lines `jz r0 end`, `skip: set r1 1` and `end: halt`, with `--asm --until skip`. The table has 01 fetched at 22 ns and dropped, and the run halts with exit code 0. The ticket's words, "the first time that the instruction at TARGET is fetched", would give 5. I'd keep it as it is, since otherwise the delays could change the answer.
3. **Text is run as raw bytes if `--hex` or `--asm` is forgotten.** It needs only an even size of at most 512 bytes. `unclocked examples/fibonacci.hex` reports `fault: illegal instruction at 19, after 26 instructions`, with `r0 = 1952854381`, and no hint of the cause.
4. **A thousands separator splits a memory value in two.** `--init '[0]=1,071'` and `init [0] 1,071` each give `[0] = 1` and `[1] = 71` with no warning, though the summary writes its own times and counts with such commas.

## 2027-01-08, at 9e3f0b9
**No bug was found.** This review looked where the one above didn't. The code is the same, so its four points still stand.

### What was tried
- 3,994 generated runs, in all three views, against a new model of every line of the event log, the table and the summary. The delays went from 0 to 1,000,000, with many events due together. All agreed, but for the rounding in point 3, and the columns lined up as far as NOTES.md says.
- The ticket's rule that a run without `--until` keeps its output and its speed, against a build of bf9d247. The 2,847 of those runs that had no target printed the same bytes in every view, and a long loop was no slower in any view.
- The messages for about 130 odd options, paths and lines: `--option=value`, repeats, `--` and `--help` as values, control characters, text pasted from a document, a folder and `/dev/zero`.
- A program typed at a terminal, a named pipe whose writer comes late, and slow input and output that don't block. A file that's cut short, doubled or replaced during the run, and raw programs of 510 to 514 bytes.
- Ending a run by a signal, suspending and resuming one, output that reaches a file's size limit, and memory while printing 5,000,000 instructions (under 1 MB).

### For the owner to decide
These break no written rule. The worst is first.

1. **An address that looks decimal is read as hex, with no warning.** In assembly, `set r1 10` means ten, but `jz r0 10` and `--until 10` mean sixteen. Take `jz r0 10`, then 19 lines of `addi r1 1`, then `halt`. It halts with `r1 = 4`, where a student who meant ten expects 10. README.md gives the rule, and labels avoid it.
2. **A label at the end of a full program names its start.** Take `addi r1 1`, `jz r0 end`, 253 lines of `halt`, and `end:`. It runs past the end with `r1 = 1`. With one more `halt`, it loops to the limit with `r1 = 500000`. README.md says that such a label is 00, but the assembler gives no warning.
3. **The mean chain and the speedup round an exact half either way.** With `--hex --limit 40 --init r1=4`, `3101 e000` has 19 bits over 20 additions, and that 0.95 is printed as 0.9. With just `--hex --limit 8`, its 0.75 is printed as 0.8. A student who checks by hand may differ in the last digit, as 17 of the generated runs did.
4. **A message doesn't show an invisible character that caused it.** A byte-order mark before `halt` on line 2, as when two files are joined, gives what looks like `expected an instruction, but found "halt"`. Non-breaking spaces pasted from a web page look like ordinary ones in the same way. The line number and the exit code are right.
