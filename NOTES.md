# Notes

## Open questions
None.

## Rules that must always hold
1. Changing the delays never changes the answer. From any starting values, it's what running the instructions one at a time would give.
2. A stage never overwrites work that the next stage hasn't accepted.
3. An addition's time follows its longest actual carry chain.
4. An instruction fetched from an abandoned path never writes anything, and never stops the machine.
5. The machine never jams, its fixed event queue never loses an event, and time never runs backward.
6. Every run ends, when the program stops, at its target or at its limit. With no `--limit`, no run completes more than 1,000,000 instructions, in any view.
7. A run that reaches its `--until` target after N instructions prints, in every view, just what it would with `--limit N` and no `--until`, but for the word `target` in place of `limit`. A label and its address give the same run.
8. Hex and assembly may be any size, and are read in constant memory.
9. A hex or assembly program runs the same, and a mistake in it gets the same line number, whichever kind of line end it was saved with, with or without a leading byte-order mark, and however a pipe splits it up. Line ends may be mixed, so LF CR is two of them, and so is CR CR LF.
10. An assembly program runs exactly as its bytes would from the same starting values, in every view.
11. What the table prints for any of the 65,536 words assembles back to that word.
12. The hint about text never changes standard output or the exit code. It comes last, even after a message that output was lost. There's none if an option is refused, since the program isn't read then, or if a closed pipe or a signal ends the run.
13. The speedup and the mean chain are their exact ratios rounded half up, in every view and in any run that the limits allow.

## Other rules

### The machine
- A stale instruction takes execute's base delay, and doesn't wait for registers.
- An illegal word waits for no register, even if it looks like a load or a store. No fault pays the memory delay.
- Events that are due together happen in this order: a branch's news, then write, execute, decode and fetch. So a fetch that starts just as the news arrives uses the new address. One that's under way finishes, with the old color.

### How a run ends
- A halt or a fault goes through write like any instruction, and counts as one. Execute accepts nothing after it, and what's still in fetch and decode gets no row and isn't counted as dropped. It ends the run as a halt or a fault even if it's the last instruction within the limit, or opens a run with `--until 00`.
- At the limit or the target, the event log may show the next instruction going through execute, or, after a slow branch, not yet fetched. That instruction gets no row and isn't counted. Stale ones count if they were dropped by then. There's no limit on emulated time.

### Reading a program and the options
- A mistake in the options is reported before the program is read. The argument after `--until` is always its target, even if it begins with a dash. If that option is repeated, only the last is read.
- Only one whole byte-order mark (EF BB BF) is skipped, at the very start of hex or assembly. Part of one, or one anywhere else outside a comment, is a mistake on its line. A mark alone is an empty program, and UTF-16 is refused. A raw program loses no bytes, whatever it begins with.
- Hex is refused at its first mistake or its 513th byte, whichever comes first.
- Any number of separators may come anywhere in a line of assembly. A form feed, which hex skips, is a mistake there outside a comment.
- A line has at most one label, with no space before its colon. A label may be named like an instruction or a register, as in `add:` or `r1:`.
- A line's words are checked from left to right. A repeated starting value, or a 257th instruction, is noticed once its own words have been read.
- In assembly and `--init`, a register is spelled just as the table prints it, so `r01` and `[ r1 ]` are mistakes. A number may have leading zeros, except where README.md's rule on thousands separators forbids it, and is still decimal. `-0` is 0, but `+1`, `-0x1` and `0X1` aren't numbers. Only values wrap, so `addi r1 0xff` is out of range.
- The address in `init [16]` or `--init '[16]=5'` is any number from 0 to 255, so `[0x10]` will do. A register takes exactly one value. Giving a register or a word twice is a mistake even if the values are the same, or `--init` overrides them.
- A value that looks split off by a thousands separator is reported as that, even if it also has nowhere to go, as in `r1=1,071` or `[255]=1,071`, or its word already has a value. `const r1 1,071` has no list, so its 071 is just a word too many.
- A line of assembly needn't end to be refused, if it has a word of over 80 bytes or more words than any `init` has. Such a word is named by how it begins, and only that part is looked at for a character outside ASCII. An `--init` or `--until` word of over 1,000 bytes is cut short in its message too, but all of it is looked at.

### What's printed
- Instruction addresses are printed in hex, as are illegal words, and all other numbers in decimal.
- Whatever the delays, the columns line up for at least the table's first 200 lines and the event log's first 1,000. Later, a time that's too wide pushes the rest of its line along.
- The report goes to standard output even after a fault. A closed pipe ends the run with 141.
