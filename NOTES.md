# Notes

## Open questions
SPEC.md leaves the machine to be invented. These are the readings that its owner might want changed.
- **What is the clocked equivalent?** Here it's the same pipeline on a clock just slow enough for the slowest thing that any stage can ever do, whether or not the program does it. It pays nothing for handshakes.
- **How long is a carry chain?** Here it's the number of bit positions that one carry comes out of, from the position that makes it to the last that passes it on. A run of positions that could pass a carry on, but get none, costs nothing.

## Rules that must always hold
1. Changing the delays never changes the answer. It's what running the instructions one at a time would give.
2. A stage never overwrites work that the next stage hasn't accepted.
3. An addition's time follows its longest actual carry chain.
4. An instruction fetched from an abandoned path never writes anything, and never stops the machine.
5. The machine never jams, its fixed event queue never loses an event, and time never runs backward.
