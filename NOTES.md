# Notes

## Open questions about the spec
- **"Overlapping pieces"** is read as pieces that overlap in time: one piece is on its way while the next is being sent. No item is in two pieces, and there are no ghost cells.
- **An integer total that doesn't fit** isn't mentioned. It's an error, and only the true total counts, since a partial sum that overflows in one pattern may not in another.
- **Floats** aren't promised to agree between patterns, because patterns add in different orders. They do agree between members.

## Rules that must always hold
1. I get exactly the same integers whichever pattern runs, however my array is cut up.
2. When we all call the same operation, it finishes, for any team size, even if a channel holds only one message.
3. If our calls don't match, or one of us is gone, each of us gets an error and nobody hangs.
4. A mismatched call never changes my array.
5. The plan that runs is the one with the lowest predicted cost.
6. A channel never holds more messages than its capacity.
7. After `all_reduce`, we all hold the same numbers, even if they're floats.
