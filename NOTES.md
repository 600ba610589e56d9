# Notes

## Open questions about the spec
- **"Overlapping pieces"** is read as pieces that overlap in time: one piece is on its way while the next is being sent. No item is in two pieces, and there are no ghost cells.
- **An integer total that doesn't fit** isn't mentioned. It's an error, and only the true total counts, since a partial sum that overflows in one pattern may not in another.
- **Floats** aren't promised to agree between patterns, because patterns add in different orders. They do agree between members.
- **Which thread takes a member's steps** isn't said. For a short array, and for the sends and receives of an all-gather or an all-to-all, the last member to arrive takes everyone's, over channels of one message. The cost model still prices a schedule as if each member took its own.
- **"Operations can proceed while callers do other work"** is read as: a started operation sends what it can, and the rest is done when its member polls or makes another call. So a member that doesn't poll holds up those who need it. The alternative is a helper thread for each member, which needs more rights from the importer.
- **A member that never joins, or stays and never calls,** can't be told from a slow one, so the others wait until their own deadlines. The alternative is a time limit for the team.
- **Whether a thread can be in two teams at once,** such as a row and a column of a grid, isn't said. It can't, since only the nearest `with` can be reached. Allowing it would change how teams are made and joined.
- **A member's own failure** is now and then hidden, when `cores.each` reports another member's `:left` first. The alternative is for the package to start the threads, which also needs more rights.

## Rules that must always hold
1. I get exactly the same integers whichever pattern runs, however my array is cut up.
2. When we all call the same operation, it finishes, for any team size, even if a channel holds only one message.
3. If our calls don't match, or one of us is gone, each of us gets an error and nobody hangs.
4. A mismatched call never changes my array.
5. The plan that runs is the one with the lowest predicted cost.
6. A channel never holds more messages than its capacity.
7. After `all_reduce`, we all hold the same numbers, even if they're floats.

## Other rules that a user would notice
- Every operation waits until all members have called it, even at the root of a broadcast. That's how rule 3 reaches a member that only sends.
- A bad root, an array that doesn't fit the shares, or a rank that's taken or out of range ends the team, as a mismatch does. An overflow doesn't.
- An overflow names the first total that doesn't fit. Only members who get the totals are told, and their arrays then hold the low 64 bits of each.
- If a member leaves or is canceled partway through an operation, those who still have to send to it or hear from it fail, and so in turn do those who need them. Their arrays may be partly changed. The rest still finish.
- Everyone who fails gets the first error that stopped any member's call. So a member who has left is only named if someone needed it.
- A call's operation, root, way of combining, size, item type and named pattern must all match. A started call matches a plain one.
- A member's operations run one at a time, in the order that they were called or started.
- If a started operation fails, `finish` reports it and the array is dropped. Dropping a ticket doesn't stop its operation. The array is then freed once the operation has ended and the member has started another.
- A team is used once: a rank that has left can't join again.
- Where shares differ in size, the lower ranks have the larger ones.
- Float `:min` and `:max` pass a NaN on, and put -0 below 0.
- In a team of more than four, an all-to-all's pieces may be smaller than `piece_limit` allows, down to a limit of 4,096 items of each block.
- Plans with equal costs are preferred in the order tree, ring, doubling, and then by fewer pieces. A prediction that's too large for a float is infinite.
