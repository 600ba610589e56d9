# Notes

## Open questions about the spec
None.

## Rules that must always hold
1. I get exactly the same integers whichever pattern runs, however my array is cut up.
2. When we all call the same operation, it finishes, for any team size, even if a channel holds only one message.
3. If our calls don't match, or one of us is gone, each of us gets an error and nobody hangs.
4. A mismatched call never changes my array.
5. The plan that runs is the one with the lowest predicted cost.
6. A channel never holds more messages than its capacity.
7. After `all_reduce`, we all hold the same numbers, even if they're floats.
8. In an uneven exchange, every item that I send arrives exactly once, at the member that I addressed, in my order, whichever pattern runs.
9. An uneven exchange finishes for any counts and team size, even on channels of one message. If it can't, we get an error and nobody hangs.
10. The plan that an uneven exchange runs has the lowest predicted cost for the counts that we really passed.
11. An integer product that I get without an error is exact.
12. Polling until my operation ends never hangs where waiting for it wouldn't.
13. An uneven exchange's time and memory follow the items really sent, however many lengths the lists have.
14. A started total can give me the same array and error as a plain one.

## Other rules that a user would notice
- Pieces overlap in time, and only need to in a broadcast, a gather or a reduce. No item is in two pieces, and there are no ghost cells.
- An integer total that doesn't fit is an error. Only the true total counts, since a partial sum or product that overflows in one pattern may not in another. So a product with a 0 among its items is 0, however large the others are, and 2^62 times 2 times -1 fits.
- Float totals agree between members, but needn't between patterns.
- Any thread may take a member's steps, if it follows the printed schedule. The cost model prices a schedule as if each member took its own.
- Every operation waits until all members have called it, even at the root of a broadcast. That's how rule 3 reaches a member that only sends.
- A bad root, an array that doesn't fit the shares, or a rank that's taken or out of range ends the team, as a mismatch does. An overflow doesn't.
- An overflow names the first total that doesn't fit. Only members who get the totals are told, and their arrays then hold the low 64 bits of each.
- If a member leaves or is canceled partway through an operation, those who still have to send to it or hear from it fail, and so in turn do those who need them. Their arrays may be partly changed. The rest still finish.
- Everyone who fails gets the first error that stopped any member's call. So a member who has left is only named if someone needed it.
- A call's operation, root, way of combining, size, item type and named pattern must all match. A started call matches a plain one.
- A member's operations run one at a time, in the order that they were called or started.
- `finish_into` leaves the array after any error, and not only an overflow. An uneven exchange has no such call, since a plain one that fails gives nothing either.
- If a ticket is dropped after its operation has ended, the array is freed when the member next starts, polls, finishes or performs one.
- Every poll gives the thread's other tasks a turn, even if its operation has already ended. One that ends the team also ends the member's other unfinished operations, with the same error.
- A team is used once: a rank that has left can't join again.
- Where shares differ in size, the lower ranks have the larger ones.
- Float `:min` and `:max` pass a NaN on, and put -0 below 0.
- A float product that grows too large is infinite, with no error. It passes a NaN on, and a zero has its usual sign. Partial products round too, so 1e200 times 1e200 times 0 is NaN in one pattern and 0 in another.
- A product has the same schedules, plans and predictions as a sum, and prints as `product`.
- In a team of more than four, an all-to-all's pieces may be smaller than `piece_limit` allows, down to a limit of 4,096 items of each block.
- `Costs.wake` is 0 unless it's given, or measured in a team of more than four members to a core. It only counts in a broadcast, a gather or a reduce, once for each round, however many pieces there are.
- Plans with equal costs are preferred in the order tree, ring, doubling, and then by fewer pieces. A prediction that's too large for a float is infinite.

### The uneven exchange
- Each member passes an array and a count for each rank, and gets all that was sent to it in order of the senders' ranks, with a count for each. A member may send to itself, any count may be zero, and floats keep their bits.
- Calls match if all are uneven exchanges with the same item type and named pattern. Sizes and counts may differ. It never matches the even all-to-all.
- Counts are bad if there isn't one for each rank, if one is negative, or if they don't add up to the array's size. That ends the team as a mismatch does, and the error names the member and the first of those faults.
- In an error, its call is an `:all_to_all` of 0 items with `is_uneven` set, and prints as `uneven_exchange`.
- A member with nothing to send or receive still waits until all have called.
- The ring sends each list straight to its receiver. The tree and doubling take it the way that an all-to-all would, so a member may be needed to pass on the lists of others.
- Nothing is padded, no message travels without items, and a round with no message isn't counted. What a member sends to itself is in no message, and isn't in the prediction.
- Each list is cut into the fewest pieces that keep within `piece_limit`. A plan's pieces are those of its longest list that travels. The printed schedule is the first piece's, and later pieces leave out the lists that have ended.
- Time and memory don't grow from call to call when the counts keep changing.
- The plan is chosen afresh from all the members' counts in each call.
- Asking for a plan or a schedule is a panic if the table isn't square, is empty or has a negative count. So is asking for a plan for another size of team.

### Limits
- A started operation sends what it can, and the rest is done when its member polls or makes another call. So a member that doesn't poll holds up those who need it.
- An operation whose ticket was dropped moves on only in its member's later calls, and holds its memory until it has ended. Leaving never waits, so a member that leaves before then has left partway through it.
- A member that never joins, or stays and never calls, can't be told from a slow one, so the others wait until their own deadlines.
- A thread can't be in two teams at once, such as a row and a column of a grid.
- A member's own failure is now and then hidden, when `cores.each` reports another member's `:left` first.
