# Notes

## Open questions about the spec
None.

## Rules that must always hold
1. I get exactly the same integers whichever pattern runs, however my array is cut up. A total that I get without an error is exact.
2. Nobody hangs. When our calls match, the operation finishes, for any team size and any counts, even on channels of one message. If they don't, or one of us is gone, each of us who can't finish gets an error. Polling ends wherever waiting would.
3. A mismatched call never changes my array.
4. The plan that runs has the lowest predicted cost, for the sizes or counts that we really passed.
5. A channel never holds more messages than its capacity.
6. After `all_reduce`, we all hold the same numbers, even if they're floats.
7. In an uneven exchange, every item that I send arrives exactly once, at the member that I addressed, in my order, whichever pattern runs.
8. An uneven exchange's time and memory follow the items really sent, however many lengths the lists have. They don't grow from call to call when the counts keep changing.
9. A started operation can give me the same array and error as a plain one.

## Other rules that a user would notice
### Calls and errors
- Calls match if they have the same operation, root, way of combining, size, item type and named pattern. A started call matches a plain one.
- Every operation waits until all members have called it, even at the root of a broadcast, or in a member with nothing to send or receive. That's how a mismatch reaches everyone.
- A bad root, an array that doesn't fit the shares, or a rank that's taken or out of range ends the team, as a mismatch does. A rank that has left can't join again.
- If a member leaves or is canceled partway through an operation, those who still have to send to it or hear from it fail, and so in turn do those who need them. The rest still finish.
- Everyone who fails gets the first error that stopped any member's call. So a member who has left is only named if someone needed it.
- Where shares differ in size, the lower ranks have the larger ones.

### Totals
- An overflow names the first total that doesn't fit. Only members who get the totals are told, and their arrays then hold the low 64 bits of each.
- Float `:min` and `:max` pass a NaN on, and put -0 below 0. A float product passes a NaN on too, and a zero has its usual sign.

### Started operations
- Every poll gives the thread's other tasks a turn, even if its operation has already ended. One that ends the team also ends the member's other unfinished operations, with the same error.
- If a ticket is dropped after its operation has ended, the array is freed when the member next starts, polls, finishes or performs one.
- An uneven exchange has no `finish_into`, since a plain one that fails gives nothing either.

### Plans
- Pieces overlap in time, and only need to in a broadcast, a gather or a reduce. No item is in two pieces.
- Any thread may take a member's steps, if it follows the printed schedule. The cost model prices a schedule as if each member took its own.
- A product has the same schedules, plans and predictions as a sum, and prints as `product`.
- In a team of more than four, an all-to-all's pieces may be smaller than `piece_limit` allows, down to a limit of 4,096 items of each block.
- `Costs.wake` only counts in a broadcast, a gather or a reduce, once for each round, however many pieces there are.
- A prediction that's too large for a float is infinite.

### The uneven exchange
- Calls match if all are uneven exchanges with the same item type and named pattern. It never matches the even all-to-all.
- An error for bad counts names the member and its first fault, in this order: the number of counts, a negative count, and their total.
- In an error, its call is an `:all_to_all` of 0 items with `is_uneven` set, and prints as `uneven_exchange`.
- The ring sends each list straight to its receiver. The tree and doubling take it the way that an all-to-all would, so a member may be needed to pass on the lists of others.
- Nothing is padded, no message travels without items, and a round with no message isn't counted. A member may send to itself, and that list is in no message or prediction.
- Each list is cut into the fewest pieces that keep within `piece_limit`. A plan's pieces are those of its longest list that travels.
- Asking for a plan or a schedule is a panic if the table isn't square, is empty or has a negative count. So is asking for a plan for another size of team.
