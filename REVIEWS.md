# Reviews

## 2027-01-08, at 4659a9c
One bug, which is about time. I found no wrong answer, hang or panic.

### Bug: an uneven exchange takes minutes when its lists have many different lengths
**Input.** A team of n members, as tasks on four threads, with `Options { piece_limit: 16 }`, makes one `uneven_exchange` of Ints with no pattern named. Everyone sends everyone 80 items, except that member 0 sends member b `80 + 16 * b`. For comparison, member 0 sends everyone `80 + 16 * n`, which makes each of its lists longer.

**The right answer.** The first call should take no longer than the second. NOTES.md says that "time and memory follow the items really sent", and the first sends fewer, with no list longer. `plan_uneven` also predicts less for it: 0.12 s against 0.14 s, for 512 members.

**What it did.** The calls that finished gave the right items.

| Members | Member 0's lists differ | They're all longer, but equal |
|-|-|-|
| 512 | 100 s, for 23 million items | 1.2 s, for 25 million |
| 1,000 | stopped after 450 s, with 88 million to send | 7.5 s, for 96 million |

It shows with larger pieces too. With 256 members, `piece_limit: 1024` and `capacity: 1`, and 1,100 and 1,024 in place of 80 and 16, it's 6.2 s against 0.6 s. Nor does it need one odd sender: with 256 members, `piece_limit: 2` and `capacity: 1`, lists of 1 to 1,000 items take 24 s, and lists of 1,000 each take 2.7 s. I didn't see it with the default options, where I tried this shape on 32 members.

### For the owner to decide
README.md or NOTES.md allows each of these, but they could hurt a user.
1. **A float product can be NaN or infinite when the true product is 1.** Four members pass 1e200, 1e200, 1e-200 and 1e-200, as parts of a determinant might be. The tree gives 1. Doubling gives NaN, and so did naming no pattern. On 1,000 copies of each, the ring gives 1 at the first position and infinity at the last. There's no error, and with no pattern named, the measured costs decide which answer you get.
2. **Starting operations and dropping their tickets can fill memory.** Four members each start a sum of 100,000 floats, drop the ticket and pause for 2 ms, 1,000 times, without polling. The peak is 2.6 GB, against 50 MB with a plain call every tenth step. NOTES.md only frees an array once its operation has ended, but README.md says that dropped tickets' arrays don't pile up.
3. **A started total that overflows loses its whole array.** For a product of [3, 2^32] on four members, `finish` gives only the error. A plain call keeps the totals that fit, and the low bits of the rest. The product's ticket promises the low bits, with no exception for a started call.
4. **An overflow can be reported as another error.** Four members take a product that overflows to root 2, and then broadcast from it, catching nothing. In 3 of 5,000 runs, `cores.each` didn't report the overflow. NOTES.md has this limit for a member's own failures.

Two limits that the owner has settled are as described. If a rank never joins, the others wait until a deadline, and the error names the member whose deadline passed. Using a member inside a second team is a panic.

### What I tried
All of it ran in optimized builds of a project that imports the package.
- About 40,000 random teams of 1 to 10 and 60 to 71 members, on real threads and shared ones, against a separate model with big integers. They mixed every operation and pattern, totals at the ends of an Int's range, piece limits and capacities from 1 to 2^56, and plain, started and dropped calls. Most had a departure, a deadline, a mismatch, bad counts or a bad root.
- NaNs of different bits in each way of combining, and a member's panic partway through an uneven exchange.
- Time and memory, changing one thing at a time: up to 256 threads, 1,000 members, 50 million items a member, and 100,000 calls of changing sizes, in `tasks.isolated` and out of it.
- The README's two programs and its helper thread. An importer's `stet release` and `stet prove deps` pass, in 78 s and 150 s.

## 2027-01-08, at 327836f
No new bug. I looked where the review above didn't. The code hasn't changed since, so its bug still stands.

### For the owner to decide
README.md or NOTES.md allows each of these, but they could hurt a user.
1. **A loop that polls until the operation ends can run forever.** In each case below, a member starts a sum of `[1]` and runs `while not me.poll(pending) {}`. README.md only shows a loop of fixed length, but doesn't warn against this one.
   - It doesn't notice its deadline. Inside `tasks.within(100ms, …)`, with the other member staying for 4 s and never calling, it ran for the whole 4 s, and then the error was "member 1 has left the team". A 1 ms sleep in the loop changed nothing. `finish` alone gives `:canceled` after 100 ms. NOTES.md says that "the others wait until their own deadlines".
   - It doesn't notice a cancel. In a team of four with fixed costs, member 3 fails before it joins. With `finish` alone, `cores.each` reports that failure at once. With the loop, I stopped the program after 20 s, and it had printed nothing.
   - It doesn't let other members on its thread run. With four members as tasks on two threads, and nothing wrong, I stopped it after 20 s. With `tasks.yield_now()` in the loop, it finishes.
2. **In a large team on shared threads, a reduce can get a pattern that's 4 to 14 times slower than the tree.** Take 1,000 members as tasks on four threads, with member r on thread r % 4 and the default options, that each sum 10,000 floats to root 0. The measured `latency` was 0 in every run, so rounds cost nothing, and the plan was the ring, with 999 of them. It's the lowest prediction, at about 8 ms, so it keeps to the spec. But 1,000 calls took 31 s, against 7.5 s with `:tree` named, and in three shorter runs a call took 106 to 135 ms, against about 9 ms. With 256 members and 16,000 floats it's 2 to 4 times. With neighboring ranks on the same thread, it was under twice.
3. **A member that starts an operation, drops the ticket and returns usually makes it fail.** Four members start a sum of `[1]` to root 0, and only the root finishes it, as nobody else needs the answer. The root got an error in 975 of 1,000 runs. NOTES.md says that "dropping a ticket doesn't stop its operation", which only holds while the member stays, and goes on polling or calling.

### What I tried
All of it ran in optimized builds of a project that imports the package.
- 6,000 random teams of 1 to 8 members, with one member under a CPU or memory limit of `tasks.isolated`, which stopped it at an arbitrary point in about 5,500. They mixed every operation and pattern, plain and started. No answer was wrong, and everyone who failed was told that a member had left. Under a limit of about 5 KB or less, though, the member's cleanup is stopped too, and once that left the other member waiting until its deadline. I saw none of that from 32 KB up.
- 10,000 calls with a limit of 16 MB on every member, and nobody was stopped.
- Each operation with one member or all of them polling without a pause, 100,000 operations started at once and finished in reverse, and a last arriver that computes for a second without waiting.
- The chosen pattern's time against each named one, for the six even operations, on 2 to 1,000 members and 256 to 4 million items.
- 60,000 teams one after another (a peak of 26 MB), a team inside each member of another while an outer operation is under way, members on `cores.with_threads`, and members that leave as soon as they've measured, with pieces of one item.
- Float `:min` and `:max` against a model, with zeros of both signs, subnormals, infinities and NaNs, in each pattern and on either side of the tray's and the lanes' sizes.
- Arrays of 550 million Ints, which is over 4 GB each, with an overflow at the last position. Printing all-to-all and uneven schedules for 256 members.
