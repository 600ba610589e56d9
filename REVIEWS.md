# Reviews

## 2027-01-08, at 4659a9c
One bug, which is about time. I found no wrong answer, hang or panic.

### Bug: an uneven exchange takes minutes when its lists have many different lengths
**Input.** A team of n members, as tasks on four threads, with `Options { piece_limit: 16 }`, makes one `uneven_exchange` of Ints with no pattern named. Everyone sends everyone 80 items, except that member 0 sends member b `80 + 16 * b`. For comparison, member 0 sends everyone `80 + 16 * n`, which makes each of its lists longer.

**The right answer.** The first call should take no longer than the second. NOTES.md says that "time and memory follow the items really sent", and the first sends fewer, with no list longer. `plan_uneven` also predicts less for it: 0.12 s against 0.14 s, for 512 members.

**What it did.** The calls that finished gave the right items.

| Members | Member 0's lists differ | They're all longer, but equal |
|-|-|-|
| 512 | 100 s, for 23 million items | 1.2 s, for 25 million |
| 1,000 | stopped after 450 s, with 88 million to send | 7.5 s, for 96 million |

It shows with larger pieces too. With 256 members, `piece_limit: 1024` and `capacity: 1`, and 1,100 and 1,024 in place of 80 and 16, it's 6.2 s against 0.6 s. Nor does it need one odd sender: with 256 members, `piece_limit: 2` and `capacity: 1`, lists of 1 to 1,000 items take 24 s, and lists of 1,000 each take 2.7 s. I didn't see it with the default options, where I tried this shape on 32 members.

### For the owner to decide
README.md or NOTES.md allows each of these, but they could hurt a user.
1. **A float product can be NaN or infinite when the true product is 1.** Four members pass 1e200, 1e200, 1e-200 and 1e-200, as parts of a determinant might be. The tree gives 1. Doubling gives NaN, and so did naming no pattern. On 1,000 copies of each, the ring gives 1 at the first position and infinity at the last. There's no error, and with no pattern named, the measured costs decide which answer you get.
2. **Starting operations and dropping their tickets can fill memory.** Four members each start a sum of 100,000 floats, drop the ticket and pause for 2 ms, 1,000 times, without polling. The peak is 2.6 GB, against 50 MB with a plain call every tenth step. NOTES.md only frees an array once its operation has ended, but README.md says that dropped tickets' arrays don't pile up.
3. **A started total that overflows loses its whole array.** For a product of [3, 2^32] on four members, `finish` gives only the error. A plain call keeps the totals that fit, and the low bits of the rest. The product's ticket promises the low bits, with no exception for a started call.
4. **An overflow can be reported as another error.** Four members take a product that overflows to root 2, and then broadcast from it, catching nothing. In 3 of 5,000 runs, `cores.each` didn't report the overflow. NOTES.md has this limit for a member's own failures.

Two limits that the owner has settled are as described. If a rank never joins, the others wait until a deadline, and the error names the member whose deadline passed. Using a member inside a second team is a panic.

### What I tried
All of it ran in optimized builds of a project that imports the package.
- About 40,000 random teams of 1 to 10 and 60 to 71 members, on real threads and shared ones, against a separate model with big integers. They mixed every operation and pattern, totals at the ends of an Int's range, piece limits and capacities from 1 to 2^56, and plain, started and dropped calls. Most had a departure, a deadline, a mismatch, bad counts or a bad root.
- NaNs of different bits in each way of combining, and a member's panic partway through an uneven exchange.
- Time and memory, changing one thing at a time: up to 256 threads, 1,000 members, 50 million items a member, and 100,000 calls of changing sizes, in `tasks.isolated` and out of it.
- The README's two programs and its helper thread. An importer's `stet release` and `stet prove deps` pass, in 78 s and 150 s.
