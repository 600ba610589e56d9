# collective
Broadcast, gather, all-to-all, uneven exchanges and combined totals for a team of threads that keep their own arrays of Int or F64. Each operation becomes a schedule of sends and receives over bounded channels. A cost model, measured on your machine as the team forms, chooses a tree, a ring or a doubling pattern for each call.

```stet
import cores
import sci/collective

fn main() {
  with collective.Team = collective.new_team(4) {
    cores.each(collective.team_size(), rank => {
      var me = collective.join(rank), totals = [rank, 1]
      me.all_reduce(edit totals, :sum)
      if rank == 0 { Console.print("{totals}") }  // [6, 4]
    })
  }
}
```

Add it with `stet add PATH/TO/THIS/FOLDER sci/collective`, and write `may use tasks, Clock` under its entry in package.stet. You start the threads, so it needs no other rights. Every rank has to join, or the others wait for it. A member and its tickets belong to the `with` that it joined in, and it's a panic to use or drop them inside another team's.

demo/main.stet is a conjugate gradient solver to start from: `stet build demo/main.stet -o tmp/demo && tmp/demo`.

## Operations
All members call the same operations in the same order. Those in this table take arrays of the same size, and change them in place. `me.share(size)` is the part of an array that belongs to this member.

| Call | What it does |
|-|-|
| `me.broadcast(edit xs, root)` | Every array becomes a copy of the root's. |
| `me.gather(edit xs, root, total)` | The root's array of `total` items gets everyone's share. The others pass only their shares. |
| `me.all_gather(edit xs)` | Each member fills in its share, and gets the rest. |
| `me.all_to_all(edit xs)` | Member a's share b becomes member b's share a. The size must be a multiple of the team's. |
| `me.reduce(edit xs, :sum, root)` | The root gets the totals. There are also `:min`, `:max` and `:product`. |
| `me.all_reduce(edit xs, :sum)` | Everyone gets the totals. |
| `me.perform(:all_gather, edit xs, :ring)` | Does any of them, in a pattern of your choice. |

Integer results are the same in every pattern. A sum or a product fails with `:overflow` just if the true total doesn't fit, so one that you get without an error is exact. Float totals are the same on every member, but their last bits depend on the pattern and the team's size. So does whether a partial product reaches infinity or zero, which isn't an error. To make them repeat from run to run, name the pattern or fix the costs.

If members make different calls, or one leaves early or passes a deadline, the others get a `collective.Error`, and the team is over:

    member 0 called all_reduce (sum) on 2 Int, but member 1 called broadcast from 0 on 2 Int

An overflow doesn't end the team. After a departure or a deadline partway through an operation, the arrays of those who fail may be partly changed. A member that never joins, or stays and never calls, can't be told from a slow one, so the others wait until their own deadlines. A thread can't be in two teams at once, such as a row and a column of a grid.

A member that fails for its own reasons leaves the team, and `cores.each` may report another member's `:left` first. So log your own failure where it happens.

## Lists of uneven sizes
`me.uneven_exchange(xs, counts)` sends the first `counts[0]` items to member 0, the next `counts[1]` to member 1, and so on. Any count may be zero, and nobody says what it expects. It leaves `xs` as it is, and returns a `collective.Delivery`: the `items` that were sent to this member, in order of the senders' ranks, and the `counts` that came from each. A third argument names a pattern.

Here each member has three cells of a rod, and sends the cells at its edges to its neighbors.

```stet
import cores
import sci/collective

fn main() {
  with collective.Team = collective.new_team(4) {
    cores.each(collective.team_size(), rank => {
      var me = collective.join(rank)
      cells = List.filled_by(3, at => F64(10 * rank + at))
      var edges = List<F64>(), counts = List.filled(me.team_size, 0)
      if rank > 0 {
        edges.push(cells[0])
        counts[rank - 1] = 1
      }

      if rank + 1 < me.team_size {
        edges.push(cells[2])
        counts[rank + 1] = 1
      }

      got = me.uneven_exchange(edges, counts)
      if rank == 1 { Console.print("{got.items} from {got.counts}") }  // [2, 20] from [1, 0, 1, 0]
    })
  }
}
```

There has to be a count for each rank, none negative, that add up to the array's size. Otherwise everyone gets `:bad_counts`, and the team is over:

    member 1 called uneven_exchange on Int, but its count for member 2 is negative

## Working in the meantime
`start` takes an array, sends what it can and returns. `finish` gives the array back. A member's remaining steps are taken during its own calls, so call `poll` during long work, or it holds up those who need it. Several operations can be under way, and they run one at a time, in the order that they were called or started.

```stet
pending = me.start(:all_reduce(:sum), [F64(rank)])
for batch in 0..10 {
  work(batch)
  me.poll(pending)
}
total = me.finish(pending)[0]
```

`poll` returns whether the operation has ended. It lets the other tasks on its thread have a turn, and never waits for another member, so `while not me.poll(pending) {}` ends wherever `finish` would. It keeps a core busy, though, so with more threads than cores it's far slower than `finish`. If the member is canceled or past its deadline, and the operation can't end without waiting, `poll` says that it has ended. `finish` then gives the error that waiting would have, and the team is over.

If the operation fails, `finish` gives only the error. `finish_into` fails in the same way, but first replaces a list of yours with the array that a plain call would have left. So one total that overflows doesn't cost you the others.

```stet
var products = List<Int>()
pending = me.start(:all_reduce(:product), [3, 1 << 32])
me.finish_into(pending, edit products) catch :overflow(at) {
  Console.print("item {at} of {products} doesn't fit")  // With four members: item 1 of [81, 0]
}
```

An uneven exchange has `start_uneven(xs, counts)`, `poll_uneven` and `finish_uneven`, which work in the same way, and takes its turn among the others.

Dropping a ticket doesn't finish its operation. That moves on only in its member's later calls, and holds its memory until it has ended. Leaving never waits, so a member that leaves before then has left partway through it, and those who still need it get an error. To leave safely, finish every ticket, or have all the members make one more plain call, which waits for what they started before it.

```stet
pending = me.start(:reduce(:sum, 0), [1])
if rank == 0 { Console.print("{me.finish(pending)}") } else { _ = take pending }
var nothing = List<Int>()
me.all_reduce(edit nothing, :sum)  // Now each member can leave.
```

To need no polling, give the work to a helper thread:

```stet
(_, answer) = tasks.all(() => me.all_reduce(edit totals, :max), () => cores.compute(() => long_sum()))
```

## Plans and schedules
`me.plan(:all_gather, 100_000)` says what would run, and prints as `doubling in 2 pieces, predicted to take 51.1 us`. `collective.describe(:broadcast(0), :doubling, 4)` prints a schedule:

```text
broadcast from 0 by doubling: 2 rounds, 1 block
member 0
  round 1: pack [0], send [0] to 1
  round 2: send [0] to 2
member 1
  round 1: receive [0] from 0
  round 2: send [0] to 3
  at the end: unpack [0]
member 2
  round 2: receive [0] from 0
  at the end: unpack [0]
member 3
  round 2: receive [0] from 1
  at the end: unpack [0]
```

A block is copied once by its owner and once by each member who wants it. Those in between pass on a pointer. A large array is cut into pieces that each follow the schedule, so in a broadcast, a gather or a reduce, several are on their way at once.

Waking a thread costs more than most steps do, so in two cases the last member to arrive takes the others' steps too. It follows the same schedules, and the results are the same.
- If the array is one piece of up to 32 items, it takes all of them. The arrays are copied to it and back.
- In an all-gather or an all-to-all, it takes the sends and receives. An all-gather's pieces then travel together, as many at a time as a channel holds.

Neither applies to a schedule of more than 64 blocks.

An uneven exchange is planned afresh from everyone's counts in each call. If member a sends member b `counts[a][b]` items, `me.plan_uneven(counts)` says what would run, and `collective.describe_uneven(counts, :ring)` prints a schedule. Each list is cut into as many pieces as it needs. The printed schedule is the first piece's, and later ones leave out the lists that have ended. The last member to arrive chooses the plan, and takes everyone's sends and receives for the first pieces, as many as a channel holds. That's 65,536 items of each list by default. The members take their own steps for the rest.

`new_team` takes a `collective.Options`: the messages that a channel holds (`capacity`, 4), the most items in a piece of a block (`piece_limit`, 16,384), and `costs`. Pass an earlier `me.costs` to skip the measuring, which takes about 4 ms for four threads.

## Speed
These times are from a virtual machine with four cores, where runs often differ by a third.

bench/solver.stet makes an iterative solver's calls, with an `all_gather` of 120,000 floats and two short totals in each step. It takes about 2.8 s for 20,000 steps on 4 threads, 0.7 s for 2,000 on 6, and 1 s for 1,000 on 16. Most of that is moving items between cores. Its peak is 236 MB, of which 195 MB is the solver's own arrays.

bench/main.stet times each pattern beside its prediction. These are the chosen patterns' times for four threads and F64s.

| Items | broadcast | gather | reduce | all_gather | all_to_all | all_reduce |
|-|-|-|-|-|-|-|
| 1 | 3 us | 3 us | 3 us | 3 us | 3 us | 3 us |
| 30,000 | 16 us | 10 us | 19 us | 16 us | 22 us | 34 us |
| 1,000,000 | 0.6 ms | 0.4 ms | 0.7 ms | 0.5 ms | 0.7 ms | 1.1 ms |

A product is planned as a sum is. On floats it takes as long, and on integers up to a quarter longer. A long array whose products overflow, even on the way, can take about six times as long.

About 2 us of each call goes to checking that the calls match. The model is measured on data that's in the cache, so it predicts about half the real time for arrays of many megabytes. It also counts a wait for every round, so it overstates the differences between patterns where one thread takes all the steps.

Where there are more than four members to a core, the team also measures `costs.wake`, the time that it takes to wake an idle thread. A broadcast, a gather or a reduce is charged that for each round. So 1,000 members on four threads sum 10,000 floats to a root by the tree, in 5 ms, where the ring takes 10 to 30 ms. slow/chosen_pattern.stet times such choices.

The lowest prediction isn't always the quickest plan.
- The model doesn't know which members share a thread. The chosen pattern has taken half as long again as the best one, as when a reduce on shared threads got the tree in place of doubling.
- Costs are measured once. If the machine is busy just then, the team keeps the wrong ones, and a call can take twice as long as it need.
- If you write the costs yourself, `wake` is 0 unless you set it, and a large team on shared threads may get the ring.

So for a call that matters, time the patterns and name the quickest.

bench/uneven.stet times the uneven exchange on 16 threads, with no pattern named.

| What's sent | A call takes | Beside that |
|-|-|-|
| 20,000 floats to each of two neighbors | 0.29 ms | An even all-to-all of 40,000 floats a member takes 0.22 ms. The ratio was at most 1.6, even on a busy machine. |
| One list of up to 1,000,000 floats | 0.9 ms | The peak is 38 MB, after 1,400 calls with 200 different counts. |

Time follows the items that are sent, however many lengths the lists have. slow/many_lengths.stet checks that for up to 512 members. Planning takes time for each list that has items, and one thread does it. So if everyone sends everyone one item, a call takes three times as long as an even all-to-all on 16 threads, and seven times on 256. When counts keep changing, the threads' allocators take a while to fill: with random lists of up to 2,000 floats on 16 threads, the peak is 28 MB after 200 calls, and levels off near 55 MB.

If each member has a core, one that has to wait stays awake for about 20 us first. A team keeps its buffers for reuse until it ends. Inside `tasks.isolated`, reusing one costs an extra copy, and large exchanges can take half as long again.

Members can also be tasks that share a thread, which is how to go beyond the 256 threads of `cores.each`. A team's setup grows with the square of its size, or with the cube if it gathers to each root in turn by `:ring`.

## What's proved
The proofs are about the package's parts, for calls that return. None follows a whole operation across threads. That a call hands each part the right items, counts and way of combining, and passes that part's answer or error back to you, is only tested. Other gaps are named below.

**Finishing**
- For every operation, pattern, root and team size, and any counts in an uneven exchange, the schedules for a piece can't get stuck on channels of one message, and leave no message behind. Nor can the steps that are left for an uneven exchange's later pieces. It's only tested that a schedule is built without a panic, that the members take just its steps for each piece, and that a sleeping member is woken.
- One message is also room enough when one member takes everyone's steps, round by round. That the merged steps do keep to one is checked at run time.
- A channel has the capacity that the team asked for, and never holds more. It gives out its messages in order, and loses or repeats none.
- Where one member passes on the blocks of an all-gather or an all-to-all, nobody is told to wait for a block from a member who's known to have left. Pieces that everyone has already brought are still given out. That a departure becomes known is only tested.

**Integers**
- Combining blocks keeps their true totals, even if a sum overflows on the way. That holds whether the members take their own steps, or one takes them all for a short array.
- When a block is copied or combined, each of its items is used exactly once, and a reused buffer keeps none of its old items.
- Reading out a block gives the low 64 bits of each true total, and the position of the first that doesn't fit. Both are the same in any order and grouping, for products too. So a sum or a product in which no overflow is found is exact.
- It's only tested that each pattern brings every member's items to the right place just once, and that the first overflow among all the blocks and pieces reaches you as an error.

**Plans**
- Unless you name a pattern, a member's plan, new or remembered, has the lowest predicted cost of any pattern, with any number of pieces that the planner considers. A tie goes to the tree, then the ring, and then the fewer pieces, so only one plan qualifies. An uneven exchange's pattern is chosen by the same rule, from the counts that the members hand in.
- The prediction itself is only tested: its formula, its counts of work and the piece limit that it's given. How close it comes to the real time is only measured.
- An operation is given the schedules of its plan's pattern, whichever member takes the steps. For an uneven exchange, it's only tested that the routes have that pattern's shape, such as a single step in the ring.
- The shares of an array follow one another with no gap or overlap, and differ in size by at most one.

**Uneven exchanges**
- The check of counts refuses all bad ones and no good ones, however large they are, and names a fault that they have.
- In each pattern and for any team size, each list that has items for another member has one path from its sender to its receiver. It's in each message on that path once, and in no other. A piece is never empty or over the limit.
- The first pieces of each list, which one member passes on for everyone, are set aside for the right receiver, under the sender's rank and with the sender's count. Nobody gets any until all the calls have matched.
- It's only tested that each member then picks up its own, that each piece is packed from the right place and unpacked to the right place, and that the later pieces carry the right lists.

**Mismatches**
- Members sign in on a roll for each operation. It gives out each rank once, refuses a call that differs from those before it, and agrees just when every member has signed in with the same call. After an error it agrees to nothing more, and keeps that first error. It's only tested that a member signs in with the call that you made, and asks the roll about the right operation.
- A member that takes all its own steps neither changes its array nor finishes until the roll has agreed.
- Where one member takes steps for the others, part of that rule is proved, and the rest is only tested. A short array's results aren't given out until the roll has agreed, and the array doesn't change until its operation finishes. In a longer all-gather or all-to-all, a member's array doesn't change until it's given blocks, and those are only passed on once every member has brought its own.

## What's checked at run time
A failed check is a panic.
- When a team's schedules are first merged for one member to take, no step overwrites a parcel that's in a channel, or receives one that isn't there, and none is left over.
- Where one member takes an uneven exchange's steps, nobody sends a list that it doesn't hold.
- A member's calls go to its own team.
- No member signs in twice for one operation, or brings parcels twice for one exchange.
- Indexes and arithmetic that aren't proved.

## What's only tested
- Every schedule puts each block where it belongs, for teams of 1 to 34 and of 63 to 65. Merged schedules do for every team of up to 64, and for some of up to 400. The package also runs on real threads with up to 300 members.
- Every pattern gives a plain model's integers, whatever the pieces, and overflow is reported exactly, even for products that leave an Int's range and come back. Float totals agree between members, and have the same bits whoever takes the steps.
- An uneven exchange gives a plain model's lists in every pattern, and floats keep their bits. Its messages are an all-to-all's without the empty lists, and those that members send to each other are the ones that `describe_uneven` prints. It also runs on real threads with up to 512 members. Cutting its lists to many different lengths doesn't slow it down.
- Measuring the costs finishes on channels of one message, and gives every member the same costs.
- The messages that members send to each other are those that `describe` prints.
- Members who poll until an operation ends get what members who wait do, on shared threads and after a deadline, a cancel or a departure.
- `finish_into` leaves the array and the error that a plain call does, however the operation ends.
- Reused buffers don't pile up. A dropped ticket's array is freed when its operation ends, or in its member's next call if it had ended already.
- After a mismatch, bad counts, a panic, a deadline, or a departure at any point of an operation, nobody hangs. Everyone who fails gets the same error, which doesn't name a leaver that nobody needed, and a mismatch changes no array. Many of these tests run under different orders of threads.
