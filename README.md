# collective
This package is for numerical solvers whose threads keep their own arrays of Int or F64. It lets a team of such threads broadcast, gather, swap and total their arrays. Each call becomes a schedule of messages over bounded channels, in the shape of a tree, a ring or a doubling pattern. The team measures your machine as it forms, and then chooses the pattern that it predicts to be quickest.

## A first program
Add the package with `stet add PATH/TO/THIS/FOLDER sci/collective`, and write `may use tasks, Clock` under its entry in package.stet. In this program, four threads each join a team and add up their arrays.

```stet
import cores
import sci/collective

fn main() {
  with collective.Team = collective.new_team(4) {
    cores.each(collective.team_size(), rank => {
      var me = collective.join(rank), totals = [rank, 1]
      me.all_reduce(edit totals, :sum)
      if rank == 0 { Console.print("{totals}") }
    })
  }
}
```

Save it as src/main.stet, and `stet run src/main.stet` prints `[6, 4]`. For a larger example, demo/main.stet is a conjugate gradient solver, which you can run from this folder with `stet build demo/main.stet -o tmp/demo && tmp/demo`.

## Operations
All members call the same operations in the same order. Those in this table take arrays of the same size, and change them in place. `me.share(size)` gives the part of an array that belongs to this member.

| Call | What it does |
|-|-|
| `me.broadcast(edit xs, root)` | Every array becomes a copy of the root's. |
| `me.gather(edit xs, root, total)` | The root's array of `total` items gets everyone's share. The others pass only their shares. |
| `me.all_gather(edit xs)` | Each member fills in its share, and gets the rest. |
| `me.all_to_all(edit xs)` | Member a's share b becomes member b's share a. The size must be a multiple of the team's. |
| `me.reduce(edit xs, :sum, root)` | The root gets the totals. You can also ask for `:min`, `:max` or `:product`. |
| `me.all_reduce(edit xs, :sum)` | Everyone gets the totals. |
| `me.perform(:all_gather, edit xs, :ring)` | This does any of them, in a pattern of your choice. |

Integer results are the same in every pattern. A sum or a product fails with `:overflow` exactly when the true total doesn't fit, and the team then goes on.

Float totals are the same on every member, but their last bits depend on the pattern and the team's size. So does whether a partial product reaches infinity or zero, which isn't an error: 1e200 times 1e200 times 0 is NaN in one pattern and 0 in another. To make floats repeat from run to run, name the pattern or fix the costs.

### Lists of uneven sizes
`me.uneven_exchange(xs, counts)` sends the first `counts[0]` items to member 0, the next `counts[1]` to member 1, and so on. There has to be a count for each rank, and they have to add up to the array's size. A count may be zero but not negative, and nobody says what it expects.

The call leaves `xs` as it is. It returns the `items` that were sent to this member, in order of the senders' ranks, and the `counts` that came from each. A third argument names a pattern. In the team above, these lines pass two items to the next member.

```stet
var counts = List.filled(me.team_size, 0)
counts[(rank + 1) % me.team_size] = 2
got = me.uneven_exchange([rank, 10 * rank], counts)
if rank == 2 { Console.print("{got.items} from {got.counts}") }  // [1, 10] from [0, 2, 0, 0]
```

### Working in the meantime
`start` takes an array, sends what it can and returns a ticket, and `finish` gives the array back. You can start several operations, and they run one at a time, in order. They only move on during the member's own calls, so call `poll` during long work, or you'll hold up the others.

```stet
pending = me.start(:all_reduce(:sum), [F64(rank)])
for batch in 0..10 {
  work(batch)
  me.poll(pending)
}
total = me.finish(pending)[0]
```

`poll` returns whether the operation has ended, and never waits for another member. It gives the thread's other tasks a turn, and notices a cancel or a deadline, so `while not me.poll(pending) {}` ends wherever `finish` would, with the same result. That loop keeps a core busy, though, so with more threads than cores it's far slower than `finish`. To need no polling, give the work to a helper thread.

```stet
(_, answer) = tasks.all(() => me.all_reduce(edit totals, :max), () => cores.compute(() => long_sum()))
```

If the operation fails, `finish` gives only the error. `me.finish_into(pending, edit xs)` fails too, but first replaces `xs` with the array that a plain call would have left, so one total that overflows doesn't cost you the others. An uneven exchange has `start_uneven`, `poll_uneven` and `finish_uneven`.

Dropping a ticket doesn't finish its operation, which holds its memory until the member's later calls have ended it. Leaving never waits, so if the member leaves first, those who still need it get an error. To leave safely, finish every ticket, or have all the members make one more plain call, such as an `all_reduce` of an empty list.

## Errors
If members make different calls, or one gives bad counts, leaves early or passes a deadline, those who can't finish get a `collective.Error`, and the team is over.

    member 0 called all_reduce (sum) on 2 Int, but member 1 called broadcast from 0 on 2 Int

- A mismatch changes no array. A departure or a deadline partway through an operation may leave arrays partly changed.
- Every rank has to join. A member that never joins, or stays and never calls, can't be told from a slow one, so the others wait until their own deadlines.
- A member that fails for its own reasons leaves the team, and `cores.each` may report another member's `:left` first. So log your own failure where it happens.
- It's a panic to use or drop a member or a ticket inside another team's `with`. So a thread can't be in two teams at once, such as a row and a column of a grid.

## Plans and schedules
An array is divided into *blocks*, which are what messages carry. A large array is also cut into *pieces*, which each follow the schedule, so that several can be on their way at once. A *plan* is a pattern and a number of pieces.

`me.plan(:all_gather, 100_000)` says what would run, and prints as something like `doubling in 2 pieces, predicted to take 51.1 us`. `collective.describe(:broadcast(0), :doubling, 4)` returns a schedule as text.

```text
broadcast from 0 by doubling: 2 rounds, 1 block
member 0
  round 1: pack [0], send [0] to 1
  round 2: send [0] to 2
member 1
  round 1: receive [0] from 0
  round 2: send [0] to 3
  at the end: unpack [0]
member 2
  round 2: receive [0] from 0
  at the end: unpack [0]
member 3
  round 2: receive [0] from 1
  at the end: unpack [0]
```

An uneven exchange is planned afresh from everyone's counts in each call. If member a sends member b `counts[a][b]` items, `me.plan_uneven(counts)` gives the plan, and `collective.describe_uneven(counts, :ring)` gives the first piece's schedule. Later pieces leave out the lists that have ended.

`new_team` takes a `collective.Options` as its second argument. Its `capacity` is how many messages a channel holds, which is 4 by default. Its `piece_limit` is the most items in a piece of a block, which is 16,384. Set its `costs` to an earlier `me.costs` to skip the measuring, which takes a few milliseconds in a small team.

## Limits on speed and memory
The lowest prediction isn't always the quickest plan, so for a call that matters, time the patterns and name the quickest. The programs in bench/ time them on your machine.
- The model doesn't know which members share a thread, and its choice has taken half as long again as the best one. It predicts about half the real time for arrays of many megabytes, and overstates how much the patterns differ on short ones.
- Costs are measured once. If the machine is busy just then, a call can take twice as long as it need.
- `costs.wake`, the time to wake an idle thread, is only measured where there are more than four members to a core. If you write the costs yourself and leave it at 0, such a team may get a ring that's several times slower than the tree.
- A long product of integers that overflows, even on the way, can take about six times as long as a sum.
- One thread plans an uneven exchange, and takes time for each list that has items. If everyone sends everyone one item, it's several times slower than `all_to_all`. When counts keep changing, memory rises for a while before it levels off.
- A team keeps its buffers for reuse until it ends. Inside `tasks.isolated`, reusing one costs a copy, and large exchanges can take half as long again.
- `cores.each` has at most 256 threads, so the members of a larger team have to be tasks that share them. A team's setup grows with the square of its size, or with the cube if it gathers to each root in turn by `:ring`.

## What's proved
The proofs are about the package's parts, for calls that return. None follows a whole operation across threads. It's only tested that a call hands each part the right items, counts and way of combining, and passes that part's answer or error back to you.

Some proofs depend on who takes a schedule's steps. Waking a thread is slow, so the last member to arrive often takes the others' steps too, with the same results. It does that for an array of up to 32 items, for the messages of an all-gather or an all-to-all, and for the first pieces of an uneven exchange. The top of run.stet has the exact rule.

**Finishing**
- For every operation, pattern, root, team size and table of counts, a piece's schedules can't get stuck on channels of one message, and leave no message behind. Nor can the steps that are left for an uneven exchange's later pieces. One message is also room enough when one member takes everyone's steps round by round, though that it keeps to one is checked at run time. It's only tested that a schedule is built without a panic, that the members take just its steps, and that a sleeping member is woken.
- A channel has the capacity that the team asked for, and never holds more. It gives out its messages in order, and loses or repeats none.
- Where one member passes on the blocks of an all-gather or an all-to-all, nobody is told to wait for a member who's known to have left, and pieces that everyone has brought are still given out. It's only tested that a departure becomes known.

**Integers**
- Combining blocks keeps their true totals, even if a sum overflows on the way, whoever takes the steps. Copying or combining a block uses each of its items once, and a reused buffer keeps none of its old items.
- Reading out a block gives the low 64 bits of each true total, and the position of the first that doesn't fit, in any order and grouping. So a sum or a product in which no overflow is found is exact.
- It's only tested that each pattern brings every member's items to the right place just once, and that the first overflow among all the blocks and pieces reaches you as an error.

**Plans**
- Unless you name a pattern, a plan has the lowest predicted cost of any pattern, with any number of pieces that the planner considers. A tie goes to the tree, then the ring, and then the fewer pieces. An uneven exchange's pattern is chosen by the same rule, from the counts that the members hand in. The prediction itself, and the piece limit that it's given, are only tested.
- An operation is given the schedules of its plan's pattern. For an uneven exchange, it's only tested that its paths have that pattern's shape.
- The shares of an array follow one another with no gap or overlap, and differ in size by at most one.

**Uneven exchanges**
- The check of counts refuses all bad ones and no good ones, and names a fault that they have.
- Each list that has items for another member has one path to it, and is in each message on that path once and in no other. A piece is never empty or over the limit.
- A list's first pieces are set aside for the right receiver, under the sender's rank and with the sender's count, and nobody gets any until all the calls have matched. It's only tested that each member picks up its own, that pieces are packed from and unpacked to the right places, and that the later pieces carry the right lists.

**Mismatches**
- Members sign in on a roll, which gives out each rank once, and agrees to an operation just when all have signed in with the same call. After an error it agrees to nothing more, and keeps that first error. It's only tested that a member signs in with the call that you made, and asks about the right operation.
- A member that takes all its own steps neither changes its array nor finishes until the roll has agreed. A short array doesn't change until its operation finishes, and its results aren't given out until the roll has agreed. In a longer all-gather or all-to-all, an array doesn't change until it's given blocks, which are only passed on once every member has brought its own. The rest of that rule is only tested.

Some rules are checked as the package runs, and a failed check is a panic. When one member takes everyone's steps, none overwrites a message, receives one that isn't there, leaves one over or sends a list that it doesn't hold. No member signs in or brings its blocks twice. Indexes and arithmetic are checked where they aren't proved.

## What's only tested
- Every schedule puts each block where it belongs, for teams of 1 to 34 and of 63 to 65. So do the steps that one member takes for a team of up to 64. Members send each other the messages that are printed.
- Every pattern gives a plain model's integers and lists, and reports overflow exactly. Float totals agree between members, and an uneven exchange keeps a float's bits.
- Measuring finishes on channels of one message, and gives every member the same costs.
- Polling gives what waiting does, and `finish_into` leaves what a plain call does, however the operation ends.
- Reused buffers and the arrays of ended operations don't pile up, and lists of many lengths don't slow an uneven exchange.
- After a mismatch, bad counts, a panic, a deadline or a departure, nobody hangs, and everyone who fails gets the same error.

`stet prove` checks the proofs. `stet test --scripts` runs the tests, many of them under different orders of threads, and some on real threads with up to 300 members. The programs in slow/ compare times for larger teams, and need four idle cores.
