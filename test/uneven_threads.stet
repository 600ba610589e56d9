// Runs the uneven exchange on real threads, at sizes that the simulated tests can't reach.

import collective { Member, Options, Pattern, Team, join, new_team }
import cores
import tasks
import ../tests/helpers { any_pattern }

fn item(from: Int, to: Int, at: Int) -> F64 { F64((at * 1000 + from) * 1000 + to) }

// `count` says how many items one member sends another.
fn check(edit me: Member, pattern: Pattern?, count: fn(Int, Int) -> Int) {
  (rank, size) = (me.rank, me.team_size)
  var items = List<F64>(), wanted = List<F64>()
  for other in 0..size {
    for at in 0..count(rank, other) { items.push(item(rank, other, at)) }
    for at in 0..count(other, rank) { wanted.push(item(other, rank, at)) }
  }

  got = me.uneven_exchange(items, List.filled_by(size, to => count(rank, to)), pattern)
  if got.items != wanted or got.counts != List.filled_by(size, from => count(from, rank)) {
    panic("member {rank} of {size} didn't get what was sent to it")
  }
}

// `count` is also given the call's number. If there are fewer threads than members, they're shared.
fn exercise(
  title: Str,
  size: Size,
  options: Options,
  calls: Int,
  count: concurrent fn(Int, Int, Int) -> Int,
) {
  threads = if size > 64 { 4 } else { size }
  start = Clock.monotonic()
  with Team = new_team(size, options) {
    cores.each(threads, thread => tasks.each_index(size / threads, index => {
      var me = join(index * threads + thread)
      for call in 0..calls {
        check(edit me, any_pattern[call % 4], (from, to) => count(call, from, to))
      }
    }))
  }

  Console.print("{title}, {size} members: {Clock.monotonic() - start}")
}

// About half of these are 0, and the rest are below `most`.
fn scattered(call: Int, from: Int, to: Int, most: Int) -> Int {
  max(0, (call * 7919 + from * 104_729 + to * to * 1_299_709) % (2 * most + 1) - most - 1)
}

fn main() {
  tight = Options { capacity: 1, piece_limit: 2 }
  for size in [2, 3, 4, 7] {
    exercise("short lists", size, tight, 400, (call, from, to) => scattered(call, from, to, 12))
  }

  for size in [64, 300] {
    exercise("short lists", size, tight, 4, (call, from, to) => scattered(call, from, to, 5))
  }

  exercise("long lists", 7, Options {}, 8, (call, from, to) => scattered(call, from, to, 200_000))
  exercise("edges", 16, Options {}, 8, (_, from, to) => {
    if (from + 1) % 16 == to or (to + 1) % 16 == from { 20_000 } else { 0 }
  })

  exercise("one list", 16, Options {}, 200, (call, from, to) => {
    if (from, to) == (3, 12) { 1_000_000 - 4999 * call } else { 0 }
  })
}
