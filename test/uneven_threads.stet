// Runs the uneven exchange on real threads, at sizes that the simulated tests can't reach.

import collective { Options, Team, join, new_team }
import cores
import tasks
import ../tests/helpers { any_pattern }
import ../tests/large_calls { exchange_for }

// `count` is also given the call's number. If there are fewer threads than members, they're shared.
fn exercise(
  title: Str,
  size: Size,
  options: Options,
  calls: Int,
  count: concurrent fn(Int, Int, Int) -> Int,
) {
  threads = if size > 64 { 4 } else { size }
  start = Clock.monotonic()
  with Team = new_team(size, options) {
    cores.each(threads, thread => tasks.each_index(size / threads, index => {
      var me = join(index * threads + thread)
      for call in 0..calls {
        exchange = exchange_for(me, (from, to) => count(call, from, to), item => F64(item))
        got = me.uneven_exchange(exchange.items, exchange.counts, any_pattern[call % 4])
        exchange.check(me, got)
      }
    }))
  }

  Console.print("{title}, {size} members: {Clock.monotonic() - start}")
}

// About half of these are 0, and the rest are below `most`.
fn scattered(call: Int, from: Int, to: Int, most: Int) -> Int {
  max(0, (call * 7919 + from * 104_729 + to * to * 1_299_709) % (2 * most + 1) - most - 1)
}

fn main() {
  tight = Options { capacity: 1, piece_limit: 2 }
  for size in [2, 3, 4, 7] {
    exercise("short lists", size, tight, 400, (call, from, to) => scattered(call, from, to, 12))
  }

  for size in [64, 300] {
    exercise("short lists", size, tight, 4, (call, from, to) => scattered(call, from, to, 5))
  }

  exercise("long lists", 7, Options {}, 8, (call, from, to) => scattered(call, from, to, 200_000))
  exercise("edges", 16, Options {}, 8, (_, from, to) => {
    if (from + 1) % 16 == to or (to + 1) % 16 == from { 20_000 } else { 0 }
  })

  exercise("one list", 16, Options {}, 200, (call, from, to) => {
    if (from, to) == (3, 12) { 1_000_000 - 4999 * call } else { 0 }
  })
}
