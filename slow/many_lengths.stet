// Times large uneven exchanges whose lists have many lengths, beside ones that send more in lists
// of few lengths. It needs four idle cores.

import collective { Member, Options, Pattern, Team, join, new_team }
import cores
import tasks
import ../tests/helpers { any_pattern }
import ../tests/large_calls { exchange_for }

const threads = 4
const trials = 3

// Returns the microseconds that the slowest member takes. `count` says how many items one member
// sends another.
fn time(edit me: Member, pattern: Pattern?, count: fn(Int, Int) -> Int) -> Int {
  exchange = exchange_for(me, count, item => item)
  var micros = [0]
  me.all_reduce(edit micros, :max)
  start = Clock.monotonic_micros()
  got = me.uneven_exchange(exchange.items, exchange.counts, pattern)
  micros[0] = Clock.monotonic_micros() - start
  me.all_reduce(edit micros, :max)
  exchange.check(me, got)
  micros[0]
}

fn compare(
  size: Size,
  options: Options,
  pattern: Pattern?,
  varied: concurrent fn(Int, Int) -> Int,
  longer: concurrent fn(Int, Int) -> Int,
) {
  with Team = new_team(size, options) {
    cores.each(threads, thread => tasks.each_index(size / threads, index => {
      var me = join(index * threads + thread)
      var many = Int.max_value(), few = Int.max_value()
      for _ in 0..trials {
        many = min(many, time(edit me, pattern, varied))
        few = min(few, time(edit me, pattern, longer))
      }

      if me.rank != 0 { return }
      name = pattern?.name else "no pattern named"
      Console.print("{size} members, {name}: {many / 1000} ms against {few / 1000} ms")
      if 2 * many > 3 * few { panic("lists of many lengths took too long") }
    }))
  }
}

fn compare_one_sender(size: Size, pattern: Pattern?) {
  compare(
    size,
    Options { piece_limit: 16 },
    pattern,
    (from, to) => if from == 0 { 80 + 16 * to } else { 80 },
    (from, _) => if from == 0 { 80 + 16 * size } else { 80 },
  )
}

fn main() {
  for pattern in any_pattern { compare_one_sender(256, pattern) }
  compare_one_sender(512, none)
  compare(
    256,
    Options { piece_limit: 2, capacity: 1 },
    none,
    (from, to) => 1 + (7919 * from + 104_729 * to) % 1000,
    (_, _) => 1000,
  )
}
