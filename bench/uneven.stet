// Times the uneven exchange on 16 threads. `edges` sets it beside an even all-to-all of as many
// items, and `one-list` sends a single long list, whose peak memory /usr/bin/time can show.

import collective { Member, Pattern }
import cores

const threads = 16
const edge_items = 20_000
const long_list_items = 1_000_000
const trials = 7
const calls = 200

// Returns the microseconds that one call takes the slowest member, in the quickest trial.
fn time(edit me: Member, call: fn(edit Member, Int) fails collective.Error) -> Int {
  var quickest = Int.max_value()
  for _ in 0..trials {
    start = Clock.monotonic_micros()
    for number in 0..calls { call(edit me, number) }
    var micros = [Clock.monotonic_micros() - start]
    me.all_reduce(edit micros, :max)
    quickest = min(quickest, micros[0])
  }

  quickest / calls
}

fn edges(edit me: Member) {
  var items = List.filled(2 * edge_items, 1.0)
  even = time(edit me, (edit member, _) => member.all_to_all(edit items))
  if me.rank == 0 { Console.print("even all-to-all: {even} us") }

  counts = List.filled_by(threads, from => List.filled_by(threads, to => {
    if (from + 1) % threads == to or (to + 1) % threads == from { edge_items } else { 0 }
  }))

  own = counts[me.rank]
  patterns: List<Pattern?> = [none, :tree, :ring, :doubling]
  for pattern in patterns {
    micros = time(edit me, (edit member, _) => _ = member.uneven_exchange(items, own, pattern))
    name = pattern?.name else "no pattern named"
    if me.rank == 0 {
      Console.print("{name}: {micros} us ({me.plan_uneven(counts, pattern)})")
    }
  }
}

// Member 3 sends to member 12, and the count differs each time.
fn one_list(edit me: Member) {
  items = List.filled_by(if me.rank == 3 { long_list_items } else { 0 }, at => F64(at))
  var counts = List.filled(threads, 0)
  micros = time(edit me, (edit member, number) => {
    if member.rank == 3 { counts[12] = long_list_items - 499 * number }
    _ = member.uneven_exchange(items[..counts[12]], counts)
  })

  if me.rank == 0 { Console.print("one long list: {micros} us") }
}

fn main() -> u8 {
  is_edges = match Env.args() {
    ["edges"] => true
    ["one-list"] => false
    else => {
      Log.line("usage: uneven edges | one-list")
      return 2
    }
  }

  with collective.Team = collective.new_team(threads) {
    cores.each(threads, rank => {
      var me = collective.join(rank)
      if is_edges { edges(edit me) } else { one_list(edit me) }
    })
  }

  0
}
