// Times each pattern beside its prediction, and marks the one that the cost model chooses. The
// argument is the team's size, which is one for each core by default.

import collective { Member, Operation, Pattern }
import cores

const sizes = [1, 1000, 30_000, 1_000_000, 16_000_000]
const trials = 5

// Returns the microseconds that one call takes the slowest member, in the quickest trial.
fn time(
  edit me: Member,
  operation: Operation,
  edit items: [F64],
  pattern: Pattern,
  calls: Int,
) -> F64 {
  var quickest = Int.max_value()
  for _ in 0..trials {
    start = Clock.monotonic_micros()
    for _ in 0..calls { me.perform(operation, edit items, pattern) }
    var micros = [Clock.monotonic_micros() - start]
    me.all_reduce(edit micros, :max)
    quickest = min(quickest, micros[0])
  }

  F64(quickest) / F64(calls)
}

fn compare_patterns(edit me: Member, operation: Operation, total: Size) {
  size = match operation {
    :gather(root, _) if root != me.rank => me.share(total).size()
    :all_to_all => total.round_up(me.team_size)
    else => total
  }

  var items = List.filled_by(size, at => F64(at) * 1e-300)
  var line = "{operation}".pad_end(20) + total.with_commas().pad_start(11)
  chosen = me.plan(operation, size).pattern
  calls = (8_000_000 / (me.team_size * (total + 4000))).clamp(1, 500)
  for pattern in Pattern.all {
    micros = time(edit me, operation, edit items, pattern, calls)
    predicted = me.plan(operation, size, pattern).predicted_ns / 1000.0
    mark = if pattern == chosen { "*" } else { "" }
    line.add("{mark}{micros.to_fixed(1)} ({predicted.to_fixed(1)})".pad_start(22))
  }

  if me.rank == 0 { Console.print(line) }
}

fn main() -> u8 {
  size = match Env.args() {
    [] => cores.count()
    [argument] if argument.to_int() is some(number) and 1 <= number <= 256 => number
    else => {
      Log.line("usage: bench [team size, from 1 to 256]")
      return 2
    }
  }

  with collective.Team = collective.new_team(size) {
    cores.each(size, rank => {
      start = Clock.monotonic()
      var me = collective.join(rank)
      if rank == 0 {
        Console.print("Measured in {Clock.monotonic() - start}: {me.costs}")
        heading = Pattern.all.map(pattern => pattern.name.pad_start(22)).join("")
        Console.print("microseconds (predicted)  items{heading}")
      }

      // Each member has a whole array, so a large team leaves out the largest.
      for total in sizes.filter(items => items * size <= 128_000_000) {
        operations: List<Operation> = [
          :broadcast(0),
          :gather(0, total),
          :reduce(:sum, 0),
          :all_gather,
          :all_to_all,
          :all_reduce(:sum),
        ]
        for operation in operations { compare_patterns(edit me, operation, total) }
      }
    })
  }

  0
}
