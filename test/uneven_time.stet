// Shortening some of an uneven exchange's lists mustn't slow it down, whatever their lengths. The
// members share one thread and its CPU time is what counts, so other programs hardly disturb this.

import collective { Options, Pattern, Team, join, new_team }
import random { Rng }
import tasks
import unix
import ../tests/helpers { crowded }

const size = 64
const longest = 200
const trials = 5

// Which lists are long.
type Shape = one_sender | one_receiver | neighbors | scattered | everyone

type Table = List<List<Int>>

// The short lists still have a piece that the members pass on themselves.
fn draw_table(shape: Shape, short: Int, edit rng: Rng) -> Table {
  chosen = rng.below(size)
  List.filled_by(size, from => List.filled_by(size, to => {
    is_long = match shape {
      :one_sender => from == chosen
      :one_receiver => to == chosen
      :neighbors => (from - to).abs() <= 2
      :scattered => rng.chance(0.05)
      :everyone => true
    }

    if is_long { longest } else { short }
  }))
}

fn nanoseconds(counts: Table, options: Options, pattern: Pattern) -> Int {
  with Team = new_team(size, options) {
    start = unix.Process.read_clock(:thread)
    tasks.each_index(size, rank => {
      var me = join(rank)
      got = me.uneven_exchange(List.filled(counts[rank].sum(), 7), counts[rank], pattern)
      if got.counts != counts.map(row => row[rank]) { panic("member {rank} got the wrong counts") }
    })

    unix.Process.read_clock(:thread) - start
  }
}

fn main() {
  var rng = random.new(1), slow = 0
  for shape in Shape.all {
    for pattern in Pattern.all {
      options = Options {
        capacity: 1 + rng.below(3),
        piece_limit: 1 + rng.below(2),
        costs: crowded,
      }

      short = (options.capacity + 1) * options.piece_limit
      full = draw_table(shape, short, edit rng)
      cut = full.map(row => row.map(count => short + rng.below(count - short + 1)))
      var many = Int.max_value(), few = Int.max_value()
      for _ in 0..trials {
        many = min(many, nanoseconds(cut, options, pattern))
        few = min(few, nanoseconds(full, options, pattern))
      }

      Console.print("{shape} by {pattern}: {many / 1000} us against {few / 1000} us")
      slow += Int(2 * many > 3 * few)
    }
  }

  if slow > 0 { panic("{slow} exchanges took longer for sending less") }
}
