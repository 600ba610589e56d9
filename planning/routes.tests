import ../tests/helpers { table_from }
import ./patterns

// Each message's round, sender and receiver, and the parcels that it carries.
type Sends = List<(Int, Int, Int, List<(Int, Int)>)>

fn sends_in(team: [Schedule]) -> Sends {
  var sends: Sends = []
  for from, member in team {
    for timed in member.steps {
      :send(to, uses) = timed.step else continue
      labels = uses.map(use => member.labels[use.slot])
      sends.push(
        (timed.round, from, to, labels.map(it => (Int(it.target), Int(it.source))).sorted())
      )
    }
  }

  sends.sorted()
}

fn team(pattern: Pattern, counts: [List<Int>], piece: Size) -> List<Schedule> {
  routes = Routes.new(pattern, counts.size, shipments_in(counts, 2))
  List.filled_by(counts.size, member => routes.schedule(member, piece))
}

fn all_to_all(pattern: Pattern, size: Size) -> Sends {
  sends_in(List.filled_by(size, member => patterns.schedule(:all_to_all, pattern, size, 0, member)))
}

test "if everyone sends to everyone, the messages are those of an all-to-all" {
  pattern = each(Pattern.all)
  for size in 1..=34 {
    expect sends_in(team(pattern, List.filled(size, List.filled(size, 1)), 0))
      == all_to_all(pattern, size)
  }
}

type TeamSize = Size where 1 <= it <= 9

test "otherwise they leave out each list that has ended, and each message that's then empty" (
  pattern: Pattern,
  size: TeamSize,
  picks: List<(u8, u8, u8)>,
) {
  counts = table_from(size, picks, items => items % 7)
  full = all_to_all(pattern, size)
  used = full.filter(send => send.3.any(((a, b)) => counts[a][b] > 0)).map(send => send.0)
  for piece in 0..4 {
    var expected: Sends = []
    for (round, from, to, lists) in full {
      left = lists.filter(((a, b)) => counts[a][b] > 2 * piece)
      if left.is_empty() { continue }
      expected.push((Set.of(used).count(earlier => earlier < round), from, to, left))
    }

    schedules = team(pattern, counts, piece)
    expect sends_in(schedules) == expected
    expect schedules.all(member => member.rounds == Set.of(used).size)
  }
}
