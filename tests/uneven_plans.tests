import collective { Options, Pattern, Team, describe_uneven, join, new_team }
import sim
import tasks
import ./helpers {
  any_pattern, circle, costs, on_threads, printed_messages, roomy, sent_by, table_from, table_of,
  tight,
}

test "an uneven exchange's schedule is printed for the whole team" {
  expect describe_uneven([[1, 0, 3], [0, 0, 0], [2, 1, 0]], :tree) == """
    uneven_exchange by tree: 2 rounds, 3 blocks
    member 0
      round 1: pack [0>2], receive [2>0 2>1] from 2
      round 2: send [0>2] to 2, send [2>1] to 1
      at the end: unpack [2>0]
    member 1
      round 2: receive [2>1] from 0
      at the end: unpack [2>1]
    member 2
      round 1: pack [2>0], pack [2>1], send [2>0 2>1] to 0
      round 2: receive [0>2] from 0
      at the end: unpack [0>2]
    """
}

test "by the ring, members in a circle take two rounds, and only deal with their neighbors" {
  var lines: List<Text> = ["uneven_exchange by ring: 2 rounds, 16 blocks"]
  for me in 0..16 {
    (before, after) = ((me + 15) % 16, (me + 1) % 16)
    (low, high) = (min(before, after), max(before, after))
    lines.append([
      "member {me}",
      "  round 1: pack [{me}>{low}], pack [{me}>{high}], send [{me}>{after}] to {after}, "
        + "receive [{before}>{me}] from {before}",
      "  round 2: send [{me}>{before}] to {before}, receive [{after}>{me}] from {after}",
      "  at the end: unpack [{low}>{me}], unpack [{high}>{me}]",
    ])
  }

  expect describe_uneven(circle(16, 20_000), :ring) == lines.join("\n")
}

test "if nothing has to travel, there are no rounds" {
  (pattern, own) = (each(Pattern.all), each(0, 5))
  lines = describe_uneven(table_of(16, (from, to) => if from == to { own } else { 0 }), pattern)
    .lines()
    .map(line => copy line)
  expect lines[0] == "uneven_exchange by {pattern.name}: 0 rounds, 16 blocks"
  expect lines[1..] == List.filled_by(16, member => "member {member}")
}

const bad_tables: List<List<List<Int>>> = [
  [],
  [[1, 2]],
  [[1, 2], [3]],
  [[1, 2], [3, 4, 5]],
  [[1, -1], [3, 4]],
  [[-1, 1], [3, 4]],
]

test "printing a table that isn't square, or has a negative count, is a panic" {
  counts = each(bad_tables)
  sim.allow_panics(1)
  expect tasks.isolated(() => describe_uneven(counts, :ring)) fails tasks.StopReport(_)
}

test "so is asking for its plan, or for the plan of another size of team" {
  counts = each(bad_tables + [circle(1, 1), circle(3, 1)])
  sim.allow_panics(1)
  with Team = new_team(2, roomy) {
    expect tasks.isolated(() => join(0).plan_uneven(counts)) fails tasks.StopReport(_)
  }
}

test "the plan suits the counts, and a member can ask for it alone" {
  with Team = new_team(16, Options { costs: collective.Costs { ..costs, cores: 16.0 } }) {
    me = join(5)
    expect "{me.plan_uneven(circle(16, 20_000))}" == "ring in 2 pieces, predicted to take 43.8 us"
    expect me.plan_uneven(table_of(16, (_, _) => 1)).pattern == :doubling
    expect me.plan_uneven(table_of(16, (from, to) => Int(from == 0 and to <= 2))).pattern == :tree
    expect me.plan_uneven(circle(16, 20_000), :tree).pattern == :tree
  }
}

test "waking a thread is charged to a broadcast, and not to an uneven exchange" {
  (wake, broadcast_ns) = each((0.0, 941.0), (8000.0, 8941.0))
  with Team = new_team(2, Options { costs: collective.Costs { ..costs, wake } }) {
    var me = join(0)
    expect me.plan_uneven([[0, 1000], [0, 0]], :tree).predicted_ns == 1940.0
    expect me.plan(:broadcast(0), 1, :tree).predicted_ns == broadcast_ns
  }
}

fn exchange(counts: [List<Int>], pattern: Pattern?) {
  on_threads(
    (edit me) => _ = me.uneven_exchange(sent_by(counts, me.rank), counts[me.rank], pattern)
  )
}

type Count = Size where it <= 9

// The first piece's messages stay inside the desk, where they can't be counted.
test "the plan is what runs, and each later piece has the printed messages of the lists that are left" (
  named: Pattern?,
  picks: List<(u8, u8, Count)>,
) {
  counts = table_from(7, picks, items => items)
  plan = with Team = new_team(7, tight) { join(0).plan_uneven(counts, named) }
  with Team = new_team(7, tight) {
    exchange(counts, named)
    var printed = List<(Int, Int)>()
    for piece in 1..plan.pieces {
      left = table_of(7, (from, to) => max(0, counts[from][to] - 2 * piece))
      printed.append(printed_messages(describe_uneven(left, plan.pattern)))
    }

    // An inbox's key is one more than its owner's rank.
    sends = Team.send.calls.filter(call => call.result is some((:done, _)))
    expect sends.map(call => (Int(call.args.from), call.args.key - 1)).sorted() == printed.sorted()
    for call in sends {
      expect not call.args.message.is_empty()
      expect call.args.message.all(parcel => 1 <= parcel.size() <= 2)
    }
  }
}

test "a member takes as many pieces to the desk as a channel holds, and pads none" {
  (pattern, capacity) = (each(any_pattern), each(1, 2, 5))
  with Team = new_team(4, Options { costs, capacity, piece_limit: 3 }) {
    exchange(table_of(4, (from, to) => if from == 0 { [9, 0, 1, 11][to] } else { 0 }), pattern)
    for call in Team.post_at_office.calls {
      sizes = call.args.mail.parcels.flat_map(list => list.map(parcel => Int(parcel.size())))
      expect sizes
        == if call.args.caller.rank == 0 { [1, 3, 3, 3, 2].first_items(1 + capacity) } else { [] }
    }
  }
}
