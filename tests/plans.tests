import collective { Operation, Options, Pattern, Team, describe, join, new_team }
import ./helpers { arrays_for, costs, every_operation, on_threads, printed_messages }

test "a schedule is printed for the whole team" {
  expect describe(:all_reduce(:sum), :doubling, 3) == """
    all_reduce (sum) by doubling: 3 rounds, 1 block
    member 0
      round 1: receive [0] from 2, add own [0]
      round 2: send [0] to 1, merge [0] from 1
      round 3: send [0] to 2
      at the end: unpack [0]
    member 1
      round 2: pack [0], send [0] to 0, merge [0] from 0
      at the end: unpack [0]
    member 2
      round 1: pack [0], send [0] to 0
      round 3: receive [0] from 0
      at the end: unpack [0]
    """
}

test "every schedule can be printed" {
  size = each(1, 2, 7)
  text = describe(each(every_operation(size - 1, 10)), each(Pattern.all), size)
  expect text.lines().count(line => line.starts_with("member ")) == size
}

test "the plan suits the message, and can be printed" {
  with Team = new_team(4, Options { costs }) {
    var me = join(0)
    expect "{me.plan(:all_reduce(:sum), 1)}" == "doubling in 1 piece, predicted to take 1.9 us"
    large = me.plan(:all_reduce(:sum), 1 << 20)
    expect large.pattern == :ring and large.pieces == 16
    expect me.plan(:all_reduce(:sum), 1 << 20, :tree).predicted_ns > large.predicted_ns
  }
}

// With four members, doubling sends 8 messages for each piece, and a ring sends 24. A shorter
// array's messages stay inside the desk, where they can't be counted.
test "the plan is what runs" {
  (items, messages) = each((33, 8), (4000, 24), (8000, 2 * 24))
  with Team = new_team(4, Options { capacity: 100, piece_limit: 1000, costs }) {
    on_threads((edit me) => {
      var totals = List.filled(items, 1)
      me.all_reduce(edit totals, :sum)
    })

    expect Team.send.calls.size == messages
  }
}

test "members send just the messages that are printed, as they change from pattern to pattern" {
  operation = each(Operation.broadcast(2), :gather(2, 70), :reduce(:sum, 2), :all_reduce(:sum))
  arrays = arrays_for(operation, 7, 70)
  with Team = new_team(7, Options { capacity: 100, costs }) {
    var members = List.filled_by(7, rank => join(rank))
    for pattern in Pattern.all {
      earlier = Team.send.calls.size
      tickets = List.filled_by(7, rank => members[rank].start(operation, arrays[rank], pattern))
      for _ in 0..20 {
        for rank, edit me in members { me.poll(tickets[rank]) }
      }

      // An inbox's key is one more than its owner's rank.
      sent = Team.send.calls[earlier..].map(call => (Int(call.args.from), call.args.key - 1))
      expect sent.sorted() == printed_messages(describe(operation, pattern, 7))
    }
  }
}

test "the plan is what runs on the tray too, as the rounding of a float total shows" {
  (cores, chosen) = each((8.0, Pattern.doubling), (1.0, Pattern.tree))
  with Team = new_team(8, Options { costs: collective.Costs { ..costs, cores } }) {
    on_threads((edit me) => {
      items = List.filled_by(32, at => 1.0 / F64(3 + 7 * me.rank + at))
      expect me.plan(:all_reduce(:sum), items.size).pattern == chosen
      planned = me.finish(me.start(:all_reduce(:sum), items))
      for pattern in Pattern.all {
        expect (me.finish(me.start(:all_reduce(:sum), items, pattern)) == planned)
          == (pattern == chosen)
      }
    })
  }
}
