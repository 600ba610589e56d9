import collective { Delivery, Member, Options, Pattern, Team, join, new_team }
import tasks
import ./helpers {
  any_pattern, crowded, on_threads, roomy, sent_by, sent_to, table_from, table_of, tight,
}

test "each member gets what was sent to it, and a second exchange takes it all back" {
  arrays: List<List<Int>> = [[1, 2, 3, 4], [], [5, 6, 7]]
  counts: List<List<Int>> = [[1, 0, 3], [0, 0, 0], [2, 1, 0]]
  wanted: List<Delivery<Int>> = [
    Delivery { items: [1, 5, 6], counts: [1, 0, 2] },
    Delivery { items: [7], counts: [0, 0, 1] },
    Delivery { items: [2, 3, 4], counts: [3, 0, 0] },
  ]

  pattern = each(any_pattern)
  with Team = new_team(3, each(tight, roomy)) {
    simulate(only: [], () => on_threads((edit me) => {
      got = me.uneven_exchange(arrays[me.rank], counts[me.rank], pattern)
      expect got == wanted[me.rank]
      expect me.uneven_exchange(got.items, got.counts, pattern)
        == Delivery { items: arrays[me.rank], counts: counts[me.rank] }
    }))
  }
}

test "floats keep their bits" {
  nan = F64.from_bits(0xfff4_0000_0000_0123)
  floats: List<F64> = [-0.0, nan, 1.5, F64.infinity(), 2.5]
  wanted: List<List<F64>> = [[-0.0, nan], [], [1.5], [F64.infinity(), 2.5]]
  pattern = each(any_pattern)
  with Team = new_team(4, each(Options { ..tight, piece_limit: 1 }, roomy)) {
    on_threads((edit me) => {
      got = if me.rank == 2 {
        me.uneven_exchange(floats, [2, 0, 1, 2], pattern)
      } else {
        me.uneven_exchange(List<F64>(), [0, 0, 0, 0], pattern)
      }

      expect got.items.map(item => item.bits()) == wanted[me.rank].map(item => item.bits())
      expect got.counts == [0, 0, wanted[me.rank].size, 0]
    })
  }
}

test "a team of one gets its own array back" {
  with Team = new_team(1, tight) {
    var me = join(0)
    expect me.uneven_exchange([8, 9], [2], each(any_pattern))
      == Delivery { items: [8, 9], counts: [2] }
  }
}

test "long lists get through channels of one message, in any order of threads" {
  pattern = each(any_pattern)
  list = table_of(5, (a, b) => 1000 * a + 100 * b)
  with Team = new_team(5, tight) {
    simulate(only: [], () => on_threads((edit me) => {
      counts = List.filled_by(5, b => me.rank + 2 * b)
      items = List.filled_by(5, b => List.filled_by(counts[b], at => list[me.rank][b] + at))
      got = me.uneven_exchange(items.join([]), counts, pattern)
      expect got.counts == List.filled_by(5, a => a + 2 * me.rank)
      expect got.items
        == List
          .filled_by(5, a => List.filled_by(got.counts[a], at => list[a][me.rank] + at))
          .join([])
      if me.rank == 0 {
        expect got.items == [1000, 2000, 2001, 3000, 3001, 3002, 4000, 4001, 4002, 4003]
      } else if me.rank == 1 {
        expect got.items == [
          100, 101, 1100, 1101, 1102, 2100, 2101, 2102, 2103, 3100, 3101, 3102, 3103, 3104, 4100,
          4101, 4102, 4103, 4104, 4105,
        ]
      }
    }))
  }
}

fn check(edit me: Member, counts: [List<Int>], pattern: Pattern?) {
  expect me.uneven_exchange(sent_by(counts, me.rank), counts[me.rank], pattern)
    == sent_to(counts, me.rank)
}

type TeamSize = Size where 1 <= it <= 9
type Small = Size where 1 <= it <= 4
data Request { pattern: Pattern?, picks: List<(u8, u8, u8)> }

// A broadcast's root sends before the others have called, so its messages queue behind the lists.
test "any counts give the model's lists, in one call after another and among other operations" (
  size: TeamSize,
  capacity: Small,
  piece_limit: Small,
  requests: [Request; 3],
) {
  with Team = new_team(size, Options { capacity, piece_limit, costs: crowded }) {
    tasks.each_index(size, rank => {
      var me = join(rank)
      for request in requests {
        check(edit me, table_from(size, request.picks, items => items % 24), request.pattern)
        if request.picks.size % 2 == 0 { continue }
        var news = [rank; 5]
        me.broadcast(edit news, size - 1)
        expect news == [size - 1; 5]
      }
    })
  }
}

test "so do those of a large team" {
  (pattern, size) = (each(any_pattern), each(16, 33, 65))
  counts = table_of(size, (from, to) => max(0, (from * 31 + to * 17) % 23 - 16))
  with Team = new_team(size, Options { ..tight, costs: crowded }) {
    tasks.each_index(size, rank => {
      var me = join(rank)
      check(edit me, counts, pattern)
    })
  }
}

test "a member with nothing to send or receive still waits until all have called" {
  pattern = each(any_pattern)
  with Team = new_team(3, tight) {
    began = Clock.monotonic()
    on_threads((edit me) => {
      if me.rank == 2 { _ = tasks.sleep(1h) }
      check(edit me, table_of(3, (_, _) => 0), pattern)
      expect Clock.monotonic() - began >= 1h
    })
  }
}
