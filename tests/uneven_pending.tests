import collective { Delivery, Error, Member, Options, Pattern, PendingUneven, Team, join, new_team }
import tasks
import ./helpers { any_pattern, crowded, on_threads, roomy, sent_by, sent_to, table_of, tight }

test "started, dropped and plain exchanges match, and take their turn before a later call" {
  pattern = each(any_pattern)
  with Team = new_team(3, each(tight, roomy)) {
    simulate(only: [], () => on_threads((edit me) => {
      var total = [me.rank + 1]
      if me.rank == 0 {
        pending = me.start_uneven([1, 2, 3, 4], [1, 0, 3], pattern)
        me.all_reduce(edit total, :sum)
        expect me.poll_uneven(pending)
        expect me.finish_uneven(pending) == Delivery { items: [1, 5, 6], counts: [1, 0, 2] }
      } else if me.rank == 1 {
        _ = me.start_uneven(List<Int>(), [0, 0, 0], pattern)
        me.all_reduce(edit total, :sum)
      } else {
        expect me.uneven_exchange([5, 6, 7], [2, 1, 0], pattern)
          == Delivery { items: [2, 3, 4], counts: [3, 0, 0] }
        me.all_reduce(edit total, :sum)
      }

      expect total == [6]
    }))
  }
}

test "it waits its turn behind started operations, and each reports its own outcome" {
  with Team = new_team(2, tight) {
    simulate(only: [], () => on_threads((edit me) => {
      total = me.start(:all_reduce(:sum), [1; 9].list())
      expect me.uneven_exchange([me.rank], [1, 0]).counts == [1 - me.rank; 2]
      floats = me.start_uneven([F64(me.rank); 5].list(), [0, 5])
      bad = me.start_uneven([1], [1, me.rank])
      too_late = me.start(:all_gather, [1, 2])
      expect me.finish(too_late) fails :bad_counts(_, :wrong_total(1))
      expect me.finish_uneven(bad) fails :bad_counts(_, :wrong_total(1))
      expect me.finish_uneven(floats).items == List.filled_by(10 * me.rank, at => F64(at / 5))
      expect me.finish(total) == [2; 9]
    }))
  }
}

test "the others finish while a sender is busy, if its lists fit in a channel" {
  pattern = each(any_pattern)
  counts = table_of(4, (from, to) => (from + to) % 5)
  with Team = new_team(4, Options { ..tight, capacity: 2 }) {
    on_threads((edit me) => {
      began = Clock.monotonic()
      pending = me.start_uneven(sent_by(counts, me.rank), counts[me.rank], pattern)
      if me.rank == 0 { _ = tasks.sleep(1h) }
      expect me.finish_uneven(pending) == sent_to(counts, me.rank)
      expect (Clock.monotonic() - began >= 1h) == (me.rank == 0)
    })
  }
}

// Member 3 sends to member 2 by way of members 1 and 0 in the tree, and of 0 alone by doubling.
test "a leaver only stops those who still need it" {
  (pattern, leaver, stopped) = each(
    (Pattern.ring, 0, List<Int>()),
    (:ring, 2, [3]),
    (:ring, 3, [2]),
    (:doubling, 1, []),
    (:doubling, 0, [2, 3]),
    (:tree, 1, [0, 2, 3]),
  )

  counts = table_of(4, (from, to) => if (from, to) == (3, 2) { 40 } else { 1 })
  with Team = new_team(4, tight) {
    simulate(only: [], () => on_threads((edit me) => {
      if me.rank != leaver { _ = tasks.sleep(1m) }
      pending = me.start_uneven(sent_by(counts, me.rank), counts[me.rank], pattern)
      if me.rank == leaver {
        _ = tasks.sleep(1h)
      } else if stopped.has(me.rank) {
        expect me.finish_uneven(pending) fails :left(leaver)
      } else {
        expect me.finish_uneven(pending) == sent_to(counts, me.rank)
      }
    }))
  }
}

type TeamSize = Size where 2 <= it <= 6
type Small = Size where 1 <= it <= 3

// Each member polls for a while. Then the culprit leaves or runs out of time, and the others go to
// sleep in `finish_uneven`. Those who finish leave at once.
test "nobody hangs, whenever one leaves or runs out of time, and only that one is blamed" (
  size: TeamSize,
  capacity: Small,
  pattern: Pattern?,
  picks: [[u8; 6]; 6],
  polls: [u8; 6],
  pick: u8,
  has_deadline: Bool,
) {
  culprit = pick % size
  cause: Error = if has_deadline { :canceled(culprit) } else { :left(culprit) }
  counts = table_of(size, (from, to) => max(0, Int(picks[from][to]) % 32 - 12))
  with Team = new_team(size, Options { capacity, piece_limit: 1, costs: crowded }) {
    tasks.each_index(size, rank => {
      minutes = polls[rank] % 16
      tasks.limit_waits(if rank == culprit { 1m * minutes + 30s } else { forever }, () => {
        var me = join(rank)
        pending = me.start_uneven(sent_by(counts, rank), counts[rank], pattern)
        for _ in 0..minutes {
          _ = tasks.sleep(1m)
          me.poll_uneven(pending)
        }

        if rank == culprit and not has_deadline { return }
        got = me.finish_uneven(pending) catch error {
          expect error == cause
          expect me.uneven_exchange(sent_by(counts, rank), counts[rank], pattern) fails cause
          return
        }

        expect got == sent_to(counts, rank)
      })
    })
  }
}
