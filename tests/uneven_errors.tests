import collective { BadCounts, Error, Member, Pattern, Team, join, new_team }
import tasks
import ./helpers { any_pattern, on_threads, tight }

// An uneven exchange only reads its array, so there's no need to see that it's unchanged.
fn refused(edit me: Member, items: [Int], counts: [Int], pattern: Pattern?) -> Error {
  _ = me.uneven_exchange(items, counts, pattern) catch error { return error }
  panic("the call succeeded")
}

fn by(pattern: Pattern?) -> Text {
  if pattern is some(named) { " by {named.name}" } else { "" }
}

const most = Int.max_value()
const wrong_total = "its counts don't add up to its array's size of 3"

const bad_counts: List<(List<Int>, BadCounts, Text)> = [
  ([1, 1, 2], :wrong_total(3), wrong_total),
  ([1, 1, 0], :wrong_total(3), wrong_total),
  ([most, most, 5], :wrong_total(3), wrong_total),
  ([4, -1, 0], :negative(1), "its count for member 1 is negative"),
  ([most, most, Int.min_value()], :negative(2), "its count for member 2 is negative"),
  ([1, 2], :wrong_number(2), "it gave 2 counts, and not one for each rank"),
  ([1, 1, 1, 0], :wrong_number(4), "it gave 4 counts, and not one for each rank"),
  // These have more than one fault, and the first is named.
  ([5, -1, -2], :negative(1), "its count for member 1 is negative"),
  ([-1, 9], :wrong_number(2), "it gave 2 counts, and not one for each rank"),
]

test "bad counts are the same error for everyone, then and afterward" {
  (pattern, (counts, fault, words)) = (each(any_pattern), each(bad_counts))
  with Team = new_team(3, tight) {
    simulate(only: [], () => on_threads((edit me) => {
      var items = [1, 2, 3]
      error = refused(edit me, items, if me.rank == 1 { counts[..] } else { [1, 1, 1] }, pattern)
      expect error is :bad_counts(caller, found) and caller.rank == 1 and found == fault
      expect "{error}" == "member 1 called uneven_exchange{by(pattern)} on Int, but {words}"
      expect refused(edit me, items, [1, 1, 1], pattern) == error
      expect refused(edit me, items, [], pattern) == error
      expect me.all_to_all(edit items) fails error
      expect items == [1, 2, 3]
    }))
  }
}

// The sizes put the all-to-all on the tray or at the depot. An empty one is the nearest to a match.
test "it never matches an even all-to-all" {
  (pattern, first) = (each(any_pattern), each(0, 1))
  even = each([List<Int>(), [3, 4], List.filled(40, 3)])
  with Team = new_team(2, tight) {
    errors = tasks.map_index(2, rank => {
      var me = join(rank), items = copy even
      if rank != first { _ = tasks.sleep(1m) }
      if rank == 0 { return refused(edit me, [1, 2], [1, 1], pattern) }
      me.perform(:all_to_all, edit items, pattern) catch error {
        expect items == even
        return error
      }

      panic("the call succeeded")
    })

    calls = [
      "member 0 called uneven_exchange{by(pattern)} on Int",
      "member 1 called all_to_all{by(pattern)} on {even.size} Int",
    ]

    expect errors[0] is :mismatch(_, _) and errors[1] == errors[0]
    expect "{errors[0]}" == "{calls[first]}, but {calls[1 - first]}"
  }
}

test "item types have to match, even if nothing is sent" {
  pattern = each(any_pattern)
  with Team = new_team(2, tight) {
    on_threads((edit me) => if me.rank == 0 {
      expect refused(edit me, [], [0, 0], pattern) is :mismatch(_, _)
    } else {
      expect me.uneven_exchange(List<F64>(), [0, 0], pattern) fails :mismatch(_, _)
    })
  }
}

test "so do named patterns" {
  usual = each(any_pattern)
  odd = each(any_pattern.filter(other => other != usual))
  with Team = new_team(3, tight) {
    on_threads((edit me) => {
      expect refused(edit me, [7], [0, 1, 0], if me.rank == 2 { odd } else { usual })
        is :mismatch(_, _)
    })
  }
}

test "a member that leaves or runs out of time is named, even if nobody sends it anything" {
  has_deadline = each(false, true)
  with Team = new_team(3, tight) {
    simulate(only: [], () => on_threads((edit me) => {
      if me.rank == 2 {
        _ = tasks.sleep(1h)
        return
      }

      limit = if me.rank == 0 and has_deadline { 1m } else { forever }
      expect tasks.limit_waits(limit, () => refused(edit me, [7], [0, 1, 0], none))
        == if has_deadline { Error.canceled(0) } else { :left(2) }
    }))
  }
}
