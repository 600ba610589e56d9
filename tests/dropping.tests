// An operation whose ticket was dropped only moves on in its member's later calls.

import collective { Team, join, new_team }
import ./helpers { any_pattern, extremes, on_threads, roomy, tight }

test "members who drop their tickets can leave safely after one more plain call" {
  pattern = each(any_pattern)
  with Team = new_team(4, each(tight, roomy)) {
    simulate(only: [], () => on_threads((edit me) => {
      pending = me.start(:reduce(:sum, 0), [1], pattern)
      if me.rank == 0 { expect me.finish(pending) == [4] } else { _ = take pending }
      var nothing = List<Int>()
      me.all_reduce(edit nothing, :sum)
    }))
  }
}

test "if they leave at once, the root gets its total or is told that one has left" {
  pattern = each(any_pattern)
  with Team = new_team(4, each(tight, roomy)) {
    simulate(only: [], () => on_threads((edit me) => {
      pending = me.start(:reduce(:sum, 0), [1], pattern)
      if me.rank != 0 { return }
      total = me.finish(pending) catch error {
        expect error is :left(1..=3)
        return
      }

      expect total == [4]
    }))
  }
}

test "an overflow is dropped with its ticket" {
  pattern = each(any_pattern)
  with Team = new_team(2, each(extremes)) {
    on_threads((edit me) => {
      _ = me.start(:all_reduce(:sum), [4_611_686_018_427_387_904], pattern)
      var total = [1]
      me.perform(:all_reduce(:sum), edit total, pattern)
      expect total == [2]
    })
  }
}

test "a mismatch isn't, since it has ended the team" {
  with Team = new_team(2, roomy) {
    var members = List.filled_by(2, rank => join(rank))
    _ = members[0].start(:all_reduce(:sum), [1])
    _ = members[1].start(:all_reduce(:max), [1])
    for edit me in members {
      var total = [7], message = ""
      me.all_reduce(edit total, :sum) catch error { message = "{error}" }
      expect message
        == "member 0 called all_reduce (sum) on 1 Int, but member 1 called all_reduce (max) on 1 Int"
      expect total == [7]
    }
  }
}
