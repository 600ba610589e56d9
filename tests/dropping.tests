// An operation whose ticket was dropped only moves on in its member's later calls.

import collective { Team, new_team }
import ./helpers { any_pattern, on_threads, roomy, tight }

test "members who drop their tickets can leave safely after one more plain call" {
  pattern = each(any_pattern)
  with Team = new_team(4, each(tight, roomy)) {
    simulate(only: [], () => on_threads((edit me) => {
      pending = me.start(:reduce(:sum, 0), [1], pattern)
      if me.rank == 0 { expect me.finish(pending) == [4] } else { _ = take pending }
      var nothing = List<Int>()
      me.all_reduce(edit nothing, :sum)
    }))
  }
}

test "if they leave at once, the root gets its total or is told that one has left" {
  pattern = each(any_pattern)
  with Team = new_team(4, each(tight, roomy)) {
    simulate(only: [], () => on_threads((edit me) => {
      pending = me.start(:reduce(:sum, 0), [1], pattern)
      if me.rank != 0 { return }
      total = me.finish(pending) catch error {
        expect error is :left(1..=3)
        return
      }

      expect total == [4]
    }))
  }
}
