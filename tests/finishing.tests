// A started operation can leave the same array and error as a plain call.

import collective { Team, new_team }
import ./helpers { any_pattern, on_threads, roomy, tight }

test "a started product that overflows leaves its array, and the team goes on" {
  pattern = each(any_pattern)
  with Team = new_team(4, each(tight, roomy)) {
    on_threads((edit me) => {
      var products = List<Int>()
      pending = me.start(:all_reduce(:product), [3, 4_294_967_296], pattern)
      expect me.finish_into(pending, edit products) fails :overflow(1)
      expect products == [81, 0]
      expect me.finish(me.start(:all_reduce(:sum), [1])) == [4]
    })
  }
}

test "only the root of a started sum is told of an overflow, and the other keeps its own array" {
  pattern = each(any_pattern)
  own: List<Int> = [5, 4_611_686_018_427_387_904, -7]
  with Team = new_team(2, each(tight, roomy)) {
    on_threads((edit me) => {
      var totals = List<Int>()
      pending = me.start(:reduce(:sum, 1), own, pattern)
      if me.rank == 1 {
        expect me.finish_into(pending, edit totals) fails :overflow(1)
        expect totals == [10, Int.min_value(), -14]
      } else {
        me.finish_into(pending, edit totals)
        expect totals == own
      }
    })
  }
}
