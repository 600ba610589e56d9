import collective { Operation, Options, Pattern, Team, describe, join, new_team }
import tasks
import ./helpers { any_pattern, on_threads, roomy, tight }

// A short array goes on the tray in the first, and the members take their own steps in the last.
const settings = [roomy, tight, Options { ..tight, piece_limit: 1 }]

test "everyone gets the product of each position" {
  pattern = each(any_pattern)
  with Team = new_team(4, each(settings)) {
    on_threads((edit me) => {
      var items = [me.rank + 1, -2, me.rank, 1]
      me.perform(:all_reduce(:product), edit items, pattern)
      expect items == [24, 16, 0, 1]
    })
  }
}

test "a team of one gets its own array back" {
  pattern = each(any_pattern)
  with Team = new_team(1, each(settings)) {
    var me = join(0), items = [7, -3]
    me.perform(:all_reduce(:product), edit items, pattern)
    expect items == [7, -3]
  }
}

test "empty arrays stay empty" {
  pattern = each(any_pattern)
  with Team = new_team(each(1, 3), each(settings)) {
    on_threads((edit me) => {
      expect me.finish(me.start(:all_reduce(:product), List<Int>(), pattern)).is_empty()
      expect me.finish(me.start(:reduce(:product, 0), List<F64>(), pattern)).is_empty()
    })
  }
}

test "a product to a root changes only the root's array" {
  pattern = each(any_pattern)
  rows = [[2, -1, 10], [3, 5, 10], [7, 4, -10]]
  with Team = new_team(3, each(settings)) {
    on_threads((edit me) => {
      var items = copy rows[me.rank]
      me.perform(:reduce(:product, 2), edit items, pattern)
      expect items == if me.rank == 2 { [42, -20, -1000] } else { rows[me.rank] }
    })
  }
}

test "floats keep a zero's sign, pass a NaN on, and grow to infinity with no error" {
  pattern = each(any_pattern)
  rows = [[1.5, -0.0, 0.0 / 0.0, 1e200], [2.0, 3.0, 1.0, 1e200], [-4.0, 5.0, 2.0, 2.0]]
  with Team = new_team(3, each(settings)) {
    on_threads((edit me) => {
      var items = copy rows[me.rank]
      me.perform(:all_reduce(:product), edit items, pattern)
      expect items[0] == -12.0 and items[1].bits() == 1 << 63
      expect items[2].is_nan() and items[3] == F64.infinity()
    })
  }
}

test "an overflow names the first position and leaves the low bits, and the team goes on" {
  pattern = each(any_pattern)
  with Team = new_team(2, each(settings)) {
    on_threads((edit me) => {
      var fitting = [3, 3_037_000_499]
      me.perform(:all_reduce(:product), edit fitting, pattern)
      expect fitting == [9, 9_223_372_030_926_249_001]

      var large = [3, 4_294_967_296, 3_037_000_500]
      expect me.perform(:all_reduce(:product), edit large, pattern) fails :overflow(1)
      expect large == [9, 0, -9_223_372_036_709_301_616]

      var ones = [1]
      me.perform(:all_reduce(:sum), edit ones, pattern)
      expect ones == [2]
    })
  }
}

// The longer array is too long for the tray.
test "twenty factorial fits" {
  (pattern, size) = (each(any_pattern), each(1, 33))
  with Team = new_team(20, roomy) {
    on_threads((edit me) => {
      var items = List.filled(size, me.rank + 1)
      me.perform(:all_reduce(:product), edit items, pattern)
      expect items == List.filled(size, 2_432_902_008_176_640_000)
    })
  }
}

test "twenty-one factorial doesn't, and only those who get it are told" {
  (pattern, size) = (each(any_pattern), each(1, 33))
  with Team = new_team(21, roomy) {
    on_threads((edit me) => {
      var items = List.filled(size, me.rank + 1)
      expect me.perform(:all_reduce(:product), edit items, pattern) fails :overflow(0)

      items = List.filled(size, me.rank + 1)
      if me.rank == 3 {
        expect me.perform(:reduce(:product, 3), edit items, pattern) fails :overflow(0)
      } else {
        me.perform(:reduce(:product, 3), edit items, pattern)
        expect items == List.filled(size, me.rank + 1)
      }
    })
  }
}

test "a started product matches plain ones, in many pieces on channels of one message" {
  pattern = each(any_pattern)
  with Team = new_team(5, tight) {
    on_threads((edit me) => {
      var items = List.filled_by(100, i => i + me.rank + 1)
      if me.rank == 0 {
        pending = me.start(:all_reduce(:product), items, pattern)
        _ = tasks.sleep(1m)
        items = me.finish(pending)
      } else {
        me.perform(:all_reduce(:product), edit items, pattern)
      }

      expect items == List.filled_by(100, i => (i + 1) * (i + 2) * (i + 3) * (i + 4) * (i + 5))
      expect items[0] == 120 and items[99] == 11_035_502_400
    })
  }
}

test "a started product reports its overflow when it's finished" {
  pattern = each(any_pattern)
  with Team = new_team(2, each(settings)) {
    on_threads((edit me) => {
      pending = me.start(:all_reduce(:product), [3, 5, 1 << 32], pattern)
      expect me.finish(pending) fails :overflow(2)
    })
  }
}

test "a product doesn't match a sum" {
  pattern = each(any_pattern)
  with Team = new_team(2, each(settings)) {
    errors = tasks.map_index(2, rank => {
      var me = join(rank), items = [2, 3]
      me.perform(
        :all_reduce(if rank == 0 { :product } else { :sum }),
        edit items,
        pattern,
      ) catch error {
        expect items == [2, 3]
        return error
      }

      panic("the call succeeded")
    })

    expect errors[0] is :mismatch(_, _) and errors[1] == errors[0]
    expect "{errors[0]}".contains("member 0 called all_reduce (product)")
    expect "{errors[0]}".contains("member 1 called all_reduce (sum)")
  }
}

test "a product is printed and planned as a sum is" {
  pattern = each(Pattern.all)
  (product, sum) = each(
    (Operation.all_reduce(:product), Operation.all_reduce(:sum)),
    (:reduce(:product, 2), :reduce(:sum, 2)),
  )
  expect describe(product, pattern, 5) == describe(sum, pattern, 5).replace("(sum)", "(product)")
  with Team = new_team(5, roomy) {
    var me = join(0)
    for items in [1, 1 << 20] {
      expect me.plan(product, items) == me.plan(sum, items)
      expect me.plan(product, items, pattern) == me.plan(sum, items, pattern)
    }
  }
}
