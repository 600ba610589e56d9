import collective { Combine, Member, Operation, Options, Pattern, Team, new_team }
import tasks
import ./helpers {
  any_pattern, arrays_for, every_operation, exact_answer, extremes, model, on_threads, roomy, tight,
}

fn check(edit me: Member, operation: Operation, items: Size, pattern: Pattern?) {
  arrays = arrays_for(operation, me.team_size, items)
  var mine = copy arrays[me.rank]
  me.perform(operation, edit mine, pattern)
  expect mine == model(operation, arrays, me.rank)
}

test "every pattern gives the model's integers, on channels of one message" {
  size = each(1..=9)
  items = each(0, 1, 5, 23)
  with Team = new_team(size, tight) {
    on_threads((edit me) => {
      for operation in every_operation(items % size, items) {
        for pattern in any_pattern { check(edit me, operation, items, pattern) }
      }
    })
  }
}

test "so does an array in one piece, whether or not it's short enough for the tray" {
  size = each(1..=9)
  items = each(1, 23, 32, 33)
  with Team = new_team(size, Options { ..roomy, capacity: 1 }) {
    on_threads((edit me) => {
      for operation in every_operation(items % size, items) {
        for pattern in any_pattern { check(edit me, operation, items, pattern) }
      }
    })
  }
}

test "so does a team on either side of the largest that shares a script" {
  set_time_limit(120s)
  (size, operation, pattern) =
    (each(64, 65), each(Operation.all_gather, :all_to_all), each(Pattern.all))
  arrays = arrays_for(operation, size, 150)
  with Team = new_team(size, tight) {
    tasks.each_index(size, rank => {
      var me = collective.join(rank), mine = copy arrays[rank]
      me.perform(operation, edit mine, pattern)
      expect mine == model(operation, arrays, rank)
    })
  }
}

type Rows = List<[F64; 10]> where 1 <= it.size <= 9

fn float_bits(
  options: Options,
  operation: Operation,
  pattern: Pattern,
  rows: Rows,
) -> List<List<u64>> {
  with Team = new_team(rows.size, options) {
    tasks.map_index(rows.size, rank => {
      var me = collective.join(rank), items = rows[rank]
      me.perform(operation, edit items, pattern)
      items.map(item => item.bits())
    })
  }
}

// With pieces of one item, the members take their own steps.
fn check_floats(how: Combine, pattern: Pattern, rows: Rows) {
  for operation in [Operation.all_reduce(how), :reduce(how, rows.size / 2)] {
    expect float_bits(roomy, operation, pattern, rows)
      == float_bits(Options { ..tight, piece_limit: 1 }, operation, pattern, rows)
  }

  totals = float_bits(roomy, :all_reduce(how), pattern, rows)
  expect totals.all(own => own == totals[0])
}

test "floats get the same bits on every member, whoever takes the steps" (
  how: Combine,
  pattern: Pattern,
  rows: Rows,
) {
  check_floats(how, pattern, rows)
}

test "so do sums that round, zeros of either sign and NaNs" {
  odd = [0.0, -0.0, -0.0, 0.0, F64.infinity(), 0.0 / 0.0]
  rows = List.filled_by(each(2..=9), rank => {
    var row = [0.0; 10]
    for at, edit item in row {
      item = if at % 2 == 0 { odd[(rank + at / 2) % 6] } else { 1.0 / F64(3 + 7 * rank + at) }
    }

    row
  })

  check_floats(each(Combine.all), each(Pattern.all), rows)
}

test "a float min or max passes a NaN on, and puts -0 below 0" {
  pattern = each(any_pattern)
  rows = [[0.0, 1.0, 5.0], [-0.0, 0.0 / 0.0, -F64.infinity()], [0.0, 2.0, 7.0]]
  (how, zero, last) = each((Combine.min, -0.0, -F64.infinity()), (:max, 0.0, 7.0))
  with Team = new_team(3, each(extremes)) {
    on_threads((edit me) => {
      var items = copy rows[me.rank]
      me.perform(:all_reduce(how), edit items, pattern)
      expect items[0].bits() == zero.bits() and items[1].is_nan() and items[2] == last
    })
  }
}

type Small = Size where 1 <= it <= 6
data Request { operation: u8, root: u8, items: u8, pattern: Pattern? }
type Requests = List<Request> where it.size <= 6

test "any series of operations agrees with the model" (
  size: Small,
  capacity: Small,
  piece_limit: Small,
  requests: Requests,
) {
  with Team = new_team(size, Options { ..tight, capacity, piece_limit }) {
    on_threads((edit me) => {
      for request in requests {
        operations = every_operation(request.root % size, request.items)
        operation = operations[request.operation % operations.size]
        check(edit me, operation, request.items, request.pattern)
      }
    })
  }
}

test "the order in which threads run doesn't matter" {
  pattern = each(Pattern.all)
  with Team = new_team(3, each(tight, roomy)) {
    simulate(only: [], () => on_threads((edit me) => {
      for operation in [Operation.broadcast(1), :all_to_all, :gather(2, 7), :all_reduce(:sum)] {
        check(edit me, operation, 7, pattern)
      }
    }))
  }
}

test "each operation has a method of its own" {
  with Team = new_team(2, tight) {
    on_threads((edit me) => {
      is_first = me.rank == 0
      var items: List<Int> = if is_first { [1, 2] } else { [30, 40] }
      me.all_to_all(edit items)
      expect items == if is_first { [1, 30] } else { [2, 40] }
      me.reduce(edit items, :sum, 1)
      expect items == if is_first { [1, 30] } else { [3, 70] }
      me.all_gather(edit items)
      expect items == [1, 70]
      me.all_reduce(edit items, :sum)
      expect items == [2, 140]
      me.gather(edit items[..2 - me.rank], 0, 2)
      expect items == if is_first { [2, 2] } else { [2, 140] }
      me.broadcast(edit items, 1)
      expect items == [2, 140]
    })
  }
}

test "the methods pass on any root and way of combining" {
  operation = each(every_operation(each(0..3), 7))
  arrays = arrays_for(operation, 3, 7)
  with Team = new_team(3, tight) {
    on_threads((edit me) => {
      var mine = copy arrays[me.rank]
      match operation {
        :broadcast(root) => me.broadcast(edit mine, root)
        :gather(root, total) => me.gather(edit mine, root, total)
        :reduce(how, root) => me.reduce(edit mine, how, root)
        :all_gather => me.all_gather(edit mine)
        :all_to_all => me.all_to_all(edit mine)
        :all_reduce(how) => me.all_reduce(edit mine, how)
      }

      expect mine == model(operation, arrays, me.rank)
    })
  }
}

test "every member gets the same floats" {
  pattern = each(Pattern.all)
  with Team = new_team(each(2..=7), each(tight, roomy)) {
    on_threads((edit me) => {
      var totals = List.filled_by(9, at => 1.0 / F64(3 + 7 * me.rank + at))
      me.perform(:all_reduce(:sum), edit totals, pattern)
      var first = copy totals
      me.broadcast(edit first, 0)
      expect totals == first
      for at, total in totals {
        plain = List.filled_by(me.team_size, rank => 1.0 / F64(3 + 7 * rank + at)).sum()
        expect (total - plain).abs() < 1e-15
      }
    })
  }
}

const top = Int.max_value()

test "partial sums may overflow in any pattern, if the total fits" {
  pattern = each(any_pattern)
  with Team = new_team(5, each(tight, roomy)) {
    on_threads((edit me) => {
      var totals = List.filled_by(11, at => [top, top, -top, -top, 3][(me.rank + at) % 5])
      me.perform(:all_reduce(:sum), edit totals, pattern)
      expect totals == List.filled(11, 3)
    })
  }
}

test "whoever gets a total that doesn't fit is told, and the team goes on" {
  pattern = each(any_pattern)
  with Team = new_team(each(2, 3, 5), each(tight, roomy)) {
    on_threads((edit me) => {
      large = List.filled_by(11, at => if at is 4 | 5 | 6 | 9 { top } else { 1 })
      var totals = copy large
      expect me.perform(:all_reduce(:sum), edit totals, pattern) fails :overflow(4)
      expect totals[10] == me.team_size

      totals = large
      if me.rank == 1 {
        expect me.perform(:reduce(:sum, 1), edit totals, pattern) fails :overflow(4)
      } else {
        me.perform(:reduce(:sum, 1), edit totals, pattern)
      }

      check(edit me, :all_reduce(:sum), 11, pattern)
    })
  }
}

type IntRows = List<[Int; 5]> where 1 <= it.size <= 9

fn check_exactly(how: Combine, rows: [List<Int>]) {
  (totals, overflow) = exact_answer(how, rows)
  root = rows.size / 2
  for options in [roomy, tight] {
    with Team = new_team(rows.size, options) {
      tasks.each_index(rows.size, rank => {
        var me = collective.join(rank)
        for pattern in Pattern.all {
          for operation in [Operation.all_reduce(how), :reduce(how, root)] {
            var items = rows[rank], error: collective.Error? = none
            me.perform(operation, edit items, pattern) catch found { error = found }
            if operation is :all_reduce(_) or rank == root {
              expect items == totals and error == overflow.map(at => collective.Error.overflow(at))
            } else {
              expect items == rows[rank] and error is none
            }
          }
        }
      })
    }
  }
}

test "any integers give the same totals and overflow, in every pattern, on the tray or off it" (
  how: Combine,
  rows: IntRows,
) {
  check_exactly(how, rows.map(row => copy row[..]))
}

test "so do totals at the very ends of an Int's range, and those that wrap right around" {
  bottom = Int.min_value()
  column = each(
    [top, 1, -1],
    [top, 1, 0],
    [bottom, -1, 1],
    [bottom, -1, 0],
    [top, top, 2],
    [bottom, bottom, 0],
  )
  check_exactly(each(Combine.all), column.map(item => copy [1, 2, 3, item, item][..]))
}

// Random integers nearly always overflow, so these are near the powers of two.
data Factor { shift: u8, offset: Offset, is_negative: Bool }
type Offset = Int where -1 <= it <= 1
type FactorRows = List<[Factor; 5]> where 1 <= it.size <= 9

test "so do products that only just fit, or only just don't" (rows: FactorRows) {
  most_bits = min(62, 128 / rows.size)
  check_exactly(:product, rows.map(row => row.map(factor => {
    size = (1 << (factor.shift % (most_bits + 1))) + factor.offset
    if factor.is_negative { -size } else { size }
  })))
}

test "and products that come back into range, or seem to, whichever member has each item" {
  bottom = Int.min_value()
  column = each(
    [top, top, top, top, 0],
    [1 << 62, 2, -1, 1, 1],
    [1 << 62, 2, -1, -1, 1],
    [bottom, -1, -1, 1, 1],
    [bottom, -1, 1, 1, 1],
    [bottom, 3, -1, 1, 1],
    [bottom, bottom, bottom, bottom, -1],
    [1 << 32, 1 << 32, 1, 1, 1],
    // The first two make 2^64 + 1, and then 2^64 - 1.
    [274_177, 67_280_421_310_721, 1, 1, 5],
    [(1 << 32) + 1, (1 << 32) - 1, -1, 1, 5],
  )
  (turn, step, at) = (each(0..5), each(1, 2), each(0, 4))
  check_exactly(:product, List.filled_by(5, rank => {
    var row: List<Int> = [1, -2, 3, -4, 5]
    row[at] = column[(turn + step * rank) % 5]
    row
  }))
}
