// A started operation can leave the same array and error as a plain call.

import collective { Error, Member, Operation, Options, Pattern, Team, join, new_team }
import tasks
import ./helpers {
  any_pattern, arrays_for, crowded, extremes, every_operation, on_threads, roomy, tight,
}

test "a started product that overflows leaves its array, and the team goes on" {
  pattern = each(any_pattern)
  with Team = new_team(4, each(tight, roomy)) {
    on_threads((edit me) => {
      var products = List<Int>()
      pending = me.start(:all_reduce(:product), [3, 4_294_967_296], pattern)
      expect me.finish_into(pending, edit products) fails :overflow(1)
      expect products == [81, 0]
      expect me.finish(me.start(:all_reduce(:sum), [1])) == [4]
    })
  }
}

test "only the root of a started sum is told of an overflow, and the other keeps its own array" {
  pattern = each(any_pattern)
  own: List<Int> = [5, 4_611_686_018_427_387_904, -7]
  with Team = new_team(2, each(tight, roomy)) {
    on_threads((edit me) => {
      var totals = List<Int>()
      pending = me.start(:reduce(:sum, 1), own, pattern)
      if me.rank == 1 {
        expect me.finish_into(pending, edit totals) fails :overflow(1)
        expect totals == [10, Int.min_value(), -14]
      } else {
        me.finish_into(pending, edit totals)
        expect totals == own
      }
    })
  }
}

test "the array replaces all that the list held" {
  pattern = each(any_pattern)
  with Team = new_team(3, each(extremes)) {
    on_threads((edit me) => {
      var items = List.filled(7, 9.0)
      me.finish_into(me.start(:all_gather, List.filled(4, F64(me.rank) + 0.5), pattern), edit items)
      expect items == [0.5, 0.5, 1.5, 2.5]
    })
  }
}

test "a call that's refused gives its array back" {
  with Team = new_team(1, roomy) {
    var me = join(0), items = List<Int>(), message = ""
    me.finish_into(me.start(:broadcast(1), [4, 5]), edit items) catch error { message = "{error}" }
    expect message == "member 0 called broadcast from 1 on 2 Int, but the team has no such root"
    expect items == [4, 5]
  }
}

type TeamSize = Size where 2 <= it <= 5

// What the last member does wrong. It may leave partway through, or stall until the deadlines pass.
type Misstep = nothing | mismatch | departure | stall

// If the last member is to leave or stall, it first polls this many times.
data Trial {
  operation: Operation,
  pattern: Pattern?,
  arrays: List<List<Int>>,
  misstep: Misstep,
  polls: Size,
}

fn call(edit me: Member, trial: Trial, edit items: List<Int>, is_started: Bool) fails Error {
  is_culprit = me.rank == me.team_size - 1
  other: Operation = if trial.operation is :all_gather { :broadcast(0) } else { :all_gather }
  operation = if is_culprit and trial.misstep is :mismatch { other } else { trial.operation }
  if is_culprit and trial.misstep is :departure | :stall {
    pending = me.start(operation, copy items, trial.pattern)
    for _ in 0..trial.polls {
      _ = tasks.sleep(1s)
      me.poll(pending)
    }

    if trial.misstep is :stall { _ = tasks.sleep(24h) }
  } else if is_started {
    pending = me.start(operation, items.take(), trial.pattern)
    me.finish_into(pending, edit items)
  } else {
    me.perform(operation, edit items, trial.pattern)
  }
}

fn arrays_and_errors(
  trial: Trial,
  options: Options,
  is_started: Bool,
) -> List<(List<Int>, Error?)> {
  with Team = new_team(trial.arrays.size, options) {
    tasks.map_index(trial.arrays.size, rank => {
      var me = join(rank), items = copy trial.arrays[rank], failure: Error? = none
      tasks.limit_waits(
        1h + 1m * rank,
        () => call(edit me, trial, edit items, is_started),
      ) catch error {
        failure = error
      }

      (items, failure)
    })
  }
}

test "a started operation leaves the array and the error that a plain call does, however it ends" (
  size: TeamSize,
  pick: u8,
  pattern: Pattern?,
  items: u8,
  huge_places: List<u8>,
  polls: u8,
) {
  (misstep, piece_limit) = (each(Misstep.all), each(1, 100))
  operations = every_operation(items % size, items % 48)
  operation = operations[pick % operations.size]
  var arrays = arrays_for(operation, size, items % 48)
  for edit array in arrays {
    if array.is_empty() { continue }
    for place in huge_places { array[place % array.size] = Int.max_value() }
  }

  trial = Trial { operation, pattern, arrays, misstep, polls: polls % 8 }
  options = Options { capacity: 1, piece_limit, costs: crowded }
  expect arrays_and_errors(trial, options, true) == arrays_and_errors(trial, options, false)
}
