import collective { Error, Member, Operation, Pattern, Team, join, new_team }
import sim
import tasks
import ./helpers { arrays_for, every_operation, on_threads, tight }

// Makes a call that has to fail without changing the array, and returns its error.
fn refused(edit me: Member, operation: Operation, items: Size, pattern: Pattern? = none) -> Error {
  before = arrays_for(operation, me.team_size, items)[me.rank]
  var mine = copy before
  me.perform(operation, edit mine, pattern) catch error {
    expect mine == before
    return error
  }

  panic("the call succeeded")
}

fn expect_mismatch(error: Error, odd_one: Size) {
  expect error is :mismatch(first, second) and (first.rank == odd_one or second.rank == odd_one)
}

test "if one member calls another operation, all get the same error, then and afterward" {
  operations = every_operation(0, 12) + [:broadcast(1), :gather(1, 12), :gather(0, 13)]
  usual = each(operations)
  odd = each(operations.filter(other => other != usual))
  odd_one = each(0, 2)
  with Team = new_team(4, tight) {
    errors = tasks.map_index(4, rank => {
      var me = join(rank)
      error = refused(edit me, if rank == odd_one { odd } else { usual }, 12)
      expect refused(edit me, :all_gather, 4) == error
      error
    })

    expect_mismatch(errors[0], odd_one)
    expect errors.all(error => error == errors[0])
  }
}

type Difference = size | pattern | item_type

// The sizes put a call on the tray, or in several pieces, or one on each side of that line.
test "sizes, patterns and types have to match too, in any order of threads" {
  difference = each(Difference.all)
  operation = each(Operation.broadcast(0), :reduce(:sum, 0), :all_reduce(:sum), :all_gather)
  items = each(1, 2, 6, 7)
  with Team = new_team(3, tight) {
    simulate(only: [], () => on_threads((edit me) => {
      if me.rank != 2 {
        return expect_mismatch(refused(edit me, operation, items), 2)
      }

      match difference {
        :size => expect_mismatch(refused(edit me, operation, items + 1), 2)
        :pattern => expect_mismatch(refused(edit me, operation, items, :ring), 2)
        :item_type => {
          var floats = List.filled(items, 0.5)
          expect me.perform(operation, edit floats) fails :mismatch(_, _)
        }
      }
    }))
  }
}

test "a slow member still finishes the operation before a mismatch" {
  with Team = new_team(3, collective.Options { ..tight, capacity: 8 }) {
    simulate(only: [], () => on_threads((edit me) => {
      var items = [me.rank; 5]
      me.perform(:broadcast(0), edit items, :ring)
      expect items == [0; 5]
      expect refused(edit me, :broadcast(me.rank), 1) is :mismatch(_, _)
    }))
  }
}

test "if a member leaves early, the others get an error" {
  operation = each(Operation.broadcast(0), :gather(1, 6), :all_reduce(:sum), :all_gather)
  size = each(6, 12)
  with Team = new_team(3, tight) {
    simulate(only: [], () => on_threads((edit me) => {
      var items = [1]
      me.all_reduce(edit items, :sum)
      expect items == [3]
      if me.rank != 1 { expect refused(edit me, operation, size) == :left(1) }
    }))
  }
}

test "a member that panics leaves the team" {
  sim.allow_panics(1)
  with Team = new_team(3, tight) {
    tasks.each_index(3, rank => {
      _ = tasks.isolated(() => {
        var me = join(rank)
        if rank == 1 { panic("a bug in the solver") }
        expect refused(edit me, :all_gather, 6) == :left(1)
      }) catch tasks.StopReport(_) {
        expect rank == 1
      }
    })
  }
}

test "a deadline ends the wait for a member that never calls, and tells the others" {
  (operation, items) = each((Operation.all_to_all, 6), (:all_to_all, 12), (:broadcast(0), 12))
  with Team = new_team(3, tight) {
    on_threads((edit me) => {
      if me.rank == 2 { _ = tasks.sleep(1m) }
      limit = if me.rank == 0 { 1s } else { 1h }
      expect tasks.limit_waits(limit, () => refused(edit me, operation, items)) == :canceled(0)
    })
  }
}

test "a root that the team doesn't have is an error for everyone" {
  root = each(-1, 3)
  with Team = new_team(3, tight) {
    on_threads((edit me) => {
      error = refused(edit me, :broadcast(if me.rank == 1 { root } else { 0 }), 2)
      expect error is :bad_root(caller) and caller.rank == 1
    })
  }
}

test "an array that doesn't fit the shares is an error for everyone" {
  operation = each(Operation.all_to_all, :gather(0, 6), :gather(1, 6))
  with Team = new_team(3, tight) {
    on_threads((edit me) => {
      var items = if me.rank == 1 {
        List.filled(4, 0)
      } else {
        copy arrays_for(operation, 3, 6)[me.rank]
      }

      expect me.perform(operation, edit items) fails :bad_size(_, 4)
    })
  }
}

test "a rank that's taken twice doesn't leave the team waiting for the missing one" {
  wrong = each(-1, 0, 3)
  (operation, items) = (each(Operation.all_reduce(:sum), :all_gather), each(3, 12))
  with Team = new_team(3, tight) {
    errors = tasks.map([0, 1, wrong], rank => {
      var me = join(rank) catch error { return error }
      refused(edit me, operation, items)
    })

    expect errors == [:bad_rank(wrong); 3]
  }
}

test "a bad rank also reaches a member who's waiting in a later operation" {
  (operation, items) = (each(Operation.all_reduce(:sum), :all_gather), each(2, 12))
  with Team = new_team(2, tight) {
    on_threads((edit me) => {
      var first = [1]
      me.all_reduce(edit first, :sum)
      if me.rank == 1 {
        _ = tasks.sleep(1m)
        expect join(2) fails :bad_rank(2)
        _ = tasks.sleep(1h)
      }

      expect tasks.limit_waits(2m, () => refused(edit me, operation, items)) == :bad_rank(2)
    })
  }
}

test "an error says what happened" {
  call = collective.Call {
    operation: :reduce(:max, 7),
    item_type: :float,
    items: 5,
    pattern: :ring,
  }

  caller = collective.Caller { rank: 1, call }
  called = "member 1 called reduce (max) to 7 by ring on 5 F64"
  expect "{Error.bad_root(caller)}" == "{called}, but the team has no such root"
  expect "{Error.bad_size(caller, 4)}" == "{called}, but an array of 4 doesn't fit the shares"
  expect "{Error.left(2)}" == "member 2 has left the team"
  expect "{Error.canceled(2)}" == "member 2 was canceled or ran out of time"
  expect "{Error.bad_rank(-1)}" == "rank -1 is taken, or isn't in the team"
  expect "{Error.overflow(9)}" == "the total of item 9 doesn't fit in an Int"
}
