import collective { Operation, Options, Pattern, Team, join, new_team }
import sim
import tasks
import ./helpers { arrays_for, every_operation, model, on_threads, tight }

test "many operations can be under way, and be finished in any order" {
  pattern = each(Pattern.all)
  with Team = new_team(each(1, 2, 5), tight) {
    on_threads((edit me) => {
      operations = every_operation(me.team_size - 1, 11)
      var tickets = operations.map(operation => {
        (operation, me.start(operation, arrays_for(operation, me.team_size, 11)[me.rank], pattern))
      })

      if me.rank % 2 == 0 { tickets.reverse() }
      for (operation, pending) in take tickets {
        expect me.finish(pending)
          == model(operation, arrays_for(operation, me.team_size, 11), me.rank)
      }
    })
  }
}

test "one thread can play a whole team, since starting and polling never wait" {
  pattern = each(Pattern.all)
  operation = each(every_operation(1, 9))
  arrays = arrays_for(operation, 4, 9)
  with Team = new_team(4, tight) {
    var members = List.filled_by(4, rank => join(rank))
    tickets = List.filled_by(4, rank => members[rank].start(operation, arrays[rank], pattern))
    for _ in 0..100 {
      for rank, edit me in members { me.poll(tickets[rank]) }
    }

    for rank, pending in take tickets {
      expect members[rank].poll(pending)
      expect members[rank].finish(pending) == model(operation, arrays, rank)
    }
  }
}

test "the others finish a broadcast while its root is busy" {
  with Team = new_team(3, Options { ..tight, capacity: 2 }) {
    on_threads((edit me) => {
      began = Clock.monotonic()
      pending = me.start(:broadcast(0), [me.rank + 7, 1, 2])
      if me.rank == 0 { _ = tasks.sleep(1h) }
      expect me.finish(pending) == [7, 1, 2]
      expect (Clock.monotonic() - began >= 1h) == (me.rank == 0)
    })
  }
}

test "started and plain calls match each other, in any order of threads" {
  with Team = new_team(3, tight) {
    simulate(only: [], () => on_threads((edit me) => {
      floats = me.start(:all_reduce(:max), [F64(me.rank), -1.0, 0.5])
      var ints: List<Int> = [me.rank, 1, 2]
      if me.rank == 0 {
        ints = me.finish(me.start(:all_reduce(:sum), ints))
      } else {
        me.all_reduce(edit ints, :sum)
      }

      expect ints == [3, 3, 6]
      expect me.poll(floats)
      expect me.finish(floats) == [2.0, -1.0, 0.5]
    }))
  }
}

test "each started operation reports its own outcome" {
  with Team = new_team(2, tight) {
    simulate(only: [], () => on_threads((edit me) => {
      too_large = me.start(:all_reduce(:sum), [Int.max_value()])
      fine = me.start(:all_reduce(:sum), [1])
      mismatched = me.start(:broadcast(me.rank), [1])
      too_late = me.start(:all_gather, [1, 2])
      expect me.finish(too_late) fails :mismatch(_, _)
      expect me.finish(mismatched) fails :mismatch(_, _)
      expect me.finish(fine) == [2]
      expect me.finish(too_large) fails :overflow(0)
    }))
  }
}

test "another member's ticket is a panic, and doesn't get this member's array" {
  only_polls = each(false, true)
  sim.allow_panics(1)
  with Team = new_team(2, tight) {
    expect tasks.isolated(() => {
      var first = join(0), second = join(1)
      theirs = first.start(:all_to_all, [1, 2])
      _own = second.start(:all_to_all, [3, 4])
      if only_polls { _ = second.poll(theirs) } else { _ = second.finish(theirs) }
    }) fails tasks.StopReport(_)
  }
}

test "a member that leaves in the middle of an operation doesn't hang the others" {
  pattern = each(Pattern.all)
  operation =
    each(Operation.all_reduce(:sum), :all_to_all, :all_gather, :broadcast(1), :gather(1, 24))
  arrays = arrays_for(operation, 3, 24)
  with Team = new_team(3, Options { ..tight, piece_limit: 1 }) {
    simulate(only: [], () => on_threads((edit me) => {
      // Member 1 starts alone, or the others might feed it the whole operation within that call.
      if me.rank != 1 { _ = tasks.sleep(1m) }
      pending = me.start(operation, arrays[me.rank], pattern)
      if me.rank == 1 {
        _ = tasks.sleep(1h)
        return
      }

      expect me.finish(pending) fails :left(1)
    }))
  }
}

test "a member sends as many pieces as a channel holds, and no more until one is received" {
  capacity = each(1, 2, 5)
  with Team = new_team(2, Options { ..tight, capacity }) {
    var me = join(0)
    pending = me.start(:broadcast(0), List.filled(40, 7))
    expect not me.poll(pending)
    expect Team.send.calls.count(call => call.result is some((:done, _))) == capacity
  }
}

test "nor does an all-gather take more pieces to the depot at once" {
  capacity = each(1, 2, 5)
  with Team = new_team(2, Options { ..tight, capacity }) {
    var me = join(0)
    pending = me.start(:all_gather, List.filled(120, 7))
    expect not me.poll(pending)
    expect Team.bring_to_depot.calls.map(call => call.args.bundle[0]?.size() else 0)
      == [capacity * tight.piece_limit]
  }
}
