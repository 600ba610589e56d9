import clock { FakeClock }
import ./tests/helpers

// What the probes would take on a machine that had exactly these costs.
fn ideal_timings(costs: Costs, team_size: Size) -> Timings {
  turns = F64(team_size) / costs.cores
  round = costs.latency + 2.0 * (costs.message + costs.parcel)
  Timings {
    one_busy: 1000.0,
    all_busy: turns * 1000.0,
    cached: turns * 1000.0,
    relay: turns * 32.0 * round,
    heavy_relay: turns * 32.0 * (round + 2.0 * 32.0 * costs.parcel),
    stream: turns * 32.0 * (costs.message + costs.parcel),
    copying: turns * 4.0 * (round + 2.0 * 16_384.0 * costs.copy_item),
    combining: turns * (16_384.0 * costs.copy_item + 3.0 * (round + 16_384.0 * costs.combine_item)),
    chain: F64(team_size) * (62.5 + round + costs.wake),
  }
}

test "the costs are worked back from the timings, even if members share cores" {
  costs = Costs { ..helpers.costs, wake: each(0.0, 8000.0) }
  team_size = each(4, 16)
  expect ideal_timings(costs, team_size).costs(team_size) == costs
}

test "any timings give usable costs, even from a clock that stood still" (
  micros: [u32; 9],
  others: u8,
) {
  nanos = micros.map(time => 1000.0 * F64(time))
  timings = Timings {
    one_busy: nanos[0],
    all_busy: nanos[1],
    relay: nanos[2],
    heavy_relay: nanos[3],
    stream: nanos[4],
    copying: nanos[5],
    combining: nanos[6],
    cached: nanos[7],
    chain: nanos[8],
  }

  team_size = Int(others) + 1
  costs = timings.costs(team_size)
  expect 1.0 <= costs.cores <= F64(team_size)
  if timings.cached > 0.0 { expect costs.copy_item > 0.0 and costs.combine_item > 0.0 }
}

test "members that measure all get the same costs, on channels of one message" {
  size = each(1, 2, 3, 5)
  with Team = new_team(size, Options { capacity: 1 }) {
    measured = tasks.map_index(size, rank => {
      var me = join(rank), count = [1]
      me.all_reduce(edit count, :sum)
      expect count == [size]
      me.costs
    })

    expect measured.all(costs => costs == measured[0])
  }
}

// The simulated clock stands still while members work, so there every timing is 0.
test "so do members whose own timings differ" {
  with Team = new_team(3) {
    measured = tasks.map_index(3, rank => {
      with Clock = FakeClock { step: rank + 1 } { join(rank).costs }
    })

    expect measured[0].copy_item > 0.0 and measured.all(costs => costs == measured[0])
  }
}

// Member 0's clock is the slowest, so the others seem to have had little of a core.
test "only a team that has many members for each core counts the time to wake a thread" {
  size = each(4, 6)
  with Team = new_team(size, Options { capacity: 1 }) {
    tasks.each_index(size, rank => {
      costs = with Clock = FakeClock { step: 1 + 100 * rank } { join(rank).costs }
      expect costs.cores == 1.0 and (costs.wake > 0.0) == (size == 6)
    })
  }
}

test "nobody hangs in the chain if a member leaves, and all get the same error" {
  leaver = each(0..4)
  with Team = new_team(4, Options { capacity: 1, costs: unmeasured }) {
    simulate(only: [], () => tasks.each_index(4, rank => {
      var me = join(rank), x = 1.0
      if rank != leaver { expect me.time_chain(edit x) fails :left(leaver) }
    }))
  }
}

test "a bad rank doesn't leave the others waiting to measure" {
  with Team = new_team(2) {
    tasks.each_index(2, _ => { expect join(0) fails :bad_rank(0) })
  }
}

// Every pattern moves the same items, so only the desk can tell which one was played.
test "the desk plays the script of the plan's pattern, and no other" {
  (operation, items) = (each(Operation.all_gather, :all_to_all), each(8, 800))
  named: Pattern? = each(none, :tree, :ring, :doubling)
  costs = Costs { ..unmeasured, latency: 600.0, cores: 8.0 }
  var team = new_team(8, Options { costs, piece_limit: 40 })
  with Team = edit team {
    tasks.each_index(8, rank => {
      var me = join(rank), zeros = List.filled(items, 0)
      expect me.plan(operation, items).pattern == :doubling
      me.perform(operation, edit zeros, named)
    })
  }

  expect team[desk_key].subjects()
    == [Subject { kind: kind_of(operation), pattern: named else :doubling, root: 0 }]
}

fn Station.subjects(self) -> List<Subject> { @role.as_desk().scripts.written.keys() }

test "a member plans each kind of operation for its own team, costs and limit" {
  size = each(1, 2, 5, 20)
  costs = helpers.costs
  with Team = new_team(size, Options { costs, piece_limit: 10_000 }) {
    var me = join(size / 2)
    for items in [0, 20, 3_000_000, 20] {
      operations: List<Operation> = [
        :broadcast(0),
        :gather(0, items),
        :reduce(:min, 0),
        :all_gather,
        :all_to_all,
        :all_reduce(:sum),
      ]
      for i, kind in Kind.all {
        limit = limit_for(kind, size, 10_000)
        expect me.plan(operations[i], items)
          == cost.choose(costs, Tallies.new(kind, size), items, limit, none)
      }
    }
  }
}
