// A member may leave at any point of an operation, however late.

import collective { Error, Member, Operation, Options, Pattern, Pending, Team, join, new_team }
import tasks
import ./helpers { arrays_for, crowded, every_operation, model, on_threads, roomy, tight }

// Each item of a block is a piece, so that an operation has many points to leave at.
const slow = Options { ..tight, piece_limit: 1 }

type Player { me: Member, pending: Pending<Int> }

// One thread starts an operation for every member, polls them in the order of `turns`, and drops
// the leavers. Each of the others has to get the model's array or else the same error. Returns how
// many got their arrays.
fn finishers(
  operation: Operation,
  pattern: Pattern,
  items: Size,
  turns: [Int],
  leavers: [Int],
) -> Int {
  size = collective.team_size()
  arrays = arrays_for(operation, size, items)
  var players = List.filled_by(size, rank => {
    var me = join(rank)
    pending = me.start(operation, arrays[rank], pattern)
    Player { me, pending }
  })

  for rank in turns { players[rank].poll() }
  for leaver in leavers { players.retain(player => player.me.rank != leaver) }
  var waiting = players.size
  for _ in 0..(items + size) * 2 * size {
    if waiting == 0 { break }
    waiting = 0
    for edit player in players { waiting += Int(not player.poll()) }
  }

  expect waiting == 0
  var finished = 0, errors = List<Error>()
  for player in take players {
    var me = take player.me
    array = me.finish(take player.pending) catch error {
      errors.push(error)
      continue
    }

    expect array == model(operation, arrays, me.rank)
    finished += 1
  }

  expect leavers.any(leaver => errors.all(error => error == :left(leaver)))
  finished
}

fn Player.poll(edit self) -> ignorable Bool { @me.poll(@pending) }

fn by_turns(size: Size, polls: Size) -> List<Int> { List.filled_by(polls, turn => turn % size) }

// There are 40 trips to the depot. Member 0 starts with one and member 1 with two, and each poll
// brings two more.
test "the last of a pair finishes an exchange just if the leaver had brought all its pieces" {
  (operation, leaver) = (each(Operation.all_gather, :all_to_all), each(0, 1))
  for polls in 0..=21 {
    with Team = new_team(2, slow) {
      expect finishers(operation, :ring, 80, by_turns(2, 2 * polls), [leaver])
        == Int(1 + leaver + 2 * polls >= 40)
    }
  }
}

test "nobody hangs, whoever leaves after however many polls" {
  (operation, pattern, leaver) = (each(every_operation(1, 15)), each(Pattern.all), each(0..3))
  var polls = 0
  while with Team = new_team(3, slow) {
    finishers(operation, pattern, 15, by_turns(3, polls), [leaver]) < 2
  } {
    polls += 1
    expect polls < 100
  }

  expect polls > 0
}

// The second may be further behind than the first, and so be needed sooner.
test "nor if two leave" {
  (operation, pattern, first) = (each(every_operation(1, 16)), each(Pattern.all), each(0..4))
  for polls in 0..12 {
    for ahead in 1..4 {
      with Team = new_team(4, slow) {
        _ = finishers(operation, pattern, 16, by_turns(4, polls), [first, (first + ahead) % 4])
      }
    }
  }
}

type TeamSize = Size where 2 <= it <= 6
type Small = Size where 1 <= it <= 3

test "nor in any order of polls" (
  size: TeamSize,
  capacity: Small,
  pick: u8,
  pattern: Pattern,
  items: u8,
  turns: List<u8>,
  leaver: u8,
) {
  operations = every_operation(items % size, items)
  operation = operations[pick % operations.size]
  with Team = new_team(size, Options { ..slow, capacity }) {
    _ = finishers(operation, pattern, items, turns.map(turn => Int(turn) % size), [leaver % size])
  }
}

// Each member polls for a while. Then the culprit leaves or runs out of time, and the others go to
// sleep in `finish`. Those who finish leave at once.
test "nor whenever each member goes to sleep, and only the culprit is ever blamed" (
  size: TeamSize,
  pattern: Pattern,
  items: u8,
  polls: [u8; 6],
  pick: u8,
  has_deadline: Bool,
) {
  culprit = pick % size
  cause: Error = if has_deadline { :canceled(culprit) } else { :left(culprit) }
  for operation in every_operation(items % size, items) {
    arrays = arrays_for(operation, size, items)
    with Team = new_team(size, Options { ..slow, costs: crowded }) {
      tasks.each_index(size, rank => {
        minutes = polls[rank] % 16
        tasks.limit_waits(if rank == culprit { 1m * minutes + 30s } else { forever }, () => {
          var me = join(rank)
          pending = me.start(operation, arrays[rank], pattern)
          for _ in 0..minutes {
            _ = tasks.sleep(1m)
            me.poll(pending)
          }

          if rank == culprit and not has_deadline { return }
          array = me.finish(pending) catch error {
            expect error == cause
            expect me.finish(me.start(operation, arrays[rank], pattern)) fails cause
            return
          }

          expect array == model(operation, arrays, rank)
        })
      })
    }
  }
}

// The members take turns, so that none can feed another the whole operation within one call.
fn get_under_way(edit me: Member, operation: Operation) -> Pending<Int> {
  _ = tasks.sleep(1m * me.rank)
  pending = me.start(operation, arrays_for(operation, me.team_size, 80)[me.rank], :ring)
  for _ in 0..4 {
    _ = tasks.sleep(10m)
    expect not me.poll(pending)
  }

  // A member that's in `finish` no longer takes turns, so this lets the others poll first.
  _ = tasks.sleep(10m)
  pending
}

const long_operations = [Operation.all_gather, :all_to_all, :all_reduce(:sum), :broadcast(1)]

test "members who are asleep are woken when another leaves late" {
  operation = each(long_operations)
  with Team = new_team(each(2, 3), slow) {
    simulate(only: [], () => on_threads((edit me) => {
      pending = get_under_way(edit me, operation)
      if me.rank == 1 { _ = tasks.sleep(1h) } else { expect me.finish(pending) fails :left(1) }
    }))
  }
}

// With 65, the members of an exchange take their own steps.
test "so are those of a large team, wherever the leaver is" {
  (operation, pattern, size) = (each(long_operations[..3]), each(Pattern.all), each(9, 65))
  leaver = each(0, size - 2)
  with Team = new_team(size, slow) {
    tasks.each_index(size, rank => {
      var me = join(rank)
      if rank != leaver { _ = tasks.sleep(1m) }
      pending = me.start(operation, List.filled(3 * size, rank), pattern)
      if rank == leaver {
        _ = tasks.sleep(1h)
      } else {
        expect me.finish(pending) fails :left(leaver)
      }
    })
  }
}

test "a member doesn't go to sleep waiting for one who has already left" {
  operation = each(long_operations)
  with Team = new_team(2, Options { ..slow, costs: crowded }) {
    on_threads((edit me) => {
      pending = get_under_way(edit me, operation)
      if me.rank == 1 { return }
      _ = tasks.sleep(1h)
      expect me.finish(pending) fails :left(1)
    })
  }
}

test "a deadline that passes late in an operation ends it for the others" {
  operation = each(long_operations)
  with Team = new_team(3, slow) {
    simulate(only: [], () => on_threads((edit me) => {
      tasks.limit_waits(if me.rank == 1 { 1h } else { 24h }, () => {
        pending = get_under_way(edit me, operation)
        if me.rank == 0 { _ = tasks.sleep(2h) }
        expect me.finish(pending) fails :canceled(1)
      })
    }))
  }
}

// Totals pass from member 2 to member 1, which is stuck, and then to the root.
test "a deadline isn't blamed on a member who finished and left" {
  with Team = new_team(3, roomy) {
    on_threads((edit me) => {
      var items = List.filled(100, 1)
      if me.rank == 1 {
        _ = me.start(:reduce(:sum, 0), items, :ring)
        _ = tasks.sleep(1h)
        return
      }

      _ = tasks.sleep(1m)
      if me.rank == 2 { return me.perform(:reduce(:sum, 0), edit items, :ring) }
      expect tasks.limit_waits(
        1m,
        () => me.perform(:reduce(:sum, 0), edit items, :ring),
      ) fails :canceled(0)
    })
  }
}
