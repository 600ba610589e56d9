import ./schedule { Step, Use }

// In these tests, a block holds the names of the original blocks that were combined into it. A name
// is a member and an index.
type Contents = List<(Int, Int)>

type Player { schedule: Schedule, array: List<Contents>, slots: List<Contents?>, at: Size = 0 }
type Message { round: Size, labels: List<Label>, parcels: List<Contents> }

// Each channel holds one message.
type Channels = Map<(Int, Int), Message>

fn Player.use(edit self, parcel: Use) -> Contents {
  contents = copy @slots[parcel.slot] else panic("the slot is empty")
  if parcel.is_last { @slots[parcel.slot] = none }
  contents
}

fn Player.combine(edit self, slot: Size, more: Contents) {
  @slots[slot] = (@use(Use { slot }) + more).sorted()
}

// Takes the next step, or returns false if there's none that can be taken.
fn Player.advance(edit self, me: Int, edit channels: Channels) -> Bool {
  timed = copy @schedule.steps.get(@at) else return false
  match timed.step {
    :pack(slot) => @slots[slot] = @array[@schedule.labels[slot].source]
    :unpack(parcel) => {
      contents = @use(parcel)
      @array[@schedule.labels[parcel.slot].target] = contents
    }
    :add_own(slot) => @combine(slot, copy @array[@schedule.labels[slot].source])
    :send(to, parcels) => {
      if channels.has((me, to)) { return false }
      labels = parcels.map(parcel => @schedule.labels[parcel.slot])
      channels[(me, to)] = Message {
        round: timed.round,
        labels,
        parcels: parcels.map(p => @use(p)),
      }
    }
    :receive(from, slots) => {
      message = channels.swap_remove((from, me)) else return false
      expect message.round == timed.round
      expect message.labels == slots.map(slot => @schedule.labels[slot])
      for i, slot in slots { @slots[slot] = message.parcels[i] }
    }
    :merge(from, slot) => {
      message = channels.swap_remove((from, me)) else return false
      expect message.round == timed.round and message.labels == [@schedule.labels[slot]]
      @combine(slot, message.parcels[0])
    }
  }

  @at += 1
  true
}

// Runs a team's schedules until nobody can move, and returns the arrays. Whether they finish
// doesn't depend on the order of turns, since no member can stop another from taking its next step.
fn play(schedules: [Schedule]) -> List<List<Contents>> {
  var players = List.filled_by(schedules.size, me => Player {
    schedule: schedules[me],
    array: List.filled_by(schedules[me].blocks, index => [(me, index)]),
    slots: List.filled(schedules[me].labels.size, none),
  })

  var channels = Map<(Int, Int), Message>(), has_moved = true
  while replace(edit has_moved, false) {
    for me, edit player in players {
      while player.advance(me, edit channels) { has_moved = true }
    }
  }

  expect channels.is_empty()
  for player in players {
    expect player.at == player.schedule.steps.size
    expect player.slots.all(slot => slot is none)
  }

  players.map(player => player.array)
}

fn expected(kind: Kind, size: Size, root: Int, me: Int, index: Int) -> Contents {
  match kind {
    :broadcast => [(root, index)]
    :gather if me == root => [(index, index)]
    :reduce if me == root => List.filled_by(size, member => (member, index))
    :gather | :reduce => [(me, index)]
    :all_gather => [(index, index)]
    :all_to_all => [(index, me)]
    :all_reduce => List.filled_by(size, member => (member, index))
  }
}

fn team(kind: Kind, pattern: Pattern, size: Size, root: Size = 0) -> List<Schedule> {
  List.filled_by(size, member => schedule(kind, pattern, size, root, member))
}

fn check_team(kind: Kind, pattern: Pattern, size: Size, root: Size) {
  for me, array in play(team(kind, pattern, size, root)) {
    for index, contents in array { expect contents == expected(kind, size, root, me, index) }
  }
}

test "every schedule finishes on channels of one message, with each block where it belongs" {
  kind = each(Kind.all)
  pattern = each(Pattern.all)
  for size in 1..=9 {
    for root in 0..size { check_team(kind, pattern, size, root) }
  }

  for size in 10..=34 { check_team(kind, pattern, size, size / 3) }
  for size in [63, 64, 65] { check_team(kind, pattern, size, size - 1) }
}

fn count_steps(schedules: [Schedule], matches: fn(Step) -> Bool) -> Int {
  schedules.sum(each => each.steps.count(timed => matches(timed.step)))
}

test "a block that's only moved is copied once by its owner, and once by each member who wants it" {
  pattern = each(Pattern.all)
  for size in 2..=17 {
    copies: List<(Kind, Int, Int)> = [
      (:broadcast, 1, size - 1),
      (:gather, size - 1, size - 1),
      (:all_gather, size, size * (size - 1)),
      (:all_to_all, size * (size - 1), size * (size - 1)),
    ]

    for (kind, packs, unpacks) in copies {
      schedules = team(kind, pattern, size)
      expect count_steps(schedules, step => step is :pack(_)) == packs
      expect count_steps(schedules, step => step is :unpack(_)) == unpacks
    }
  }
}

fn rounds(kind: Kind, pattern: Pattern, size: Size) -> Size {
  schedule(kind, pattern, size, 0, 0).rounds
}

test rounds {
  :broadcast, :tree, 1         => 0
  :broadcast, :tree, 7         => 2
  :broadcast, :ring, 7         => 6
  :broadcast, :doubling, 8     => 3
  :gather, :doubling, 9        => 4
  :reduce, :tree, 1000         => 9
  :all_gather, :doubling, 5    => 3
  :all_gather, :ring, 5        => 4
  :all_to_all, :doubling, 1000 => 10
  :all_to_all, :tree, 7        => 4
  :all_reduce, :doubling, 8    => 3
  :all_reduce, :doubling, 9    => 5
  :all_reduce, :ring, 4        => 6
}

test "a member passes a broadcast on before it takes its own copy" {
  expect schedule(:broadcast, :doubling, 4, 0, 1).lines()
    == ["round 1: receive [0] from 0", "round 2: send [0] to 3", "at the end: unpack [0]"]
}

test "a total grows in its parcel" {
  expect schedule(:reduce, :tree, 7, 0, 1).lines()
    == ["round 1: receive [0] from 4, add own [0], merge [0] from 3", "round 2: send [0] to 0"]
}

test "a member unpacks what it has while it waits for more" {
  expect schedule(:all_to_all, :doubling, 4, 0, 0).lines() == [
    "round 1: pack [0>1], pack [0>2], pack [0>3], send [0>1 0>3] to 1, receive [3>0 3>2] from 3",
    "round 2: send [0>2 3>2] to 2, unpack [3>0], receive [2>0 1>0] from 2",
    "at the end: unpack [2>0], unpack [1>0]",
  ]
}
