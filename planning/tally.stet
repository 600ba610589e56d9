// Counts the work in a team's schedules. The cost model reads these counts, so it has no formulas
// for each pattern that could drift from what really runs.

import ./operation { Kind, Pattern }
import ./patterns
import ./schedule { Step, TimedStep }

// A message and its parcels count once for the sender and once for the receiver. `copies` and
// `combines` count passes over a parcel's items.
pub data Work { messages: Size = 0, parcels: Size = 0, copies: Size = 0, combines: Size = 0 }

// The work for one piece of an array.
pub data Tally {
  blocks: Size,
  rounds: Size,
  is_one_way: Bool,
  // The most that any member does in each half of a round, added up over the rounds.
  path: Work,
  // The most that any member does in all.
  busiest: Work,
  total: Work,
} where blocks >= 1

pub data Tallies { tree: Tally, ring: Tally, doubling: Tally }

pub fn Tallies.new(kind: Kind, size: Size) -> Tallies {
  require size >= 1

  claim every pattern: Pattern { result.of(pattern) == tally(kind, pattern, size) }

  Tallies {
    tree: tally(kind, :tree, size),
    ring: tally(kind, :ring, size),
    doubling: tally(kind, :doubling, size),
  }
}

pub fn Tallies.of(self, pattern: Pattern) -> Tally {
  match pattern {
    :tree => @tree
    :ring => @ring
    :doubling => @doubling
  }
}

fn tally(kind: Kind, pattern: Pattern, size: Size) -> Tally {
  var most_in_half = List<Work>(), busiest = Work {}, total = Work {}, rounds: Size = 0
  for member in 0..size {
    schedule = patterns.schedule(kind, pattern, size, 0, member)
    rounds = schedule.rounds
    most_in_half.grow_to(2 * (rounds + 1), Work {})
    var own = Work {}, is_shared = List.filled(schedule.labels.size, false)
    for steps in schedule.steps.chunks_by(half_round) {
      var work = Work {}
      for timed in steps { work.count(timed.step, edit is_shared) }
      half = half_round(steps[0])
      most_in_half[half] = most_in_half[half].larger(work)
      own = own.plus(work)
    }

    busiest = busiest.larger(own)
    total = total.plus(own)
  }

  var path = Work {}
  for work in most_in_half { path = path.plus(work) }
  Tally {
    blocks: patterns.block_count(kind, pattern, size),
    rounds,
    is_one_way: kind.is_one_way(),
    path,
    busiest,
    total,
  }
}

// A message has to be sent before it's received, even though two different members do that.
fn half_round(timed: TimedStep) -> Size {
  2 * timed.round + Int(timed.step is :receive(_, _) | :merge(_, _) | :add_own(_))
}

// `is_shared` says which slots hold a parcel that another member has too. Changing one copies it.
fn Work.count(edit self, step: Step, edit is_shared: [Bool]) {
  match step {
    :pack(_) | :unpack(_) => @copies += 1
    :add_own(_) => @combines += 1
    :send(_, parcels) => {
      @count_message(parcels.size)
      for parcel in parcels { is_shared[parcel.slot] = not parcel.is_last }
    }
    :receive(_, slots) => @count_message(slots.size)
    :merge(_, slot) => {
      @count_message(1)
      @combines += 1
      @copies += Int(replace(edit is_shared[slot], false))
    }
  }
}

fn Work.count_message(edit self, parcels: Size) {
  @messages += 1
  @parcels += parcels
}

fn Work.plus(self, other: Work) -> Work { @join(other, (a, b) => a + b) }

fn Work.larger(self, other: Work) -> Work { @join(other, max) }

fn Work.join(self, other: Work, f: fn(Size, Size) -> Size) -> Work {
  Work {
    messages: f(@messages, other.messages),
    parcels: f(@parcels, other.parcels),
    copies: f(@copies, other.copies),
    combines: f(@combines, other.combines),
  }
}
