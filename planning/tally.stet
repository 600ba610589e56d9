// Counts the work in a team's schedules. The cost model reads these counts, so it has no formulas
// for each pattern that could drift from what really runs.

import ./operation { Kind, Pattern }
import ./patterns
import ./schedule { Step, TimedStep }
import ./work { Work }

// The work for one piece of an array. Each copy or combine is of a parcel's items.
pub data Tally {
  blocks: Size,
  rounds: Size,
  is_one_way: Bool,
  // The most that any member does in each half of a round, added up over the rounds.
  path: Work,
  // The most that any member does in all.
  busiest: Work,
  total: Work,
} where blocks >= 1

pub data Tallies { tree: Tally, ring: Tally, doubling: Tally }

pub fn Tallies.new(kind: Kind, size: Size) -> Tallies {
  require size >= 1

  claim every pattern: Pattern { identical(result.of(pattern), tally(kind, pattern, size)) }

  Tallies {
    tree: tally(kind, :tree, size),
    ring: tally(kind, :ring, size),
    doubling: tally(kind, :doubling, size),
  }
}

pub fn Tallies.of(self, pattern: Pattern) -> Tally {
  match pattern {
    :tree => @tree
    :ring => @ring
    :doubling => @doubling
  }
}

fn tally(kind: Kind, pattern: Pattern, size: Size) -> Tally {
  var most_in_half = List<Work>(), busiest = Work {}, total = Work {}, rounds: Size = 0
  for member in 0..size {
    schedule = patterns.schedule(kind, pattern, size, 0, member)
    rounds = schedule.rounds
    most_in_half.grow_to(2 * (rounds + 1), Work {})
    var own = Work {}, is_shared = List.filled(schedule.labels.size, false)
    for steps in schedule.steps.chunks_by(half_round) {
      var work = Work {}
      for timed in steps { count(edit work, timed.step, edit is_shared) }
      half = half_round(steps[0])
      most_in_half[half] = most_in_half[half].larger(work)
      own.add(work)
    }

    busiest = busiest.larger(own)
    total.add(own)
  }

  var path = Work {}
  for work in most_in_half { path.add(work) }
  Tally {
    blocks: patterns.block_count(kind, pattern, size),
    rounds,
    is_one_way: kind.is_one_way(),
    path,
    busiest,
    total,
  }
}

// A message has to be sent before it's received, even though two different members do that.
fn half_round(timed: TimedStep) -> Size {
  2 * timed.round + Int(timed.step is :receive(_, _) | :merge(_, _) | :add_own(_))
}

// `is_shared` says which slots hold a parcel that another member has too. Changing one copies it.
fn count(edit work: Work, step: Step, edit is_shared: [Bool]) {
  match step {
    :pack(_) | :unpack(_) => work.copies += 1.0
    :add_own(_) => work.combines += 1.0
    :send(_, parcels) => {
      count_message(edit work, parcels.size)
      for parcel in parcels { is_shared[parcel.slot] = not parcel.is_last }
    }
    :receive(_, slots) => count_message(edit work, slots.size)
    :merge(_, slot) => {
      count_message(edit work, 1)
      work.combines += 1.0
      if replace(edit is_shared[slot], false) { work.copies += 1.0 }
    }
  }
}

fn count_message(edit work: Work, parcels: Size) {
  work.messages += 1.0
  work.parcels += F64(parcels)
}
