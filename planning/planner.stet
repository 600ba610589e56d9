// Plans one kind of operation. A solver makes the same few calls over and over, so the last few
// plans are kept.

import ./cost { Costs, PieceLimit, Plan, is_the_best }
import ./operation { Kind, Pattern }
import ./tally { Tallies }

const plans_kept = 4

// A member holds a piece of every block at once in an all-to-all, so a larger team gets smaller
// parcels, down to a size where passing them costs more than that saves.
const all_to_all_piece_items = 65_536
const least_all_to_all_limit = 4096

pub type Planner {
  pub readonly costs: Costs,
  pub readonly tallies: Tallies,
  pub readonly limit: PieceLimit,
  kept: List<Kept> = [],
}
  claim every kept in @kept {
    is_the_best(kept.plan, @costs, @tallies, kept.items, @limit, kept.only)
  }

type Kept { items: Size, only: Pattern?, plan: Plan }

pub fn Planner.new(costs: Costs, tallies: Tallies, limit: PieceLimit) -> Planner {
  Planner { costs, tallies, limit }
}

// Returns what `cost.choose` does.
pub fn Planner.plan(edit self, items: Size, only: Pattern?) -> Plan {
  claim is_the_best(result, @costs, @tallies, items, @limit, only)
  claim identical(self, Planner { ..old self, kept: @kept })

  for kept in @kept {
    if kept.items == items and kept.only == only { return kept.plan }
  }

  plan = cost.choose(@costs, @tallies, items, @limit, only)
  @kept.truncate(plans_kept - 1)
  @kept.insert(0, Kept { items, only, plan })
  plan
}

// Returns the most items that a piece takes from a block, given the team's own limit.
pub fn limit_for(kind: Kind, team_size: Size, limit: PieceLimit) -> PieceLimit {
  require team_size >= 1

  if kind is not :all_to_all { return limit }
  min(limit, max(least_all_to_all_limit, all_to_all_piece_items / team_size))
}
