// Predicts how long an operation takes, and chooses its pattern and its number of pieces.

import ./operation { Pattern }
import ./tally { Tallies, Tally, Work }

// An array may be cut into up to 2^8 times as many pieces as its size calls for.
const most_halvings = 8

pub type Nanoseconds = F64 where it.is_finite() and it >= 0.0

// How long things take on one machine, for one size of team.
pub data Costs {
  // The wait between sending a message and receiving it.
  latency: Nanoseconds,
  // The work of sending a message, or of receiving one.
  message: Nanoseconds,
  // What each parcel in the message adds to that.
  parcel: Nanoseconds,
  copy_item: Nanoseconds,
  combine_item: Nanoseconds,
  // How many members can really work at once.
  cores: F64,
} where cores >= 1.0

// The most items that a parcel may hold.
pub type PieceLimit = Size where it >= 1

// How an operation will run.
pub data Plan { pattern: Pattern, pieces: Size, predicted_ns: F64 } where pieces >= 1

Plan is Shown {
  fn text(self) -> Text {
    pieces = @pieces.with_noun("piece", "pieces")
    "{@pattern.name} in {pieces}, predicted to take {(@predicted_ns / 1000.0).to_fixed(1)} us"
  }
}

// Returns the plan with the lowest predicted cost, for an array of `items` items. If `only` names a
// pattern, the others aren't considered. A tie goes to the earlier pattern and the fewer pieces.
pub fn choose(
  costs: Costs,
  tallies: Tallies,
  items: Size,
  limit: PieceLimit,
  only: Pattern?,
) -> Plan {
  if only is some(pattern) {
    return costs.cheapest_cut(pattern, tallies.of(pattern), items, limit)
  }

  var best = costs.cheapest_cut(:tree, tallies.tree, items, limit)
  best = cheaper(best, costs.cheapest_cut(:ring, tallies.ring, items, limit))
  cheaper(best, costs.cheapest_cut(:doubling, tallies.doubling, items, limit))
}

fn Costs.cheapest_cut(
  self,
  pattern: Pattern,
  tally: Tally,
  items: Size,
  limit: PieceLimit,
) -> Plan {
  block_items = items.ceil_div(tally.blocks)
  fewest = max(1, block_items.ceil_div(limit))
  var best = Plan { pattern, pieces: fewest, predicted_ns: @predict(tally, items, fewest) }

  // More pieces only help where they overlap.
  if not tally.is_one_way { return best }
  for halvings in 1..=most_halvings {
    if fewest > (block_items >> halvings) { break }
    pieces = fewest << halvings
    best = cheaper(best, Plan { pattern, pieces, predicted_ns: @predict(tally, items, pieces) })
  }

  best
}

fn cheaper(first: Plan, second: Plan) -> Plan {
  if second.predicted_ns < first.predicted_ns { second } else { first }
}

// An operation takes as long as its longest chain of steps, unless there's more work in all than
// the cores can do in that time.
fn Costs.predict(self, tally: Tally, items: Size, pieces: Size) -> F64 {
  count = F64(pieces)
  parcel_items = F64(items) / (F64(tally.blocks) * count)
  first_piece = F64(tally.rounds) * @latency + @time(tally.path, parcel_items)
  later_piece = if tally.is_one_way { @time(tally.busiest, parcel_items) } else { first_piece }

  // When members share cores, each wait for a message is a switch between them, which is work too.
  waits = F64(tally.total.messages / 2) * (if tally.is_one_way { 1.0 } else { count })
  all_work = count * @time(tally.total, parcel_items) + waits * @latency
  max(first_piece + (count - 1.0) * later_piece, all_work / @cores)
}

fn Costs.time(self, work: Work, parcel_items: F64) -> F64 {
  per_item = F64(work.copies) * @copy_item + F64(work.combines) * @combine_item
  F64(work.messages) * @message + F64(work.parcels) * @parcel + parcel_items * per_item
}
