// Predicts how long an operation takes, and chooses its pattern and its number of pieces.

import ./operation { Pattern }
import ./tally { Tallies, Tally }
import ./work { Work }

// An array may be cut into up to 2^8 times as many pieces as its size calls for.
const most_halvings = 8

pub type Nanoseconds = F64 where it.is_finite() and it >= 0.0

// How long things take on one machine, for one size of team.
pub data Costs {
  // The wait between sending a message and receiving it.
  latency: Nanoseconds,
  // The work of sending a message, or of receiving one.
  message: Nanoseconds,
  // What each parcel in the message adds to that.
  parcel: Nanoseconds,
  copy_item: Nanoseconds,
  combine_item: Nanoseconds,
  // How many members can really work at once.
  cores: F64,
  // What a wait takes beyond the latency, if the receiver's thread has gone to sleep.
  wake: Nanoseconds = 0.0,
} where cores >= 1.0

// The most items that a parcel may hold.
pub type PieceLimit = Size where it >= 1

// How an operation will run.
pub data Plan { pattern: Pattern, pieces: Size, predicted_ns: F64 } where pieces >= 1

Plan is Shown {
  fn text(self) -> Text {
    pieces = @pieces.with_noun("piece", "pieces")
    "{@pattern.name} in {pieces}, predicted to take {(@predicted_ns / 1000.0).to_fixed(1)} us"
  }
}

// The patterns and the numbers of pieces that a plan may have.
spec fn is_considered(
  pattern: Pattern,
  pieces: Int,
  tally: Tally,
  items: Size,
  limit: PieceLimit,
  only: Pattern?,
) -> Bool {
  (only is none or only == pattern)
    and any halvings in 0..=most_halvings { piece_count(tally, items, limit, halvings) == pieces }
}

// A plan is preferred to one that costs more. A tie goes to the tree, then to the ring, and then to
// the fewer pieces.
pub spec fn Plan.is_as_good_as(self, pattern: Pattern, pieces: Int, predicted_ns: F64) -> Bool {
  if @predicted_ns != predicted_ns { return @predicted_ns < predicted_ns }
  if @pattern == pattern { @pieces <= pieces } else { @pattern is :tree or pattern is :doubling }
}

// The plan is one of those that are considered, and is preferred to all the others.
pub spec fn is_the_best(
  plan: Plan,
  costs: Costs,
  tallies: Tallies,
  items: Size,
  limit: PieceLimit,
  only: Pattern?,
) -> Bool {
  own = tallies.of(plan.pattern)
  is_considered(plan.pattern, plan.pieces, own, items, limit, only)
    and identical(plan.predicted_ns, costs.predict(own, items, plan.pieces))
    and plan.pieces * limit * own.blocks >= items
    and every pattern: Pattern {
      if only is none or only == pattern {
        plan.beats_every_cut(costs, pattern, tallies.of(pattern), items, limit)
      }
    }
}

spec fn Plan.beats_every_cut(
  self,
  costs: Costs,
  pattern: Pattern,
  tally: Tally,
  items: Size,
  limit: PieceLimit,
) -> Bool {
  every halvings in 0..=most_halvings {
    if piece_count(tally, items, limit, halvings) is some(pieces) {
      @is_as_good_as(pattern, pieces, costs.predict(tally, items, pieces))
    }
  }
}

// Only one plan is the best, so members who have the same costs choose the same.
pub proof fn the_best_is_unique(
  a: Plan,
  b: Plan,
  costs: Costs,
  tallies: Tallies,
  items: Size,
  limit: PieceLimit,
  only: Pattern?,
) {
  require is_the_best(a, costs, tallies, items, limit, only)
  require is_the_best(b, costs, tallies, items, limit, only)

  claim a.pattern == b.pattern and a.pieces == b.pieces
}

// Returns the plan with the lowest predicted cost, for an array of `items` items. If `only` names a
// pattern, the others aren't considered.
pub fn choose(
  costs: Costs,
  tallies: Tallies,
  items: Size,
  limit: PieceLimit,
  only: Pattern?,
) -> Plan {
  claim is_the_best(result, costs, tallies, items, limit, only)

  first = only else :tree
  fewest = fewest_pieces(tallies.of(first), items, limit)
  predicted_ns = costs.predict(tallies.of(first), items, fewest)
  var best = Plan { pattern: first, pieces: fewest, predicted_ns }
  best = costs.improve(best, first, tallies.of(first), items, limit)
  if only is not none { return best }
  best = costs.improve(best, :ring, tallies.ring, items, limit)
  costs.improve(best, :doubling, tallies.doubling, items, limit)
}

// Returns the cheapest of a plan and each way to cut the array for one pattern.
fn Costs.improve(
  self,
  plan: Plan,
  pattern: Pattern,
  tally: Tally,
  items: Size,
  limit: PieceLimit,
) -> Plan {
  proved require not plan.predicted_ns.is_nan()
  proved require plan.is_as_good_as(pattern, fewest_pieces(tally, items, limit), plan.predicted_ns)
  claim identical(result, plan)
    or (result.predicted_ns < plan.predicted_ns
      and is_considered(result.pattern, result.pieces, tally, items, limit, pattern)
      and identical(result.predicted_ns, @predict(tally, items, result.pieces))
      and result.pieces * limit * tally.blocks >= items)
  claim result.beats_every_cut(self, pattern, tally, items, limit)

  var best = plan
  for halvings in 0..most_halvings + 1 {
    pieces = piece_count(tally, items, limit, halvings) else break
    predicted_ns = @predict(tally, items, pieces)
    if predicted_ns < best.predicted_ns { best = Plan { pattern, pieces, predicted_ns } }
  }

  best
}

fn fewest_pieces(tally: Tally, items: Size, limit: PieceLimit) -> Size {
  claim result >= 1 and result * limit * tally.blocks >= items

  max(1, items.ceil_div(tally.blocks).ceil_div(limit))
}

// Returns how many pieces there are once the fewest have been halved some times, or none if that
// isn't worth considering. More pieces only help where they overlap, and each needs an item.
fn piece_count(tally: Tally, items: Size, limit: PieceLimit, halvings: Size) -> Size? {
  require halvings <= most_halvings

  fewest = fewest_pieces(tally, items, limit)
  if halvings == 0 { return fewest }
  if not tally.is_one_way or fewest > (items.ceil_div(tally.blocks) >> halvings) { return none }
  fewest << halvings
}

fn Costs.predict(self, tally: Tally, items: Size, pieces: Size) -> F64 {
  claim not result.is_nan()

  count = F64(pieces)
  parcel_items = F64(items) / (F64(tally.blocks) * count)
  first_piece = @chain_time(F64(tally.rounds), tally.path, parcel_items)
  later_piece = if tally.is_one_way { @time(tally.busiest, parcel_items) } else { first_piece }

  // Where data flows one way, the members that it hasn't reached are idle, so each round wakes one.
  // After that, the pieces follow one another with no more waits.
  waking = if tally.is_one_way { F64(tally.rounds) * @wake } else { 0.0 }
  waiting_pieces = if tally.is_one_way { 1.0 } else { count }
  @prediction(Demand {
    chain: first_piece + (count - 1.0) * later_piece,
    all_work: count * @time(tally.total, parcel_items),
    waits: tally.total.messages / 2.0 * waiting_pieces,
    waking,
  })
}

// The rest is shared with the uneven exchange. Its pieces differ from one another, so it counts and
// adds up its work in its own way, in uneven_cost.stet.

// What an operation asks of the machine. All but `waits` are times.
internal data Demand {
  // The longest chain of steps that have to follow one another.
  chain: F64,
  // All the members' steps, and how often they wait for a message.
  all_work: F64,
  waits: F64,
  waking: F64,
}

// An operation takes as long as its longest chain of steps, unless there's more work in all than
// the cores can do in that time.
internal fn Costs.prediction(self, demand: Demand) -> F64 {
  claim not result.is_nan()

  // When members share cores, each wait for a message is a switch between them, which is work too.
  shared = (demand.all_work + demand.waits * @latency) / @cores
  time = max(demand.chain, shared) + demand.waking

  // A time that overflows may come out as NaN, and no other plan would be cheaper than that.
  if time.is_nan() { F64.infinity() } else { time }
}

// Returns the time for this work, with a wait in each round.
internal fn Costs.chain_time(self, rounds: F64, work: Work, pass_items: F64) -> F64 {
  rounds * @latency + @time(work, pass_items)
}

// Each copy or combine is a pass over `pass_items` items.
internal fn Costs.time(self, work: Work, pass_items: F64) -> F64 {
  per_item = work.copies * @copy_item + work.combines * @combine_item
  work.messages * @message + work.parcels * @parcel + pass_items * per_item
}
