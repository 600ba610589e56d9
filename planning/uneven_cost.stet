// Predicts how long an uneven exchange takes, and chooses its pattern. As with the other
// operations, the work is counted in the routes that would really run.

import ./cost { Costs, Demand, Plan }
import ./operation { Pattern }
import ./routes { Routes, Shipment }
import ./work { Work }

// The work for all the pieces. Its parcels differ in size, so each copy is of a single item.
data UnevenTally {
  // A round counts once for each piece that has a message in it.
  rounds: F64 = 0.0,
  // The most that any member packs, does in each half of each round, and unpacks.
  path: Work = Work {},
  total: Work = Work {},
}

// A plan, and the routes of its pattern.
pub data Choice { plan: Plan, routes: Routes }

// Returns the plan with the lowest predicted cost. If `only` names a pattern, the others aren't
// considered.
pub fn choose(costs: Costs, size: Size, shipments: [Shipment], only: Pattern?) -> Choice {
  claim only is none or only == result.plan.pattern
  claim result.routes.pattern == result.plan.pattern
  claim result.routes.size == size and result.routes.shipments == shipments
  claim identical(result.plan.predicted_ns, cost_of(costs, size, shipments, result.plan.pattern))
  claim every pattern: Pattern {
    if only is none {
      result.plan.is_as_good_as(
        pattern,
        result.plan.pieces,
        cost_of(costs, size, shipments, pattern),
      )
    }
  }

  var best = price(costs, size, shipments, only else :tree)
  if only is not none { return best }
  best = cheaper(best, price(costs, size, shipments, :ring))
  cheaper(best, price(costs, size, shipments, :doubling))
}

spec fn cost_of(costs: Costs, size: Size, shipments: [Shipment], pattern: Pattern) -> F64 {
  predict(costs, tally(Routes.new(pattern, size, shipments)))
}

fn cheaper(take first: Choice, take second: Choice) -> Choice {
  if second.plan.predicted_ns < first.plan.predicted_ns { second } else { first }
}

fn price(costs: Costs, size: Size, shipments: [Shipment], pattern: Pattern) -> Choice {
  routes = Routes.new(pattern, size, copy shipments)
  pieces = shipments.map(shipment => shipment.pieces).max() else 1
  Choice { plan: Plan { pattern, pieces, predicted_ns: predict(costs, tally(routes)) }, routes }
}

fn predict(costs: Costs, tally: UnevenTally) -> F64 {
  claim not result.is_nan()

  costs.prediction(Demand {
    chain: costs.chain_time(tally.rounds, tally.path, 1.0),
    all_work: costs.time(tally.total, 1.0),
    waits: tally.total.messages / 2.0,
    // It's priced as an all-to-all is, whatever its counts. The members all come to the office at
    // the start, and no round there has to wake one.
    waking: 0.0,
  })
}

fn tally(routes: Routes) -> UnevenTally {
  var counted = UnevenTally {}
  var by_sender = List.filled(routes.size, Work {}), by_receiver = List.filled(routes.size, Work {})
  for shipment in routes.shipments {
    by_sender[shipment.ends.from].copies += F64(shipment.items)
    by_receiver[shipment.ends.to].copies += F64(shipment.items)
  }

  counted.add_stage(edit by_sender)
  counted.add_stage(edit by_receiver)
  for round in routes.rounds {
    if round.is_empty() { continue }
    var repeats = 0.0
    for link, cargo in round {
      work = work_of(cargo, routes.shipments)
      by_sender[link.from].add(work)
      by_receiver[link.to].add(work)
      repeats = max(repeats, work.messages)
    }

    counted.rounds += repeats
    counted.add_stage(edit by_sender)
    counted.add_stage(edit by_receiver)
  }

  counted
}

// A message is sent once for each piece of its longest list.
fn work_of(cargo: [Size], shipments: [Shipment]) -> Work {
  var work = Work {}
  for at in cargo {
    pieces = F64(shipments[at].pieces)
    work.messages = max(work.messages, pieces)
    work.parcels += pieces
  }

  work
}

// Counts work that the members do side by side, and clears it for the next stage.
fn UnevenTally.add_stage(edit self, edit by_member: [Work]) {
  var most = Work {}
  for work in by_member {
    most = most.larger(work)
    @total.add(work)
  }

  @path.add(most)
  by_member.fill(Work {})
}
