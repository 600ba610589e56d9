// Predicts how long an uneven exchange takes, and chooses its pattern. As with the other
// operations, the work is counted in the routes that would really run.

import ./cost { Costs, Plan }
import ./operation { Pattern }
import ./routes { Routes, Shipment }

// The work for all the pieces. A message and its parcels count once for the sender and once for the
// receiver, and so does an item. These are floats because a table may have any counts.
data Load { messages: F64 = 0.0, parcels: F64 = 0.0, items: F64 = 0.0 }

data UnevenTally {
  // A round counts once for each piece that has a message in it.
  rounds: F64 = 0.0,
  // The most that any member packs, does in each half of each round, and unpacks.
  path: Load = Load {},
  total: Load = Load {},
}

// A plan, and the routes of its pattern.
pub data Choice { plan: Plan, routes: Routes }

// Returns the plan with the lowest predicted cost. If `only` names a pattern, the others aren't
// considered.
pub fn choose(costs: Costs, size: Size, shipments: [Shipment], only: Pattern?) -> Choice {
  claim only is none or only == result.plan.pattern
  claim result.routes.pattern == result.plan.pattern
  claim result.routes.size == size and result.routes.shipments == shipments
  claim identical(result.plan.predicted_ns, cost_of(costs, size, shipments, result.plan.pattern))
  claim every pattern: Pattern {
    if only is none {
      result.plan.is_as_good_as(
        pattern,
        result.plan.pieces,
        cost_of(costs, size, shipments, pattern),
      )
    }
  }

  var best = price(costs, size, shipments, only else :tree)
  if only is not none { return best }
  best = cheaper(best, price(costs, size, shipments, :ring))
  cheaper(best, price(costs, size, shipments, :doubling))
}

spec fn cost_of(costs: Costs, size: Size, shipments: [Shipment], pattern: Pattern) -> F64 {
  predict(costs, tally(Routes.new(pattern, size, shipments)))
}

fn cheaper(take first: Choice, take second: Choice) -> Choice {
  if second.plan.predicted_ns < first.plan.predicted_ns { second } else { first }
}

fn price(costs: Costs, size: Size, shipments: [Shipment], pattern: Pattern) -> Choice {
  routes = Routes.new(pattern, size, copy shipments)
  pieces = shipments.map(shipment => shipment.pieces).max() else 1
  Choice { plan: Plan { pattern, pieces, predicted_ns: predict(costs, tally(routes)) }, routes }
}

// It takes as long as its longest chain of steps, unless there's more work in all than the cores
// can do in that time. When members share cores, each wait for a message is work too.
fn predict(costs: Costs, tally: UnevenTally) -> F64 {
  claim not result.is_nan()

  chain = tally.rounds * costs.latency + tally.path.time(costs)
  all_work = tally.total.time(costs) + tally.total.messages / 2.0 * costs.latency
  time = max(chain, all_work / costs.cores)
  if time.is_nan() { F64.infinity() } else { time }
}

fn Load.time(self, costs: Costs) -> F64 {
  @messages * costs.message + @parcels * costs.parcel + @items * costs.copy_item
}

fn tally(routes: Routes) -> UnevenTally {
  var counted = UnevenTally {}
  var by_sender = List.filled(routes.size, Load {}), by_receiver = List.filled(routes.size, Load {})
  for shipment in routes.shipments {
    by_sender[shipment.ends.from].items += F64(shipment.items)
    by_receiver[shipment.ends.to].items += F64(shipment.items)
  }

  counted.add_stage(edit by_sender)
  counted.add_stage(edit by_receiver)
  for round in routes.rounds {
    if round.is_empty() { continue }
    var repeats = 0.0
    for link, cargo in round {
      load = load_of(cargo, routes.shipments)
      by_sender[link.from].add(load)
      by_receiver[link.to].add(load)
      repeats = max(repeats, load.messages)
    }

    counted.rounds += repeats
    counted.add_stage(edit by_sender)
    counted.add_stage(edit by_receiver)
  }

  counted
}

// A message is sent once for each piece of its longest list.
fn load_of(cargo: [Size], shipments: [Shipment]) -> Load {
  var load = Load {}
  for at in cargo {
    pieces = F64(shipments[at].pieces)
    load.messages = max(load.messages, pieces)
    load.parcels += pieces
  }

  load
}

// Counts work that the members do side by side, and clears it for the next stage.
fn UnevenTally.add_stage(edit self, edit by_member: [Load]) {
  var most = Load {}
  for load in by_member {
    most = most.join(load, (a, b) => max(a, b))
    @total.add(load)
  }

  @path.add(most)
  by_member.fill(Load {})
}

fn Load.add(edit self, more: Load) { self = @join(more, (a, b) => a + b) }

fn Load.join(self, other: Load, f: fn(F64, F64) -> F64) -> Load {
  Load {
    messages: f(@messages, other.messages),
    parcels: f(@parcels, other.parcels),
    items: f(@items, other.items),
  }
}
