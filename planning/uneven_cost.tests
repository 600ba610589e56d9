import ../tests/helpers { table_from }
import ./cost
import ./routes { shipments_in }
import ./tally { Tallies }

const usual = Costs { ..helpers.costs, cores: 64.0 }

fn plan_for(costs: Costs, counts: [List<Int>], only: Pattern?) -> Plan {
  choose(costs, counts.size, shipments_in(counts, 1000), only).plan
}

// By doubling, member 0 sends both lists to member 1 in the first round, which passes one on in the
// second. The lists have three pieces and one, and the last list is sent in the second round.
test "a prediction adds up each piece's rounds and messages, and the copies" {
  counts: List<List<Int>> = [[9, 2500, 0, 400], [0, 0, 0, 0], [1500, 0, 0, 0], [0, 0, 0, 0]]
  first_round = 3.0 * 600.0 + 2.0 * (3.0 * 150.0 + 4.0 * 20.0)
  second_round = 2.0 * 600.0 + 2.0 * (2.0 * 150.0 + 2.0 * 20.0)
  predicted_ns = first_round + second_round + (2900.0 + 2500.0) * 0.5
  expect plan_for(usual, counts, :doubling) == Plan { pattern: :doubling, pieces: 3, predicted_ns }

  // One core does every member's work in turn.
  expect plan_for(Costs { ..usual, cores: 1.0 }, counts, :doubling).predicted_ns
    == 6.0 * (600.0 + 2.0 * 150.0) + 2.0 * 7.0 * 20.0 + 2.0 * 4400.0 * 0.5
}

// An all-to-all's tree unpacks between its rounds, which makes its longest chain differ.
test "lists of one size are priced as an all-to-all is" {
  (pattern, items) = (each(Pattern.all), each(1, 1000, 3000))
  costs = Costs { ..usual, cores: if pattern is :tree { 1.0 } else { each(1.0, 64.0) } }
  for size in 2..=17 {
    expect plan_for(costs, List.filled(size, List.filled(size, items)), pattern)
      == cost.choose(costs, Tallies.new(:all_to_all, size), size * items, 1000, pattern)
  }
}

test "a tie goes to the tree, and then to the ring" {
  expect plan_for(usual, [[0, 0], [0, 0]], none)
    == Plan { pattern: :tree, pieces: 1, predicted_ns: 0.0 }
  expect plan_for(usual, [[0, 5], [0, 0]], none).pattern == :tree
  expect plan_for(usual, [[0, 5], [5, 0]], none).pattern == :ring
}

test "any counts can be priced, and a prediction that's too large for a float is infinite" {
  counts = List.filled(4, List.filled(4, Int.max_value()))
  expect plan_for(usual, counts, none).predicted_ns.is_finite()
  expect plan_for(Costs { ..usual, parcel: F64.max_value() }, counts, none).predicted_ns
    == F64.infinity()
}

type TeamSize = Size where 1 <= it <= 12

test "the chosen plan is the first of those that are predicted to cost the least" (
  size: TeamSize,
  picks: List<(u8, u8, u16)>,
  times: [u8; 4],
  cores: TeamSize,
) {
  costs = Costs {
    ..usual,
    latency: F64(times[0]),
    message: F64(times[1]),
    parcel: F64(times[2]),
    copy_item: F64(times[3]) / 256.0,
    cores: F64(cores),
  }

  counts = table_from(size, picks, items => items)
  plans = Pattern.all.map(pattern => plan_for(costs, counts, pattern))
  expect plan_for(costs, counts, none) == plans.sorted_by(plan => plan.predicted_ns)[0]
}
