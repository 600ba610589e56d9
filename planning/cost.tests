import ../tests/helpers
import ./operation { Kind }

const usual = Costs { ..helpers.costs, cores: 64.0 }

fn choice(kind: Kind, size: Size, items: Size, cores: F64) -> Pattern {
  choose(Costs { ..usual, cores }, Tallies.new(kind, size), items, 16384, none).pattern
}

test choice {
  :all_reduce, 16, 1, 16.0         => :doubling
  :all_reduce, 16, 1_000_000, 16.0 => :ring
  :all_reduce, 16, 1, 1.0          => :tree
  :broadcast, 15, 1, 15.0          => :tree
  :reduce, 8, 10_000_000, 8.0      => :ring
  :all_to_all, 16, 16, 16.0        => :doubling
}

test "a pair swaps its totals, even if messages arrive at once" {
  costs = Costs { ..usual, latency: 0.0 }
  expect choose(costs, Tallies.new(:all_reduce, 2), 1, 16384, none).pattern == :doubling
}

test "a prediction adds up the rounds, the messages and the copies" {
  chain = Tallies.new(:broadcast, 4).ring
  expect usual.predict(chain, 1000, 1) == 3.0 * (600.0 + 2.0 * (150.0 + 20.0)) + 2.0 * 500.0

  // The second half follows one member's work behind the first.
  expect usual.predict(chain, 1000, 2) == 3.0 * 940.0 + 2.0 * 250.0 + (2.0 * 170.0 + 250.0)

  // One core does every member's work in turn.
  expect Costs { ..usual, cores: 1.0 }.predict(chain, 1000, 1)
    == 3.0 * 600.0 + 6.0 * 170.0 + 4.0 * 500.0
}

test "combining has its own price, and where data flows both ways, each piece has its own waits" {
  // Each of a pair sends, receives, makes three copies and combines once.
  swap = Tallies.new(:all_reduce, 2).doubling
  piece = 600.0 + 2.0 * 170.0 + 500.0 * (3.0 * 0.5 + 0.75)
  expect usual.predict(swap, 1000, 2) == 2.0 * piece
  expect Costs { ..usual, cores: 1.0 }.predict(swap, 1000, 2) == 4.0 * piece
}

test "where data flows one way, each round wakes a thread, however many pieces follow" {
  (kind, pieces, cores) = (each(Kind.all), each(1, 4), each(1.0, 64.0))
  (awake, tally) = (Costs { ..usual, cores }, Tallies.new(kind, 4).ring)
  expect Costs { ..awake, wake: 8000.0 }.predict(tally, 1024, pieces)
      - awake.predict(tally, 1024, pieces)
    == if kind is :broadcast | :gather | :reduce { 3.0 * 8000.0 } else { 0.0 }
}

// These costs were measured on four threads.
test "so a large team on shared threads doesn't sum by the ring, even if it measures no latency" {
  (size, items) = each((1000, 10_000), (256, 16_000), (64, 16_000))
  costs = Costs {
    latency: 0.0,
    message: 750.0,
    parcel: 7.0,
    copy_item: 1.3,
    combine_item: 1.85,
    cores: 3.7,
    wake: 7000.0,
  }

  expect choose(costs, Tallies.new(:reduce, size), items, 16384, none).pattern == :tree
}

test "an array that fits one parcel is still cut, if the pieces gain by overlapping" {
  tallies = Tallies.new(:reduce, 8)
  expect choose(usual, tallies, 16384, 16384, :ring).pieces == 16
  expect choose(usual, tallies, 16, 16384, :ring).pieces == 1
}

test "a prediction that's too large for a float loses to one that isn't" {
  costs = Costs { ..usual, parcel: F64.max_value() / 27.0 }
  tallies = Tallies.new(:all_to_all, 4)
  expect choose(costs, tallies, 4, 16384, :tree).predicted_ns == F64.infinity()
  expect choose(costs, tallies, 4, 16384, none).pattern == :ring
}

test "a tie goes to the tree, then to the ring, and then to the fewer pieces" {
  free = Costs { ..usual, latency: 0.0, message: 0.0, parcel: 0.0, copy_item: 0.0 }
  expect choose(free, Tallies.new(:broadcast, 4), 1000, 400, none)
    == Plan { pattern: :tree, pieces: 3, predicted_ns: 0.0 }

  // A pair's ring is the same as its doubling.
  expect choice(:all_gather, 2, 1000, 2.0) == :ring
}

type TeamSize = Size where 1 <= it <= 12

test "no plan is predicted to cost less than the chosen one" (
  kind: Kind,
  size: TeamSize,
  items: Size,
  limit: PieceLimit,
  times: [u16; 6],
  cores: TeamSize,
) {
  costs = Costs {
    latency: F64(times[0]),
    message: F64(times[1]),
    parcel: F64(times[2]),
    copy_item: F64(times[3]) / 256.0,
    combine_item: F64(times[4]) / 256.0,
    cores: F64(cores),
    wake: F64(times[5]),
  }

  tallies = Tallies.new(kind, size)
  chosen = choose(costs, tallies, items, limit, none)
  tally = tallies.of(chosen.pattern)
  expect chosen.predicted_ns == costs.predict(tally, items, chosen.pieces)
  expect items.ceil_div(tally.blocks).ceil_div(chosen.pieces) <= limit
  for pattern in Pattern.all {
    other = choose(costs, tallies, items, limit, pattern)
    expect other.pattern == pattern and chosen.predicted_ns <= other.predicted_ns
  }
}
