import ../tests/helpers { costs }

test "a kept plan is the one that would be chosen afresh" (
  kind: Kind,
  calls: List<(u8, Pattern?)>,
) {
  tallies = Tallies.new(kind, 5)
  var planner = Planner.new(costs, tallies, 1000)
  for (pick, only) in calls {
    items = [0, 1, 3, 5000, 120_000][pick % 5]
    expect planner.plan(items, only) == cost.choose(costs, tallies, items, 1000, only)
  }
}

test limit_for {
  :all_gather, 16, 16_384  => 16_384
  :all_to_all, 4, 16_384   => 16_384
  :all_to_all, 8, 16_384   => 8192
  :all_to_all, 200, 16_384 => 4096
  :all_to_all, 200, 7      => 7
}
