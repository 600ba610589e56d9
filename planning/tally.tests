test "a broadcast down a chain" {
  expect Tallies.new(:broadcast, 4).ring == Tally {
    blocks: 1,
    rounds: 3,
    is_one_way: true,
    path: Work { messages: 6.0, parcels: 6.0, copies: 2.0 },
    busiest: Work { messages: 2.0, parcels: 2.0, copies: 1.0 },
    total: Work { messages: 6.0, parcels: 6.0, copies: 4.0 },
  }
}

test "a ring passes over each member's array twice, however large the team is" {
  for size in 2..20 {
    work = Tallies.new(:all_reduce, size).ring.busiest
    expect work.copies + work.combines == F64(2 * size)
  }
}

test "doubling copies its total in each round, since its partner still reads the old one" {
  expect Tallies.new(:all_reduce, 8).doubling.busiest
    == Work { messages: 6.0, parcels: 6.0, copies: 5.0, combines: 3.0 }
}

test "a team of one does nothing" {
  expect Tallies.new(each(Kind.all), 1).of(each(Pattern.all)).total == Work {}
}
