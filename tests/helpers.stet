// What the scripts in test/ and slow/ share with the tests. The helpers that only tests use are in
// helpers.tests, which a script can't import.

import collective { Costs, Pattern }

pub const costs = Costs {
  latency: 600.0,
  message: 150.0,
  parcel: 20.0,
  copy_item: 0.5,
  combine_item: 0.75,
  cores: 4.0,
}

// Members that share a core go to sleep at once, where others would first take a second look.
pub const crowded = Costs { ..costs, cores: 1.0 }

pub const any_pattern: List<Pattern?> = [none, :tree, :ring, :doubling]
