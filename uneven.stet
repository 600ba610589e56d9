part of collective

// The uneven exchange, in which each member sends each other a list of any size.

// Returns how an uneven exchange would run if member a sent member b `counts[a][b]` items. It
// doesn't involve the others.
pub fn Member.plan_uneven(self, counts: [List<Int>], pattern: Pattern? = none) -> Plan
    uses nothing {
  require is_table(counts), counts.size == @team_size

  uneven_cost.choose(@costs, @team_size, shipments_in(counts, @piece_limit), pattern).plan
}
