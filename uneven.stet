part of collective

// The uneven exchange, in which each member sends each other a list of any size.

// All that was sent to a member, in order of the senders' ranks, and how many items came from each.
pub data Delivery<T> { items: List<T>, counts: List<Int> }

// Sends the first `counts[0]` items to member 0, the next `counts[1]` to member 1, and so on. The
// members' sizes and counts may differ. Passing a pattern overrules the cost model, and all must
// pass the same.
pub fn Member.uneven_exchange<T: Item>(
  edit self,
  items: [T],
  counts: [Int],
  pattern: Pattern? = none,
) -> Delivery<T> fails Error uses Team, tasks {
  @wait_for_turn()
  var run = @begin_uneven(T.item_type, items.size, counts, pattern)
  @complete((edit me) => me.advance_uneven(edit run, items))
  run.received.into_delivery<T>()
}

// Returns how an uneven exchange would run if member a sent member b `counts[a][b]` items. It
// doesn't involve the others.
pub fn Member.plan_uneven(self, counts: [List<Int>], pattern: Pattern? = none) -> Plan
    uses nothing {
  require is_table(counts), counts.size == @team_size

  uneven_cost.choose(@costs, @team_size, shipments_in(counts, @piece_limit), pattern).plan
}
