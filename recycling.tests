// tests/reuse.tests has what the pool sees of this.

test "an uneven exchange's small parcels are kept by their sender, but only for two calls" {
  with Team = new_team(2, Options { costs: unmeasured }) {
    tasks.each_index(2, rank => {
      var me = join(rank)
      for items in 1..20 {
        _ = me.uneven_exchange(List.filled(2 * items, 7), [items, items])
        expect me.recycler.held.size == min(items, 2)
        expect me.recycler.loans.is_empty() and me.recycler.ready.is_empty()
      }
    })
  }
}
