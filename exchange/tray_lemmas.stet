part of tray

proof fn an_item_is_its_own_total<T: Total>(inputs: Inputs<T>, value: T, i: Int, sources: [Block]) {
  about inputs.is_total(value, i, sources)
  claim if sources is [block]
      and identical(inputs.rows.get(inputs.layout.start(block) + i), some(value)) {
    inputs.is_total(value, i, sources)
  }
}

// What has been added to the store is two of its parcels, combined.
spec fn is_combination<T: Total>(after: [T], store: [T], a: Span, b: Span, how: Combine) -> Bool {
  opaque

  a.size() == b.size()
    and a.end <= store.size
    and b.end <= store.size
    and after.size == store.size + a.size()
    and (every at, item in store { identical(after[at], item) })
    and every i in 0..a.size() {
      after[store.size + i].is_total_of([store[a.start + i], store[b.start + i]], how)
    }
}

proof fn parcels_combine<T: Total>(
  inputs: Inputs<T>,
  after: [T],
  store: [T],
  a: Span,
  of_a: [Block],
  b: Span,
  of_b: [Block],
  how: Combine,
) {
  about is_combination(after, store, a, b, how),
    inputs.are_totals(store, a.start, a.end, of_a),
    inputs.are_totals(store, b.start, b.end, of_b)

  require is_combination(after, store, a, b, how), inputs.how == how
  require inputs.are_totals(store, a.start, a.end, of_a),
    inputs.are_totals(store, b.start, b.end, of_b)

  claim inputs.are_totals(after, store.size, after.size, of_a + of_b)

  prove every at in store.size..after.size {
    inputs.is_total(after[at], at - store.size, of_a + of_b)
  } by {
    i = at - store.size
    prove after[store.size + i].is_total_of([store[a.start + i], store[b.start + i]], how)
  }
}

proof fn other_parcels_stay<T: Total>(
  inputs: Inputs<T>,
  after: [T],
  store: [T],
  a: Span,
  b: Span,
  how: Combine,
  start: Int,
  end: Int,
  sources: [Block],
) {
  about is_combination(after, store, a, b, how), inputs.are_totals(store, start, end, sources)

  require is_combination(after, store, a, b, how), inputs.are_totals(store, start, end, sources)

  claim inputs.are_totals(after, start, end, sources)
}
