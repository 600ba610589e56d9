// What a total is, in exact arithmetic. Parcels and the tray keep totals in different forms, and
// the claims of both are in these terms.

part totals_lemmas

import ../planning/operation { Combine }

pub spec fn combined_ints(how: Combine, a: Int, b: Int) -> Int {
  match how {
    :sum => a + b
    :min => if a < b { a } else { b }
    :max => if a < b { b } else { a }
    :product => a * b
  }
}

// A product that's beyond 2^63 either way is replaced by another that has its low 64 bits.
pub spec fn capped(product: Int) -> Int {
  if -(1 << 63) <= product <= 1 << 63 { product } else { product.floor_mod(1 << 64) + (1 << 64) }
}

// What's kept of a true total while it's worked out.
pub spec fn kept(how: Combine, total: Int) -> Int {
  if how is :product { capped(total) } else { total }
}

pub spec fn is_total(total: Int, terms: [Int], how: Combine) -> Bool {
  match how {
    :sum => total == terms.sum()
    :min => terms.has(total) and every term in terms { total <= term }
    :max => terms.has(total) and every term in terms { term <= total }
    :product => total == product_of(terms)
  }
}

pub spec fn product_of(terms: [Int]) -> Int {
  last = terms.last() else return 1
  product_of(terms[..terms.size - 1]) * last
}

// `total` is the true product, or both are capped to the same number.
pub spec fn stands_for_product(total: Int, terms: [Int]) -> Bool {
  opaque

  capped(total) == capped(product_of(terms))
}

pub spec fn fits(total: Int) -> Bool { -(1 << 63) <= total < 1 << 63 }

// A member gets the low 64 bits of each total, and the position of the first that doesn't fit.
pub spec fn are_low_bits(items: [Int], totals: [Int]) -> Bool {
  items.size == totals.size
    and every i, item in items { fits(item) and (totals[i] - item) % (1 << 64) == 0 }
}

pub spec fn is_first_overflow(overflow: Int?, totals: [Int]) -> Bool {
  at = overflow else return every total in totals { fits(total) }
  0 <= at < totals.size and not fits(totals[at]) and every i in 0..at { fits(totals[i]) }
}

// The true totals decide what a member gets, whatever form they were kept in.
pub proof fn totals_decide_the_answer(totals: [Int], a: [Int], b: [Int], at: Int?, other_at: Int?) {
  claim if are_low_bits(a, totals) and are_low_bits(b, totals) { a == b }
  claim if is_first_overflow(at, totals) and is_first_overflow(other_at, totals) { at == other_at }
  claim if are_low_bits(a, totals) and is_first_overflow(none, totals) { a == totals }
}

// What's read out of a capped product is what the true one would give. So with no error, it's
// exact.
pub proof fn capping_leaves_the_answer_alone(
  totals: [Int],
  products: [Int],
  items: [Int],
  overflow: Int?,
) {
  require totals.size == products.size
  require every i, total in totals { capped(total) == capped(products[i]) }

  claim are_low_bits(items, totals) == are_low_bits(items, products)
  claim is_first_overflow(overflow, totals) == is_first_overflow(overflow, products)
  claim if are_low_bits(items, totals) and is_first_overflow(none, totals) { items == products }
}

// An order in which to combine some items, two at a time. Each pattern has its own.
pub spec type Grouping = item(Int) | pair(Grouping, Grouping)

spec fn Grouping.items(self) -> [Int] {
  match self {
    :item(item) => [item]
    :pair(left, right) => left.items() + right.items()
  }
}

spec fn Grouping.total(self, how: Combine) -> Int {
  claim is_total(result, @items(), how)

  match self {
    :item(item) => item
    :pair(left, right) => {
      proof products_join(left.items(), right.items())
      combined_ints(how, left.total(how), right.total(how))
    }
  }
}

// The same, as parcels and the tray work it out.
spec fn Grouping.kept_total(self, how: Combine) -> Int {
  match self {
    :item(item) => item
    :pair(left, right) => kept(how, combined_ints(how, left.kept_total(how), right.kept_total(how)))
  }
}

pub proof fn only_the_true_total_counts(how: Combine, grouping: Grouping) {
  require every item in grouping.items() { fits(item) }

  claim grouping.kept_total(how) == kept(how, grouping.total(how))

  if grouping is :pair(left, right) {
    only_the_true_total_counts(how, left)
    only_the_true_total_counts(how, right)
    capping_factors_changes_nothing(left.total(how), right.total(how))
  }
}

pub proof fn any_grouping_gives_the_same_total(how: Combine, a: Grouping, b: Grouping) {
  require is_permutation(a.items(), b.items())

  claim a.total(how) == b.total(how)

  order_leaves_a_product_alone(a.items(), b.items())
}

pub spec fn combined_floats(how: Combine, a: F64, b: F64) -> F64 {
  match how {
    :sum => a + b
    :min => min(a, b)
    :max => max(a, b)
    :product => a * b
  }
}

// Partners in a doubling combine the same two parcels from opposite sides.
pub proof fn floats_combine_from_either_side(how: Combine, a: F64, b: F64) {
  claim identical(combined_floats(how, a, b), combined_floats(how, b, a))
}
