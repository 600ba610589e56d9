// What a total is, in exact arithmetic. Parcels and the tray keep totals in different forms, and
// the claims of both are in these terms.

import ../planning/operation { Combine }

pub spec fn combined_ints(how: Combine, a: Int, b: Int) -> Int {
  match how {
    :sum => a + b
    :min => if a < b { a } else { b }
    :max => if a < b { b } else { a }
    :product => a * b
  }
}

pub spec fn is_total(total: Int, terms: [Int], how: Combine) -> Bool {
  match how {
    :sum => total == terms.sum()
    :min => terms.has(total) and every term in terms { total <= term }
    :max => terms.has(total) and every term in terms { term <= total }
    :product => total == product_of(terms)
  }
}

pub spec fn product_of(terms: [Int]) -> Int {
  last = terms.last() else return 1
  product_of(terms[..terms.size - 1]) * last
}

pub spec fn fits(total: Int) -> Bool { -(1 << 63) <= total < 1 << 63 }

// A member gets the low 64 bits of each total, and the position of the first that doesn't fit.
pub spec fn are_low_bits(items: [Int], totals: [Int]) -> Bool {
  items.size == totals.size
    and every i, item in items { fits(item) and (totals[i] - item) % (1 << 64) == 0 }
}

pub spec fn is_first_overflow(overflow: Int?, totals: [Int]) -> Bool {
  at = overflow else return every total in totals { fits(total) }
  0 <= at < totals.size and not fits(totals[at]) and every i in 0..at { fits(totals[i]) }
}

// The true totals decide what a member gets, whatever form they were kept in.
pub proof fn totals_decide_the_answer(totals: [Int], a: [Int], b: [Int], at: Int?, other_at: Int?) {
  claim if are_low_bits(a, totals) and are_low_bits(b, totals) { a == b }
  claim if is_first_overflow(at, totals) and is_first_overflow(other_at, totals) { at == other_at }
  claim if are_low_bits(a, totals) and is_first_overflow(none, totals) { a == totals }
}

// An order in which to combine some items, two at a time. Each pattern has its own.
pub spec type Grouping = item(Int) | pair(Grouping, Grouping)

spec fn Grouping.items(self) -> [Int] {
  match self {
    :item(item) => [item]
    :pair(left, right) => left.items() + right.items()
  }
}

spec fn Grouping.total(self, how: Combine) -> Int {
  claim is_total(result, @items(), how)

  match self {
    :item(item) => item
    :pair(left, right) => combined_ints(how, left.total(how), right.total(how))
  }
}

pub proof fn any_grouping_gives_the_same_total(how: Combine, a: Grouping, b: Grouping) {
  require is_permutation(a.items(), b.items())

  claim a.total(how) == b.total(how)
}

pub spec fn combined_floats(how: Combine, a: F64, b: F64) -> F64 {
  match how {
    :sum => a + b
    :min => min(a, b)
    :max => max(a, b)
    :product => a * b
  }
}

// Partners in a doubling combine the same two parcels from opposite sides.
pub proof fn floats_combine_from_either_side(how: Combine, a: F64, b: F64) {
  claim identical(combined_floats(how, a, b), combined_floats(how, b, a))
}
