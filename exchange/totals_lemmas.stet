part of totals

proof fn capping_a_factor_changes_nothing(a: Int, b: Int) {
  claim capped(capped(a) * b) == capped(a * b)
}

pub proof fn capping_factors_changes_nothing(a: Int, b: Int) {
  claim capped(capped(a) * capped(b)) == capped(a * b)

  // The caps come off one factor at a time.
  capping_a_factor_changes_nothing(a, capped(b))
  capping_a_factor_changes_nothing(b, a)
}

pub proof fn products_join(a: [Int], b: [Int]) {
  claim product_of(a + b) == product_of(a) * product_of(b)
}

proof fn a_factor_comes_out(terms: [Int], at: Int) {
  require 0 <= at < terms.size

  claim product_of(terms) == product_of(terms.without(at)) * terms[at]
}

proof fn order_leaves_a_product_alone(a: [Int], b: [Int]) {
  require is_permutation(a, b)

  claim product_of(a) == product_of(b)

  if a.last() is some(last) {
    at = b.find(last) else return
    a_factor_comes_out(b, at)
    order_leaves_a_product_alone(a[..a.size - 1], b.without(at))
  }
}

proof fn an_item_is_its_own_product(total: Int, terms: [Int]) {
  about stands_for_product(total, terms)
  claim if terms == [total] { stands_for_product(total, terms) }
}

proof fn two_items_multiply(total: Int, terms: [Int]) {
  about stands_for_product(total, terms)
  claim if terms is [a, b] and total == capped(a * b) { stands_for_product(total, terms) }
}

proof fn capped_products_join(
  total: Int,
  pair: [Int],
  a: Int,
  of_a: [Int],
  b: Int,
  of_b: [Int],
  terms: [Int],
) {
  about stands_for_product(total, pair),
    stands_for_product(a, of_a),
    stands_for_product(b, of_b),
    stands_for_product(total, terms)

  require pair == [a, b], terms == of_a + of_b
  require stands_for_product(total, pair), stands_for_product(a, of_a), stands_for_product(b, of_b)

  claim stands_for_product(total, terms)

  products_join(of_a, of_b)
  capping_factors_changes_nothing(a, b)
  capping_factors_changes_nothing(product_of(of_a), product_of(of_b))
}
