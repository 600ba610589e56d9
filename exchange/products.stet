// Multiplies integers so that any order and grouping give the same answer.
//
// A partial product that doesn't fit in an Int isn't yet an overflow: 2^63 comes back if it's
// multiplied by -1, and anything does by 0. But only 0 brings back one that's beyond 2^63 either
// way. So that one is *capped*, which replaces it with the number from 2^64 up to 2^65 that has the
// same low 64 bits.

import ./totals { capped }

const exact_limit: i128 = 1 << 63

pub fn capped_product(a: i128, b: i128) -> i128 {
  claim result == capped(a * b)

  if a == 0 or b == 0 { return 0 }
  if is_exact(a) and is_exact(b) and is_exact(a * b) { return a * b }
  i128(u64.wrap(a) *% u64.wrap(b)) + (1 << 64)
}

fn is_exact(product: i128) -> Bool { -exact_limit <= product <= exact_limit }
