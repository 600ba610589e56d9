// What messages carry, and the arithmetic that combines it.

import ../planning/operation { Combine }
import ./lanes { copy_in_lanes, in_lanes, pair_in_lanes, run_of }
import ./products { capped_product }
import ./totals {
  are_low_bits, capped, combined_ints, combined_floats, fits, is_first_overflow, kept,
}

// An array of any type that a team can exchange, so that one channel can carry them all.
pub type Items = ints(List<Int>) | floats(List<F64>)

pub table ItemType | title: Str {
  int              | "Int"
  float            | "F64"
}

// An integer sum wraps as it goes, because that gives the same bits in any order. `carries` keeps
// what was lost: an item's true total is its value plus its carry times 2^64. The list is empty
// until something wraps. A product is kept in the same way, once it has been capped.
pub type Parcel { items: Items, carries: List<Int> = [] }
  claim @carries.size <= (if @items is :ints(ints) { ints.size } else { 0 })

// The true totals that a parcel of integers stands for, or the capped ones if they're products.
pub spec fn totals_in(parcel: Parcel) -> [Int] {
  :ints(ints) = parcel.items else return []
  range_list(0, ints.size).map(i => true_total(ints, parcel.carries, i))
}

spec fn true_total(values: [Int], carries: [Int], i: Int) -> Int {
  require 0 <= i < values.size

  values[i] + (carries.get(i) else 0) * (1 << 64)
}

// Only a sum or a product can outgrow an Int, so `min` and `max` never meet a total that has.
spec fn can_combine(how: Combine, a: [Int], b: [Int]) -> Bool {
  a.size == b.size
    and (how is :sum | :product or every i in 0..a.size { fits(a[i]) and fits(b[i]) })
}

spec fn each_combined(how: Combine, a: [Int], b: [Int]) -> [Int] {
  require a.size == b.size

  range_list(0, a.size).map(i => kept(how, combined_ints(how, a[i], b[i])))
}

// Members agree on the type before they look inside a parcel, so these never get another's items.
pub trait Item: Plain {
  const item_type: ItemType
  const zero: Self
  wrap(take items: List<Self>) -> Items uses nothing

  view(items: Items) -> [Self] uses nothing
    claim identical(Self.wrap(result), items)

  unwrap(take items: Items) -> List<Self> uses nothing
    claim identical(Self.wrap(result), items)

  combine(
    edit totals: [Self],
    edit carries: List<Int>,
    more: [Self],
    more_carries: [Int],
    how: Combine,
  ) uses nothing
    require more_carries.size <= more.size
    claim match (Self.wrap(old totals), Self.wrap(more), Self.wrap(totals)) {
      (:ints(before), :ints(items), :ints(after)) => before.size == items.size
        and after.size == items.size
        and carries.size <= max(old carries.size, items.size)
        and (how is :sum | :product or carries == old carries)
        and every i, item in items {
          if how is :sum | :product {
            (a, b) = (true_total(before, old carries, i), true_total(items, more_carries, i))
            true_total(after, carries, i) == kept(how, combined_ints(how, a, b))
          } else {
            after[i] == combined_ints(how, before[i], item)
          }
        }
      (:floats(_), :floats(_), :floats(_)) => carries == old carries
      else => false
    }
}

pub Int is Item {
  item_type = ItemType.int
  zero = 0

  fn wrap(take items: List<Int>) -> Items { :ints(items) }

  fn view(items: Items) -> [Int] {
    if items is :ints(ints) { ints } else { wrong_type() }
  }

  fn unwrap(take items: Items) -> List<Int> {
    if take items is :ints(ints) { ints } else { wrong_type() }
  }

  fn combine(
    edit totals: [Int],
    edit carries: List<Int>,
    more: [Int],
    more_carries: [Int],
    how: Combine,
  ) {
    if how is :product {
      return multiply(edit totals, edit carries, more, more_carries)
    }

    if combine_ints(edit totals, more, how) { count_carries(edit carries, totals, more) }
    if how is :sum { add_carries(edit carries, more_carries) }
  }
}

pub F64 is Item {
  item_type = ItemType.float
  zero = 0.0

  fn wrap(take items: List<F64>) -> Items { :floats(items) }

  fn view(items: Items) -> [F64] {
    if items is :floats(floats) { floats } else { wrong_type() }
  }

  fn unwrap(take items: Items) -> List<F64> {
    if take items is :floats(floats) { floats } else { wrong_type() }
  }

  fn combine(
    edit totals: [F64],
    edit _carries: List<Int>,
    more: [F64],
    _more_carries: [Int],
    how: Combine,
  ) {
    combine_floats(edit totals, more, how)
  }
}

pub fn Parcel.pack<T: Item>(items: [T]) -> Parcel {
  claim if T.wrap(items) is :ints(ints) { totals_in(result) == ints }

  Parcel { items: T.wrap(copy items) }
}

// Does what `pack` does, with room to be repacked with up to `room` items.
pub fn Parcel.pack_with_room<T: Item>(items: [T], room: Size) -> Parcel {
  claim identical(result, Parcel.pack(items))

  var packed = List<T>()
  packed.reserve(room)
  packed.extend(items)
  Parcel { items: T.wrap(packed) }
}

// Does what `pack` does, in this parcel's memory if it holds the same type.
pub fn Parcel.repack<T: Item>(edit self, items: [T]) {
  claim identical(self, Parcel.pack(items))

  var packed: List<T> = if @item_type() == T.item_type {
    T.unwrap(replace(edit @items, :ints([])))
  } else {
    []
  }

  packed.truncate(items.size)
  copy_in_lanes(edit packed, items[..packed.size])
  packed.extend(items[packed.size..])
  self = Parcel { items: T.wrap(packed) }
}

pub fn Parcel.item_type(self) -> ItemType {
  if @items is :ints(_) { :int } else { :float }
}

pub fn Parcel.size(self) -> Size {
  match @items {
    :ints(ints) => ints.size
    :floats(floats) => floats.size
  }
}

pub fn Parcel.unpack<T: Item>(self, edit into: [T]) {
  claim identical(T.wrap(into), @items)
  claim if T.wrap(into) is :ints(ints) { are_low_bits(ints, totals_in(self)) }

  copy_in_lanes(edit into, T.view(@items))
}

pub fn Parcel.add_own<T: Item>(edit self, own: [T], how: Combine) {
  claim if T.wrap(own) is :ints(ints) and can_combine(how, totals_in(old self), ints) {
    totals_in(self) == each_combined(how, totals_in(old self), ints)
  }

  @combine(own, [], how)
}

// Does the work of `add_own`, `unpack` and `first_overflow` in one pass.
pub fn Parcel.add_to<T: Item>(self, edit own: [T], how: Combine) -> Int? {
  claim if T.wrap(old own) is :ints(ints) and can_combine(how, totals_in(self), ints) {
    totals = each_combined(how, totals_in(self), ints)
    T.wrap(own) is :ints(items)
      and are_low_bits(items, totals)
      and is_first_overflow(result, totals)
  }

  var carries = List<Int>()
  T.combine(edit own, edit carries, T.view(@items), @carries, how)
  carries.find_where(carry => carry != 0)
}

pub fn Parcel.merge(edit self, other: Parcel, how: Combine) {
  claim if can_combine(how, totals_in(old self), totals_in(other)) {
    totals_in(self) == each_combined(how, totals_in(old self), totals_in(other))
  }

  match other.items {
    :ints(ints) => @combine(ints, other.carries, how)
    :floats(floats) => @combine(floats, [], how)
  }
}

fn Parcel.combine<T: Item>(edit self, more: [T], more_carries: [Int], how: Combine) {
  var totals = T.unwrap(replace(edit @items, :ints([])))
  T.combine(edit totals, edit @carries, more, more_carries, how)
  @items = T.wrap(totals)
}

// Returns the position of the first total that doesn't fit in an Int.
pub fn Parcel.first_overflow(self) -> Int? {
  claim is_first_overflow(result, totals_in(self))

  @carries.find_where(carry => carry != 0)
}

fn wrong_type() -> never { panic("a parcel holds another type than the team agreed on") }

// Returns whether any sum wrapped.
simd fn combine_ints(edit totals: [Int], more: [Int], how: Combine) -> Bool {
  require totals.size == more.size

  claim result == (how is :sum and any i, item in more { not fits((old totals)[i] + item) })
  claim every i, item in more {
    totals[i]
      == if how is :sum {
        (old totals)[i] +% item
      } else {
        combined_ints(how, (old totals)[i], item)
      }
  }

  match how {
    :sum => return add_in_lanes(edit totals, more)
    :min => pair_in_lanes(edit totals, more, (total, item) => min(total, item))
    :max => pair_in_lanes(edit totals, more, (total, item) => max(total, item))
    :product => panic("a product needs its carries")
  }

  false
}

inline fn add_in_lanes(edit totals: [Int], more: [Int]) -> Bool {
  require totals.size == more.size

  claim result == any i, item in more { not fits((old totals)[i] + item) }
  claim every i, item in more { totals[i] == (old totals)[i] +% item }

  spec before = totals
  var signs = 0
  in_lanes(more.size, (run, at, size) => {
    invariant every i, item in more {
      totals[i] == if run_of(i, more.size) < run { before[i] +% item } else { before[i] }
    }

    invariant (signs < 0)
      == any i, item in more { run_of(i, more.size) < run and not fits(before[i] + item) }

    add_run(edit totals[at..at + size], more[at..at + size], edit signs)
  })

  signs < 0
}

// Makes `signs` negative if a sum wraps.
inline fn add_run(edit totals: [Int], more: [Int], edit signs: Int) {
  require totals.size == more.size

  claim (signs < 0) == (old signs < 0 or any i, item in more { not fits((old totals)[i] + item) })
  claim every i, item in more { totals[i] == (old totals)[i] +% item }

  for i, item in more {
    sum = totals[i] +% item

    // A sum has wrapped if its sign differs from that of both its terms.
    signs |= (totals[i] ^ sum) & (item ^ sum)
    totals[i] = sum
  }
}

// Works out, after `more` was added to `totals`, which sums wrapped and in which direction.
fn count_carries(edit carries: List<Int>, totals: [Int], more: [Int]) {
  require totals.size == more.size

  claim carries.size == max(old carries.size, totals.size)
  claim every i, total in totals {
    true_total(totals, carries, i)
      == (total -% more[i]) + more[i] + ((old carries).get(i) else 0) * (1 << 64)
  }

  carries.grow_to(totals.size, 0)
  for i, total in totals {
    before = total -% more[i]
    if before.checked_add(more[i]) is none { carries[i] += more[i].sign() }
  }
}

fn add_carries(edit carries: List<Int>, more: [Int]) {
  carries.grow_to(more.size, 0)
  for i, carry in more { carries[i] += carry }
}

fn multiply(edit totals: [Int], edit carries: List<Int>, more: [Int], more_carries: [Int]) {
  require totals.size == more.size

  claim carries.size <= max(old carries.size, more.size)
  claim every i in 0..more.size {
    true_total(totals, carries, i)
      == capped(true_total(old totals, old carries, i) * true_total(more, more_carries, i))
  }

  spec (before, carries_before) = (totals, carries)
  done = if carries.is_empty() and more_carries.is_empty() {
    multiply_while_they_fit(edit totals, more)
  } else {
    0
  }

  for i in done..more.size {
    invariant carries.size <= max(carries_before.size, more.size)
    invariant every j in 0..more.size {
      total = true_total(before, carries_before, j)
      true_total(totals, carries, j)
        == if j < i { capped(total * true_total(more, more_carries, j)) } else { total }
    }

    product = capped_product(widened(totals, carries, i), widened(more, more_carries, i))
    totals[i] = Int.wrap(product)
    carry = Int((product - totals[i]) >> 64)
    if carry != 0 { carries.grow_to(more.size, 0) }
    if i < carries.size { carries[i] = carry }
  }
}

// Stops before the first product that doesn't fit, and returns how many items it has done.
fn multiply_while_they_fit(edit totals: [Int], more: [Int]) -> Size {
  require totals.size == more.size

  claim result <= more.size
  claim every i, item in more {
    totals[i] == if i < result { (old totals)[i] * item } else { (old totals)[i] }
  }

  for i, item in more { totals[i] = totals[i].checked_mul(item) else return i }
  more.size
}

fn widened(values: [Int], carries: [Int], i: Size) -> i128 {
  i128(carries.get(i) else 0) * (1 << 64) + values[i]
}

// On floats, `min` and `max` put -0 below 0 and pass a NaN on, so the order of their arguments
// doesn't matter. That isn't so in generic code.
simd fn combine_floats(edit totals: [F64], more: [F64], how: Combine) {
  require totals.size == more.size

  claim every i, item in more {
    identical(totals[i], combined_floats(how, (old totals)[i], item))
  }

  match how {
    :sum => pair_in_lanes(edit totals, more, (total, item) => total + item)
    :min => pair_in_lanes(edit totals, more, (total, item) => min(total, item))
    :max => pair_in_lanes(edit totals, more, (total, item) => max(total, item))
    :product => pair_in_lanes(edit totals, more, (total, item) => total * item)
  }
}
