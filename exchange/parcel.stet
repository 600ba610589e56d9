// What messages carry, and the arithmetic that combines it.

import ../planning/operation { Combine }
import ./lanes { copy_in_lanes, pair_in_lanes }

// An array of any type that a team can exchange, so that one channel can carry them all.
pub type Items = ints(List<Int>) | floats(List<F64>)

pub table ItemType | title: Str {
  int              | "Int"
  float            | "F64"
}

// An integer sum wraps as it goes, because that gives the same bits in any order. `carries` keeps
// what was lost: an item's true total is its value plus its carry times 2^64. The list is empty
// until something wraps.
pub type Parcel { items: Items, carries: List<Int> = [] }

// Members agree on the type before they look inside a parcel, so these never get another's items.
pub trait Item: Plain {
  const item_type: ItemType
  wrap(take items: List<Self>) -> Items uses nothing
  view(items: Items) -> [Self] uses nothing
  unwrap(take items: Items) -> List<Self> uses nothing
  combine(edit totals: [Self], edit carries: List<Int>, more: [Self], how: Combine) uses nothing
}

pub Int is Item {
  item_type = ItemType.int

  fn wrap(take items: List<Int>) -> Items { :ints(items) }

  fn view(items: Items) -> [Int] {
    if items is :ints(ints) { ints } else { wrong_type() }
  }

  fn unwrap(take items: Items) -> List<Int> {
    if take items is :ints(ints) { ints } else { wrong_type() }
  }

  fn combine(edit totals: [Int], edit carries: List<Int>, more: [Int], how: Combine) {
    if combine_ints(edit totals, more, how) { count_carries(edit carries, totals, more) }
  }
}

pub F64 is Item {
  item_type = ItemType.float

  fn wrap(take items: List<F64>) -> Items { :floats(items) }

  fn view(items: Items) -> [F64] {
    if items is :floats(floats) { floats } else { wrong_type() }
  }

  fn unwrap(take items: Items) -> List<F64> {
    if take items is :floats(floats) { floats } else { wrong_type() }
  }

  fn combine(edit totals: [F64], edit _carries: List<Int>, more: [F64], how: Combine) {
    combine_floats(edit totals, more, how)
  }
}

pub fn Parcel.pack<T: Item>(items: [T]) -> Parcel { Parcel { items: T.wrap(copy items) } }

// Does what `pack` does, with room to be repacked with up to `room` items.
pub fn Parcel.pack_with_room<T: Item>(items: [T], room: Size) -> Parcel {
  var packed = List<T>()
  packed.reserve(room)
  packed.extend(items)
  Parcel { items: T.wrap(packed) }
}

// Does what `pack` does, in this parcel's memory if it holds the same type.
pub fn Parcel.repack<T: Item>(edit self, items: [T]) {
  var packed: List<T> = if @item_type() == T.item_type {
    T.unwrap(replace(edit @items, :ints([])))
  } else {
    []
  }

  packed.truncate(items.size)
  copy_in_lanes(edit packed, items[..packed.size])
  packed.extend(items[packed.size..])
  self = Parcel { items: T.wrap(packed) }
}

pub fn Parcel.item_type(self) -> ItemType {
  if @items is :ints(_) { :int } else { :float }
}

pub fn Parcel.size(self) -> Size {
  match @items {
    :ints(ints) => ints.size
    :floats(floats) => floats.size
  }
}

pub fn Parcel.unpack<T: Item>(self, edit into: [T]) { copy_in_lanes(edit into, T.view(@items)) }

pub fn Parcel.add_own<T: Item>(edit self, own: [T], how: Combine) {
  var totals = T.unwrap(replace(edit @items, :ints([])))
  T.combine(edit totals, edit @carries, own, how)
  @items = T.wrap(totals)
}

// Does the work of `add_own`, `unpack` and `first_overflow` in one pass.
pub fn Parcel.add_to<T: Item>(self, edit own: [T], how: Combine) -> Int? {
  var carries = copy @carries
  T.combine(edit own, edit carries, T.view(@items), how)
  carries.find_where(carry => carry != 0)
}

pub fn Parcel.merge(edit self, other: Parcel, how: Combine) {
  match other.items {
    :ints(ints) => @add_own(ints, how)
    :floats(floats) => @add_own(floats, how)
  }

  @carries.grow_to(other.carries.size, 0)
  for i, carry in other.carries { @carries[i] += carry }
}

// Returns the position of the first total that doesn't fit in an Int.
pub fn Parcel.first_overflow(self) -> Int? { @carries.find_where(carry => carry != 0) }

fn wrong_type() -> never { panic("a parcel holds another type than the team agreed on") }

// Returns whether any sum wrapped.
simd fn combine_ints(edit totals: [Int], more: [Int], how: Combine) -> Bool {
  require totals.size == more.size

  var signs = 0
  match how {
    :sum => pair_in_lanes(edit totals, more, (total, item) => {
      sum = total +% item

      // A sum has wrapped if its sign differs from that of both its terms.
      signs |= (total ^ sum) & (item ^ sum)
      sum
    })
    :min => pair_in_lanes(edit totals, more, (total, item) => min(total, item))
    :max => pair_in_lanes(edit totals, more, (total, item) => max(total, item))
  }

  signs < 0
}

// Works out, after `more` was added to `totals`, which sums wrapped and in which direction.
fn count_carries(edit carries: List<Int>, totals: [Int], more: [Int]) {
  carries.grow_to(totals.size, 0)
  for i, total in totals {
    before = total -% more[i]
    if before.checked_add(more[i]) is none { carries[i] += more[i].sign() }
  }
}

// On floats, `min` and `max` put -0 below 0 and pass a NaN on, so the order of their arguments
// doesn't matter. That isn't so in generic code.
simd fn combine_floats(edit totals: [F64], more: [F64], how: Combine) {
  require totals.size == more.size

  match how {
    :sum => pair_in_lanes(edit totals, more, (total, item) => total + item)
    :min => pair_in_lanes(edit totals, more, (total, item) => min(total, item))
    :max => pair_in_lanes(edit totals, more, (total, item) => max(total, item))
  }
}
