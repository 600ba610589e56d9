// Members leave short arrays on the tray, and the last to come takes everyone's steps. So each
// member waits once, however many rounds the schedule has.

part tray_lemmas

import ../planning/operation { Combine }
import ../planning/script { Block, Script, sources_in_block, sources_in_cell, sources_of }
import ../planning/shares { Span }
import ./layout { Layout, blocks_are_apart }
import ./parcel { ItemType, Items }
import ./products { capped_product }
import ./totals { are_low_bits, combined_floats, is_first_overflow, is_total, stands_for_product }

// Integers are widened, so that no partial sum or capped product can overflow.
pub type Tray { ints: Rows<i128> = Rows {}, floats: Rows<F64> = Rows {} }

// Both lists have the members' arrays one after another. They're apart because a quick member may
// hand in its next array before a slow one has collected its last.
type Rows<T: Total> { handed_in: List<T> = [], results: List<T> = [] }

// Floats can't share generic code with integers, whose `min` would treat -0 and NaN differently.
trait Total: Plain {
  combined(self, other: Self, how: Combine) -> Self
  spec is_total_of(self, terms: [Self], how: Combine?) -> Bool
}

i128 is Total {
  fn combined(self, other: i128, how: Combine) -> i128 {
    match how {
      :sum => self + other
      :min => min(self, other)
      :max => max(self, other)
      :product => capped_product(self, other)
    }
  }

  spec fn is_total_of(self, terms: [i128], how: Combine?) -> Bool {
    match how {
      some(:product) => stands_for_product(self, terms)
      some(known) => is_total(self, terms, known)
      none => terms == [self]
    }
  }
}

F64 is Total {
  fn combined(self, other: F64, how: Combine) -> F64 {
    claim identical(result, combined_floats(how, self, other))

    match how {
      :sum => self + other
      :min => min(self, other)
      :max => max(self, other)
      :product => self * other
    }
  }

  // A float total depends on the order of its terms, so nothing is claimed of one.
  spec fn is_total_of(self, _terms: [F64], _how: Combine?) -> Bool { true }
}

// If a total doesn't fit, `items` has its low 64 bits.
pub data Collected { items: Items, first_overflow: Int? = none }

pub fn Tray.new() -> Tray { Tray {} }

// Puts a member's items at `start`, in rows that have `total` items in all.
pub fn Tray.hand_in(edit self, items: Items, start: Size, total: Size) {
  claim if items is :ints(ints) {
    @ints.has_taken(old @ints, ints.map(item => i128(item)), start)
  }

  claim if items is :floats(floats) { @floats.has_taken(old @floats, floats, start) }

  match items {
    :ints(ints) => {
      @ints.make_room(total, 0)
      for i, item in ints { @ints.handed_in[start + i] = item }
    }
    :floats(floats) => {
      @floats.make_room(total, 0.0)
      for i, item in floats { @floats.handed_in[start + i] = item }
    }
  }
}

// Turns the rows of `items` items that were handed in into results.
pub fn Tray.play(edit self, script: Script, item_type: ItemType, items: Size, how: Combine?) {
  claim if item_type is :int { @ints.has_totals(script, items, how) }
  claim @ints.handed_in == old @ints.handed_in

  match item_type {
    :int => @ints.play(script, items, how)
    :float => @floats.play(script, items, how)
  }
}

pub fn Tray.collect(self, item_type: ItemType, span: Span) -> Collected {
  claim if item_type is :int {
    totals = @ints.results[span.start..span.end]
    result.items is :ints(ints)
      and are_low_bits(ints, totals)
      and is_first_overflow(result.first_overflow, totals)
  }

  match item_type {
    :int => {
      totals = @ints.results[span.start..span.end]
      Collected {
        items: :ints(totals.map(total => Int.wrap(total))),
        first_overflow: totals.find_where(total => Int.of(total) is none),
      }
    }
    :float => Collected { items: :floats(copy @floats.results[span.start..span.end]) }
  }
}

fn no_combining() -> never { panic("only a reduction's schedule combines") }

fn Rows.make_room(edit self, total: Size, zero: T) {
  if @handed_in.size >= total { return }
  @handed_in.grow_to(total, zero)
  @results.grow_to(total, zero)
}

// The items are in their place. Other members' items and all earlier results are as they were.
spec fn Rows.has_taken(self, before: Rows<T>, items: [T], start: Size) -> Bool {
  (every i, item in items {
    @handed_in.get(start + i) is some(kept) and identical(kept, item)
  })
    and (every at, item in before.handed_in {
      start <= at < start + items.size
        or (@handed_in.get(at) is some(kept) and identical(kept, item))
    })
    and every at, item in before.results {
      @results.get(at) is some(kept) and identical(kept, item)
    }
}

// Each block's results are the true totals of the blocks that the script brings to it.
spec fn Rows.has_totals(self, script: Script, items: Size, how: Combine?) -> Bool {
  layout = Layout { members: script.members, blocks: script.blocks, items }
  inputs = Inputs { layout, rows: @handed_in, how }
  every block: Block {
    inputs.is_in_block(@results, block, sources_of(script, block))
  }
}

fn Rows.play(edit self, script: Script, items: Size, how: Combine?) {
  claim @has_totals(script, items, how) and identical(@handed_in, old @handed_in)

  layout = Layout { members: script.members, blocks: script.blocks, items }
  var store = begin(@handed_in[..script.members * items], edit @results)
  var parcels = List.filled(script.cells, Span { start: 0, end: 0 })
  spec inputs = Inputs { layout, rows: @handed_in, how }
  proof blocks_are_apart(layout)
  for done in 0..script.move_count() {
    invariant every cell, parcel in parcels {
      inputs.are_totals(store, parcel.start, parcel.end, sources_in_cell(script, done, cell))
    }

    invariant every block: Block { inputs.is_in_block(store, block, [block]) }
    invariant every block: Block {
      inputs.is_in_block(@results, block, sources_in_block(script, done, block))
    }

    edit results = @results
    script.make_move(
      done,
      edit store,
      edit parcels,
      block => layout.span(block),
      (edit totals, total, more) => combine(edit totals, total, more, how else no_combining()),
      (edit totals, parcel, block) => unpack(edit results, layout.span(block), totals, parcel),
    )
  }
}

// Copies the rows to the results, and to a new store. A parcel is a span of the store, and each
// partial total is added at its end.
inline fn begin<T: Total>(rows: [T], edit results: [T]) -> List<T> {
  claim rows.size <= results.size and result.size == rows.size
  claim every at, item in rows { identical(result[at], item) and identical(results[at], item) }

  results[..rows.size].copy_from(rows)
  var store = List<T>()
  store.reserve(4 * rows.size)
  store.extend(rows)
  store
}

inline fn combine<T: Total>(edit store: List<T>, total: Span, more: Span, how: Combine) -> Span {
  require total.size() == more.size(), total.end <= store.size, more.end <= store.size

  claim result.start == old store.size and result.end == store.size and result.size() == more.size()
  claim is_combination(store, old store, total, more, how)

  start = store.size

  // Each way gets a loop of its own, which doesn't test `how` for every item.
  match how {
    :sum => push_combined(edit store, total, more, :sum)
    :min => push_combined(edit store, total, more, :min)
    :max => push_combined(edit store, total, more, :max)
    :product => push_combined(edit store, total, more, :product)
  }

  Span { start, end: store.size }
}

inline fn push_combined<T: Total>(edit store: List<T>, total: Span, more: Span, how: Combine) {
  for i in 0..total.size() {
    store.push(store[total.start + i].combined(store[more.start + i], how))
  }
}

inline fn unpack<T: Total>(edit results: [T], block: Span, store: [T], parcel: Span) {
  claim block.size() == parcel.size() and parcel.end <= store.size
  claim every at, item in results {
    is_inside = block.start <= at < block.end
    identical(
      item,
      if is_inside { store[parcel.start + at - block.start] } else { (old results)[at] },
    )
  }

  results[block.start..block.end].copy_from(store[parcel.start..parcel.end])
}

// What the members handed in.
spec data Inputs<T: Total> { layout: Layout, rows: List<T>, how: Combine? }

// Each value from `start` up to `end` is the total of the same item of each of the sources.
spec fn Inputs.are_totals(self, values: [T], start: Int, end: Int, sources: [Block]) -> Bool {
  opaque

  0 <= start <= end <= values.size
    and every at in start..end { @is_total(values[at], at - start, sources) }
}

spec fn Inputs.is_in_block(self, values: [T], block: Block, sources: [Block]) -> Bool {
  if @layout.has(block) {
    @are_totals(values, @layout.start(block), @layout.end(block), sources)
  }
}

spec fn Inputs.is_total(self, value: T, i: Int, sources: [Block]) -> Bool {
  opaque

  value.is_total_of(sources.filter_map(source => @rows.get(@layout.start(source) + i)), @how)
}
