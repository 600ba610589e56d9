// Members leave short arrays on the tray, and the last to come takes everyone's steps. So each
// member waits once, however many rounds the schedule has.

import ../planning/operation { Combine }
import ../planning/script { Block, Script }
import ../planning/shares { Span }
import ./parcel { ItemType, Items }

// Integers are widened, so that no partial sum can overflow.
pub type Tray { ints: Rows<i128> = Rows {}, floats: Rows<F64> = Rows {} }

// Both lists have the members' arrays one after another. They're apart because a quick member may
// hand in its next array before a slow one has collected its last.
type Rows<T: Plain> { handed_in: List<T> = [], results: List<T> = [] }

// If a total doesn't fit, `items` has its low 64 bits.
pub data Collected { items: Items, first_overflow: Int? = none }

pub fn Tray.new() -> Tray { Tray {} }

// Puts a member's items at `start`, in rows that have `total` items in all.
pub fn Tray.hand_in(edit self, items: Items, start: Size, total: Size) {
  match items {
    :ints(ints) => {
      @ints.make_room(total, 0)
      for i, item in ints { @ints.handed_in[start + i] = item }
    }
    :floats(floats) => {
      @floats.make_room(total, 0.0)
      for i, item in floats { @floats.handed_in[start + i] = item }
    }
  }
}

// Turns the rows of `items` items that were handed in into results.
pub fn Tray.play(edit self, script: Script, item_type: ItemType, items: Size, how: Combine?) {
  match item_type {
    :int => @ints.play(script, items, (a, b) => match how else no_combining() {
      :sum => a + b
      :min => min(a, b)
      :max => max(a, b)
    })
    // This can't share generic code with the above, whose `min` would treat -0 and NaN differently.
    :float => @floats.play(script, items, (a, b) => match how else no_combining() {
      :sum => a + b
      :min => min(a, b)
      :max => max(a, b)
    })
  }
}

pub fn Tray.collect(self, item_type: ItemType, span: Span) -> Collected {
  match item_type {
    :int => {
      totals = @ints.results[span.start..span.end]
      Collected {
        items: :ints(totals.map(total => Int.wrap(total))),
        first_overflow: totals.find_where(total => Int.of(total) is none),
      }
    }
    :float => Collected { items: :floats(copy @floats.results[span.start..span.end]) }
  }
}

fn no_combining() -> never { panic("only a reduction's schedule combines") }

fn Rows.make_room(edit self, total: Size, zero: T) {
  if @handed_in.size >= total { return }
  @handed_in.grow_to(total, zero)
  @results.grow_to(total, zero)
}

// A parcel is a span of `store`, which has the rows and then each partial total.
fn Rows.play(edit self, script: Script, items: Size, combine: fn(T, T) -> T) {
  rows = @handed_in[..script.members * items]
  edit results = @results[..rows.size]
  results.copy_from(rows)
  var parcels = List<T>()
  parcels.reserve(4 * rows.size)
  parcels.extend(rows)
  script.play(
    edit parcels,
    Span { start: 0, end: 0 },
    block => span_of(block, script.blocks, items),
    (edit store, total, more) => {
      start = store.size
      for i in 0..total.size() {
        store.push(combine(store[total.start + i], store[more.start + i]))
      }

      Span { start, end: store.size }
    },
    (edit store, parcel, block) => {
      start = span_of(block, script.blocks, items).start
      for i in 0..parcel.size() { results[start + i] = store[parcel.start + i] }
    },
  )
}

fn span_of(block: Block, blocks: Size, items: Size) -> Span {
  row = Span { start: block.member * items, end: (block.member + 1) * items }
  if blocks == 1 { row } else { row.share(blocks, block.index) }
}
