// Goes through a long array in several places at once. The processor fetches ahead in each, so more
// is on its way from memory or from another core's cache.

const lanes = 8
const stride = 16

// Calls `visit` with the start and the size of runs that together cover `0..size`, each item once.
pub inline fn in_lanes(size: Size, visit: fn(Size, Size)) {
  strides = size / (lanes * stride)
  for i in 0..strides {
    for lane in 0..lanes { visit((lane * strides + i) * stride, stride) }
  }

  done = strides * lanes * stride
  visit(done, size - done)
}

pub fn copy_in_lanes<T: Plain>(edit into: [T], from: [T]) {
  require into.size == from.size

  in_lanes(into.size, (at, size) => into[at..at + size].copy_from(from[at..at + size]))
}

// Replaces each total with what `join` makes of it and the same item of `more`.
pub inline fn pair_in_lanes<T: Plain>(edit totals: [T], more: [T], join: fn(T, T) -> T) {
  require totals.size == more.size

  in_lanes(totals.size, (at, size) => {
    edit run = totals[at..at + size]
    items = more[at..at + size]
    for i in 0..size { run[i] = join(run[i], items[i]) }
  })
}
