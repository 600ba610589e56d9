// Goes through a long array in several places at once. The processor fetches ahead in each, so more
// is on its way from memory or from another core's cache.

const lanes = 8
const stride = 16

// Calls `visit` with the number, the start and the size of each run. The runs are numbered in order
// from 0, and each has just the items that `run_of` gives it.
pub inline fn in_lanes(size: Size, visit: fn(Int, Size, Size)) {
  strides = size / (lanes * stride)
  for i in 0..strides {
    for lane in 0..lanes {
      proof run_is_one_stride(size, i, lane)
      visit(i * lanes + lane, (lane * strides + i) * stride, stride)
    }
  }

  done = strides * lanes * stride
  proof last_run_is_the_rest(size)
  visit(strides * lanes, done, size - done)
}

// The number of the one run that has this item.
pub spec fn run_of(item: Int, size: Int) -> Int {
  opaque

  claim if item >= 0 and size >= 0 { 0 <= result <= size / (lanes * stride) * lanes }

  strides = size / (lanes * stride)
  if strides <= 0 or item >= strides * lanes * stride { return strides * lanes }
  item / stride % strides * lanes + item / stride / strides
}

proof fn run_is_one_stride(size: Size, i: Int, lane: Int) {
  spec strides = size / (lanes * stride)
  spec start = (lane * strides + i) * stride

  require 0 <= i < strides, 0 <= lane < lanes

  claim every item in 0..size {
    (run_of(item, size) == i * lanes + lane) == (start <= item < start + stride)
  }
}

proof fn last_run_is_the_rest(size: Size) {
  spec runs = size / (lanes * stride) * lanes

  claim every item in 0..size { (run_of(item, size) == runs) == (item >= runs * stride) }
}

pub fn copy_in_lanes<T: Plain>(edit into: [T], from: [T]) {
  require into.size == from.size

  claim identical(into, from)

  in_lanes(from.size, (run, at, size) => {
    invariant every i in 0..from.size {
      if run_of(i, from.size) < run { identical(into[i], from[i]) }
    }

    into[at..at + size].copy_from(from[at..at + size])
  })
}

// Replaces each total with what `join` makes of it and the same item of `more`.
pub inline fn pair_in_lanes<T: Plain>(edit totals: [T], more: [T], join: fn(T, T) -> T) {
  require totals.size == more.size

  claim every i, item in more { identical(totals[i], join((old totals)[i], item)) }

  spec before = totals
  in_lanes(more.size, (run, at, size) => {
    invariant every i, item in more {
      identical(
        totals[i],
        if run_of(i, more.size) < run { join(before[i], item) } else { before[i] },
      )
    }

    edit part = totals[at..at + size]
    items = more[at..at + size]
    for i in 0..size { part[i] = join(part[i], items[i]) }
  })
}
