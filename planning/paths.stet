// The way that one list of an uneven exchange takes to its receiver. It's the way that an
// all-to-all's parcel takes, but is worked out for that list alone, so the empty ones cost nothing.

import ./operation { Pattern }
import ./phases { Link }
import ./trees { Tree }

// A list crosses this link in this round.
pub data Hop { round: Size, link: Link }

// Returns how many rounds a pattern has, if every member sends to every other.
pub fn most_rounds(pattern: Pattern, size: Size) -> Size {
  require size >= 1

  match pattern {
    :tree => 2 * tree_of(size).height()
    :ring => size - 1
    :doubling => (size - 1).bit_width()
  }
}

// The hops lead from one end to the other, each in a later round than the last.
pub spec fn is_path(hops: [Hop], ends: Link, size: Size) -> Bool {
  hops.size >= 1
    and hops[0].link.from == ends.from
    and hops[hops.size - 1].link.to == ends.to
    and (every hop in hops { hop.link.from < size and hop.link.to < size })
    and (every i in 1..hops.size { hops[i - 1].link.to == hops[i].link.from })
    and every j, later in hops {
      every i in 0..j { hops[i].round < later.round }
    }
}

pub fn path(pattern: Pattern, size: Size, ends: Link) -> List<Hop> {
  require ends.from < size, ends.to < size, ends.from != ends.to

  claim is_path(result, ends, size)

  // The ring sends each list straight to its receiver.
  claim if pattern is :ring { result.size == 1 }

  distance = (ends.to - ends.from).floor_mod(size)
  match pattern {
    :tree => through_tree(tree_of(size), ends)
    :ring => [Hop { round: distance - 1, link: ends }]
    :doubling => by_doubling(size, ends, distance)
  }
}

fn tree_of(size: Size) -> Tree { Tree { pattern: :tree, size, root: 0 } }

// Goes up to the lowest member that has both ends in its branch, and down from there.
fn through_tree(tree: Tree, ends: Link) -> List<Hop> {
  proved require ends.from < tree.size and ends.to < tree.size and ends.from != ends.to
  claim is_path(result, ends, tree.size)

  height = tree.height()
  var ups = List<Hop>(), downs = List<Hop>(), from = ends.from, to = ends.to
  while from != to {
    invariant if ups.last() is some(last) {
      is_path(ups, Link { from: ends.from, to: from }, tree.size)
        and last.round < height - tree.level(from)
    } else {
      from == ends.from
    }

    invariant if downs.first() is some(first) {
      is_path(downs, Link { from: to, to: ends.to }, tree.size)
        and first.round >= height + tree.level(to)
    } else {
      to == ends.to
    }

    if tree.level(from) >= tree.level(to) {
      parent = tree.parent(from) else panic("the root is above everyone else")
      ups.push(Hop { round: height - tree.level(from), link: Link { from, to: parent } })
      from = parent
    } else {
      parent = tree.parent(to) else panic("the root is above everyone else")
      downs.insert(0, Hop { round: height + tree.level(to) - 1, link: Link { from: parent, to } })
      to = parent
    }
  }

  ups.append(downs)
  ups
}

// Makes one hop for each bit of the distance.
fn by_doubling(size: Size, ends: Link, distance: Size) -> List<Hop> {
  proved require ends.from < size and ends.to < size and 0 < distance < size
  proved require ends.to == ends.from + distance or ends.to == ends.from + distance - size
  claim is_path(result, ends, size)

  var hops = List<Hop>(), from = ends.from, round: Size = 0, stride: Size = 1, strides = distance
  while strides > 0 {
    invariant ends.to == from + strides * stride or ends.to == from + strides * stride - size
    invariant if hops.last() is some(last) {
      is_path(hops, Link { from: ends.from, to: from }, size) and last.round < round
    } else {
      from == ends.from and strides > 0
    }

    if strides % 2 == 1 {
      to = (from + stride) % size
      hops.push(Hop { round, link: Link { from, to } })
      from = to
    }

    (round, stride, strides) = (round + 1, 2 * stride, strides / 2)
  }

  hops
}
