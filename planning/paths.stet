// The way that one list of an uneven exchange takes to its receiver. It's the way that an
// all-to-all's parcel takes, but is worked out for that list alone, so the empty ones cost nothing.

import ./operation { Pattern }
import ./phases { Link }
import ./trees { Tree }

// A list crosses this link in this round.
pub data Hop { round: Size, link: Link }

// Returns how many rounds a pattern has, if every member sends to every other.
pub fn most_rounds(pattern: Pattern, size: Size) -> Size {
  require size >= 1

  match pattern {
    :tree => 2 * tree_of(size).height()
    :ring => size - 1
    :doubling => (size - 1).bit_width()
  }
}

pub fn path(pattern: Pattern, size: Size, ends: Link) -> List<Hop> {
  require ends.from < size, ends.to < size, ends.from != ends.to

  distance = (ends.to - ends.from).floor_mod(size)
  match pattern {
    :tree => through_tree(tree_of(size), ends)
    :ring => [Hop { round: distance - 1, link: ends }]
    :doubling => by_doubling(size, ends.from, distance)
  }
}

fn tree_of(size: Size) -> Tree { Tree { pattern: :tree, size, root: 0 } }

// Goes up to the lowest member that has both ends in its branch, and down from there.
fn through_tree(tree: Tree, ends: Link) -> List<Hop> {
  height = tree.height()
  var hops = List<Hop>(), ups: Size = 0, from = ends.from, to = ends.to
  while from != to {
    if tree.level(from) >= tree.level(to) {
      parent = tree.parent(from) else panic("the root is above everyone else")
      hops.insert(ups, Hop { round: height - tree.level(from), link: Link { from, to: parent } })
      ups += 1
      from = parent
    } else {
      parent = tree.parent(to) else panic("the root is above everyone else")
      hops.insert(ups, Hop { round: height + tree.level(to) - 1, link: Link { from: parent, to } })
      to = parent
    }
  }

  hops
}

// Makes one hop for each bit of the distance.
fn by_doubling(size: Size, start: Size, distance: Size) -> List<Hop> {
  var hops = List<Hop>(), from = start
  for round in 0..distance.bit_width() {
    if ((distance >> round) & 1) == 0 { continue }
    to = (from + (1 << round)) % size
    hops.push(Hop { round, link: Link { from, to } })
    from = to
  }

  hops
}
