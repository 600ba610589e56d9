// Each pattern has a tree that joins all the members to a root. The ring's is a chain, and
// doubling's is a binomial tree.

import ./operation { Pattern }

pub data Tree { pattern: Pattern, size: Size, root: Size } where root < size

// Returns the member that passes things down to this one, or none for the root.
pub fn Tree.parent(self, member: Size) -> Size? {
  require member < @size

  claim never panics
  claim (result is none) == (member == @root)
  claim if result is some(parent) { parent < @size and @level(parent) < @level(member) }

  if member == @root { return none }
  @member_at(parent_position(@pattern, @position(member)))
}

// Returns the members that this one passes things down to, in the order that it does so.
pub fn Tree.children(self, member: Size) -> List<Size> {
  require member < @size

  claim @has_children(member, result)

  child_positions(@pattern, @size, @position(member)).map(child => @member_at(child))
}

// The list has just the members whose parent this is, each once, from the top level down.
pub spec fn Tree.has_children(self, member: Size, children: [Size]) -> Bool {
  (every child in children { child < @size and @parent(child) == member })
    and (every child in 0..@size { @parent(child) != member or children.has(child) })
    and every j, later in children {
      every i in 0..j {
        children[i] != later and @level(children[i]) <= @level(later)
      }
    }
}

// Returns a member and all those below it.
pub fn Tree.branch(self, member: Size) -> List<Size> {
  require member < @size

  var members: List<Size> = [member], at = 0
  while at < members.size {
    members.append(@children(members[at]))
    at += 1
  }

  members
}

// Returns the members that aren't in a member's branch.
pub fn Tree.outside(self, member: Size) -> List<Size> {
  require member < @size

  var is_inside = List.filled(@size, false), members = List<Size>()
  for inside in @branch(member) { is_inside[inside] = true }
  for other in 0..@size {
    if not is_inside[other] { members.push(other) }
  }

  members
}

// Returns how many rounds it takes for news from the root to reach a member.
pub fn Tree.level(self, member: Size) -> Size {
  require member < @size

  claim never panics
  claim result <= @height()

  level_at(@pattern, @position(member))
}

// Returns how many rounds it takes for news from the root to reach everyone.
pub fn Tree.height(self) -> Size { level_at(@pattern, @size - 1) }

// A position counts from the root, so that a tree has one shape whoever its root is.
fn Tree.position(self, member: Size) -> Size {
  require member < @size

  claim result == if member >= @root { member - @root } else { member - @root + @size }

  (member - @root).floor_mod(@size)
}

fn Tree.member_at(self, position: Size) -> Size {
  require position < @size

  claim result < @size and @position(result) == position

  (@root + position) % @size
}

fn child_positions(pattern: Pattern, size: Size, position: Size) -> List<Int> {
  require position < size

  claim every child in result {
    0 < child < size and parent_position(pattern, child) == position
  }

  claim every child in 1..size {
    if parent_position(pattern, child) == position { result.has(child) }
  }

  claim every j, later in result {
    every i in 0..j { result[i] < later }
  }

  positions: List<Int> = match pattern {
    :tree => [2 * position + 1, 2 * position + 2]
    :ring => [position + 1]
    :doubling => {
      first = position.bit_width()
      List.filled_by(level_at(pattern, size - 1) - first, i => position + (1 << (first + i)))
    }
  }

  prove every child in 1..size {
    if pattern is :doubling and parent_position(pattern, child) == position {
      positions.get(child.bit_width() - 1 - position.bit_width()) == child
    }
  }

  positions.filter(child => child < size)
}

fn parent_position(pattern: Pattern, position: Size) -> Size {
  require position > 0

  match pattern {
    :tree => (position - 1) / 2
    :ring => position - 1
    :doubling => position - (1 << (position.bit_width() - 1))
  }
}

fn level_at(pattern: Pattern, position: Size) -> Size {
  match pattern {
    :tree => (position + 1).bit_width() - 1
    :ring => position
    :doubling => position.bit_width()
  }
}
