part of patterns

// A member's transfers in a pass down or up a tree, which begins in round `first`.

spec fn from_parent(tree: Tree, me: Size, first: Int) -> [Transfer] {
  require me < tree.size

  peer = tree.parent(me) else return []
  [Transfer { round: first + tree.level(me) - 1, peer, is_receive: true }]
}

spec fn to_child(tree: Tree, peer: Size, first: Int) -> Transfer {
  Transfer { round: first + level_of(tree, peer) - 1, peer, is_receive: false }
}

spec fn from_child(tree: Tree, peer: Size, first: Int) -> Transfer {
  Transfer { round: first + tree.height() - level_of(tree, peer), peer, is_receive: true }
}

spec fn to_parent(tree: Tree, me: Size, first: Int) -> [Transfer] {
  require me < tree.size

  peer = tree.parent(me) else return []
  [Transfer { round: first + tree.height() - tree.level(me), peer, is_receive: false }]
}

spec fn level_of(tree: Tree, member: Size) -> Int {
  if member < tree.size { tree.level(member) } else { 0 }
}

proof fn passes_down(tree: Tree, me: Size, children: [Size], first: Int) {
  spec sends = children.map(child => to_child(tree, child, first))

  require me < tree.size, tree.has_children(me, children)

  claim is_part_in_phase(from_parent(tree, me, first) + sends, me, :down(tree), tree.size, first)
}

proof fn passes_up(tree: Tree, me: Size, children: [Size], first: Int) {
  spec receives = children.reversed().map(child => from_child(tree, child, first))

  require me < tree.size, tree.has_children(me, children)

  claim is_part_in_phase(receives + to_parent(tree, me, first), me, :up(tree), tree.size, first)
}

proof fn partner_is_paired(me: Size, bit: Size, paired: Size, width: Int) {
  require 0 <= width <= 56, paired == 1 << width, me < paired, bit < paired

  claim 0 <= (me ^ bit) < paired by bits
}
