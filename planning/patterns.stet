// The messages of each operation in each pattern.

import ./operation { Kind, Pattern }
import ./schedule { Builder, Label, Schedule, block }
import ./trees { Tree }

// Returns one member's schedule. An operation that has no root takes 0 for it.
pub fn schedule(kind: Kind, pattern: Pattern, size: Size, root: Size, member: Size) -> Schedule {
  require root < size, member < size

  tree = Tree { pattern, size, root }
  var builder = Builder.new(member)
  match kind {
    :broadcast => broadcast(edit builder, tree)
    :gather => gather(edit builder, tree)
    :reduce => reduce(edit builder, tree)
  }

  builder.finish(block_count(kind, size))
}

// Returns how many blocks an array is cut into.
pub fn block_count(kind: Kind, size: Size) -> Size {
  match kind {
    :broadcast | :reduce => 1
    :gather => size
  }
}

fn broadcast(edit builder: Builder, tree: Tree) {
  builder.keeps = :everything
  pass_down(edit builder, tree, _ => [block(0)])
}

fn gather(edit builder: Builder, tree: Tree) {
  if builder.member == tree.root { builder.keeps = :everything }
  pass_up(edit builder, tree, member => tree.branch(member).map(block))
}

fn reduce(edit builder: Builder, tree: Tree) {
  me = builder.member
  for child in reverse tree.children(me) {
    builder.receive_total(round_up(tree, child), child, block(0))
  }

  match tree.parent(me) {
    some(parent) => builder.send(round_up(tree, me), parent, [block(0)])
    none => builder.keep(block(0))
  }

  builder.end_phase(tree.height())
}

// Sends each member but the root its `cargo`, from its parent.
fn pass_down(edit builder: Builder, tree: Tree, cargo: fn(Size) -> List<Label>) {
  me = builder.member
  if tree.parent(me) is some(parent) { builder.receive(round_down(tree, me), parent, cargo(me)) }
  for child in tree.children(me) { builder.send(round_down(tree, child), child, cargo(child)) }
  builder.end_phase(tree.height())
}

// Has each member but the root send its `cargo` to its parent.
fn pass_up(edit builder: Builder, tree: Tree, cargo: fn(Size) -> List<Label>) {
  me = builder.member
  for child in reverse tree.children(me) {
    builder.receive(round_up(tree, child), child, cargo(child))
  }

  if tree.parent(me) is some(parent) { builder.send(round_up(tree, me), parent, cargo(me)) }
  builder.end_phase(tree.height())
}

// These return the round in which a message passes between a member and its parent.
fn round_down(tree: Tree, member: Size) -> Size { tree.level(member) - 1 }

fn round_up(tree: Tree, member: Size) -> Size { tree.height() - tree.level(member) }
