// The messages of each operation in each pattern.

part pattern_lemmas

import ./operation { Kind, Pattern }
import ./phases { Phase, Transfer, are_in_order, is_part_in, is_part_in_phase }
import ./schedule { Builder, Label, Schedule, block, transfers_in }
import ./trees { Tree }

// Returns one member's schedule. If the operation has no root, `root` only places its tree.
pub fn schedule(kind: Kind, pattern: Pattern, size: Size, root: Size, member: Size) -> Schedule {
  require root < size, member < size

  claim is_part_in(
    transfers_in(result.steps),
    member,
    phases_of(kind, Tree { pattern, size, root }),
    size,
  )

  tree = Tree { pattern, size, root }
  var builder = Builder.new(member, size)
  match kind {
    :broadcast => broadcast(edit builder, tree)
    :gather => gather(edit builder, tree)
    :reduce => reduce(edit builder, tree)
    :all_gather => all_gather(edit builder, tree)
    :all_to_all => all_to_all(edit builder, tree)
    :all_reduce => all_reduce(edit builder, tree)
  }

  builder.finish(block_count(kind, pattern, size))
}

// The phases that every member goes through.
pub spec fn phases_of(kind: Kind, tree: Tree) -> [Phase] {
  size = tree.size
  paired = 1 << (size.bit_width() - 1)
  match (kind, tree.pattern) {
    (:broadcast, _) => [:down(tree)]
    (:gather | :reduce, _) => [:up(tree)]
    (_, :tree) => [:up(tree), :down(tree)]
    (:all_gather, :ring) => laps(size - 1)
    (:all_to_all, :ring) => range_list(1, size).map(distance => Phase.shift(distance))
    (:all_reduce, :ring) => laps(size - 1) + laps(size - 1)
    (:all_gather | :all_to_all, :doubling) =>
      powers_of_two_below(size).map(distance => Phase.shift(distance))
    (:all_reduce, :doubling) => swaps(paired)
  }
}

spec fn laps(count: Int) -> [Phase] { range_list(0, count).map(_ => Phase.shift(1)) }

spec fn swaps(paired: Size) -> [Phase] {
  require paired >= 1

  [Phase.fold(paired)]
    + powers_of_two_below(paired).map(bit => Phase.swap(paired, bit))
    + [Phase.unfold(paired)]
}

// The builder is between phases, in a team of this size.
spec fn is_ready(builder: Builder, size: Size) -> Bool {
  builder.size == size and builder.open == []
}

spec fn has_added(builder: Builder, before: Builder, phases: [Phase]) -> Bool {
  is_ready(builder, before.size)
    and builder.member == before.member
    and builder.phases == before.phases + phases
}

// Returns how many blocks an array is cut into.
pub fn block_count(kind: Kind, pattern: Pattern, size: Size) -> Size {
  match kind {
    :broadcast | :reduce => 1
    :gather | :all_gather | :all_to_all => size
    :all_reduce => if pattern is :ring { size } else { 1 }
  }
}

fn broadcast(edit builder: Builder, tree: Tree) {
  proved require is_ready(builder, tree.size)
  claim has_added(builder, old builder, phases_of(:broadcast, tree))

  builder.keeps = :everything
  pass_down(edit builder, tree, _ => [block(0)])
}

fn gather(edit builder: Builder, tree: Tree) {
  proved require is_ready(builder, tree.size)
  claim has_added(builder, old builder, phases_of(:gather, tree))

  // Packing first keeps that copy from holding up the parcels that are passed on.
  me = builder.member
  if me == tree.root { builder.keeps = :everything } else { builder.hold(0, block(me)) }
  pass_up(edit builder, tree, member => tree.branch(member).map(block))
}

fn reduce(edit builder: Builder, tree: Tree) {
  proved require is_ready(builder, tree.size)
  claim has_added(builder, old builder, phases_of(:reduce, tree))

  me = builder.member
  children = tree.children(me)
  for at, child in reverse children {
    invariant builder.open
      == children[at..].reversed().map(peer => from_child(tree, peer, builder.first_round))

    builder.receive_total(round_up(tree, child), child, block(0))
  }

  match tree.parent(me) {
    some(parent) => builder.send(round_up(tree, me), parent, [block(0)])
    none => builder.keep(block(0))
  }

  proof passes_up(tree, me, children, builder.first_round)
  builder.end_phase(:up(tree))
}

fn all_gather(edit builder: Builder, tree: Tree) {
  proved require is_ready(builder, tree.size)
  claim has_added(builder, old builder, phases_of(:all_gather, tree))

  size = tree.size
  builder.keeps = :everything
  match tree.pattern {
    :tree => {
      if size > 1 { builder.hold(0, block(builder.member)) }
      pass_up(edit builder, tree, member => tree.branch(member).map(block))
      pass_down(edit builder, tree, member => tree.outside(member).map(block))
    }
    :ring => for lap in 0..size - 1 {
      shift(edit builder, size, 1, sender => [block(behind(sender, lap, size))])
    }
    // A member has the blocks of the `distance` members up to itself, and the last round sends only
    // those that are still missing.
    :doubling => for distance in powers_of_two_below(size) {
      count = min(distance, size - distance)
      shift(edit builder, size, distance, sender => {
        List.filled_by(count, back => block(behind(sender, back, size)))
      })
    }
  }
}

fn all_to_all(edit builder: Builder, tree: Tree) {
  proved require is_ready(builder, tree.size)
  claim has_added(builder, old builder, phases_of(:all_to_all, tree))

  size = tree.size
  me = builder.member
  builder.keeps = :addressed

  // What arrives replaces a block that may not have been sent yet, so they're all packed first.
  for distance in 1..size { builder.hold(0, addressed(me, (me + distance) % size)) }

  match tree.pattern {
    :tree => {
      pass_up(edit builder, tree, member => between(tree.branch(member), tree.outside(member)))
      pass_down(edit builder, tree, member => between(tree.outside(member), tree.branch(member)))
    }
    :ring => for distance in 1..size {
      shift(edit builder, size, distance, sender => [addressed(sender, (sender + distance) % size)])
    }
    // This is Bruck's algorithm. A parcel makes one hop for each bit of its journey's length.
    :doubling => for distance in powers_of_two_below(size) {
      shift(edit builder, size, distance, sender => {
        var labels = List<Label>()
        for journey in distance..size {
          if (journey & distance) == 0 { continue }
          owner = behind(sender, journey % distance, size)
          labels.push(addressed(owner, (owner + journey) % size))
        }

        labels
      })
    }
  }
}

fn all_reduce(edit builder: Builder, tree: Tree) {
  proved require is_ready(builder, tree.size)
  claim has_added(builder, old builder, phases_of(:all_reduce, tree))

  match tree.pattern {
    :tree => {
      reduce(edit builder, tree)
      broadcast(edit builder, tree)
    }
    :ring => {
      reduce_around_ring(edit builder, tree.size)
      all_gather(edit builder, tree)
    }
    :doubling => all_reduce_by_doubling(edit builder, tree.size)
  }
}

// Leaves each member with the total of the block that has its number.
fn reduce_around_ring(edit builder: Builder, size: Size) {
  proved require is_ready(builder, size)
  claim has_added(builder, old builder, laps(size - 1))

  me = builder.member
  for lap in 1..size {
    builder.send(0, (me + 1) % size, [block(behind(me, lap, size))])
    builder.receive_total(0, behind(me, 1, size), block(behind(me, lap + 1, size)))
    builder.end_phase(:shift(1))
  }

  builder.keep(block(me))
}

// Pairs swap totals, and both combine the same two, so floats come out the same on every member.
// That needs a power of two, so each member beyond one has a stand-in among the others.
fn all_reduce_by_doubling(edit builder: Builder, size: Size) {
  proved require is_ready(builder, size)
  claim has_added(builder, old builder, swaps(1 << (size.bit_width() - 1)))

  me = builder.member
  total = block(0)
  paired = 1 << (size.bit_width() - 1)
  is_extra = me >= paired
  is_stand_in = me + paired < size
  if is_extra { builder.send(0, me - paired, [total]) }
  if is_stand_in { builder.receive_total(0, me + paired, total) }
  builder.end_phase(:fold(paired))

  spec folded = builder
  distances = powers_of_two_below(paired)
  for at, distance in distances {
    invariant has_added(builder, folded, distances[..at].map(bit => Phase.swap(paired, bit)))

    if not is_extra {
      proof partner_is_paired(me, distance, paired, size.bit_width() - 1)
      builder.send(0, me ^ distance, [total])
      builder.receive_total(0, me ^ distance, total)
    }

    builder.end_phase(:swap(paired, distance))
  }

  if is_stand_in { builder.send(0, me + paired, [total]) }
  if is_extra { builder.receive(0, me - paired, [total]) }
  builder.end_phase(:unfold(paired))
  builder.keep(total)
}

// Has every member send its `cargo` to the one that's `distance` ahead of it, in one round.
fn shift(edit builder: Builder, size: Size, distance: Size, cargo: fn(Size) -> List<Label>) {
  proved require is_ready(builder, size) and distance < size
  claim has_added(builder, old builder, [:shift(distance)])

  me = builder.member
  sender = behind(me, distance, size)
  builder.send(0, (me + distance) % size, cargo(me))
  builder.receive(0, sender, cargo(sender))
  builder.end_phase(:shift(distance))
}

// Sends each member but the root its `cargo`, from its parent.
fn pass_down(edit builder: Builder, tree: Tree, cargo: fn(Size) -> List<Label>) {
  proved require is_ready(builder, tree.size)
  claim has_added(builder, old builder, [:down(tree)])

  me = builder.member
  if tree.parent(me) is some(parent) { builder.receive(round_down(tree, me), parent, cargo(me)) }
  children = tree.children(me)
  spec first = builder.first_round
  for at, child in children {
    invariant builder.open
      == from_parent(tree, me, first) + children[..at].map(peer => to_child(tree, peer, first))

    builder.send(round_down(tree, child), child, cargo(child))
  }

  proof passes_down(tree, me, children, first)
  builder.end_phase(:down(tree))
}

// Has each member but the root send its `cargo` to its parent.
fn pass_up(edit builder: Builder, tree: Tree, cargo: fn(Size) -> List<Label>) {
  proved require is_ready(builder, tree.size)
  claim has_added(builder, old builder, [:up(tree)])

  me = builder.member
  children = tree.children(me)
  for at, child in reverse children {
    invariant builder.open
      == children[at..].reversed().map(peer => from_child(tree, peer, builder.first_round))

    builder.receive(round_up(tree, child), child, cargo(child))
  }

  if tree.parent(me) is some(parent) { builder.send(round_up(tree, me), parent, cargo(me)) }
  proof passes_up(tree, me, children, builder.first_round)
  builder.end_phase(:up(tree))
}

// These return the round in which a message passes between a member and its parent.
fn round_down(tree: Tree, member: Size) -> Size { tree.level(member) - 1 }

fn round_up(tree: Tree, member: Size) -> Size { tree.height() - tree.level(member) }

fn behind(member: Size, distance: Size, size: Size) -> Size { (member - distance).floor_mod(size) }

fn powers_of_two_below(limit: Size) -> List<Size> {
  require limit >= 1

  claim never panics
  claim every power in result { power < limit }

  List.filled_by((limit - 1).bit_width(), bit => 1 << bit)
}

// In an all-to-all, a member's block for another lands in the block that has the sender's number.
pub fn addressed(from: Size, to: Size) -> Label { Label { source: to, target: from } }

fn between(senders: [Size], receivers: [Size]) -> List<Label> {
  senders.flat_map(from => receivers.map(to => addressed(from, to)))
}
