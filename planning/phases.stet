// A schedule is a series of *phases*. Each says, for the whole team at once, who sends to whom in
// each of its rounds. All members go through the same phases, so every send meets a receive.

import ./trees { Tree }

pub data Link { from: Size, to: Size }

pub type Phase =
  | down(Tree)    // Each member but the root gets a message from its parent.
  | up(Tree)      // Each member but the root sends one to its parent.
  | shift(Size)   // Each member sends to the one that's this far ahead, around the ring.
  | fold(Size)    // Each member beyond the first so many sends to its stand-in among them.
  | unfold(Size)  // The stand-ins send back.
  // Among the first so many, those whose ranks differ by this bit swap messages.
  | swap(Size, Size)
  | pair_up                       // Each even member sends to the next.
  | links(ProofOnly<List<Link>>)  // There's a message on each of these.

pub fn rounds_in(phase: Phase, size: Size) -> Size {
  claim never panics

  match phase {
    :down(tree) | :up(tree) => tree.height()
    :fold(paired) | :unfold(paired) => Int(paired < size)
    :shift(_) | :swap(_, _) | :pair_up | :links(_) => 1
  }
}

pub spec fn has_message(phase: Phase, size: Size, round: Int, from: Int, to: Int) -> Bool {
  0 <= from < size and 0 <= to < size and 0 <= round < rounds_in(phase, size) and match phase {
    :down(tree) => to < tree.size and tree.parent(to) == from and round == tree.level(to) - 1
    :up(tree) =>
      from < tree.size and tree.parent(from) == to and round == tree.height() - tree.level(from)
    :shift(distance) => to == from + distance or to == from + distance - size
    :fold(paired) => from == to + paired
    :unfold(paired) => to == from + paired
    :swap(paired, bit) => from < paired and to < paired and to == (from ^ bit)
    :pair_up => from % 2 == 0 and to == from + 1
    :links(links) => links.has(Link { from, to })
  }
}

pub spec fn total_rounds(phases: [Phase], size: Size) -> Int {
  claim result >= 0

  last = phases.last() else return 0
  total_rounds(phases[..phases.size - 1], size) + rounds_in(last, size)
}

// Here rounds count from the start of the first phase.
pub spec fn have_message(phases: [Phase], size: Size, round: Int, from: Int, to: Int) -> Bool {
  claim if result {
    0 <= from < size and 0 <= to < size and 0 <= round < total_rounds(phases, size)
  }

  last = phases.last() else return false
  earlier = phases[..phases.size - 1]
  have_message(earlier, size, round, from, to)
    or has_message(last, size, round - total_rounds(earlier, size), from, to)
}

// One member's end of a message. These are the only steps that can wait.
pub spec data Transfer { round: Int, peer: Int, is_receive: Bool }

// Members send in the first half of a round, and receive in the second.
pub spec fn half_round_of(transfer: Transfer) -> Int {
  2 * transfer.round + Int(transfer.is_receive)
}

// The transfers never go back in time, and none is there twice.
pub spec fn are_in_order(transfers: [Transfer]) -> Bool {
  every j, later in transfers {
    every i in 0..j {
      transfers[i] != later and half_round_of(transfers[i]) <= half_round_of(later)
    }
  }
}

// The transfers are this member's ends of just the messages that the phase has.
pub spec fn is_part_in_phase(
  transfers: [Transfer],
  member: Int,
  phase: Phase,
  size: Size,
  first_round: Int,
) -> Bool {
  are_in_order(transfers) and every transfer: Transfer {
    (from, to) = ends(transfer, member)
    transfers.has(transfer) == has_message(phase, size, transfer.round - first_round, from, to)
  }
}

pub spec fn is_part_in(transfers: [Transfer], member: Int, phases: [Phase], size: Size) -> Bool {
  opaque

  are_in_order(transfers) and every transfer: Transfer {
    (from, to) = ends(transfer, member)
    transfers.has(transfer) == have_message(phases, size, transfer.round, from, to)
  }
}

// The sender and the receiver.
pub spec fn ends(transfer: Transfer, member: Int) -> (Int, Int) {
  if transfer.is_receive { (transfer.peer, member) } else { (member, transfer.peer) }
}

pub proof fn one_more_phase(
  earlier: [Transfer],
  later: [Transfer],
  member: Int,
  phases: [Phase],
  phase: Phase,
  size: Size,
) {
  require is_part_in(earlier, member, phases, size)
  require is_part_in_phase(later, member, phase, size, total_rounds(phases, size))

  claim is_part_in(earlier + later, member, phases + [phase], size)
  claim total_rounds(phases + [phase], size) == total_rounds(phases, size) + rounds_in(phase, size)
}
