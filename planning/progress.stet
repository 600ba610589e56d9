// Why schedules finish on channels of one message, for a team of any size.

import ./itinerary { Itinerary }
import ./operation { Kind, Pattern }
import ./patterns { phases_of }
import ./phases { Phase, Transfer, are_in_order, half_round_of, is_part_in, total_rounds }
import ./routes { Routes }
import ./schedule { Schedule, transfers_in }
import ./trees { Tree }

// A member has done the first `done` of its sends and receives.
pub spec data Progress { transfers: List<Transfer>, done: Int } where 0 <= done <= transfers.size

spec fn Progress.next(self) -> Transfer? { @transfers.get(@done) }

spec fn Progress.count_done(self, peer: Int, is_receive: Bool) -> Int {
  @transfers[..@done].count(transfer => transfer.peer == peer and transfer.is_receive == is_receive)
}

// How many messages a channel holds.
spec fn backlog(team: [Progress], from: Int, to: Int) -> Int {
  require 0 <= from < team.size, 0 <= to < team.size

  team[from].count_done(to, false) - team[to].count_done(from, true)
}

// The member's next step is to send on an empty channel, or to receive a message that's there.
spec fn can_move(team: [Progress], member: Int) -> Bool {
  require 0 <= member < team.size

  next = team[member].next() else return false
  0 <= next.peer < team.size
    and if next.is_receive {
      backlog(team, next.peer, member) > 0
    } else {
      backlog(team, member, next.peer) < 1
    }
}

// However far each member has got, someone can move, unless they've all finished. Each move uses up
// a step, so they finish in any order of turns. No message is left over for the next operation.
pub proof fn schedules_never_get_stuck(
  kind: Kind,
  pattern: Pattern,
  size: Size,
  root: Size,
  team: [Progress],
) {
  require root < size, team.size == size
  require every member in 0..size {
    patterns.schedule(kind, pattern, size, root, member) returns _
  }

  require every member in 0..size {
    team[member].transfers
      == transfers_in(patterns.schedule(kind, pattern, size, root, member).steps)
  }

  claim is_not_stuck(team)

  phases_never_get_stuck(team, phases_of(kind, Tree { pattern, size, root }))
}

// The same goes for each piece of an uneven exchange, whatever the counts.
pub proof fn routes_never_get_stuck(routes: Routes, piece: Size, team: [Progress]) {
  require team.size == routes.size
  require every member in 0..team.size { routes.schedule(member, piece) returns _ }
  require every member in 0..team.size {
    team[member].transfers == transfers_in(routes.schedule(member, piece).steps)
  }

  claim is_not_stuck(team)

  phases_never_get_stuck(team, routes.phases(piece))
}

// And for the steps that members have left for a piece, once they've struck out the ended lists.
pub proof fn itineraries_never_get_stuck(
  routes: Routes,
  piece: Size,
  itineraries: [Itinerary],
  team: [Progress],
) {
  require team.size == routes.size, itineraries.size == routes.size
  require every member, itinerary in itineraries {
    identical(itinerary.routes, routes)
      and itinerary.member == member
      and itinerary.piece == piece
      and team[member].transfers == itinerary.transfers()
  }

  claim is_not_stuck(team)

  phases_never_get_stuck(team, routes.phases(piece))
}

spec fn is_not_stuck(team: [Progress]) -> Bool {
  if any member in team { member.next() is not none } {
    any member in 0..team.size { can_move(team, member) }
  } else {
    every from in 0..team.size {
      every to in 0..team.size { backlog(team, from, to) == 0 }
    }
  }
}

// All the members go through the same phases, so whoever is furthest behind needn't wait.
proof fn phases_never_get_stuck(team: [Progress], phases: [Phase]) {
  require follows(team, phases)

  claim is_not_stuck(team)

  if furthest_behind(team) is some(member) {
    the_last_can_move(team, phases, member)
  } else {
    prove every from in 0..team.size {
      every to in 0..team.size { backlog(team, from, to) == 0 }
    } by {
      nothing_is_left(team, phases, from, to)
    }
  }
}

// A script takes the members through each half of a round together. Then no message is received
// before it's sent, and no channel is sent a second while it holds one.
pub proof fn one_message_is_enough_in_step(
  team: [Progress],
  phases: [Phase],
  half: Size,
  from: Int,
  to: Int,
) {
  require follows(team, phases), 0 <= from < team.size, 0 <= to < team.size
  require has_reached(team, half), every member in team { member.has_not_passed(half) }

  claim 0 <= backlog(team, from, to) <= 1

  (sender, receiver, round) = (team[from], team[to], half / 2)
  has_done_the_earlier_ones(sender, to, false, (half + 1) / 2)
  has_done_the_earlier_ones(receiver, from, true, round)
  has_done_no_later_ones(sender, to, false, round + 1)
  has_done_no_later_ones(receiver, from, true, (half + 1) / 2)
  sends_match_receives(team, phases, from, to, round)
  sends_match_receives(team, phases, from, to, round + 1)
  one_more_round(sender.transfers, to, false, round)
}

spec fn Progress.has_not_passed(self, half: Int) -> Bool {
  every transfer in @transfers[..@done] { half_round_of(transfer) <= half }
}

spec fn follows(team: [Progress], phases: [Phase]) -> Bool {
  team.size <= 1 << 56
    and every member, progress in team { is_part_in(progress.transfers, member, phases, team.size) }
}

// Nobody has a transfer left from before this half of a round.
spec fn has_reached(team: [Progress], half: Int) -> Bool {
  every member in team {
    if member.next() is some(next) { half_round_of(next) >= half }
  }
}

spec fn furthest_behind(team: [Progress]) -> Int? {
  claim if result is some(member) {
    0 <= member < team.size
      and team[member].next() is some(next)
      and has_reached(team, half_round_of(next))
  } else {
    every member in team { member.next() is none }
  }

  last = team.last() else return none
  rival = furthest_behind(team[..team.size - 1])
  next = last.next() else return rival
  if rival is some(member)
      and team[member].next() is some(other)
      and half_round_of(other) <= half_round_of(next) {
    rival
  } else {
    team.size - 1
  }
}

proof fn the_last_can_move(team: [Progress], phases: [Phase], member: Int) {
  require follows(team, phases), 0 <= member < team.size
  require team[member].next() is some(next) and has_reached(team, half_round_of(next))

  claim can_move(team, member)

  if team[member].next() is some(next) {
    Transfer { round, peer, is_receive } = next
    has_done_no_later_ones(team[member], peer, is_receive, round)
    if is_receive {
      // The peer has made this round's sends.
      has_done_the_earlier_ones(team[peer], member, false, round + 1)
      sends_match_receives(team, phases, peer, member, round + 1)
    } else {
      // The peer has received all that earlier rounds sent it.
      has_done_the_earlier_ones(team[peer], member, true, round)
      sends_match_receives(team, phases, member, peer, round)
    }
  }
}

proof fn nothing_is_left(team: [Progress], phases: [Phase], from: Int, to: Int) {
  require follows(team, phases), 0 <= from < team.size, 0 <= to < team.size
  require team[from].next() is none, team[to].next() is none

  claim backlog(team, from, to) == 0

  rounds = total_rounds(phases, team.size)
  unfold is_part_in(team[to].transfers, to, phases, team.size)

  sends_match_receives(team, phases, from, to, rounds)
}

// How many of the transfers at one end of a channel are in earlier rounds than this.
spec fn count_before(transfers: [Transfer], peer: Int, is_receive: Bool, round: Int) -> Int {
  transfers.count(
    transfer => transfer.peer == peer
      and transfer.is_receive == is_receive
      and transfer.round < round
  )
}

proof fn sends_match_receives(team: [Progress], phases: [Phase], from: Int, to: Int, round: Int) {
  require follows(team, phases), 0 <= from < team.size, 0 <= to < team.size, round >= 0
  decreases round

  claim count_before(team[from].transfers, to, false, round)
    == count_before(team[to].transfers, from, true, round)

  (sends, receives) = (team[from].transfers, team[to].transfers)
  if round > 0 {
    sends_match_receives(team, phases, from, to, round - 1)
    one_more_round(sends, to, false, round - 1)
    one_more_round(receives, from, true, round - 1)
  } else {
    // Neither end has anything before the first round.
    prove every transfer in sends { sends.has(transfer) and transfer.round >= 0 }
    prove every transfer in receives { receives.has(transfer) and transfer.round >= 0 }
  }
}

proof fn one_more_round(transfers: [Transfer], peer: Int, is_receive: Bool, round: Int) {
  require are_in_order(transfers)

  claim count_before(transfers, peer, is_receive, round + 1)
    == count_before(transfers, peer, is_receive, round)
      + Int(transfers.has(Transfer { round, peer, is_receive }))

  if transfers.size > 0 {
    one_more_round(transfers[..transfers.size - 1], peer, is_receive, round)
  }
}

proof fn has_done_the_earlier_ones(member: Progress, peer: Int, is_receive: Bool, round: Int) {
  require are_in_order(member.transfers)
  require if member.next() is some(next) { half_round_of(next) > 2 * (round - 1) + Int(is_receive) }

  claim member.count_done(peer, is_receive)
    >= count_before(member.transfers, peer, is_receive, round)
}

proof fn has_done_no_later_ones(member: Progress, peer: Int, is_receive: Bool, round: Int) {
  spec done = member.transfers[..member.done]

  require every transfer in done {
    if transfer.peer == peer and transfer.is_receive == is_receive { transfer.round < round }
  }

  claim member.count_done(peer, is_receive)
    <= count_before(member.transfers, peer, is_receive, round)
}
