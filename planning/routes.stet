// The messages of an uneven exchange, for the whole team. They're put together from the paths of
// the lists that have items, so no message is empty.
//
// Each list is cut into as many pieces as it needs. Every piece takes the same routes, without the
// lists that have ended.

import ./cost { PieceLimit }
import ./operation { Pattern }
import ./paths { Hop, is_path, most_rounds, path }
import ./patterns { addressed }
import ./phases { Link, Phase, Transfer, are_in_order, have_message, is_part_in, total_rounds }
import ./schedule { Builder, Label, Schedule, transfers_in }
import ./shares { Span }

// One member's list for another.
pub data Shipment { ends: Link, items: Int, pieces: Size } where items >= 1 and pieces >= 1

// Returns how many pieces a list is cut into. An empty one has none.
pub fn pieces_in(items: Int, limit: PieceLimit) -> Size { items.ceil_div(limit) }

pub fn piece_of(list: Span, limit: PieceLimit, piece: Size) -> Span {
  claim 1 <= result.size() <= limit
  claim list.start <= result.start and result.end <= list.end

  list.share(pieces_in(list.size(), limit), piece)
}

// Member a sends member b `counts[a][b]` items.
pub fn is_table(counts: [List<Int>]) -> Bool {
  counts.size >= 1 and counts.all(row => row.size == counts.size and row.all(count => count >= 0))
}

// Returns the lists that have to travel, in order of their senders and then of their receivers.
pub fn shipments_in(counts: [List<Int>], limit: PieceLimit) -> List<Shipment> {
  claim are_apart(result)
  claim every shipment in result { is_in(counts, limit, shipment) }
  claim every from, row in counts {
    every to, items in row {
      items == 0 or from == to or any shipment in result { shipment.ends == Link { from, to } }
    }
  }

  var shipments = List<Shipment>()
  for from, row in counts {
    for to, items in row {
      invariant are_apart(shipments) and every shipment in shipments {
        shipment.ends.from < from or (shipment.ends.from == from and shipment.ends.to < to)
      }

      if items == 0 or from == to { continue }
      shipments.push(Shipment { ends: Link { from, to }, items, pieces: pieces_in(items, limit) })
    }
  }

  shipments
}

// No list is there twice.
pub spec fn are_apart(shipments: [Shipment]) -> Bool {
  every j, later in shipments {
    every i in 0..j { shipments[i].ends != later.ends }
  }
}

// The shipment is one of the table's, and has the fewest pieces that keep within the limit.
spec fn is_in(counts: [List<Int>], limit: PieceLimit, shipment: Shipment) -> Bool {
  Link { from, to } = shipment.ends
  from != to
    and counts.get(from)?.get(to) == shipment.items
    and (shipment.pieces - 1) * limit < shipment.items <= shipment.pieces * limit
}

// Each message of a round, with the positions of the shipments that it carries.
pub type Round = Map<Link, List<Size>>

pub type Routes {
  pub readonly pattern: Pattern,
  pub readonly size: Size,
  pub readonly shipments: List<Shipment>,
  // All the rounds that the pattern has, including those that are empty.
  pub readonly rounds: List<Round>,
  paths: ProofOnly<List<List<Hop>>>,
}
  // Each shipment has a path to its receiver, and is in the messages on that path and no others.
  claim @paths.size == @shipments.size and are_paths(@paths, @shipments, @size, @rounds.size)
  claim carry_just(@rounds, @paths)
  claim every round in @rounds { stays_in_team(round, @size) }

spec fn are_paths(paths: [List<Hop>], shipments: [Shipment], size: Size, rounds: Int) -> Bool {
  paths.size <= shipments.size and every at, hops in paths {
    is_path(hops, shipments[at].ends, size) and every hop in hops { hop.round < rounds }
  }
}

spec fn carry_just(rounds: [Round], paths: [List<Hop>]) -> Bool {
  every hop: Hop {
    every at: Size {
      times_carried(rounds, hop, at) == Int(at < paths.size and paths[at].has(hop))
    }
  }
}

spec fn times_carried(rounds: [Round], hop: Hop, at: Size) -> Int {
  round = rounds.get(hop.round) else return 0
  cargo = round.get(hop.link) else return 0
  cargo.count(carried => carried == at)
}

spec fn stays_in_team(round: Round, size: Size) -> Bool {
  every link, _ in round { link.from < size and link.to < size }
}

pub fn Routes.new(pattern: Pattern, size: Size, take shipments: List<Shipment>) -> Routes {
  claim result.pattern == pattern and result.size == size and result.shipments == shipments

  var rounds = List.filled(most_rounds(pattern, size), Round())
  var paths: ProofOnly<List<List<Hop>>> = proof_only([])
  for at, shipment in shipments {
    invariant paths.size == at and are_paths(paths, shipments, size, rounds.size)
    invariant carry_just(rounds, paths) and every round in rounds { stays_in_team(round, size) }

    hops = path(pattern, size, shipment.ends)
    load(edit rounds, at, hops)
    paths = proof_only(paths + [hops])
  }

  Routes { pattern, size, shipments, rounds, paths }
}

// Adds a shipment to each message on its path.
fn load(edit rounds: [Round], at: Size, hops: [Hop]) {
  claim every hop in hops { hop.round < rounds.size }
  claim every hop: Hop {
    every other: Size {
      times_carried(rounds, hop, other)
        == times_carried(old rounds, hop, other)
          + if other == at { hops.count(taken => taken == hop) } else { 0 }
    }
  }

  for hop in hops { rounds[hop.round].get_or_insert(hop.link, []).push(at) }
}

// Returns the routes of just the lists that have more than this many pieces, if any has.
pub fn Routes.after(self, pieces: Size) -> Routes? {
  claim (result is none) == every shipment in @shipments { shipment.pieces <= pieces }
  claim if result is some(rest) {
    rest.pattern == @pattern
      and rest.size == @size
      and rest.shipments == @shipments.filter(shipment => shipment.pieces > pieces)
  }

  longer = @shipments.filter(shipment => shipment.pieces > pieces)
  if longer.is_empty() { none } else { Routes.new(@pattern, @size, longer) }
}

// Returns the positions of the rounds that have messages, which are the only ones in a schedule.
pub fn Routes.used_rounds(self) -> List<Size> {
  claim result == used_in(@rounds)

  var used = List<Size>()
  for at, round in @rounds {
    if not round.is_empty() { used.push(at) }
  }

  used
}

spec fn used_in(rounds: [Round]) -> [Int] {
  claim every at in result { 0 <= at < rounds.size }

  last = rounds.last() else return []
  earlier = used_in(rounds[..rounds.size - 1])
  if last.is_empty() { earlier } else { earlier + [rounds.size - 1] }
}

// A message is sent once for each piece of its longest list.
pub fn Routes.most_pieces(self, cargo: [Size]) -> Size {
  claim every piece: Size { (piece < result) == lasts(cargo, @shipments, piece) }

  cargo.map(at => @shipments[at].pieces).max() else 0
}

// Takes every member's sends and receives, and returns who then holds each shipment.
pub fn Routes.follow(self) -> List<Size> {
  claim result.size == @shipments.size
  claim every at, holder in result { holder == @shipments[at].ends.to }

  var holders = @shipments.map(shipment => shipment.ends.from)
  for done, round in @rounds {
    for link, cargo in round {
      invariant every at, holder in holders {
        final = @last_hop(at)
        if final.round < done or (final.round == done and not _rest.has(final.link)) {
          holder == @shipments[at].ends.to
        }
      }

      prove every at in 0..holders.size {
        cargo.has(at) == @paths[at].has(Hop { round: done, link })
      }

      hand_over(edit holders, link, cargo)
    }
  }

  holders
}

spec fn Routes.last_hop(self, at: Int) -> Hop {
  require 0 <= at < @paths.size

  @paths[at][@paths[at].size - 1]
}

fn hand_over(edit holders: [Size], link: Link, cargo: [Size]) {
  claim every at, holder in holders {
    holder == if cargo.has(at) { link.to } else { (old holders)[at] }
  }

  for at in cargo {
    if holders[at] != link.from { panic("a member sent a list that it didn't have") }
    holders[at] = link.to
  }
}

// Returns a member's steps for one piece. It packs before any message, and unpacks after them all.
pub fn Routes.schedule(self, member: Size, piece: Size) -> Schedule {
  require member < @size

  claim is_part_in(transfers_in(result.steps), member, @phases(piece), @size)

  var builder = Builder.new(member, @size)
  for shipment in @shipments {
    if shipment.ends.from == member and piece < shipment.pieces {
      builder.hold(0, shipment.label())
    }
  }

  for done, round in @rounds {
    invariant builder.open == [] and builder.phases == phases_of(@rounds[..done], @shipments, piece)

    if not round.is_empty() { @add_round(edit builder, round, piece) }
  }

  for shipment in @shipments {
    if shipment.ends.to == member and piece < shipment.pieces { builder.keep(shipment.label()) }
  }

  builder.finish(@size)
}

// The phases that every member goes through for one piece.
pub spec fn Routes.phases(self, piece: Size) -> [Phase] { phases_of(@rounds, @shipments, piece) }

spec fn phases_of(rounds: [Round], shipments: [Shipment], piece: Size) -> [Phase] {
  last = rounds.last() else return []
  earlier = phases_of(rounds[..rounds.size - 1], shipments, piece)
  if last.is_empty() {
    earlier
  } else {
    earlier + [:links(proof_only(links_in(last, shipments, piece)))]
  }
}

spec fn links_in(round: Round, shipments: [Shipment], piece: Size) -> [Link] {
  round.keys().filter(link => is_used(round, shipments, piece, link))
}

spec fn is_used(round: Round, shipments: [Shipment], piece: Size, link: Link) -> Bool {
  round.get(link) is some(cargo) and lasts(cargo, shipments, piece)
}

spec fn lasts(cargo: [Size], shipments: [Shipment], piece: Size) -> Bool {
  any at in cargo { at < shipments.size and piece < shipments[at].pieces }
}

// Says whether a piece has a message, by the round of the schedule that it would be in.
pub spec fn has_cargo(
  rounds: [Round],
  shipments: [Shipment],
  piece: Size,
  round: Int,
  link: Link,
) -> Bool {
  used_in(rounds).get(round) is some(at) and is_used(rounds[at], shipments, piece, link)
}

pub proof fn messages_have_cargo(
  rounds: [Round],
  shipments: [Shipment],
  size: Size,
  piece: Size,
  round: Int,
  link: Link,
) {
  claim total_rounds(phases_of(rounds, shipments, piece), size) == used_in(rounds).size
  claim have_message(phases_of(rounds, shipments, piece), size, round, link.from, link.to)
    == (link.from < size and link.to < size and has_cargo(rounds, shipments, piece, round, link))

  if rounds.size > 0 {
    messages_have_cargo(rounds[..rounds.size - 1], shipments, size, piece, round, link)
  }
}

fn Routes.add_round(self, edit builder: Builder, round: Round, piece: Size) {
  proved require builder.open == [] and stays_in_team(round, builder.size)
  claim builder.open == []
    and builder.member == old builder.member
    and builder.size == old builder.size
  claim builder.phases
    == old builder.phases + [:links(proof_only(links_in(round, @shipments, piece)))]

  me = builder.member
  spec now = builder.first_round
  for link, cargo in round {
    invariant are_in_order(builder.open) and every transfer: Transfer {
      builder.open.has(transfer)
        == (transfer.round == now
          and not transfer.is_receive
          and 0 <= transfer.peer < builder.size
          and is_used(round, @shipments, piece, Link { from: me, to: transfer.peer })
          and not _rest.has(Link { from: me, to: transfer.peer }))
    }

    if link.from == me and @is_sent(cargo, piece) {
      builder.send(0, link.to, @labels(cargo, piece))
    }
  }

  for link, cargo in round {
    invariant are_in_order(builder.open) and every transfer: Transfer {
      builder.open.has(transfer)
        == (transfer.round == now
          and 0 <= transfer.peer < builder.size
          and if transfer.is_receive {
            is_used(round, @shipments, piece, Link { from: transfer.peer, to: me })
              and not _rest.has(Link { from: transfer.peer, to: me })
          } else {
            is_used(round, @shipments, piece, Link { from: me, to: transfer.peer })
          })
    }

    if link.to == me and @is_sent(cargo, piece) {
      builder.receive(0, link.from, @labels(cargo, piece))
    }
  }

  builder.end_phase(:links(proof_only(links_in(round, @shipments, piece))))
}

// A message is only sent while one of its lists has a piece left.
fn Routes.is_sent(self, cargo: [Size], piece: Size) -> Bool {
  cargo.any(at => piece < @shipments[at].pieces)
}

fn Routes.labels(self, cargo: [Size], piece: Size) -> List<Label> {
  cargo.filter(at => piece < @shipments[at].pieces).map(at => @shipments[at].label())
}

pub fn Shipment.label(self) -> Label { addressed(@ends.from, @ends.to) }
