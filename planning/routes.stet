// The messages of an uneven exchange, for the whole team. They're put together from the paths of
// the lists that have items, so no message is empty.
//
// Each list is cut into as many pieces as it needs. Every piece takes the same routes, without the
// lists that have ended.

import ./cost { PieceLimit }
import ./operation { Pattern }
import ./paths { most_rounds, path }
import ./patterns { addressed }
import ./phases { Link }
import ./schedule { Builder, Label, Schedule }
import ./shares { Span }

// One member's list for another.
pub data Shipment { ends: Link, items: Int, pieces: Size } where items >= 1 and pieces >= 1

// Returns how many pieces a list is cut into. An empty one has none.
pub fn pieces_in(items: Int, limit: PieceLimit) -> Size { items.ceil_div(limit) }

pub fn piece_of(list: Span, limit: PieceLimit, piece: Size) -> Span {
  list.share(pieces_in(list.size(), limit), piece)
}

// Member a sends member b `counts[a][b]` items.
pub fn is_table(counts: [List<Int>]) -> Bool {
  counts.size >= 1 and counts.all(row => row.size == counts.size and row.all(count => count >= 0))
}

// Returns the lists that have to travel, in order of their senders and then of their receivers.
pub fn shipments_in(counts: [List<Int>], limit: PieceLimit) -> List<Shipment> {
  var shipments = List<Shipment>()
  for from, row in counts {
    for to, items in row {
      if items == 0 or from == to { continue }
      shipments.push(Shipment { ends: Link { from, to }, items, pieces: pieces_in(items, limit) })
    }
  }

  shipments
}

// Each message of a round, with the positions of the shipments that it carries.
pub type Round = Map<Link, List<Size>>

pub type Routes {
  pub readonly pattern: Pattern,
  pub readonly size: Size,
  pub readonly shipments: List<Shipment>,
  // All the rounds that the pattern has, including those that are empty.
  pub readonly rounds: List<Round>,
}

pub fn Routes.new(pattern: Pattern, size: Size, take shipments: List<Shipment>) -> Routes {
  var rounds = List.filled(most_rounds(pattern, size), Round())
  for at, shipment in shipments {
    for hop in path(pattern, size, shipment.ends) {
      rounds[hop.round].get_or_insert(hop.link, []).push(at)
    }
  }

  Routes { pattern, size, shipments, rounds }
}

// Returns the routes of just the lists that have more than this many pieces, if any has.
pub fn Routes.after(self, pieces: Size) -> Routes? {
  longer = @shipments.filter(shipment => shipment.pieces > pieces)
  if longer.is_empty() { none } else { Routes.new(@pattern, @size, longer) }
}

// Returns the first later piece that has fewer lists than this one, or none if this has none.
pub fn Routes.next_change(self, piece: Size) -> Size? {
  @shipments.map(shipment => shipment.pieces).filter(pieces => pieces > piece).min()
}

// Takes every member's sends and receives, and returns who then holds each shipment.
pub fn Routes.follow(self) -> List<Size> {
  var holders = @shipments.map(shipment => shipment.ends.from)
  for round in @rounds {
    for link, cargo in round {
      for at in cargo {
        if holders[at] != link.from { panic("a member sent a list that it didn't have") }
        holders[at] = link.to
      }
    }
  }

  holders
}

// Returns a member's steps for one piece. It packs before any message, and unpacks after them all.
pub fn Routes.schedule(self, member: Size, piece: Size) -> Schedule {
  require member < @size

  var builder = Builder.new(member, @size)
  for shipment in @shipments {
    if shipment.ends.from == member and piece < shipment.pieces {
      builder.hold(0, shipment.label())
    }
  }

  for round in @rounds {
    if not round.is_empty() { @add_round(edit builder, round, piece) }
  }

  for shipment in @shipments {
    if shipment.ends.to == member and piece < shipment.pieces { builder.keep(shipment.label()) }
  }

  builder.finish(@size)
}

fn Routes.add_round(self, edit builder: Builder, round: Round, piece: Size) {
  me = builder.member
  for link, cargo in round {
    if link.from == me and @is_sent(cargo, piece) {
      builder.send(0, link.to, @labels(cargo, piece))
    }
  }

  for link, cargo in round {
    if link.to == me and @is_sent(cargo, piece) {
      builder.receive(0, link.from, @labels(cargo, piece))
    }
  }

  builder.end_phase(:links(proof_only(round.keys().filter(link => @is_sent(round[link], piece)))))
}

// A message is only sent while one of its lists has a piece left.
fn Routes.is_sent(self, cargo: [Size], piece: Size) -> Bool {
  cargo.any(at => piece < @shipments[at].pieces)
}

fn Routes.labels(self, cargo: [Size], piece: Size) -> List<Label> {
  cargo.filter(at => piece < @shipments[at].pieces).map(at => @shipments[at].label())
}

fn Shipment.label(self) -> Label { addressed(@ends.from, @ends.to) }
