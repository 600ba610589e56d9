// One member's steps for an uneven exchange, piece after piece. Making a schedule goes through the
// whole team's routes, so that's only done once, and then the lists are struck out as they end.

import ./phases { Link, Transfer, are_in_order, ends, have_message, is_part_in }
import ./routes { Routes, has_cargo, messages_have_cargo }
import ./schedule { Label, TimedStep, Use, transfer_in, transfers_in }

// A step that's taken for each of the first so many pieces.
pub data Stop { timed: TimedStep, pieces: Size }

pub type Itinerary {
  pub readonly piece: Size,
  // The steps for that piece. If it has none, nor has any after it.
  pub readonly stops: List<Stop>,
  // The list that each slot is for, and how many pieces that has.
  pub readonly labels: List<Label>,
  pieces_by_slot: List<Size>,
  // The same numbers, which are the only pieces at which a message can lose a list.
  endings: Set<Size>,
  pub readonly routes: ProofOnly<Routes>,
  pub readonly member: ProofOnly<Size>,
}
  // The member sends and receives just the messages that the routes have for this piece.
  claim is_part_in(@transfers(), @member, @routes.phases(@piece), @routes.size)
  claim every stop in @stops { lasts_as_its_message(stop, @routes, @member) }

pub spec fn Itinerary.transfers(self) -> [Transfer] { transfers_of(@stops) }

spec fn transfers_of(stops: [Stop]) -> [Transfer] {
  stops.filter_map(stop => transfer_in(stop.timed))
}

spec fn lasts_as_its_message(stop: Stop, routes: Routes, member: Size) -> Bool {
  transfer = transfer_in(stop.timed) else return true
  link = link_in(stop.timed, member) else return false
  every piece: Size {
    (piece < stop.pieces) == has_cargo(routes.rounds, routes.shipments, piece, transfer.round, link)
  }
}

// Starts at this piece.
pub fn Itinerary.new(routes: Routes, member: Size, piece: Size) -> Itinerary {
  require member < routes.size

  claim identical(result.routes, routes) and result.member == member and result.piece == piece

  schedule = routes.schedule(member, piece)
  used = routes.used_rounds()
  var pieces_by_label = Map<Label, Size>()
  for timed in schedule.steps {
    link = link_in(timed, member) else continue
    for at in routes.rounds[used[timed.round]][link] {
      shipment = routes.shipments[at]
      pieces_by_label[shipment.label()] = shipment.pieces
    }
  }

  pieces_by_slot = schedule.labels.map(label => pieces_by_label[label])
  stops = schedule.steps.map(timed => {
    pieces = if timed.step is :pack(slot) | :unpack(Use { slot, .. }) {
      pieces_by_slot[slot]
    } else {
      link = link_in(timed, member) else panic("an uneven exchange doesn't combine")
      routes.most_pieces(routes.rounds[used[timed.round]][link])
    }

    Stop { timed, pieces }
  })

  proof same_transfers(stops, schedule.steps)
  Itinerary {
    piece,
    stops,
    labels: schedule.labels,
    endings: Set.of(pieces_by_slot),
    pieces_by_slot,
    routes: proof_only(routes),
    member: proof_only(member),
  }
}

fn link_in(timed: TimedStep, member: Size) -> Link? {
  match timed.step {
    :send(to, _) => Link { from: member, to }
    :receive(from, _) => Link { from, to: member }
    else => none
  }
}

// This only goes through the steps that have just been taken.
pub fn Itinerary.next_piece(edit self) {
  claim identical(@routes, old @routes) and @member == old @member and @piece == old @piece + 1

  @piece += 1
  proof strike_out(@stops, @routes, @member, @piece - 1, @piece)
  (piece, pieces_by_slot) = (@piece, @pieces_by_slot[..])
  @stops.retain(stop => piece < stop.pieces)
  if not @endings.has(piece) { return }
  spec kept = @stops
  for edit stop in @stops {
    invariant @stops.size == kept.size and every at, now in @stops {
      now.pieces == kept[at].pieces
        and transfer_in(now.timed) == transfer_in(kept[at].timed)
        and link_in(now.timed, @member) == link_in(kept[at].timed, @member)
    }

    match edit stop.timed.step {
      :send(_, uses) => uses.retain(use => piece < pieces_by_slot[use.slot])
      :receive(_, slots) => slots.retain(slot => piece < pieces_by_slot[slot])
      else => {}
    }
  }

  proof same_transfers(@stops, kept.map(stop => stop.timed))
  proof same_transfers(kept, kept.map(stop => stop.timed))
}

proof fn same_transfers(stops: [Stop], steps: [TimedStep]) {
  require stops.size == steps.size
  require every at, stop in stops { transfer_in(stop.timed) == transfer_in(steps[at]) }

  claim transfers_of(stops) == transfers_in(steps)
}

// The stops that last until a later piece have just the messages that the routes have for it.
proof fn strike_out(stops: [Stop], routes: Routes, member: Size, piece: Size, later: Size) {
  spec kept = transfers_of(stops.filter(stop => later < stop.pieces))

  require piece <= later, is_part_in(transfers_of(stops), member, routes.phases(piece), routes.size)
  require every stop in stops { lasts_as_its_message(stop, routes, member) }

  claim is_part_in(kept, member, routes.phases(later), routes.size)

  keeps_order(stops, later)
  prove every transfer: Transfer {
    (from, to) = ends(transfer, member)
    kept.has(transfer) == have_message(routes.phases(later), routes.size, transfer.round, from, to)
  } by {
    is_kept_if_used(stops, routes, member, piece, later, transfer)
  }
}

proof fn is_kept_if_used(
  stops: [Stop],
  routes: Routes,
  member: Size,
  piece: Size,
  later: Size,
  transfer: Transfer,
) {
  spec from = ends(transfer, member).0
  spec to = ends(transfer, member).1

  require piece <= later
  require transfers_of(stops).has(transfer)
    == have_message(routes.phases(piece), routes.size, transfer.round, from, to)
  require every stop in stops { lasts_as_its_message(stop, routes, member) }

  claim transfers_of(stops.filter(stop => later < stop.pieces)).has(transfer)
    == have_message(routes.phases(later), routes.size, transfer.round, from, to)

  if 0 <= from < routes.size and 0 <= to < routes.size {
    link = Link { from, to }
    messages_have_cargo(routes.rounds, routes.shipments, routes.size, piece, transfer.round, link)
    messages_have_cargo(routes.rounds, routes.shipments, routes.size, later, transfer.round, link)
  }
}

proof fn keeps_order(stops: [Stop], piece: Size) {
  spec kept = transfers_of(stops.filter(stop => piece < stop.pieces))

  require are_in_order(transfers_of(stops))

  claim are_in_order(kept) and every transfer in kept { transfers_of(stops).has(transfer) }

  if stops.size > 0 { keeps_order(stops[..stops.size - 1], piece) }
}
