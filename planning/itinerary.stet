// One member's steps for an uneven exchange, piece after piece. Making a schedule goes through the
// whole team's routes, so that's only done once, and then the lists are struck out as they end.

import ./phases { Link }
import ./routes { Routes }
import ./schedule { Label, TimedStep, Use }

// A step that's taken for each of the first so many pieces.
pub data Stop { timed: TimedStep, pieces: Size }

pub type Itinerary {
  pub readonly piece: Size,
  // The steps for that piece. If it has none, nor has any after it.
  pub readonly stops: List<Stop>,
  // The list that each slot is for, and how many pieces that has.
  pub readonly labels: List<Label>,
  pieces_by_slot: List<Size>,
  // The same numbers, which are the only pieces at which a message can lose a list.
  endings: Set<Size>,
}

// Starts at this piece.
pub fn Itinerary.new(routes: Routes, member: Size, piece: Size) -> Itinerary {
  require member < routes.size

  schedule = routes.schedule(member, piece)
  used = routes.used_rounds()
  var pieces_by_label = Map<Label, Size>()
  for timed in schedule.steps {
    link = link_in(timed, member) else continue
    for at in routes.rounds[used[timed.round]][link] {
      shipment = routes.shipments[at]
      pieces_by_label[shipment.label()] = shipment.pieces
    }
  }

  pieces_by_slot = schedule.labels.map(label => pieces_by_label[label])
  stops = schedule.steps.map(timed => {
    pieces = if timed.step is :pack(slot) | :unpack(Use { slot, .. }) {
      pieces_by_slot[slot]
    } else {
      link = link_in(timed, member) else panic("an uneven exchange doesn't combine")
      routes.most_pieces(routes.rounds[used[timed.round]][link])
    }

    Stop { timed, pieces }
  })

  Itinerary {
    piece,
    stops,
    labels: schedule.labels,
    endings: Set.of(pieces_by_slot),
    pieces_by_slot,
  }
}

fn link_in(timed: TimedStep, member: Size) -> Link? {
  match timed.step {
    :send(to, _) => Link { from: member, to }
    :receive(from, _) => Link { from, to: member }
    else => none
  }
}

// This only goes through the steps that have just been taken.
pub fn Itinerary.next_piece(edit self) {
  @piece += 1
  (piece, pieces_by_slot) = (@piece, @pieces_by_slot[..])
  @stops.retain(stop => piece < stop.pieces)
  if not @endings.has(piece) { return }
  for edit stop in @stops {
    match edit stop.timed.step {
      :send(_, uses) => uses.retain(use => piece < pieces_by_slot[use.slot])
      :receive(_, slots) => slots.retain(slot => piece < pieces_by_slot[slot])
      else => {}
    }
  }
}
