// The members of an uneven exchange post their counts and their first pieces at the office. The
// last to come takes everyone's sends and receives for those, and then each member picks up what
// has reached it.

import ../planning/phases { Link }
import ../planning/routes { Routes, are_apart }
import ./parcel { Parcel }

// What a member sends or is sent, by the other member's rank. Each parcel is a piece of a list.
pub data Mail {
  counts: List<Int> = [],
  parcels: List<List<Frozen<Parcel>>> = [],
  // Sorted mail has the routes of the lists that still have pieces to come, if there are any.
  onward: Frozen<Routes>? = none,
}

// What's posted is kept apart from what's sorted, because a quick member may post for the next
// exchange before a slow one has picked up.
pub type Office {
  // Member a sends member b `counts[a][b]` items.
  pub readonly counts: List<List<Int>>,
  posted: List<List<List<Frozen<Parcel>>>>,
  sorted: List<Mail>,
}

pub fn Office.new(members: Size) -> Office {
  Office {
    counts: List.filled(members, []),
    posted: List.filled(members, []),
    sorted: List.filled(members, Mail {}),
  }
}

pub fn Office.post(edit self, member: Size, take mail: Mail) {
  Mail { counts, parcels, .. } = take mail
  @counts[member] = counts
  @posted[member] = parcels
}

// Passes the parcels along their routes, once every member has posted. Up to `pieces` pieces of
// each list travel together.
pub fn Office.sort(edit self, routes: Routes, pieces: Size) {
  proved require are_apart(routes.shipments)

  // Each member is told how many items each other sent it, and gets the parcels that were posted to
  // it.
  claim every to, mail in @sorted {
    mail.counts.size == @counts.size
      and every from, count in mail.counts { count == @counts[from][to] }
  }

  claim every shipment in routes.shipments {
    Link { from, to } = shipment.ends
    identical(@sorted[to].parcels[from], (old @posted)[from][to])
  }

  // The later pieces keep to the same pattern.
  claim every mail in @sorted {
    if mail.onward is some(rest) { rest.pattern == routes.pattern }
  }

  onward = routes.after(pieces).map(rest => Frozen.of(rest))
  for member, edit mail in @sorted {
    mail = Mail {
      counts: @counts.map(row => row[member]),
      parcels: List.filled(@counts.size, []),
      onward,
    }
  }

  for at, holder in routes.follow() {
    invariant every i, shipment in routes.shipments {
      Link { from, to } = shipment.ends
      if i < at {
        identical(@sorted.get(to)?.parcels.get(from), (old @posted).get(from)?.get(to))
      } else {
        identical(@posted.get(from)?.get(to), (old @posted).get(from)?.get(to))
      }
    }

    ends = routes.shipments[at].ends
    @sorted[holder].parcels[ends.from] = @posted[ends.from][ends.to].take()
  }
}

pub fn Office.pick_up(edit self, member: Size) -> Mail { replace(edit @sorted[member], Mail {}) }
