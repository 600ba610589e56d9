// The members of an uneven exchange post their counts and their first pieces at the office. The
// last to come takes everyone's sends and receives for those, and then each member picks up what
// has reached it.

import ../planning/routes { Routes }
import ./parcel { Parcel }

// What a member sends or is sent, by the other member's rank. Each parcel is a piece of a list.
pub data Mail {
  counts: List<Int> = [],
  parcels: List<List<Frozen<Parcel>>> = [],
  // Sorted mail has the routes of the lists that still have pieces to come, if there are any.
  onward: Frozen<Routes>? = none,
}

// What's posted is kept apart from what's sorted, because a quick member may post for the next
// exchange before a slow one has picked up.
pub type Office {
  // Member a sends member b `counts[a][b]` items.
  pub readonly counts: List<List<Int>>,
  posted: List<List<List<Frozen<Parcel>>>>,
  sorted: List<Mail>,
}

pub fn Office.new(members: Size) -> Office {
  Office {
    counts: List.filled(members, []),
    posted: List.filled(members, []),
    sorted: List.filled(members, Mail {}),
  }
}

pub fn Office.post(edit self, member: Size, take mail: Mail) {
  Mail { counts, parcels, .. } = take mail
  @counts[member] = counts
  @posted[member] = parcels
}

// Passes the parcels along their routes, once every member has posted. Up to `pieces` pieces of
// each list travel together.
pub fn Office.sort(edit self, routes: Routes, pieces: Size) {
  onward = routes.after(pieces).map(rest => Frozen.of(rest))
  for member, edit mail in @sorted {
    mail = Mail {
      counts: @counts.map(row => row[member]),
      parcels: List.filled(@counts.size, []),
      onward,
    }
  }

  for at, holder in routes.follow() {
    ends = routes.shipments[at].ends
    @sorted[holder].parcels[ends.from] = @posted[ends.from][ends.to].take()
  }
}

pub fn Office.pick_up(edit self, member: Size) -> Mail { replace(edit @sorted[member], Mail {}) }
