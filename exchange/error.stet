// Calls, and what can go wrong with them.

import ../planning/operation { Operation, Pattern }
import ./counting { BadCounts }
import ./parcel { ItemType }

// All that the members have to agree on. In a gather, `items` is the size of the root's array.
pub data Call {
  operation: Operation,
  item_type: ItemType,
  items: Size,
  pattern: Pattern?,
  // An uneven exchange is an all-to-all with no size to agree on, so its `items` is 0. It isn't an
  // Operation of its own, since those all change an array in place.
  is_uneven: Bool = false,
}

pub fn uneven_call(item_type: ItemType, pattern: Pattern?) -> Call {
  Call { operation: :all_to_all, item_type, items: 0, pattern, is_uneven: true }
}

pub data Caller { rank: Size, call: Call }

// Every error but `overflow` ends the team: each operation that the members hadn't yet agreed on
// fails with that same error, without changing any array.
pub type Error =
  // Two members made different calls.
  | mismatch(Caller, Caller)
  // The call names a root that the team doesn't have.
  | bad_root(Caller)
  // The member's array has this size, which doesn't suit the call.
  | bad_size(Caller, Size)
  // The member's counts for an uneven exchange have this fault.
  | bad_counts(Caller, BadCounts)
  // This member was dropped while the others still needed it.
  | left(Size)
  // This member was canceled, or passed its deadline, while it waited.
  | canceled(Size)
  // Someone joined with a rank that's taken, or that the team doesn't have.
  | bad_rank(Int)
  // The total at this position, the first such, doesn't fit in an Int. Only members who get the
  // totals are told, and their arrays hold the low 64 bits of each.
  | overflow(Size)

Error is Shown {
  fn text(self) -> Text {
    match self {
      :mismatch(first, second) => "{first.text()}, but {second.text()}"
      :bad_root(caller) => "{caller.text()}, but the team has no such root"
      :bad_size(caller, size) => "{caller.text()}, but an array of {size} doesn't fit the shares"
      :bad_counts(caller, fault) => "{caller.text()}, but {fault}"
      :left(rank) => "member {rank} has left the team"
      :canceled(rank) => "member {rank} was canceled or ran out of time"
      :bad_rank(rank) => "rank {rank} is taken, or isn't in the team"
      :overflow(at) => "the total of item {at} doesn't fit in an Int"
    }
  }
}

fn Caller.text(self) -> Text {
  Call { operation, item_type, items, pattern, is_uneven } = @call
  by = if pattern is some(forced) { " by {forced.name}" } else { "" }
  if is_uneven {
    return "member {@rank} called uneven_exchange{by} on {item_type.title}"
  }

  "member {@rank} called {operation}{by} on {items} {item_type.title}"
}
