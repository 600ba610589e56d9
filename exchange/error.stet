// Calls, and what can go wrong with them.

import ../planning/operation { Operation, Pattern }
import ./parcel { ItemType }

// All that the members have to agree on. In a gather, `items` is the size of the root's array.
pub data Call { operation: Operation, item_type: ItemType, items: Size, pattern: Pattern? }

pub data Caller { rank: Size, call: Call }

// Every error but `overflow` ends the team: each operation that the members hadn't yet agreed on
// fails with that same error, without changing any array.
pub type Error =
  // Two members made different calls.
  | mismatch(Caller, Caller)
  // The call names a root that the team doesn't have.
  | bad_root(Caller)
  // The member's array has this size, which doesn't suit the call.
  | bad_size(Caller, Size)
  // This member was dropped while the others still needed it.
  | left(Size)
  // This member was canceled, or passed its deadline, while it waited.
  | canceled(Size)
  // Someone joined with a rank that's taken, or that the team doesn't have.
  | bad_rank(Int)
  // The total at this position, the first such, doesn't fit in an Int. Only members who get the
  // totals are told, and their arrays hold the low 64 bits of each.
  | overflow(Size)

Error is Shown {
  fn text(self) -> Text {
    match self {
      :mismatch(first, second) => "{first.text()}, but {second.text()}"
      :bad_root(caller) => "{caller.text()}, but the team has no such root"
      :bad_size(caller, size) => "{caller.text()}, but an array of {size} doesn't fit the shares"
      :left(rank) => "member {rank} has left the team"
      :canceled(rank) => "member {rank} was canceled or ran out of time"
      :bad_rank(rank) => "rank {rank} is taken, or isn't in the team"
      :overflow(at) => "the total of item {at} doesn't fit in an Int"
    }
  }
}

fn Caller.text(self) -> Text {
  Call { operation, item_type, items, pattern } = @call
  by = if pattern is some(forced) { " by {forced.name}" } else { "" }
  "member {@rank} called {operation}{by} on {items} {item_type.title}"
}
