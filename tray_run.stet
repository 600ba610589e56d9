part of collective

// An operation on a short array spends its time waiting for messages, and not on its items. So the
// members leave their arrays at the desk, where the last of them plays the whole team's schedules.

// Above this many items, it's quicker for the members to share the work.
const short_limit = 32

type TrayRun {
  // The operation's number on the roll.
  number: Size,
  caller: Caller,
  pattern: Pattern,
  // Where the member's array goes on the tray.
  place: Span,
  has_handed_in: Bool = false,
}

// `held` is the part of the whole array that the member has.
fn TrayRun.new(number: Size, caller: Caller, pattern: Pattern, held: Span) -> TrayRun {
  row = caller.rank * caller.call.items
  TrayRun { number, caller, pattern, place: Span { start: row + held.start, end: row + held.end } }
}

fn TrayRun.advance<T: Item>(edit self, edit items: [T], decided: Notify) -> Progress fails Error {
  claim (succeeds and result is :done(_)) or identical(items, old items)

  collected = if replace(edit @has_handed_in, true) {
    Team.collect_from_tray(desk_key, @number, T.item_type, @place) else return :needs_desk
  } else {
    results = @hand_in(T.wrap(copy items)) else return :needs_desk
    decided.wake_all()
    results
  }

  items.copy_from(T.view(collected.items))
  :done(collected.first_overflow)
}

fn TrayRun.hand_in(self, items: Items) -> Collected? fails Error {
  claim before Team.hand_in_at_tray(_, caller, pattern, _, _) {
    caller == @caller and pattern == @pattern
  }

  Team.hand_in_at_tray(desk_key, @caller, @pattern, items, @place)
}
