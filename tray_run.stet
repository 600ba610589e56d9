part of collective

// An operation on a short array spends its time waiting for messages, and not on its items. So the
// members leave their arrays on the tray, where the last of them plays the whole team's schedules.

type TrayRun {
  // The operation's number on the roll.
  number: Size,
  caller: Caller,
  pattern: Pattern,
  // Where the member's array goes on the tray.
  place: Span,
  has_handed_in: Bool = false,
}

// `held` is the part of the whole array that the member has.
fn TrayRun.new(number: Size, caller: Caller, pattern: Pattern, held: Span) -> TrayRun {
  row = caller.rank * caller.call.items
  TrayRun { number, caller, pattern, place: Span { start: row + held.start, end: row + held.end } }
}

fn TrayRun.advance<T: Item>(edit self, edit items: [T], decided: Notify) -> Progress fails Error {
  claim (succeeds and result is :done(_)) or identical(items, old items)

  collected = if replace(edit @has_handed_in, true) {
    Team.collect_from_tray(desk_key, @number, T.item_type, @place) else return :needs_desk
  } else {
    results = @hand_in(T.wrap(copy items)) else return :needs_desk
    decided.wake_all()
    results
  }

  items.copy_from(T.view(collected.items))
  :done(collected.first_overflow)
}

fn TrayRun.hand_in(self, items: Items) -> Collected? fails Error {
  claim before Team.hand_in_at_tray(_, caller, pattern, _, _) {
    caller == @caller and pattern == @pattern
  }

  Team.hand_in_at_tray(desk_key, @caller, @pattern, items, @place)
}

// The rest is the desk's side, which runs under its lock.

// Signs in with a short array, which goes in this place on the tray. Returns the member's results,
// if it was the last.
fn Desk.hand_in_at_tray(
  edit self,
  caller: Caller,
  pattern: Pattern,
  items: Items,
  place: Span,
) -> Collected? fails Error {
  claim before Tray.play(_, script, _, _, _) { is_script_for(script, caller.call, pattern) }
  claim if succeeds and result is not none { Roll.sign_in(caller: caller) returned :agreed }

  is_last = is_agreed(@roll.sign_in(caller))
  (call, size) = (caller.call, @roll.size)
  @tray.hand_in(items, place.start, size * call.items)
  if not is_last { return none }

  edit tray = @tray
  @scripts.with_script(subject_of(call, pattern), script => {
    tray.play(script, call.item_type, call.items, combine_of(call.operation))
  })

  @tray.collect(call.item_type, place)
}

// Returns the member's results, once the operation is agreed.
fn Desk.collect_from_tray(self, operation: Size, item_type: ItemType, place: Span) -> Collected?
    fails Error {
  claim if succeeds and result is not none { Roll.verdict(operation: operation) returned :agreed }

  if not is_agreed(@roll.verdict(operation)) { return none }
  @tray.collect(item_type, place)
}
