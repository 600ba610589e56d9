part of collective

// One member's progress through one operation. The kinds of run differ in which thread takes the
// schedule's steps, and not in their results.
type Run = direct(DirectRun) | short(ShortRun) | relayed(RelayedRun)

// A run never waits: it takes the steps that it can, and says what it needs. One that's done has
// the position of the first total that didn't fit, if any.
type Progress = done(Int?) | needs_desk | needs_channel

// Returns what to wait on before the run can go further, or none if it's done.
fn Member.advance<T: Item>(edit self, edit run: Run, edit items: [T]) -> Notify? fails Error {
  progress = match edit run {
    :direct(direct) => direct.advance(edit items, edit @recycler)
    :relayed(relayed) => @relay(edit relayed, edit items)
    :short(short) => short.advance(edit items, @decided)
  } catch error {
    fail @give_up(error)
  }

  match progress {
    :done(some(at)) => fail Error.overflow(at)
    :done(none) => none
    :needs_desk => @decided
    :needs_channel => @bell
  }
}

fn is_agreed(verdict: Verdict) -> Bool fails Error {
  if verdict is :failed(error) { fail error }
  verdict is :agreed
}
