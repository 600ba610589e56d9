// The roll is where members check that they're making the same call.
//
// A member signs in for each operation, and may start sending at once. But it can't change its
// array or finish until everyone has signed in with the same call. So even a member that only
// sends learns of a mismatch, and only one operation is ever open.

import ./error { Caller, Error }

pub type Roll {
  pub readonly size: Size,
  // How many operations everyone has agreed on, which is also the number of the open one.
  pub readonly agreed: Size = 0,
  // The first error that ended the team.
  pub readonly failure: Error? = none,
  first: Caller? = none,
  signed: Size = 0,
  has_joined: List<Bool>,
}
  // Once a team has ended, nothing more is agreed, and everyone is told the same error.
  claim every pub method {
    if old @failure is not none { @failure == old @failure and @agreed == old @agreed }
  }

pub type Verdict = agreed | open | failed(Error)

pub fn Roll.new(size: Size) -> Roll { Roll { size, has_joined: List.filled(size, false) } }

// Returns false, and ends the team, if the rank isn't free.
pub fn Roll.join(edit self, rank: Int) -> Bool {
  is_free = 0 <= rank < @has_joined.size and not replace(edit @has_joined[rank], true)
  if not is_free { _ = @end(:bad_rank(rank)) }
  is_free
}

// Signs a member in for the open operation.
pub fn Roll.sign_in(edit self, caller: Caller) -> Verdict {
  spec differs = old @first is some(earlier) and earlier.call != caller.call

  claim (result is :failed(_)) == (old @failure is not none or differs)
  claim if result is :failed(error) { @failure == error }
  claim (result is :agreed) == (result is not :failed(_) and old @signed + 1 >= @size)
  claim @agreed == old @agreed + Int(result is :agreed)
  claim if result is :open {
    @signed == old @signed + 1 and @first is some(kept) and kept.call == caller.call
  }

  claim if result is :agreed { @signed == 0 and @first is none }

  if @failure is some(error) { return :failed(error) }
  first = @first else caller
  if first.call != caller.call { return :failed(@end(:mismatch(first, caller))) }
  if @signed + 1 < @size {
    @first = first
    @signed += 1
    return :open
  }

  @first = none
  @signed = 0
  @agreed += 1
  :agreed
}

// An operation that was agreed stays so, since a slow member may still be finishing it when the
// others fall out over the next.
pub fn Roll.verdict(self, operation: Size) -> Verdict {
  claim (result is :agreed) == (operation < @agreed)
  claim if operation >= @agreed and @failure is some(error) { result == :failed(error) }

  if operation < @agreed { return :agreed }
  if @failure is some(error) { :failed(error) } else { :open }
}

// Ends the team, and returns the first error that did.
pub fn Roll.end(edit self, error: Error) -> Error {
  first = @failure else error
  @failure = first
  first
}
