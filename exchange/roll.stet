// The roll is where members check that they're making the same call.
//
// A member signs in for each operation, and may start sending at once. But it can't change its
// array or finish until everyone has signed in with the same call. So even a member that only
// sends learns of a mismatch, and only one operation is ever open.

import ./attendance { Attendance }
import ./error { Call, Caller, Error }

pub type Roll {
  pub readonly size: Size,
  // How many operations everyone has agreed on, which is also the number of the open one.
  pub readonly agreed: Size = 0,
  // Why nothing more can be agreed. That may just be a member who left once its work was done.
  pub readonly failure: Error? = none,
  // The first error that stopped a member's call.
  reported: Error? = none,
  first: Caller? = none,
  // Who has signed in for the open operation.
  signed: Attendance,
  // The call that each member last signed in with.
  calls: ProofOnly<SpecMap<Int, Call>> = proof_only(SpecMap<Int, Call>()),
  has_joined: List<Bool>,
}
  claim @signed.is_present.size == @size and @has_joined.size == @size
  claim every rank, has_signed in @signed.is_present {
    if has_signed { @first is some(first) and @calls.get(rank) == first.call }
  }
  claim if @first is some(first) { first.rank < @size and @signed.is_present[first.rank] }
  // Once a team has ended, nothing more is agreed.
  claim every pub method {
    if old @failure is not none { @failure == old @failure and @agreed == old @agreed }
  }
  claim every method except [report] { @reported == old @reported }
  claim every method except [sign_in] { @agreed == old @agreed and @signed == old @signed }

pub type Verdict = agreed | open | failed(Error)

pub fn Roll.new(size: Size) -> Roll {
  claim result.size == size and result.agreed == 0 and result.failure is none
  claim result.signed.is_empty() and not result.has_joined.has(true)

  Roll { size, signed: Attendance.new(size), has_joined: List.filled(size, false) }
}

// Returns false, and ends the team, if the rank isn't free.
pub fn Roll.join(edit self, rank: Int) -> Bool {
  // No two members get the same rank.
  claim result == (0 <= rank < @size and not (old @has_joined)[rank])
  claim if result {
    @has_joined == (old @has_joined).with_item_at(rank, true) and @failure == old @failure
  } else {
    @has_joined == old @has_joined and @failure is not none
  }

  is_free = 0 <= rank < @has_joined.size and not replace(edit @has_joined[rank], true)
  if not is_free { _ = @end(:bad_rank(rank)) }
  is_free
}

// Signs a member in for the open operation.
pub fn Roll.sign_in(edit self, caller: Caller) -> Verdict {
  spec differs = any rank, has_signed in old @signed.is_present {
    has_signed and (old @calls).get(rank) != caller.call
  }

  claim (result is :failed(_)) == (old @failure is not none or differs)
  claim if result is :failed(error) {
    @failure == error
  } else {
    @failure is none and @calls == (old @calls).with_entry(caller.rank, caller.call)
  }

  // An operation is agreed just when each of the members has signed in for it, with the same call.
  claim (result is :agreed) == (result is not :failed(_) and (old @signed).has_all_but(caller.rank))
  claim if result is :agreed {
    every rank in 0..@size { @calls.get(rank) == caller.call }
  }

  claim @agreed == old @agreed + Int(result is :agreed)
  claim if result is :open {
    @signed.is_present == (old @signed.is_present).with_item_at(caller.rank, true)
  }

  claim if result is :agreed { @signed.is_empty() and @first is none }

  if @failure is some(error) { return :failed(error) }
  first = @first else caller
  if first.call != caller.call { return :failed(@end(:mismatch(first, caller))) }
  @calls = proof_only(@calls.with_entry(caller.rank, caller.call))
  if not @signed.arrive(caller.rank) {
    @first = first
    return :open
  }

  @first = none
  @signed.clear()
  @agreed += 1
  :agreed
}

// An operation that was agreed stays so, since a slow member may still be finishing it when the
// others fall out over the next.
pub fn Roll.verdict(self, operation: Size) -> Verdict {
  claim (result is :agreed) == (operation < @agreed)
  claim if operation >= @agreed and @failure is some(error) { result == :failed(error) }

  if operation < @agreed { return :agreed }
  if @failure is some(error) { :failed(error) } else { :open }
}

// Ends the team, and returns the first error that did.
pub fn Roll.end(edit self, error: Error) -> Error {
  claim result == ((old @failure) else error) and @failure == result

  first = @failure else error
  @failure = first
  first
}

// Takes the error that has stopped a member's call, and returns the one that everyone is told.
pub fn Roll.report(edit self, error: Error) -> Error {
  claim result == ((old @reported) else error) and @reported == result

  first = @reported else error
  @reported = first
  first
}
