import sim
import tasks

fn caller(rank: Size, items: Size) -> Caller {
  Caller { rank, call: Call { operation: :broadcast(0), item_type: :int, items, pattern: none } }
}

test "an operation is agreed when the last member signs in" {
  var roll = Roll.new(2)
  expect roll.sign_in(caller(1, 5)) == :open and roll.verdict(0) == :open
  expect roll.sign_in(caller(0, 5)) == :agreed and roll.verdict(0) == :agreed
  expect roll.sign_in(caller(0, 6)) == :open and roll.verdict(1) == :open
}

test "everyone gets the first mismatch, and it doesn't undo what was agreed" {
  var roll = Roll.new(3)
  for rank in 0..3 { _ = roll.sign_in(caller(rank, 1)) }
  mismatch = Error.mismatch(caller(2, 5), caller(0, 6))
  expect roll.sign_in(caller(2, 5)) == :open
  expect roll.sign_in(caller(0, 6)) == :failed(mismatch)
  expect roll.sign_in(caller(1, 5)) == :failed(mismatch)
  expect roll.end(:left(0)) == mismatch
  expect roll.verdict(0) == :agreed and roll.verdict(1) == :failed(mismatch)
  expect "{mismatch}"
    == "member 2 called broadcast from 0 on 5 Int, but member 0 called broadcast from 0 on 6 Int"
}

test "a rank can be taken once" {
  var roll = Roll.new(2)
  expect roll.join(1) and roll.failure is none
  rank = each(-1, 1, 2)
  expect not roll.join(rank) and roll.failure == :bad_rank(rank)
}

test "a member can't sign in for another by signing twice" {
  sim.allow_panics(1)
  expect tasks.isolated(() => {
    var roll = Roll.new(2)
    _ = roll.sign_in(caller(0, 5))
    roll.sign_in(caller(0, 5))
  }) fails tasks.StopReport(_)
}
