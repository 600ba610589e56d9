// Polling until an operation ends does what waiting for it does.

import collective { Error, Member, Operation, Options, Pattern, Pending, Team, join, new_team }
import tasks
import ./helpers { arrays_for, crowded, every_operation, roomy, sent_by, table_of, tight }

type TeamSize = Size where 2 <= it <= 5
type Small = Size where 1 <= it <= 3

// If there's no operation, it's an uneven exchange. Some sums may be started before it.
data Workload { operation: Operation?, pattern: Pattern?, items: Size, earlier_sums: Size }

// What ends the wait for the last member, who never calls unless this is `nothing`. It may leave
// after a minute, or else that's when member 0 is stopped.
type Interruption = nothing | departure | deadline | cancel

type Outcome = done(List<Int>) | failed(Error)

fn outcome_of(edit me: Member, take pending: Pending<Int>) -> Outcome {
  Outcome.done(me.finish(pending)) catch error { :failed(error) }
}

// Unless time has to pass, nothing but the poll itself gives the other tasks a turn.
fn repeat_until(interruption: Interruption, has_ended: fn() -> Bool) {
  for _ in 0..500 {
    if has_ended() { return }
    if interruption is not :nothing { _ = tasks.sleep(10s) }
  }

  panic("the operation never ended")
}

// Returns the outcomes of the operation, of the sums before it, and of one more after it.
fn work(
  edit me: Member,
  workload: Workload,
  interruption: Interruption,
  polls: Bool,
) -> List<Outcome> {
  sums = List.filled_by(workload.earlier_sums, _ => me.start(:all_reduce(:sum), [1, 2, 3]))
  var outcomes = List<Outcome>()
  if workload.operation is some(operation) {
    items = arrays_for(operation, me.team_size, workload.items)[me.rank]
    pending = me.start(operation, items, workload.pattern)
    if polls { repeat_until(interruption, () => me.poll(pending)) }
    outcomes.push(outcome_of(edit me, pending))
  } else {
    counts = table_of(me.team_size, (from, to) => (from + 3 * to + workload.items) % 8)
    pending = me.start_uneven(sent_by(counts, me.rank), counts[me.rank], workload.pattern)
    if polls { repeat_until(interruption, () => me.poll_uneven(pending)) }
    outcomes.push(Outcome.done(me.finish_uneven(pending).items) catch error { :failed(error) })
  }

  for sum in take sums { outcomes.push(outcome_of(edit me, sum)) }
  later = me.start(:all_reduce(:sum), [1])
  outcomes + [outcome_of(edit me, later)]
}

// All the members share one thread.
fn outcomes_by_rank(
  size: Size,
  options: Options,
  workload: Workload,
  interruption: Interruption,
  polls: Bool,
) -> List<List<Outcome>> {
  with Team = new_team(size, options) {
    tasks.map_index(size, rank => {
      var me = join(rank)
      if rank == size - 1 and interruption is not :nothing {
        _ = tasks.sleep(if interruption is :departure { 1m } else { 24h })
        return List<Outcome>()
      }

      match interruption {
        :deadline if rank == 0 =>
          tasks.limit_waits(1m, () => work(edit me, workload, interruption, polls))
        :cancel if rank == 0 => tasks.cancel_when(
          () => work(edit me, workload, interruption, polls),
          () => _ = tasks.sleep(1m),
        )
        else => work(edit me, workload, interruption, polls)
      }
    })
  }
}

test "members who poll until the end get what members who wait do, whatever befalls them" (
  size: TeamSize,
  capacity: Small,
  is_cut_up: Bool,
  pick: u8,
  pattern: Pattern?,
  items: u8,
  earlier_sums: Small,
) {
  interruption = each(Interruption.all)
  operations = every_operation(items % size, items % 48)
  operation: Operation? = if each(false, true) { operations[pick % operations.size] } else { none }
  workload = Workload { operation, pattern, items: items % 48, earlier_sums: earlier_sums - 1 }
  options = Options { capacity, piece_limit: if is_cut_up { 2 } else { 100 }, costs: crowded }
  polled = outcomes_by_rank(size, options, workload, interruption, true)
  expect polled == outcomes_by_rank(size, options, workload, interruption, false)
  expect polled.join([]).all(outcome => match interruption {
    :nothing => outcome is :done(_)
    :departure => outcome == :failed(:left(size - 1))
    :deadline | :cancel => outcome == :failed(:canceled(0))
  })
}

test "a member that's out of time still gets what it needn't wait for, and the team goes on" {
  with Team = new_team(2, each(tight, roomy)) {
    var me = join(0), partner = join(1)
    first = me.start(:all_reduce(:sum), [1])
    theirs = partner.start(:all_reduce(:sum), [2])
    second = me.start(:all_reduce(:sum), [3])
    expect tasks.limit_waits(0s, () => me.poll(first))
    expect me.finish(first) == [3] and partner.finish(theirs) == [3]
    last = partner.start(:all_reduce(:sum), [4])
    expect tasks.limit_waits(0s, () => me.poll(second))
    expect me.finish(second) == [7] and partner.finish(last) == [7]
  }
}

test "otherwise its poll ends the team, even if it only finishes later" {
  with Team = new_team(2, each(tight, roomy)) {
    var me = join(0), partner = join(1)
    pending = me.start(:all_reduce(:sum), [1])
    expect tasks.limit_waits(0s, () => me.poll(pending))
    expect partner.finish(partner.start(:all_reduce(:sum), [1])) fails :canceled(0)
    expect me.finish(pending) fails :canceled(0)
  }
}
