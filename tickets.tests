// Dropped tickets. The operation only moves on in its member's later calls, and nothing is kept of
// it once it has ended. tests/pending.tests has the tickets that are finished.

import ./tests/helpers { any_pattern, extremes, on_threads, roomy, tight }

test "members who drop their tickets can leave safely after one more plain call" {
  pattern = each(any_pattern)
  with Team = new_team(4, each(tight, roomy)) {
    simulate(only: [], () => on_threads((edit me) => {
      pending = me.start(:reduce(:sum, 0), [1], pattern)
      if me.rank == 0 { expect me.finish(pending) == [4] } else { _ = take pending }
      var nothing = List<Int>()
      me.all_reduce(edit nothing, :sum)
    }))
  }
}

test "if they leave at once, the root gets its total or is told that one has left" {
  pattern = each(any_pattern)
  with Team = new_team(4, each(tight, roomy)) {
    simulate(only: [], () => on_threads((edit me) => {
      pending = me.start(:reduce(:sum, 0), [1], pattern)
      if me.rank != 0 { return }
      total = me.finish(pending) catch error {
        expect error is :left(1..=3)
        return
      }

      expect total == [4]
    }))
  }
}

test "an overflow is dropped with its ticket" {
  pattern = each(any_pattern)
  with Team = new_team(2, each(extremes)) {
    on_threads((edit me) => {
      _ = me.start(:all_reduce(:sum), [4_611_686_018_427_387_904], pattern)
      var total = [1]
      me.perform(:all_reduce(:sum), edit total, pattern)
      expect total == [2]
    })
  }
}

test "a mismatch isn't, since it has ended the team" {
  with Team = new_team(2, roomy) {
    var members = List.filled_by(2, rank => join(rank))
    _ = members[0].start(:all_reduce(:sum), [1])
    _ = members[1].start(:all_reduce(:max), [1])
    for edit me in members {
      var total = [7], message = ""
      me.all_reduce(edit total, :sum) catch error { message = "{error}" }
      expect message
        == "member 0 called all_reduce (sum) on 1 Int, but member 1 called all_reduce (max) on 1 Int"
      expect total == [7]
    }
  }
}

test "the arrays of dropped tickets don't pile up" {
  with Team = new_team(1, Options { costs: unmeasured }) {
    var me = join(0)
    for _ in 0..20 { _ = me.start(:reduce(:sum, 0), [1, 2, 3]) }
    expect me.tickets.ended.size <= 1
    for _ in 0..20 { _ = me.start_uneven([1, 2, 3], [3]) }
    expect me.tickets.ended.size <= 1
  }
}

type TicketStep = start | plain | poll(u8) | drop(u8) | finish(u8)

fn Member.keeps_only(self, held: [Pending<Int>]) -> Bool {
  @tickets.ended.all((ticket, _) => held.any(pending => pending.ticket == ticket))
}

test "a member keeps just the outcomes that it can still be asked for" (steps: List<TicketStep>) {
  with Team = new_team(2, Options { costs: unmeasured }) {
    var me = join(0), partner = join(1), held = List<Pending<Int>>()
    for step in steps + [:start] {
      match step {
        :start => {
          held.push(me.start(:all_reduce(:sum), [Int(me.tickets.issued)]))
          expect me.keeps_only(held)
          _ = partner.start(:all_reduce(:sum), [100])
          expect partner.tickets.ended.size
              + partner.tickets.going.count(started => started.is_dropped)
            <= 1
        }
        :plain => {
          _ = partner.start(:all_reduce(:sum), [100])
          var total = [1]
          me.all_reduce(edit total, :sum)
          expect total == [101] and me.keeps_only(held)
        }
        _ if held.is_empty() => {}
        :poll(pick) => {
          expect me.poll(held[pick % held.size]) and me.keeps_only(held)
        }
        :drop(pick) => _ = held.remove(pick % held.size)
        :finish(pick) => {
          pending = held.remove(pick % held.size)
          total = pending.ticket + 100
          expect me.finish(pending) == [total] and me.keeps_only(held)
        }
      }
    }
  }
}

test "an operation whose ticket is dropped while it's under way still runs, and isn't kept" {
  with Team = new_team(2, Options { costs: unmeasured }) {
    var me = join(0), root = join(1)
    for step in 0..20 { _ = me.start(:reduce(:sum, 1), [step]) }
    last = me.start(:reduce(:sum, 1), [20])
    for step in 0..=20 {
      expect root.finish(root.start(:reduce(:sum, 1), [100])) == [100 + step]
      me.poll(last)
    }

    expect me.finish(last) == [20]
    expect me.tickets.ended.is_empty() and me.tickets.going.is_empty()
  }
}

test "nor is it kept if the member's later calls are all plain ones" {
  with Team = new_team(2, Options { costs: unmeasured }) {
    tasks.each_index(2, rank => {
      var me = join(rank), nothing = List<Int>()
      _ = List.filled_by(5, _ => me.start(:reduce(:sum, 0), [1, 2, 3]))
      me.all_reduce(edit nothing, :sum)
      expect me.tickets.going.is_empty() and me.tickets.ended.is_empty()
    })
  }
}
