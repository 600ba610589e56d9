// Inside another team's `with`, a member can't reach its own team.

import collective { Team, join, new_team }
import runtime
import sim
import tasks
import ./helpers { roomy }

test "a member never gets another team's totals" {
  sim.allow_panics(1)
  with Team = new_team(2, roomy) {
    var other = join(1)
    pending = other.start(:all_reduce(:sum), [1])
    expect tasks.isolated(() => {
      var me = join(0), total = [1]
      with Team = new_team(1, roomy) { me.all_reduce(edit total, :sum) }
      total
    }) fails tasks.StopReport(_)

    expect other.finish(pending) fails :left(0)
  }
}

// These are all the ways in which a member reaches its team.
type Use = perform | start | poll | finish | plan | drop | drop_ticket | uneven | start_uneven

fn misuse(use: Use, rank: Int, inner_size: Size) {
  with Team = new_team(2, roomy) {
    var me = join(rank), items = [1, 2]
    pending = me.start(:all_gather, [1, 2])
    with Team = new_team(inner_size, roomy) {
      match use {
        :perform => me.all_gather(edit items)
        :start => _ = me.start(:all_gather, [1, 2])
        :poll => _ = me.poll(pending)
        :finish => _ = me.finish(pending)
        :plan => _ = me.plan(:all_to_all, 2)
        :uneven => _ = me.uneven_exchange(items, [1, 1])
        :start_uneven => _ = me.start_uneven([1, 2], [1, 1])
        :drop => _ = take me
        :drop_ticket => _ = take pending
      }
    }
  }
}

test "any use of a member inside another team is a panic, whatever that team's size" {
  (use, rank, inner_size) = (each(Use.all), each(0, 1), each(1, 2, 3))
  sim.allow_panics(1)
  expect tasks.isolated(() => misuse(use, rank, inner_size)) fails tasks.StopReport(_)
  expect runtime.last_stop() is some(stop) and stop.message.contains("another team")
}
