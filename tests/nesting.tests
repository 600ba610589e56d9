// Inside another team's `with`, a member can't reach its own team.

import collective { Team, join, new_team }
import sim
import tasks
import ./helpers { roomy }

test "a member never gets another team's totals" {
  sim.allow_panics(1)
  with Team = new_team(2, roomy) {
    var other = join(1)
    pending = other.start(:all_reduce(:sum), [1])
    expect tasks.isolated(() => {
      var me = join(0), total = [1]
      with Team = new_team(1, roomy) { me.all_reduce(edit total, :sum) }
      total
    }) fails tasks.StopReport(_)

    expect other.finish(pending) fails :left(0)
  }
}
