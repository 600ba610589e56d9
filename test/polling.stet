// Polls until an operation ends, on real threads and by the real clock.

import collective { Member, Options, Team, join, new_team }
import cores
import tasks
import ../tests/helpers { costs }

// Reading the clock isn't a wait, so it gives no other task a turn.
fn repeat_until(has_ended: fn() -> Bool) {
  start = Clock.monotonic()
  while not has_ended() {
    if Clock.monotonic() - start > 1s { panic("a member was still polling after a second") }
  }
}

fn pause_for(pause: Duration?) {
  if pause is some(time) { _ = tasks.sleep(time) }
}

fn poll_sum(edit me: Member, pause: Duration? = none) -> List<Int> {
  pending = me.start(:all_reduce(:sum), [1])
  repeat_until(() => {
    pause_for(pause)
    me.poll(pending)
  })

  me.finish(pending)
}

fn poll_exchange(edit me: Member, pause: Duration?) -> List<Int> {
  pending = me.start_uneven([1], [0, 1])
  repeat_until(() => {
    pause_for(pause)
    me.poll_uneven(pending)
  })

  me.finish_uneven(pending).items
}

// Member 1 never calls. It stays for 4 s, unless member 0 fails first.
fn run_out_of_time(is_uneven: Bool, pause: Duration?) {
  with Team = new_team(2, Options { costs }) {
    cores.each(2, rank => {
      var me = join(rank)
      if rank == 1 { return pause_for(4s) }
      _ = tasks.within(100ms, () => {
        if is_uneven { poll_exchange(edit me, pause) } else { poll_sum(edit me, pause) }
      })
    }) catch error {
      if "{error}" == "member 0 was canceled or ran out of time" { return }
    }
  }

  panic("member 0 wasn't told of its deadline")
}

type OwnFailure {}

fn fail_before_joining() {
  with Team = new_team(4, Options { costs }) {
    cores.each(4, rank => {
      if rank == 3 {
        _ = tasks.sleep(50ms)
        fail OwnFailure {}
      }

      var me = join(rank)
      _ = poll_sum(edit me)
    }) catch OwnFailure(_) {
      return
    }
  }

  panic("member 3's failure was lost")
}

fn share_threads(threads: Size) {
  with Team = new_team(4, Options { costs }) {
    cores.each(threads, thread => tasks.each_index(4 / threads, index => {
      var me = join(index * threads + thread)
      if poll_sum(edit me) != [4] { panic("a polled sum was wrong") }
    }))
  }
}

fn main() {
  pauses: List<Duration?> = [none, 1ms]
  for pause in pauses {
    for is_uneven in [false, true] { run_out_of_time(is_uneven, pause) }
  }

  fail_before_joining()
  for threads in [1, 2] { share_threads(threads) }
}
