// Times the calls that an iterative solver makes, from making the team to its end. The arguments
// are the threads and the steps. Without them it runs 4 threads, then 6, and then 16.

import collective { Member }
import cores

const vector_items = 120_000
const field_items = 1_200_000

// Returns a digest of what the member was sent. All the floats are whole, so it's the same in any
// pattern.
fn solve(edit me: Member, steps: Int) -> F64 {
  own = me.share(vector_items)
  var vector = List.filled(vector_items, 0.0), counts = List.filled(vector_items, 0)
  var field = List.filled(field_items, 0.0), digest = 0.0
  for step in 1..=steps {
    me.all_gather(edit vector)
    var dot = [vector[step * 7919 % vector_items]]
    me.all_reduce(edit dot, :sum)

    pending = me.start(:all_reduce(:sum), [dot[0], F64(me.rank), 1.0])
    rewrite(edit vector[own.start..own.end], step + me.rank)
    digest += me.finish(pending).sum()

    if step % 10 == 0 { digest += steer(edit me, step) }
    if step % 100 == 0 { digest += regroup(edit me, edit counts, edit field, step) }
  }

  digest
}

fn rewrite(edit items: [F64], seed: Int) {
  shift = F64(seed % 100)
  for edit item in items { item = shift - item }
}

fn steer(edit me: Member, step: Int) -> F64 {
  var settings = [F64(step + me.rank); 16], worst = [step % (me.rank + 7)]
  me.broadcast(edit settings, step / 10 % me.team_size)
  me.all_reduce(edit worst, :max)
  settings[15] + F64(worst[0])
}

fn regroup(edit me: Member, edit counts: [Int], edit field: [F64], step: Int) -> F64 {
  root = step / 100 % me.team_size
  own = me.share(field.size)
  counts.fill(step + me.rank)
  field.fill(F64(step + me.rank))
  me.all_reduce(edit counts, :sum)
  me.all_to_all(edit field)
  me.all_reduce(edit field, :sum)
  me.reduce(edit field, :sum, root)
  me.broadcast(edit field, root)
  if me.rank == root {
    me.gather(edit field, root, field_items)
  } else {
    me.gather(edit field[own.start..own.end], root, field_items)
  }

  F64(counts[step % counts.size]) + field[step * 7919 % field.size]
}

fn time(threads: Size, steps: Int) {
  start = Clock.monotonic()
  with collective.Team = collective.new_team(threads) {
    cores.each(threads, rank => {
      var me = collective.join(rank)
      digest = solve(edit me, steps)
      if rank == 0 {
        Console.print("{threads} threads, {steps} steps: digest {digest}")
      }
    })
  }

  Log.line("{threads} threads took {(Clock.monotonic() - start).ms()} ms")
}

fn main() -> u8 {
  match Env.args().map(argument => argument.to_int()) {
    [] => for (threads, steps) in [(4, 20_000), (6, 2000), (16, 1000)] { time(threads, steps) }
    [some(threads), some(steps)] if 1 <= threads <= 256 and field_items % threads == 0 => {
      time(threads, steps)
    }
    else => {
      Log.line("usage: solver [THREADS STEPS], with up to 256 threads that divide {field_items}")
      return 2
    }
  }

  0
}
