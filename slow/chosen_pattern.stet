// Times the pattern that measured costs choose, beside the tree. It needs four idle cores, so
// it reports every comparison before it fails, and noise in one can't hide the rest.

import collective { Member, Operation, Pattern, Team, join, new_team }
import cores
import random
import tasks

const threads = 4
const trials = 7

// The comparisons in which the chosen pattern took too long.
locked port Misses = MissList { add, all }

type MissList { titles: List<Text> = [] }

fn MissList.add(edit self, take title: Text) { @titles.push(title) }

fn MissList.all(self) -> List<Text> { @titles }

// Returns the microseconds that one call takes the slowest member.
fn time(edit me: Member, operation: Operation, edit items: [F64], pattern: Pattern?) -> Int {
  calls = (30_000 / me.team_size).clamp(1, 500) / 5
  start = Clock.monotonic_micros()
  for _ in 0..calls { me.perform(operation, edit items, pattern) }
  var micros = [Clock.monotonic_micros() - start]
  me.all_reduce(edit micros, :max)
  micros[0] / calls
}

// The chosen pattern may take `percent` of the tree's time.
fn compare(size: Size, operation: Operation, total: Size, percent: Int) {
  title = "{size} members, {operation} on {total}"
  with Team = new_team(size) {
    cores.each(threads, thread => tasks.each_index(size / threads, index => {
      var me = join(index * threads + thread)
      held = if operation is :gather(root, _) and root != me.rank {
        me.share(total).size()
      } else {
        total
      }

      plan = me.plan(operation, held)
      if me.rank == 0 { Console.print("{title}: {plan}") }

      // Timing the tree against itself would only measure noise.
      if plan.pattern is :tree and percent >= 100 { return }
      var items = List.filled(held, 0.0), chosen = Int.max_value(), tree = Int.max_value()
      for _ in 0..trials {
        chosen = min(chosen, time(edit me, operation, edit items, none))
        tree = min(tree, time(edit me, operation, edit items, :tree))
      }

      if me.rank != 0 { return }
      Console.print("  {chosen} us against the tree's {tree} us")
      if 100 * chosen > percent * tree { Misses.add(title) }
    }))
  }
}

fn compare_all() {
  // With a core for each member, the ring is well ahead.
  compare(4, :reduce(:sum, 0), 30_000, 85)
  for (size, total) in [(1000, 10_000), (256, 16_000), (64, 16_000)] {
    compare(size, :reduce(:sum, 0), total, 150)
  }

  // Wherever data flows one way, the ring has a round for each member.
  var rng = random.new(1)
  for _ in 0..12 {
    size = threads * rng.between(16, 160)
    (root, total) = (rng.below(size), rng.between(2000, 40_000))
    operations: List<Operation> = [:reduce(:sum, root), :broadcast(root), :gather(root, total)]
    for operation in operations { compare(size, operation, total, 150) }
  }
}

fn main() {
  with Misses = MissList {} {
    compare_all()
    misses = Misses.all()
    for title in misses { Console.print("too slow: {title}") }
    if not misses.is_empty() { panic("a chosen pattern took too long") }
  }
}
