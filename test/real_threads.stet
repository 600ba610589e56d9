// Runs the package on real threads, at sizes that the simulated tests can't reach.

import collective { Member, Operation, Options, Pattern, Team, join, new_team }
import cores
import tasks
import ../tests/helpers { any_pattern }
import ../tests/large_calls { fault_after, one_of_each_kind }

fn check(edit me: Member, operation: Operation, share: Size, pattern: Pattern?) {
  if fault_after(edit me, operation, share, pattern) is some(fault) { panic("{fault}") }
}

fn check_all(edit me: Member, share: Size, root: Int, pattern: Pattern?) {
  for operation in one_of_each_kind(root, share * me.team_size) {
    check(edit me, operation, share, pattern)
  }
}

// Channels hold one message. If there are fewer threads than members, they're shared.
fn exercise(size: Size, threads: Size, share: Size, repeats: Int, patterns: [Pattern?]) {
  start = Clock.monotonic()
  with Team = new_team(size, Options { capacity: 1 }) {
    cores.each(threads, thread => tasks.each_index(size / threads, index => {
      var me = join(index * threads + thread)
      for repeat in 0..repeats {
        for pattern in patterns { check_all(edit me, share, (repeat + 1) % size, pattern) }
      }
    }))
  }

  Console.print(
    "{size} members on {threads} threads, shares of {share}: {Clock.monotonic() - start}"
  )
}

// Races a mismatch against the end of the operation before it.
fn mismatch(size: Size, odd_one: Int, costs: collective.Costs) {
  with Team = new_team(size, Options { capacity: 1, costs }) {
    cores.each(size, rank => {
      var me = join(rank), items = List.filled(size, rank)
      check(edit me, :broadcast(0), 3, :ring)
      me.perform(
        if rank == odd_one { :all_to_all } else { :broadcast(0) },
        edit items,
      ) catch error {
        if error is :mismatch(_, _) and items.all(item => item == rank) { return }
      }

      panic("member {rank} missed a mismatch")
    })
  }
}

// Only the root finishes a sum. Unless they make one more call, the others may leave partway
// through.
fn drop_tickets(calls_again: Bool, costs: collective.Costs) {
  with Team = new_team(4, Options { costs }) {
    cores.each(4, rank => {
      var me = join(rank), nothing = List<Int>()
      pending = me.start(:reduce(:sum, 0), [1])
      if rank == 0 {
        total = me.finish(pending) catch :left(1..=3) {
          if calls_again { panic("a member didn't leave safely") }
          return
        }

        if total != [4] { panic("the root got a wrong total") }
      } else {
        _ = take pending
      }

      if calls_again { me.all_reduce(edit nothing, :sum) }
    })
  }
}

// Half of the products overflow on the way, and one more after them really does.
fn multiply(size: Size, items: Size, patterns: [Pattern?]) {
  with Team = new_team(size, Options { capacity: 1 }) {
    cores.each(4, thread => tasks.each_index(size / 4, index => {
      var me = join(index * 4 + thread)
      for pattern in patterns {
        var products = List.filled_by(items, at => factor(me.rank, at % size, at))
        products.push(if me.rank < 2 { 1 << 32 } else { 1 })
        var overflow: Int? = none
        me.perform(:all_reduce(:product), edit products, pattern) catch :overflow(at) {
          overflow = at
        }

        wanted = List.filled_by(items, at => if at % 2 == 0 { 0 } else { -at })
        if overflow != items or products != wanted + [0] {
          panic("member {me.rank} of {size} got a wrong product")
        }
      }
    }))
  }
}

// An even position has one 0 among huge factors. An odd one has itself, and a -1 from all the rest.
fn factor(rank: Int, odd_one: Int, at: Int) -> Int {
  if at % 2 == 0 {
    return if rank == odd_one { 0 } else { Int.max_value() }
  }

  if rank == odd_one { at } else { -1 }
}

// The exchange goes on while a helper thread computes.
fn overlap() {
  with Team = new_team(2) {
    cores.each(2, rank => {
      var me = join(rank)
      (_, count) = tasks.all(
        () => check_all(edit me, 100_000, 0, none),
        () => cores.compute(() => List.filled_by(1_000_000, n => n % 3).count(n => n == rank)),
      )

      if count != 333_334 - rank { panic("the other work went wrong") }
    })
  }
}

// Only a real clock gives costs that differ from those that a member has while it measures.
fn plan_by_measured_costs() {
  with Team = new_team(2) {
    cores.each(2, rank => {
      var me = join(rank)
      if me.plan(:all_reduce(:max), 2, :doubling).predicted_ns == 0.0 {
        panic("a stale plan was kept")
      }
    })
  }
}

fn main() {
  for size in [2, 3, 4, 7] { exercise(size, size, 2, 200, any_pattern) }
  for size in [2, 3, 4, 7] { exercise(size, size, 40, 100, any_pattern) }
  exercise(7, 7, 70_001, 3, any_pattern)
  exercise(4, 4, 1_000_003, 1, any_pattern)
  exercise(64, 64, 3, 1, any_pattern)
  exercise(300, 4, 1, 1, any_pattern)
  multiply(4, 1_000_003, any_pattern)
  for items in [20, 1000] { multiply(300, items, any_pattern) }
  overlap()
  plan_by_measured_costs()
  costs = with Team = new_team(1) { join(0).costs }
  for repeat in 0..200 { mismatch(5, repeat % 5, costs) }
  for repeat in 0..2000 { drop_tickets(repeat % 2 == 0, costs) }
}
