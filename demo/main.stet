// Solves a linear system by conjugate gradients, on a team of threads that each own some of its
// rows.

import collective { Member, Span }
import cores
import math

const threads = 4
const unknowns = 100_000
const tolerance = 1e-10

data Solution { own_rows: List<F64>, steps: Int }

// Returns some rows of A times `vector`, where A has 4 on its diagonal and -1 on either side of it.
fn multiply(vector: [F64], rows: Span) -> List<F64> {
  List.filled_by(rows.size(), i => {
    row = rows.start + i
    above = if row > 0 { vector[row - 1] } else { 0.0 }
    below = if row + 1 < vector.size { vector[row + 1] } else { 0.0 }
    4.0 * vector[row] - above - below
  })
}

fn dot(edit me: Member, a: [F64], b: [F64]) -> F64 {
  var total = [math.dot(a, b)]
  me.all_reduce(edit total, :sum)
  total[0]
}

// Finds x where A x = b, given this member's rows of b.
fn solve(edit me: Member, size: Size, take b: List<F64>) -> Solution {
  rows = me.share(size)
  var x = List.filled(rows.size(), 0.0), residual = b, direction = List.filled(size, 0.0)
  direction[rows.start..rows.end].copy_from(residual)
  var error = dot(edit me, residual, residual), steps = 0

  // Every member gets exactly the same total, so they all leave the loop together.
  while error.sqrt() > tolerance {
    me.all_gather(edit direction)
    product = multiply(direction, rows)
    edit own = direction[rows.start..rows.end]
    stride = error / dot(edit me, own, product)
    for i in 0..rows.size() { residual[i] -= stride * product[i] }

    // x is brought up to date while the next total is on its way.
    pending = me.start(:all_reduce(:sum), [math.dot(residual, residual)])
    for i in 0..rows.size() { x[i] += stride * own[i] }
    new_error = me.finish(pending)[0]

    for i in 0..rows.size() { own[i] = residual[i] + new_error / error * own[i] }
    error = new_error
    steps += 1
  }

  Solution { own_rows: x, steps }
}

// Makes up a problem whose answer is known, and returns how far the team's answer is from it.
fn solve_example(edit me: Member, size: Size) -> (F64, Int) {
  answer = List.filled_by(size, row => F64(row % 7))
  rows = me.share(size)
  solution = solve(edit me, size, multiply(answer, rows))
  var worst = [0.0]
  for i, found in solution.own_rows {
    worst[0] = max(worst[0], (found - answer[rows.start + i]).abs())
  }

  me.all_reduce(edit worst, :max)
  (worst[0], solution.steps)
}

fn main() {
  with collective.Team = collective.new_team(threads) {
    cores.each(threads, rank => {
      var me = collective.join(rank)
      (worst, steps) = solve_example(edit me, unknowns)
      if rank != 0 { return }

      Console.print(
        "Solved for {unknowns} unknowns in {steps} steps, to within {worst.to_fixed(12)}."
      )
      Console.print("Sharing the vector: {me.plan(:all_gather, unknowns)}")
      plan = me.plan(:all_reduce(:sum), 1)
      Console.print("Each dot product: {plan}\n")
      Console.print(collective.describe(:all_reduce(:sum), plan.pattern, threads))
    })
  }
}

test "the answer is right for any size of team" {
  size = each(1, 3, 4)
  with collective.Team = collective.new_team(size) {
    cores.each(size, rank => {
      var me = collective.join(rank)
      expect solve_example(edit me, 50).0 < 1e-9
    })
  }
}
