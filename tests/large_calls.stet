// Checks calls that are too large for the model in helpers.tests. Each item follows from a formula,
// so a member only has to make its own array. The scripts use these too.

import collective { Delivery, Member, Operation, Pattern }

// Returns one operation of each kind, for an array of `total` items.
pub fn one_of_each_kind(root: Int, total: Size) -> List<Operation> {
  [
    :broadcast(root),
    :gather(root, total),
    :reduce(:sum, root),
    :all_gather,
    :all_to_all,
    :all_reduce(:sum),
  ]
}

// Performs one of those, with `share` items for each member. Returns what's wrong with the
// array afterward, if anything. Each `shift` gives other items.
pub fn fault_after(
  edit me: Member,
  operation: Operation,
  share: Size,
  pattern: Pattern?,
  shift: Int = 1,
) -> Text? {
  (rank, size) = (me.rank, me.team_size)
  var items = List.filled_by(share * size, at => original(rank, at + shift))
  if operation is :gather(root, _) and root != rank {
    me.perform(operation, edit items[rank * share..(rank + 1) * share], pattern)
  } else {
    me.perform(operation, edit items, pattern)
  }

  for at, item in items {
    wanted = match operation {
      :broadcast(root) => original(root, at + shift)
      :gather(root, _) | :reduce(_, root) if root != rank => original(rank, at + shift)
      :gather(_, _) | :all_gather => original(at / share, at + shift)
      :all_to_all => original(at / share, rank * share + at % share + shift)
      :reduce(_, _) | :all_reduce(_) => size * (size + 1) / 2 * (at + shift)
    }

    if item != wanted {
      return "{operation} gave member {rank} {item} at {at}, and not {wanted}"
    }
  }

  none
}

fn original(rank: Int, at: Int) -> Int { (rank + 1) * at }

// What a member passes to an uneven exchange, and what it should get.
pub data Exchange<T> { items: List<T>, counts: List<Int>, wanted: Delivery<T> }

// `count` says how many items one member sends another, and `as_item` gives them their type.
pub fn exchange_for<T: Plain>(
  me: Member,
  count: fn(Int, Int) -> Int,
  as_item: fn(Int) -> T,
) -> Exchange<T> {
  (rank, size) = (me.rank, me.team_size)
  var sent = List<T>(), received = List<T>()
  for other in 0..size {
    for at in 0..count(rank, other) { sent.push(as_item(item_between(rank, other, at))) }
    for at in 0..count(other, rank) { received.push(as_item(item_between(other, rank, at))) }
  }

  Exchange {
    items: sent,
    counts: List.filled_by(size, to => count(rank, to)),
    wanted: Delivery { items: received, counts: List.filled_by(size, from => count(from, rank)) },
  }
}

fn item_between(from: Int, to: Int, at: Int) -> Int { (at * 1000 + from) * 1000 + to }

pub fn Exchange.check<T: Equal>(self, me: Member, got: Delivery<T>) {
  if got != @wanted {
    panic("member {me.rank} of {me.team_size} didn't get what was sent to it")
  }
}
