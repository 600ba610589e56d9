// The words for what a team does, and how.

// How messages travel through a team.
//
// - `tree`: along a binary tree. It takes the fewest messages.
// - `ring`: around the team in order. It takes the most rounds, and spreads the work most evenly.
// - `doubling`: over a distance that doubles each round.
pub type Pattern = tree | ring | doubling

// An operation without its details, which is all that a schedule's shape depends on.
pub type Kind = broadcast | gather | reduce | all_gather | all_to_all | all_reduce

// Returns whether data only flows toward a root or away from it. Then a member can start on the
// next piece while the others still work on the last.
pub fn Kind.is_one_way(self) -> Bool { self is :broadcast | :gather | :reduce }

// How the members' items are combined, position by position.
pub type Combine = sum | min | max | product

// What the members do together. Each passes an array, and they must all be the same size, except in
// a gather. A member's *share* of an array is the part that `Member.share` gives it.
pub type Operation =
  // Every array becomes a copy of this root's.
  | broadcast(Int)
  // This root's array gets every member's share. It has this many items, and each other member
  // passes only its own share.
  | gather(Int, Size)
  // This root's array gets the totals, and the others don't change.
  | reduce(Combine, Int)
  // Each member fills in its own share, and gets all the others.
  | all_gather
  // Member a's share b becomes member b's share a, so the shares must all be the same size.
  | all_to_all
  // Every array gets the totals.
  | all_reduce(Combine)

Operation is Shown {
  fn text(self) -> Text {
    match self {
      :broadcast(root) => "broadcast from {root}"
      :gather(root, _) => "gather to {root}"
      :reduce(how, root) => "reduce ({how.name}) to {root}"
      :all_gather => "all_gather"
      :all_to_all => "all_to_all"
      :all_reduce(how) => "all_reduce ({how.name})"
    }
  }
}

pub fn kind_of(operation: Operation) -> Kind {
  match operation {
    :broadcast(_) => :broadcast
    :gather(_, _) => :gather
    :reduce(_, _) => :reduce
    :all_gather => :all_gather
    :all_to_all => :all_to_all
    :all_reduce(_) => :all_reduce
  }
}

// An operation that has no root puts member 0 at the top of its tree.
pub fn root_of(operation: Operation) -> Int {
  if operation is :broadcast(root) | :gather(root, _) | :reduce(_, root) { root } else { 0 }
}

pub fn combine_of(operation: Operation) -> Combine? {
  if operation is :reduce(how, _) | :all_reduce(how) { how } else { none }
}
