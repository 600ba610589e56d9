// The words for what a team does, and how.

// How messages travel through a team.
//
// - `tree`: along a binary tree. It takes the fewest messages.
// - `ring`: around the team in order. It takes the most rounds, and spreads the work most evenly.
// - `doubling`: over a distance that doubles each round.
pub type Pattern = tree | ring | doubling

// An operation without its details, which is all that a schedule's shape depends on.
pub type Kind = broadcast | gather | reduce | all_gather | all_to_all | all_reduce

// Returns whether data only flows toward a root or away from it. Then a member can start on the
// next piece while the others still work on the last.
pub fn Kind.is_one_way(self) -> Bool { self is :broadcast | :gather | :reduce }

// How the members' items are combined, position by position.
pub type Combine = sum | min | max
