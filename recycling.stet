part of collective

// A parcel usually ends up on another thread than the one that packed it. Left to the allocator,
// each thread would keep megabytes for that, so the team has one pool of them at the desk.
//
// A parcel can't be packed again while others may still be reading it. Its maker holds on to such a
// parcel in `loans`, `held` or `own_pair`, which differ in what becomes of it afterward.

// One member's dealings with the pool.
type Recycler {
  // Parcels that nobody else has, to pack again or to give back to the pool.
  ready: List<Frozen<Parcel>> = [],
  // Large parcels from the channels, oldest first. There may be many, and the next operation may
  // have another root, so they go back to the pool.
  loans: Deque<Loan> = Deque(),
  // Small parcels from the office, oldest first. These are only kept so that the thread that made
  // them frees them.
  held: Deque<Held> = Deque(),
  // The member's share of an all-gather at the depot. Every member packs one for each trip, so two
  // that take turns are enough, whatever their size, and they never go to the pool.
  own_pair: Pair = Pair.new(),
}

// A piece of the operation that has this number on the roll.
type Piece { operation: Size, number: Size }

// Others may be reading this parcel until its member has finished `lag` more pieces.
type Loan { piece: Piece, lag: Int, parcel: Frozen<Parcel> }

// Others may be reading this one until they've all finished the operation.
type Held { operation: Size, parcel: Frozen<Parcel> }

// `wanted` is how many spares to fetch, if the member has none.
fn Recycler.pack<T: Item>(edit self, items: [T], wanted: Size = 1) -> Frozen<Parcel> {
  // A spare that changed shelves would have to be replaced, and the pool would grow with each call.
  if @ready.last() is some(spare) and shelf_of(spare.value) != shelf_for(T.item_type, items.size) {
    @give_back()
  }

  if @ready.is_empty() and is_worth_pooling(items.size) {
    @ready = Team.take_spares(desk_key, T.item_type, items.size, wanted)
  }

  pack_into(@ready.pop(), items)
}

// Takes a parcel that nobody else has.
fn Recycler.put(edit self, take parcel: Frozen<Parcel>) { @ready.push(parcel) }

// Takes a parcel that others may still be reading, if it's worth having back.
fn Recycler.lend(edit self, take parcel: Frozen<Parcel>, piece: Piece, lag: Int) {
  if is_worth_pooling(parcel.size()) { @loans.push_back(Loan { piece, lag, parcel }) }
}

// Has a parcel that's too small for the pool freed by the thread that made it. Otherwise, if sizes
// keep changing, each thread's allocator would slowly gather spares of every size.
fn Recycler.hold_if_small(edit self, parcel: Frozen<Parcel>, operation: Size) {
  if not is_worth_pooling(parcel.size()) { @held.push_back(Held { operation, parcel }) }
}

// Lets go of the parcels that others are done with, by the start of a piece of the first operation
// that someone may still be in.
fn Recycler.call_in(edit self, operation: Int, piece: Size) {
  while @held.first() is some(small) and small.operation < operation { @held.pop_front() }
  while @loans.first() is some(loan) and loan.is_over(operation, piece) {
    if take @loans.pop_front() is some(over) { @ready.push(take over.parcel) }
  }
}

fn Loan.is_over(self, operation: Int, piece: Size) -> Bool {
  @piece.operation < operation or (@piece.operation == operation and piece - @piece.number > @lag)
}

// Comes before each operation. Everyone has called the last one, so they've finished those before.
fn Recycler.return_spares(edit self, operations_begun: Size) {
  @call_in(operations_begun - 1, 0)
  @give_back()
}

// Leaves this member's spares to the others.
fn Recycler.give_back(edit self) {
  @ready.retain(parcel => is_worth_pooling(parcel.size()))
  if not @ready.is_empty() { Team.put_spares(desk_key, replace(edit @ready, [])) }
}

// Which of a channel run's parcels are in several members' hands, and so what becomes of each after
// a step. A wrong answer would only cost a copy.
type Reuse =
  | no  // None of them is reused.
  | unshared
  | shared_for(Int)  // All are, until their packer has finished this many more pieces.
  | shared_totals    // Only the final totals are.

fn reuse_in(kind: Kind, pattern: Pattern, rounds: Size, capacity: Capacity) -> Reuse {
  match kind {
    :gather | :reduce => :unshared
    // Each member can be a full channel and one piece behind the one that sends to it.
    :broadcast if rounds.checked_mul(capacity + 1) is some(lag) => :shared_for(lag)
    // Doubling makes a new parcel in each round, so its spares would pile up.
    :all_reduce if pattern is not :doubling => :shared_totals
    else => :no
  }
}

fn Reuse.pack<T: Item>(self, items: [T], piece: Piece, edit recycler: Recycler) -> Frozen<Parcel> {
  if self is :no { return Frozen.of(Parcel.pack(items)) }
  parcel = recycler.pack(items)
  if self is :shared_for(lag) { recycler.lend(parcel, piece, lag) }
  parcel
}

// Takes a parcel whose items have gone into the array. It's the member's own total if nobody else
// has added to it since the member did.
fn Reuse.after_unpacking(
  self,
  take parcel: Frozen<Parcel>,
  piece: Piece,
  is_own_total: Bool,
  edit recycler: Recycler,
) {
  match self {
    :unshared => recycler.put(parcel)
    // Nobody can finish the next piece until everyone has begun it.
    :shared_totals => if is_own_total { recycler.lend(parcel, piece, 1) }
    :no | :shared_for(_) => {}
  }
}

// Takes a parcel that has been merged into another.
fn Reuse.after_merging(self, parcel: Frozen<Parcel>, edit recycler: Recycler) {
  if self is not :no { recycler.put(parcel) }
}
