part of collective

// A parcel usually ends up on another thread than the one that packed it. Left to the allocator,
// each thread would keep megabytes for that, so the team has one pool of them at the desk.

// One member's dealings with the pool.
type Recycler { ready: List<Frozen<Parcel>> = [], loans: Deque<Loan> = Deque() }

// A parcel that others may be reading until this member has finished `lag` more pieces.
type Loan { operation: Size, piece: Size, lag: Int, parcel: Frozen<Parcel> }

// Which of a run's parcels are in several members' hands. A wrong answer would only cost a copy.
type Reuse =
  | no  // None of them is reused.
  | unshared
  | shared_for(Int)  // All are, until their packer has finished this many more pieces.
  | shared_totals    // Only the final totals are.

fn reuse_in(kind: Kind, pattern: Pattern, rounds: Size, capacity: Capacity) -> Reuse {
  match kind {
    :gather | :reduce => :unshared
    // Each member can be a full channel and one piece behind the one that sends to it.
    :broadcast if rounds.checked_mul(capacity + 1) is some(lag) => :shared_for(lag)
    // Doubling makes a new parcel in each round, so its spares would pile up.
    :all_reduce if pattern is not :doubling => :shared_totals
    else => :no
  }
}

// `wanted` is how many spares to fetch, if the member has none.
fn Recycler.pack<T: Item>(edit self, items: [T], wanted: Size = 1) -> Frozen<Parcel> {
  // A spare that changed shelves would have to be replaced, and the pool would grow with each call.
  if @ready.last() is some(spare) and shelf_of(spare.value) != shelf_for(T.item_type, items.size) {
    @give_back()
  }

  if @ready.is_empty() and is_worth_pooling(items.size) {
    @ready = Team.take_spares(desk_key, T.item_type, items.size, wanted)
  }

  pack_into(@ready.pop(), items)
}

// Takes a parcel that nobody else has.
fn Recycler.put(edit self, take parcel: Frozen<Parcel>) { @ready.push(parcel) }

fn Recycler.put_later(edit self, take loan: Loan) {
  if is_worth_pooling(loan.parcel.size()) { @loans.push_back(loan) }
}

// Has a parcel that's too small for the pool freed by the thread that made it. Otherwise, if sizes
// keep changing, each thread's allocator would slowly gather spares of every size.
fn Recycler.outlast_readers(edit self, operation: Size, parcel: Frozen<Parcel>) {
  if is_worth_pooling(parcel.size()) { return }
  @loans.push_back(Loan { operation, piece: 0, lag: 0, parcel })
}

// Ends the loans that are over by the start of a piece of the first operation that someone may
// still be in.
fn Recycler.call_in(edit self, operation: Int, piece: Size) {
  while @loans.first() is some(loan)
      and (loan.operation < operation
        or (loan.operation == operation and piece - loan.piece > loan.lag)) {
    if take @loans.pop_front() is some(over) { @ready.push(take over.parcel) }
  }
}

// Leaves this member's spares to the others.
fn Recycler.give_back(edit self) {
  @ready.retain(parcel => is_worth_pooling(parcel.size()))
  if not @ready.is_empty() { Team.put_spares(desk_key, replace(edit @ready, [])) }
}
