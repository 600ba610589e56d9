part of collective

// Operations that go on while their caller does other work. A member's operations run one at a
// time, in the order that it called or started them.

// A ticket for an operation that was started. Pass it to the same member's `finish`. If it's
// dropped instead, the operation still runs, and the member doesn't keep its array.
pub unique type Pending<T> { rank: Size, owner: Notify, ticket: Size }
  cleanup drop_ticket(rank, owner, ticket)

// A ticket can't reach its member, so it leaves word in the inbox.
fn drop_ticket(rank: Size, owner: Notify, ticket: Size) {
  check_own_team(rank, owner)
  Team.drop_ticket(inbox_key(rank), ticket)
}

// `run` is none until the operations before this one have ended.
type Started {
  ticket: Size,
  operation: Operation,
  pattern: Pattern?,
  items: Items,
  run: Run? = none,
}

type Outcome = done(Items) | failed(Error)

// Starts an operation without waiting for anyone, and keeps the array until `finish`, which also
// reports any error. What this member can send goes out now, and the others carry on with it. The
// rest of its part is done in its later calls, so call `poll` now and then during long work.
pub fn Member.start<T: Item>(
  edit self,
  operation: Operation,
  take items: List<T>,
  pattern: Pattern? = none,
) -> Pending<T> uses Team, tasks {
  check_own_team(@rank, @bell)
  for dropped in Team.take_dropped_tickets(inbox_key(@rank)) {
    if @ended.swap_remove(dropped) is none { @unwanted.add(dropped) }
  }

  ticket = @next_ticket
  @next_ticket += 1
  @started.push_back(Started { ticket, operation, pattern, items: T.wrap(items) })
  _ = @advance_started()
  Pending { rank: @rank, owner: @bell, ticket }
}

// Takes all started operations as far as they can go without waiting, and returns whether this one
// has ended.
pub fn Member.poll<T: Item>(edit self, pending: Pending<T>) -> ignorable Bool uses Team, tasks {
  require pending.owner == @bell

  check_own_team(@rank, @bell)
  _ = @advance_started()
  @ended.has(pending.ticket)
}

// Waits for an operation to end, and returns its array.
pub fn Member.finish<T: Item>(edit self, take pending: Pending<T>) -> List<T> fails Error
    uses Team, tasks {
  require pending.owner == @bell

  check_own_team(@rank, @bell)
  ticket = pending.ticket
  while @advance_started() is some(key) and not @ended.has(ticket) { @wait(key) }
  pending.cancel_cleanup()
  match take @ended.swap_remove(ticket) else panic("a ticket was used twice") {
    :done(items) => T.unwrap(items)
    :failed(error) => fail error
  }
}

// Returns what to wait on before the started operations can go further, or none if all have ended.
fn Member.advance_started(edit self) -> Notify? {
  while @started.pop_front() is some(oldest) {
    var started = take oldest
    awaited = @advance_one(edit started) catch error {
      @keep_outcome(started.ticket, :failed(error))
      continue
    }

    if awaited is not none {
      @started.push_front(started)
      return awaited
    }

    @keep_outcome(started.ticket, :done(take started.items))
  }

  none
}

fn Member.keep_outcome(edit self, ticket: Size, take outcome: Outcome) {
  if not @unwanted.swap_remove(ticket) { @ended[ticket] = outcome }
}

fn Member.advance_one(edit self, edit started: Started) -> Notify? fails Error {
  match edit started.items {
    :ints(ints) => @resume(edit started.run, started.operation, started.pattern, edit ints)
    :floats(floats) => @resume(edit started.run, started.operation, started.pattern, edit floats)
  }
}

fn Member.resume<T: Item>(
  edit self,
  edit run: Run?,
  operation: Operation,
  pattern: Pattern?,
  edit items: [T],
) -> Notify? fails Error {
  if run is none { run = @begin(operation, T.item_type, items.size, pattern) }
  edit begun = run else panic("the run has just begun")
  @advance(edit begun, edit items)
}
