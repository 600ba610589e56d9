part of collective

// Operations that go on while their caller does other work. A member's operations run one at a
// time, in the order that it called or started them. tickets.stet keeps track of them.

// A ticket for an operation that was started. Pass it to the same member's `finish`. If it's
// dropped instead, the operation moves on only in the member's later calls, and holds its memory
// until it has ended. A member that leaves before then has left partway through it.
pub unique type Pending<T> { rank: Size, owner: Notify, ticket: Size }
  cleanup drop_ticket(rank, owner, ticket)

// The same, for `finish_uneven`.
pub unique type PendingUneven<T> { pending: Pending<T> }

// Starts an operation without waiting for anyone, and keeps the array until `finish`, which also
// reports any error. What this member can send goes out now, and the others carry on with it. The
// rest of its part is done in its later calls, so call `poll` now and then during long work.
pub fn Member.start<T: Item>(
  edit self,
  operation: Operation,
  take items: List<T>,
  pattern: Pattern? = none,
) -> Pending<T> uses Team, tasks {
  @start_job(:in_place(operation, none), items, pattern)
}

// Does the same for an uneven exchange.
pub fn Member.start_uneven<T: Item>(
  edit self,
  take items: List<T>,
  counts: [Int],
  pattern: Pattern? = none,
) -> PendingUneven<T> uses Team, tasks {
  PendingUneven { pending: @start_job(:uneven(copy counts, none), items, pattern) }
}

fn Member.start_job<T: Item>(
  edit self,
  take job: Job,
  take items: List<T>,
  pattern: Pattern?,
) -> Pending<T> {
  check_own_team(@rank, @bell)
  ticket = @tickets.issue(job, T.wrap(items), pattern)
  _ = @tend_tickets()
  Pending { rank: @rank, owner: @bell, ticket }
}

// Gives the thread's other tasks a turn, takes all started operations as far as they can go without
// waiting, and returns whether this one has ended. If it would have to wait, and the member is
// canceled or past its deadline, it ends with the error that waiting would give.
pub fn Member.poll<T: Item>(edit self, pending: Pending<T>) -> ignorable Bool uses Team, tasks {
  require pending.owner == @bell

  check_own_team(@rank, @bell)

  // This sleep does two jobs. It gives the other tasks their turn, without which a member on the
  // same thread would never run. And like any wait, it ends in another way than `:woke` if the task
  // is canceled or past its deadline.
  may_wait = tasks.sleep(0s) is :woke
  _ = @tend_tickets()
  if not may_wait and not @tickets.has_ended(pending.ticket) {
    @tickets.fail_all(@give_up(:canceled(@rank)))
  }

  @tickets.has_ended(pending.ticket)
}

pub fn Member.poll_uneven<T: Item>(edit self, uneven: PendingUneven<T>) -> ignorable Bool
    uses Team, tasks {
  @poll(uneven.pending)
}

// Waits for an operation to end, and returns its array.
pub fn Member.finish<T: Item>(edit self, take pending: Pending<T>) -> List<T> fails Error
    uses Team, tasks {
  var items = List<T>()
  @finish_into(pending, edit items)
  items
}

// Waits for an operation to end, and replaces `items` with its array. It does that even if it
// fails, so after an overflow, `items` has what a plain call would leave.
pub fn Member.finish_into<T: Item>(edit self, take pending: Pending<T>, edit items: List<T>)
    fails Error uses Team, tasks {
  :in_place(array, error) = @finish_job(pending) else wrong_ticket()
  items = T.unwrap(array)
  if error is some(failure) { fail failure }
}

// Waits for an uneven exchange to end, and returns what was sent to this member.
pub fn Member.finish_uneven<T: Item>(edit self, take uneven: PendingUneven<T>) -> Delivery<T>
    fails Error uses Team, tasks {
  match @finish_job(take uneven.pending) {
    :delivered(received) => received.into_delivery<T>()
    :undelivered(error) => fail error
    :in_place(_, _) => wrong_ticket()
  }
}

fn wrong_ticket() -> never { panic("a ticket's type didn't match its operation") }

fn Member.finish_job<T: Item>(edit self, take pending: Pending<T>) -> Outcome {
  require pending.owner == @bell

  check_own_team(@rank, @bell)
  ticket = pending.ticket
  while @tend_tickets() is some(key) and not @tickets.has_ended(ticket) {
    @wait(key) catch error { @tickets.fail_all(error) }
  }

  pending.cancel_cleanup()
  @tickets.redeem(ticket)
}

// Frees the arrays of dropped tickets, and takes the started operations as far as they can go.
// Returns what to wait on before they can go further, or none if all have ended.
fn Member.tend_tickets(edit self) -> Notify? {
  if @tickets.is_empty() { return none }
  for dropped in Team.take_dropped_tickets(inbox_key(@rank)) { @tickets.forget(dropped) }
  @advance_started()
}

fn Member.advance_started(edit self) -> Notify? {
  while @tickets.going.pop_front() is some(oldest) {
    var started = take oldest
    awaited = @advance_one(edit started) catch error {
      @tickets.end(started, error)
      continue
    }

    if awaited is not none {
      @tickets.going.push_front(started)
      return awaited
    }

    @tickets.end(started, none)
  }

  none
}

fn Member.advance_one(edit self, edit started: Started) -> Notify? fails Error {
  match edit started.items {
    :ints(ints) => @resume(edit started.job, started.pattern, edit ints)
    :floats(floats) => @resume(edit started.job, started.pattern, edit floats)
  }
}

// Begins the job's run if it has none yet, and attempts it.
fn Member.resume<T: Item>(edit self, edit job: Job, pattern: Pattern?, edit items: [T]) -> Notify?
    fails Error {
  match edit job {
    :in_place(operation, slot) => {
      if slot is none { slot = @begin(operation, T.item_type, items.size, pattern) }
      edit run = slot else panic("the run has just begun")
      @attempt((edit me) => me.advance(edit run, edit items))
    }
    :uneven(counts, slot) => {
      if slot is none {
        slot = @begin_uneven(T.item_type, items.size, counts, pattern)
      }

      edit run = slot else panic("the run has just begun")
      @attempt((edit me) => me.advance_uneven(edit run, items))
    }
  }
}
