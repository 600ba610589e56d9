part of collective

// Operations that go on while their caller does other work. A member's operations run one at a
// time, in the order that it called or started them.

// A ticket for an operation that was started. Pass it to the same member's `finish`. If it's
// dropped instead, the operation moves on only in the member's later calls, and holds its memory
// until it has ended. A member that leaves before then has left partway through it.
pub unique type Pending<T> { rank: Size, owner: Notify, ticket: Size }
  cleanup drop_ticket(rank, owner, ticket)

// The same, for `finish_uneven`.
pub unique type PendingUneven<T> { pending: Pending<T> }

// A ticket can't reach its member, so it leaves word in the inbox.
fn drop_ticket(rank: Size, owner: Notify, ticket: Size) {
  check_own_team(rank, owner)
  Team.drop_ticket(inbox_key(rank), ticket)
}

// `items` is the caller's array.
type Started { ticket: Size, pattern: Pattern?, items: Items, job: Job }

// The run is none until the operations before this one have ended. An uneven exchange has the
// counts that it sends.
type Job = in_place(Operation, Run?) | uneven(List<Int>, UnevenRun?)

// An operation leaves its array even if it fails, but an uneven exchange then leaves nothing.
type Outcome = in_place(Items, Error?) | delivered(ReceivedLists) | undelivered(Error)

// Starts an operation without waiting for anyone, and keeps the array until `finish`, which also
// reports any error. What this member can send goes out now, and the others carry on with it. The
// rest of its part is done in its later calls, so call `poll` now and then during long work.
pub fn Member.start<T: Item>(
  edit self,
  operation: Operation,
  take items: List<T>,
  pattern: Pattern? = none,
) -> Pending<T> uses Team, tasks {
  @start_job(:in_place(operation, none), items, pattern)
}

// Does the same for an uneven exchange.
pub fn Member.start_uneven<T: Item>(
  edit self,
  take items: List<T>,
  counts: [Int],
  pattern: Pattern? = none,
) -> PendingUneven<T> uses Team, tasks {
  PendingUneven { pending: @start_job(:uneven(copy counts, none), items, pattern) }
}

fn Member.start_job<T: Item>(
  edit self,
  take job: Job,
  take items: List<T>,
  pattern: Pattern?,
) -> Pending<T> {
  check_own_team(@rank, @bell)
  ticket = @next_ticket
  @next_ticket += 1
  @started.push_back(Started { ticket, pattern, items: T.wrap(items), job })
  _ = @advance_started()
  Pending { rank: @rank, owner: @bell, ticket }
}

// Gives the thread's other tasks a turn, takes all started operations as far as they can go without
// waiting, and returns whether this one has ended. If it would have to wait, and the member is
// canceled or past its deadline, it ends with the error that waiting would give.
pub fn Member.poll<T: Item>(edit self, pending: Pending<T>) -> ignorable Bool uses Team, tasks {
  require pending.owner == @bell

  check_own_team(@rank, @bell)
  may_wait = tasks.sleep(0s) is :woke
  _ = @advance_started()
  if not may_wait and not @ended.has(pending.ticket) { @fail_started(@give_up(:canceled(@rank))) }
  @ended.has(pending.ticket)
}

pub fn Member.poll_uneven<T: Item>(edit self, uneven: PendingUneven<T>) -> ignorable Bool
    uses Team, tasks {
  @poll(uneven.pending)
}

// Waits for an operation to end, and returns its array.
pub fn Member.finish<T: Item>(edit self, take pending: Pending<T>) -> List<T> fails Error
    uses Team, tasks {
  var items = List<T>()
  @finish_into(pending, edit items)
  items
}

// Waits for an operation to end, and replaces `items` with its array. It does that even if it
// fails, so after an overflow, `items` has what a plain call would leave.
pub fn Member.finish_into<T: Item>(edit self, take pending: Pending<T>, edit items: List<T>)
    fails Error uses Team, tasks {
  :in_place(array, error) = @finish_job(pending) else wrong_ticket()
  items = T.unwrap(array)
  if error is some(failure) { fail failure }
}

// Waits for an uneven exchange to end, and returns what was sent to this member.
pub fn Member.finish_uneven<T: Item>(edit self, take uneven: PendingUneven<T>) -> Delivery<T>
    fails Error uses Team, tasks {
  match @finish_job(take uneven.pending) {
    :delivered(received) => received.into_delivery<T>()
    :undelivered(error) => fail error
    :in_place(_, _) => wrong_ticket()
  }
}

fn wrong_ticket() -> never { panic("a ticket's type didn't match its operation") }

fn Member.finish_job<T: Item>(edit self, take pending: Pending<T>) -> Outcome {
  require pending.owner == @bell

  check_own_team(@rank, @bell)
  ticket = pending.ticket
  while @advance_started() is some(key) and not @ended.has(ticket) {
    @wait(key) catch error { @fail_started(error) }
  }

  pending.cancel_cleanup()
  @ended.swap_remove(ticket) else panic("a ticket was used twice")
}

// Returns what to wait on before the started operations can go further, or none if all have ended.
fn Member.advance_started(edit self) -> Notify? {
  if @started.is_empty() and @ended.is_empty() { return none }
  for dropped in Team.take_dropped_tickets(inbox_key(@rank)) {
    if @ended.swap_remove(dropped) is none { @unwanted.add(dropped) }
  }

  while @started.pop_front() is some(oldest) {
    var started = take oldest
    awaited = @advance_one(edit started) catch error {
      @keep_outcome(started, error)
      continue
    }

    if awaited is not none {
      @started.push_front(started)
      return awaited
    }

    @keep_outcome(started, none)
  }

  none
}

// Ends all the started operations, once the member has given up.
fn Member.fail_started(edit self, error: Error) {
  while @started.pop_front() is some(started) { @keep_outcome(started, error) }
}

fn Member.keep_outcome(edit self, take started: Started, error: Error?) {
  if @unwanted.swap_remove(started.ticket) { return }
  @ended[started.ticket] = started.into_outcome(error)
}

fn Started.into_outcome(take self, error: Error?) -> Outcome {
  :uneven(_, run) = take @job else return :in_place(take @items, error)
  if error is some(failure) { return :undelivered(failure) }
  done = take run else panic("an exchange ended before it began")
  :delivered(take done.received)
}

fn Member.advance_one(edit self, edit started: Started) -> Notify? fails Error {
  match edit started.items {
    :ints(ints) => @resume(edit started.job, started.pattern, edit ints)
    :floats(floats) => @resume(edit started.job, started.pattern, edit floats)
  }
}

// Begins the job's run if it has none yet, and attempts it.
fn Member.resume<T: Item>(edit self, edit job: Job, pattern: Pattern?, edit items: [T]) -> Notify?
    fails Error {
  match edit job {
    :in_place(operation, slot) => {
      if slot is none { slot = @begin(operation, T.item_type, items.size, pattern) }
      edit run = slot else panic("the run has just begun")
      @attempt((edit me) => me.advance(edit run, edit items))
    }
    :uneven(counts, slot) => {
      if slot is none {
        slot = @begin_uneven(T.item_type, items.size, counts, pattern)
      }

      edit run = slot else panic("the run has just begun")
      @attempt((edit me) => me.advance_uneven(edit run, items))
    }
  }
}
