part of collective

// A ticket's life:
//
// 1. `issue` gives it out, and puts its operation at the back of `going`.
// 2. The member advances the operation at the front, until `end` moves its outcome to `ended`.
// 3. `redeem` takes the outcome out, when the caller finishes the ticket.
//
// The caller may drop the ticket instead. A ticket can't reach its member, so `drop_ticket` leaves
// word in the member's inbox, and the member's next call passes that to `forget`. An outcome is
// freed there and then. An operation that's still going is marked, and `end` keeps nothing of it.

type Tickets {
  issued: Size = 0,
  // Operations end in order, so these have the latest tickets, with no gaps.
  going: Deque<Started> = Deque(),
  ended: Map<Size, Outcome> = Map(),
}

// `items` is the caller's array.
type Started { ticket: Size, pattern: Pattern?, items: Items, job: Job, is_dropped: Bool = false }

// The run is none until the operations before this one have ended. An uneven exchange has the
// counts that it sends.
type Job = in_place(Operation, Run?) | uneven(List<Int>, UnevenRun?)

// An operation leaves its array even if it fails, but an uneven exchange then leaves nothing.
type Outcome = in_place(Items, Error?) | delivered(ReceivedLists) | undelivered(Error)

fn Tickets.issue(edit self, take job: Job, take items: Items, pattern: Pattern?) -> Size {
  ticket = @issued
  @issued += 1
  @going.push_back(Started { ticket, pattern, items, job })
  ticket
}

// Takes an operation that has left the front of `going`.
fn Tickets.end(edit self, take started: Started, error: Error?) {
  if started.is_dropped { return }
  ticket = started.ticket
  @ended[ticket] = started.into_outcome(error)
}

// Ends all the operations, once the member has given up.
fn Tickets.fail_all(edit self, error: Error) {
  while @going.pop_front() is some(started) { @end(started, error) }
}

fn Tickets.redeem(edit self, ticket: Size) -> Outcome {
  @ended.swap_remove(ticket) else panic("a ticket was used twice")
}

fn drop_ticket(rank: Size, owner: Notify, ticket: Size) {
  check_own_team(rank, owner)
  Team.drop_ticket(inbox_key(rank), ticket)
}

fn Tickets.forget(edit self, ticket: Size) {
  oldest_going = @issued - @going.size
  if ticket < oldest_going {
    _ = @redeem(ticket)
  } else {
    @going[ticket - oldest_going].is_dropped = true
  }
}

fn Tickets.has_ended(self, ticket: Size) -> Bool { @ended.has(ticket) }

fn Tickets.is_empty(self) -> Bool { @going.is_empty() and @ended.is_empty() }

fn Started.into_outcome(take self, error: Error?) -> Outcome {
  :uneven(_, run) = take @job else return :in_place(take @items, error)
  if error is some(failure) { return :undelivered(failure) }
  done = take run else panic("an exchange ended before it began")
  :delivered(take done.received)
}
