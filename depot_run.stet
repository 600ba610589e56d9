part of collective

// In an all-gather or an all-to-all, a member can pack before any message and unpack after them
// all, and the steps between only pass on pointers. So the last member to pack takes those steps
// for the whole team, at the depot, and nobody is woken just to pass a parcel on.

type DepotRun {
  // The operation's number on the roll.
  number: Size,
  caller: Caller,
  plan: Plan,
  // The pieces that are at the depot. Those before them are done.
  away: Span = Span { start: 0, end: 0 },
}

fn Member.advance_by_depot<T: Item>(edit self, edit run: DepotRun, edit items: [T]) -> Progress
    fails Error {
  claim identical(run, DepotRun { ..old run, away: run.away })

  // The array stays as it is until the desk has given out parcels.
  claim identical(items, old items)
    or Team.bring_to_depot returned some(_)
    or Team.fetch_from_depot returned some(_)

  while run.away.start < run.plan.pieces {
    fetched = if run.away.size() == 0 {
      @begin_trip(edit run, items)
    } else {
      run.fetch(@trips_begun - 1)
    }

    var bundle = take fetched else return :needs_desk

    // Members start at different blocks, since it's slower for all to read one parcel at once.
    for ahead in 1..@team_size {
      block = (@rank + ahead) % @team_size
      span = run.span(block, @team_size)
      parcel = bundle[block].take() else panic("a block didn't arrive")
      parcel.unpack(edit items[span.start..span.end])
      if run.caller.call.operation is :all_to_all { @recycler.put(parcel) }
    }

    run.away = Span { start: run.away.end, end: run.away.end }
  }

  @recycler.give_back()
  :done(none)
}

// Takes the next pieces to the depot. Returns what has arrived, if this member was the last.
fn Member.begin_trip<T: Item>(edit self, edit run: DepotRun, items: [T]) -> Bundle? fails Error {
  // An all-gather packs only one block, so it can afford as many pieces as a channel holds.
  is_all_gather = run.caller.call.operation is :all_gather
  first = run.away.start
  run.away = Span {
    start: first,
    end: min(run.plan.pieces, first + if is_all_gather { @capacity } else { 1 }),
  }

  var bundle: Bundle = List.filled(@team_size, none)
  for block in 0..@team_size {
    if (block == @rank) != is_all_gather { continue }
    span = run.span(block, @team_size)
    part = items[span.start..span.end]
    bundle[block] = if is_all_gather {
      @recycler.own_pair.pack(run.number, part)
    } else {
      @recycler.pack(part, @team_size - 1)
    }
  }

  arrived = run.bring(bundle)
  @trips_begun += 1
  if arrived is not none { @decided.wake_all() }
  arrived
}

fn DepotRun.bring(self, take bundle: Bundle) -> Bundle? fails Error {
  claim before Team.bring_to_depot(_, caller, _, pattern, _) {
    caller == @caller and pattern == @plan.pattern
  }

  Team.bring_to_depot(desk_key, @caller, @away.start == 0, @plan.pattern, bundle)
}

fn DepotRun.fetch(self, trip: Size) -> Bundle? fails Error {
  claim before Team.fetch_from_depot(_, operation, _, rank) {
    operation == @number and rank == @caller.rank
  }

  Team.fetch_from_depot(desk_key, @number, trip, @caller.rank)
}

// Returns the part of a block that's at the depot.
fn DepotRun.span(self, block: Size, team_size: Size) -> Span {
  whole = Span { start: 0, end: @caller.call.items }.share(team_size, block)
  Span {
    start: whole.share(@plan.pieces, @away.start).start,
    end: whole.share(@plan.pieces, @away.end - 1).end,
  }
}

// The rest is the desk's side, which runs under its lock.

// Signs in too, if these are the operation's first parcels. Returns what has reached the member, if
// it was the last.
fn Desk.bring_to_depot(
  edit self,
  caller: Caller,
  is_first: Bool,
  pattern: Pattern,
  take bundle: Bundle,
) -> Bundle? fails Error {
  claim before Depot.route(_, script, _) { is_script_for(script, caller.call, pattern) }

  // A member is only told to wait on the word of the depot, which knows who has left.
  claim if succeeds and result is none { Depot.fetch(trip: old @depot.trips) returned :not_yet }

  if is_first and @roll.sign_in(caller) is :failed(error) { fail error }
  edit depot = @depot
  trip = depot.trips
  if depot.bring(caller.rank, bundle) {
    @scripts.with_script(subject_of(caller.call, pattern), script => {
      depot.route(script, caller.call.operation is :all_gather)
    })
  }

  bundle_in(depot.fetch(trip, caller.rank))
}

// Returns what has reached the member, once everyone has come.
fn Desk.fetch_from_depot(edit self, operation: Size, trip: Size, rank: Size) -> Bundle?
    fails Error {
  claim if succeeds and result is not none { Roll.verdict(operation: operation) returned :agreed }
  claim if succeeds and result is none {
    Roll.verdict(operation: operation) returned :open or Depot.fetch(trip: trip) returned :not_yet
  }

  if not is_agreed(@roll.verdict(operation)) { return none }
  bundle_in(@depot.fetch(trip, rank))
}

fn bundle_in(take fetched: Fetched) -> Bundle? fails Error {
  match take fetched {
    :bundle(bundle) => bundle
    :not_yet => none
    :left(leaver) => fail Error.left(leaver)
  }
}
