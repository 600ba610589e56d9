part of collective

// One thread's place in a team. All the members have to call the same operations in the same order.
// Dropping a member leaves the team, and anyone who still needs it gets an error. It's a panic to
// use or drop one inside another team's `with`.
pub unique type Member {
  pub readonly rank: Int,
  pub readonly team_size: Int,
  pub readonly costs: Costs,
  capacity: Capacity,
  piece_limit: PieceLimit,
  decided: Notify,
  bell: Notify,
  // The last `wait` stayed awake and saw no wake, so the next one goes to sleep.
  has_looked_in_vain: Bool = false,
  operations_begun: Size = 0,
  trips_begun: Size = 0,
  recycler: Recycler = Recycler {},
  planners: List<Planner?> = List.filled(Kind.all.size, none),
  schedules: Map<(Kind, Pattern, Size), Frozen<Schedule>> = Map(),
  tickets: Tickets = Tickets {},
} where 0 <= rank < team_size cleanup withdraw(rank, team_size, bell)
  claim Size.of(@team_size) is not none
  // A remembered schedule is the one that would be made afresh.
  claim every key, schedule in @schedules {
    (kind, pattern, root) = key
    if root < @team_size
        and patterns.schedule(kind, pattern, @team_size, root, @rank) returns fresh {
      identical(schedule.value, fresh)
    }
  }
  // No planner is left over from other costs.
  claim every planner in @planners {
    if planner is some(known) { identical(known.costs, @costs) }
  }

// Takes the place that has this rank, from 0 up to the team's size. Unless the team was given its
// costs, this waits for the others, and measures them together for a few milliseconds.
pub fn join(rank: Int) -> Member fails Error uses Team, tasks, Clock {
  Welcome { size, options, decided, bell } = Team.join(desk_key, rank)
  var member = Member {
    rank,
    team_size: size,
    costs: options.costs else unmeasured,
    capacity: options.capacity,
    piece_limit: options.piece_limit,
    decided,
    bell,
  }

  if options.costs is none {
    member.costs = member.measure()

    // The plans that were made meanwhile didn't have these costs.
    for edit stale in member.planners { stale = none }
  }

  member
}

// Returns this member's share of an array of `items` items. Shares are in order of rank, and their
// sizes differ by at most one.
pub fn Member.share(self, items: Size) -> Span uses nothing {
  Span { start: 0, end: items }.share(@team_size, @rank)
}

// Makes every member's array a copy of the root's.
pub fn Member.broadcast<T: Item>(edit self, edit items: [T], root: Int) fails Error
    uses Team, tasks {
  @perform(:broadcast(root), edit items)
}

// Collects an array of `total` items at the root. The root passes the whole array, with its own
// share filled in, and each other member passes just its share.
pub fn Member.gather<T: Item>(edit self, edit items: [T], root: Int, total: Size) fails Error
    uses Team, tasks {
  @perform(:gather(root, total), edit items)
}

// Combines the members' arrays into the root's, and leaves the others as they are.
pub fn Member.reduce<T: Item>(edit self, edit items: [T], how: Combine, root: Int) fails Error
    uses Team, tasks {
  @perform(:reduce(how, root), edit items)
}

// Fills in the other members' shares of the array.
pub fn Member.all_gather<T: Item>(edit self, edit items: [T]) fails Error uses Team, tasks {
  @perform(:all_gather, edit items)
}

// Swaps each share of the array for this member's share of its owner's, as in a transpose. The size
// has to be a multiple of the team's.
pub fn Member.all_to_all<T: Item>(edit self, edit items: [T]) fails Error uses Team, tasks {
  @perform(:all_to_all, edit items)
}

// Combines the members' arrays, and gives the totals to all of them.
pub fn Member.all_reduce<T: Item>(edit self, edit items: [T], how: Combine) fails Error
    uses Team, tasks {
  @perform(:all_reduce(how), edit items)
}

// Does any operation. Passing a pattern overrules the cost model, and all must pass the same.
pub fn Member.perform<T: Item>(
  edit self,
  operation: Operation,
  edit items: [T],
  pattern: Pattern? = none,
) fails Error uses Team, tasks {
  @wait_for_turn()
  var run = @begin(operation, T.item_type, items.size, pattern)
  @complete((edit me) => me.advance(edit run, edit items))
}

// A plain call goes after the operations that were started before it.
inline fn Member.wait_for_turn(edit self) fails Error {
  check_own_team(@rank, @bell)
  while @tend_tickets() is some(key) { @wait(key) }
}

// Returns how an operation on an array of `items` items would run. It doesn't involve the others.
pub fn Member.plan(edit self, operation: Operation, items: Size, pattern: Pattern? = none) -> Plan
    uses Team {
  claim @planners.get(Int(kind_of(operation))) is some(some(planner))
    and cost.is_the_best(
      result,
      old @costs,
      planner.tallies,
      whole_size(operation, items),
      planner.limit,
      pattern,
    )

  check_own_team(@rank, @bell)
  (kind, size) = (kind_of(operation), whole_size(operation, items))
  edit slot = @planners[Int(kind)]
  if slot is none {
    slot =
      Planner.new(@costs, Team.tallies(desk_key, kind), limit_for(kind, @team_size, @piece_limit))
  }

  edit known = slot else panic("the planner was just made")
  known.plan(size, pattern)
}

fn whole_size(operation: Operation, items: Size) -> Size {
  if operation is :gather(_, total) { total } else { items }
}

// Checks a call, plans it and chooses how to run it.
fn Member.begin(
  edit self,
  operation: Operation,
  item_type: ItemType,
  size: Size,
  pattern: Pattern?,
) -> Run fails Error {
  claim before Member.run_for(_, _, plan, _) {
    last Member.plan(_, operation, size, pattern) returned chosen and identical(plan, chosen)
  }

  items = whole_size(operation, size)
  caller = Caller { rank: @rank, call: Call { operation, item_type, items, pattern } }
  root = root_of(operation)
  if not (0 <= root < @team_size) { fail @give_up(:bad_root(caller)) }

  whole = Span { start: 0, end: items }
  held = if operation is :gather(_, _) and root != @rank { @share(items) } else { whole }
  has_remainder = operation is :all_to_all and size % @team_size != 0
  if size != held.size() or has_remainder { fail @give_up(:bad_size(caller, size)) }

  @recycler.return_spares(@operations_begun)
  @run_for(caller, @plan(operation, size, pattern), held)
}

fn Member.schedule(edit self, kind: Kind, pattern: Pattern, root: Size) -> Frozen<Schedule> {
  require root < @team_size

  claim if patterns.schedule(kind, pattern, @team_size, root, @rank) returns fresh {
    identical(result.value, fresh)
  }

  (size, rank) = (@team_size, @rank)
  @schedules.get_or_insert_by((kind, pattern, root), () => {
    Frozen.of(patterns.schedule(kind, pattern, size, root, rank))
  })
}

// May return before a wake, so the caller has to try again and see.
fn Member.wait(edit self, key: Notify) fails Error {
  // A member that shares its core sleeps at once, since it may be holding up the one it waits for.
  // If any two share one, the team measures about half as many cores as members, or fewer.
  has_own_core = @costs.cores >= 0.7 * F64(@team_size)

  // One that has its own stays awake for a while first. If that's in vain, it can't go straight to
  // sleep, since it would miss a wake that came just after it stopped watching. So it returns for
  // the caller to try again, and sleeps in the next call.
  if has_own_core and not replace(edit @has_looked_in_vain, false) {
    @has_looked_in_vain = not is_woken_soon(key)
  } else if key.wait() is not :woke {
    fail @give_up(:canceled(@rank))
  }
}

// This makes about 20 us, which is how long it takes to wake a thread that has gone to sleep.
const most_yields = 48

// Keeps the thread awake, while its other tasks still get their turns. The yields get further
// apart, because a simulation takes a run that has thousands of them for one that never ends.
fn is_woken_soon(key: Notify) -> Bool {
  key.watch(watch => {
    for turn in 0..most_yields {
      if tasks.sleep(0s) is not :woke { return false }
      for _ in 0..=4 * turn {
        if watch.was_woken() { return true }
      }
    }

    false
  })
}

// Returns the first error that any member gave up with, so that they all fail with the same.
fn Member.give_up(self, error: Error) -> Error {
  first = Team.report(desk_key, error)
  withdraw(@rank, @team_size, @bell)
  first
}

// Ends the team. Members who are in the middle of an operation no longer watch the roll, so they
// learn of it when they next need this one, and give up in turn. The rest still finish.
fn withdraw(rank: Size, team_size: Size, bell: Notify) {
  check_own_team(rank, bell)
  Team.leave(desk_key, rank)

  // Its own inbox is closed first, so that a sender who's woken next finds it closed.
  for ahead in 0..team_size { Team.close(inbox_key((rank + ahead) % team_size), rank) }
}

// A call goes to the nearest `with`, which needn't be the one that the member joined in.
fn check_own_team(rank: Size, bell: Notify) {
  if not Team.has_bell(inbox_key(rank), bell) {
    panic("a member was used inside another team's `with`")
  }
}
