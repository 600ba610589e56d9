part of collective

// The state that members share. It's a list of stations, each with its own lock: a desk that keeps
// the roll, the tray, the depot, the office and the pool, and then an inbox for each member. An
// operation's first argument picks the station.

const desk_key = 0

fn inbox_key(rank: Size) -> Int { rank + 1 }

// Provide this with `new_team`, around the call that starts the threads.
pub port Team {
  internal size(key: Int) -> Size
  internal join(key: Int, rank: Int) -> Welcome fails Error
  internal tallies(key: Int, kind: Kind) -> Tallies
  internal sign_in(key: Int, caller: Caller) -> Verdict
  internal verdict(key: Int, operation: Size) -> Verdict
  internal report(key: Int, error: Error) -> Error
  internal leave(key: Int, leaver: Size)

  // Signs in with a short array, which goes in this place on the tray. Both return the member's
  // results once the operation is agreed.
  internal hand_in_at_tray(
    key: Int,
    caller: Caller,
    pattern: Pattern,
    items: Items,
    place: Span,
  ) -> Collected? fails Error

  internal collect_from_tray(
    key: Int,
    operation: Size,
    item_type: ItemType,
    place: Span,
  ) -> Collected? fails Error

  // Brings parcels to the depot, and signs in if they're the operation's first. Both return what
  // has reached the member, once everyone has come.
  internal bring_to_depot(
    key: Int,
    caller: Caller,
    is_first: Bool,
    pattern: Pattern,
    take bundle: Bundle,
  ) -> Bundle? fails Error

  internal fetch_from_depot(key: Int, operation: Size, trip: Size, rank: Size) -> Bundle?
    fails Error

  // Signs in for an uneven exchange. Both return what was sent to the member, once it's agreed.
  internal post_at_office(key: Int, caller: Caller, costs: Costs, take mail: Mail) -> Mail?
    fails Error

  internal pick_up_at_office(key: Int, operation: Size, rank: Size) -> Mail? fails Error

  internal take_spares(
    key: Int,
    item_type: ItemType,
    items: Size,
    wanted: Size,
  ) -> List<Frozen<Parcel>>

  internal put_spares(key: Int, take parcels: List<Frozen<Parcel>>)

  // These return the bell of a member who was waiting for them. The caller rings it, because a
  // thread that's woken under the lock may take the holder's core. If the caller is stopped before
  // it can, it leaves the team, and that wakes everyone.
  internal send(key: Int, from: Size, take message: Message) -> (Sent, Notify?)
  internal receive(key: Int, from: Size) -> (Received, Notify?)

  internal drop_ticket(key: Int, ticket: Size)
  internal take_dropped_tickets(key: Int) -> List<Size>

  // Returns whether the station is the inbox of the member who has this bell. No other team's is.
  internal has_bell(key: Int, bell: Notify) -> Bool

  // Closes the inbox's channels to or from a member, and wakes its owner.
  internal close(key: Int, leaver: Size)
}

pub locked type Station { role: Role }
type Role = desk(Box<Desk>) | inbox(Inbox)

// A member waits on `decided` for the desk, and on its own `bell` for a channel.
type Welcome { size: Size, options: Options, decided: Notify, bell: Notify }

type Desk {
  roll: Roll,
  options: Options,
  decided: Notify,
  bells: Bells,
  depot: Depot,
  office: Office,
  tallies: Map<Kind, Tallies> = Map(),
  scripts: Scripts,
  tray: Tray = Tray.new(),
  pool: Pool = Pool.new(),
}

spec fn is_script_for(script: Script, call: Call, pattern: Pattern) -> Bool {
  script.subject.kind == kind_of(call.operation)
    and script.subject.pattern == pattern
    and script.subject.root == root_of(call.operation)
}

fn subject_of(call: Call, pattern: Pattern) -> Subject {
  Subject { kind: kind_of(call.operation), pattern, root: root_of(call.operation) }
}

fn bundle_in(take fetched: Fetched) -> Bundle? fails Error {
  match take fetched {
    :bundle(bundle) => bundle
    :not_yet => none
    :left(leaver) => fail Error.left(leaver)
  }
}

type Bells = Frozen<List<Notify>>

// There's a lane for each sender. `awaited` is the sender that the owner last found nothing from.
type Inbox {
  owner: Size,
  bells: Bells,
  lanes: List<Lane>,
  awaited: Size? = none,
  dropped_tickets: List<Size> = [],
}

type Lane { channel: Channel, is_sender_waiting: Bool = false }

// Makes a team of `size` members, which each have to `join` it once.
pub fn new_team(size: Size, options: Options = Options {}) -> List<Station> uses tasks {
  require size >= 1

  claim every station in result { station.has_capacity(options.capacity) }

  bells = Frozen.of(List.filled_by(size, _ => Notify.new()))
  desk = Desk {
    roll: Roll.new(size),
    options,
    decided: Notify.new(),
    bells,
    depot: Depot.new(size),
    office: Office.new(size),
    scripts: Scripts.new(size),
  }

  var stations: List<Station> = [Station { role: :desk(Box.of(desk)) }]
  for owner in 0..size {
    lanes = List.filled_by(size, _ => Lane { channel: Channel.new(options.capacity) })
    stations.push(Station { role: :inbox(Inbox { owner, bells, lanes }) })
  }

  stations
}

spec fn Station.has_capacity(self, capacity: Capacity) -> Bool {
  if @role is :inbox(inbox) {
    every lane in inbox.lanes { lane.channel.capacity == capacity }
  }
}

// Returns how many members have to join.
pub fn team_size() -> Size uses Team { Team.size(desk_key) }

fn Role.as_desk(self) -> edit Desk {
  if edit self is :desk(desk) { desk.value } else { panic("an inbox was asked for the roll") }
}

fn Role.as_inbox(self) -> edit Inbox {
  if edit self is :inbox(inbox) { inbox } else { panic("the desk was asked for a channel") }
}

pub Station is Team {
  fn size(self, _key: Int) -> Size { @role.as_desk().roll.size }

  fn join(edit self, _key: Int, rank: Int) -> Welcome fails Error uses tasks {
    edit desk = @role.as_desk()
    if not desk.roll.join(rank) {
      desk.decided.wake_all()
      fail Error.bad_rank(rank)
    }

    Welcome {
      size: desk.roll.size,
      options: desk.options,
      decided: desk.decided,
      bell: desk.bells[rank],
    }
  }

  // Counting goes through every member's schedules, so it's done once for the whole team.
  fn tallies(edit self, _key: Int, kind: Kind) -> Tallies {
    edit desk = @role.as_desk()
    size = desk.roll.size
    desk.tallies.get_or_insert_by(kind, () => Tallies.new(kind, size))
  }

  fn sign_in(edit self, _key: Int, caller: Caller) -> Verdict {
    claim Roll.sign_in(caller: caller) returned result

    @role.as_desk().roll.sign_in(caller)
  }

  fn verdict(self, _key: Int, operation: Size) -> Verdict {
    claim Roll.verdict(operation: operation) returned result

    @role.as_desk().roll.verdict(operation)
  }

  fn report(edit self, _key: Int, error: Error) -> Error { @role.as_desk().roll.report(error) }

  fn leave(edit self, _key: Int, leaver: Size) uses tasks {
    edit desk = @role.as_desk()
    desk.decided.wake_all()
    desk.depot.close(leaver)
    _ = desk.roll.end(:left(leaver))
  }

  fn hand_in_at_tray(
    edit self,
    _key: Int,
    caller: Caller,
    pattern: Pattern,
    items: Items,
    place: Span,
  ) -> Collected? fails Error {
    claim before Tray.play(_, script, _, _, _) { is_script_for(script, caller.call, pattern) }
    claim if succeeds and result is not none { Roll.sign_in(caller: caller) returned :agreed }

    edit desk = @role.as_desk()
    is_last = is_agreed(desk.roll.sign_in(caller))
    (call, size) = (caller.call, desk.roll.size)
    desk.tray.hand_in(items, place.start, size * call.items)
    if not is_last { return none }

    edit tray = desk.tray
    desk.scripts.with_script(subject_of(call, pattern), script => {
      tray.play(script, call.item_type, call.items, combine_of(call.operation))
    })

    desk.tray.collect(call.item_type, place)
  }

  fn collect_from_tray(
    self,
    _key: Int,
    operation: Size,
    item_type: ItemType,
    place: Span,
  ) -> Collected? fails Error {
    claim if succeeds and result is not none { Roll.verdict(operation: operation) returned :agreed }

    desk = @role.as_desk()
    if not is_agreed(desk.roll.verdict(operation)) { return none }
    desk.tray.collect(item_type, place)
  }

  fn bring_to_depot(
    edit self,
    _key: Int,
    caller: Caller,
    is_first: Bool,
    pattern: Pattern,
    take bundle: Bundle,
  ) -> Bundle? fails Error {
    claim before Depot.route(_, script, _) { is_script_for(script, caller.call, pattern) }

    // A member is only told to wait on the word of the depot, which knows who has left.
    claim if succeeds and result is none {
      Depot.fetch(trip: (old @role).as_desk().depot.trips) returned :not_yet
    }

    edit desk = @role.as_desk()
    if is_first and desk.roll.sign_in(caller) is :failed(error) { fail error }
    edit depot = desk.depot
    trip = depot.trips
    if depot.bring(caller.rank, bundle) {
      desk.scripts.with_script(subject_of(caller.call, pattern), script => {
        depot.route(script, caller.call.operation is :all_gather)
      })
    }

    bundle_in(depot.fetch(trip, caller.rank))
  }

  fn fetch_from_depot(edit self, _key: Int, operation: Size, trip: Size, rank: Size) -> Bundle?
      fails Error {
    claim if succeeds and result is not none { Roll.verdict(operation: operation) returned :agreed }
    claim if succeeds and result is none {
      Roll.verdict(operation: operation) returned :open or Depot.fetch(trip: trip) returned :not_yet
    }

    edit desk = @role.as_desk()
    if not is_agreed(desk.roll.verdict(operation)) { return none }
    bundle_in(desk.depot.fetch(trip, rank))
  }

  fn post_at_office(edit self, _key: Int, caller: Caller, costs: Costs, take mail: Mail) -> Mail?
      fails Error {
    claim if succeeds and result is not none { Roll.sign_in(caller: caller) returned :agreed }

    // What runs is the cheapest plan for the counts that were posted.
    claim before shipments_in(counts, limit) {
      desk = (old @role).as_desk()
      counts == desk.office.counts.with_item_at(caller.rank, (old mail).counts)
        and limit == desk.options.piece_limit
    }

    claim before Office.sort(_, routes, _) {
      last shipments_in returned shipments
        and last uneven_cost.choose(costs, _, shipments, caller.call.pattern) returned choice
        and identical(routes, choice.routes)
    }

    edit desk = @role.as_desk()
    is_last = is_agreed(desk.roll.sign_in(caller))
    desk.office.post(caller.rank, mail)
    if not is_last { return none }

    shipments = shipments_in(desk.office.counts, desk.options.piece_limit)
    choice = uneven_cost.choose(costs, desk.roll.size, shipments, caller.call.pattern)
    desk.office.sort(choice.routes, desk.options.capacity)
    desk.office.pick_up(caller.rank)
  }

  fn pick_up_at_office(edit self, _key: Int, operation: Size, rank: Size) -> Mail? fails Error {
    claim if succeeds {
      (result is not none) == (Roll.verdict(operation: operation) returned :agreed)
    }

    edit desk = @role.as_desk()
    if not is_agreed(desk.roll.verdict(operation)) { return none }
    desk.office.pick_up(rank)
  }

  fn take_spares(
    edit self,
    _key: Int,
    item_type: ItemType,
    items: Size,
    wanted: Size,
  ) -> List<Frozen<Parcel>> {
    @role.as_desk().pool.take_up_to(wanted, item_type, items)
  }

  fn put_spares(edit self, _key: Int, take parcels: List<Frozen<Parcel>>) {
    @role.as_desk().pool.put(parcels)
  }

  fn send(edit self, _key: Int, from: Size, take message: Message) -> (Sent, Notify?) {
    edit inbox = @role.as_inbox()
    sent = inbox.lanes[from].channel.send(message)
    if sent is :full(_) { inbox.lanes[from].is_sender_waiting = true }
    if inbox.awaited != from { return (sent, none) }
    inbox.awaited = none
    (sent, inbox.bells[inbox.owner])
  }

  fn receive(edit self, _key: Int, from: Size) -> (Received, Notify?) {
    edit inbox = @role.as_inbox()
    received = inbox.lanes[from].channel.receive()
    if received is :empty { inbox.awaited = from }
    is_sender_waiting = replace(edit inbox.lanes[from].is_sender_waiting, false)
    (received, if is_sender_waiting { inbox.bells[from] } else { none })
  }

  fn drop_ticket(edit self, _key: Int, ticket: Size) {
    @role.as_inbox().dropped_tickets.push(ticket)
  }

  fn take_dropped_tickets(edit self, _key: Int) -> List<Size> {
    replace(edit @role.as_inbox().dropped_tickets, [])
  }

  fn has_bell(self, _key: Int, bell: Notify) -> Bool {
    @role is :inbox(inbox) and inbox.bells[inbox.owner] == bell
  }

  fn close(edit self, _key: Int, leaver: Size) uses tasks {
    edit inbox = @role.as_inbox()
    if leaver != inbox.owner {
      inbox.lanes[leaver].channel.close()
    } else {
      for edit lane in inbox.lanes { lane.channel.close() }
    }

    inbox.bells[inbox.owner].wake_all()
  }
}
