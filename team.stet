part of collective

// All that members share is behind this port. It's a list of stations, each with its own lock: the
// desk, and then an inbox for each member. An operation's first argument picks the station.
// station.stet answers these, and run.stet says which call takes which route.

const desk_key = 0

fn inbox_key(rank: Size) -> Int { rank + 1 }

// Provide this with `new_team`, around the call that starts the threads.
pub port Team {
  // At the desk: joining, planning and leaving, in member.stet.
  internal size(key: Int) -> Size
  internal join(key: Int, rank: Int) -> Welcome fails Error
  internal tallies(key: Int, kind: Kind) -> Tallies
  internal report(key: Int, error: Error) -> Error
  internal leave(key: Int, leaver: Size)

  // At the desk: the roll, for channel_run.stet. The other routes sign in as they arrive.
  internal sign_in(key: Int, caller: Caller) -> Verdict
  internal verdict(key: Int, operation: Size) -> Verdict

  // At the desk: the tray, in tray_run.stet.
  internal hand_in_at_tray(
    key: Int,
    caller: Caller,
    pattern: Pattern,
    items: Items,
    place: Span,
  ) -> Collected? fails Error

  internal collect_from_tray(
    key: Int,
    operation: Size,
    item_type: ItemType,
    place: Span,
  ) -> Collected? fails Error

  // At the desk: the depot, in depot_run.stet.
  internal bring_to_depot(
    key: Int,
    caller: Caller,
    is_first: Bool,
    pattern: Pattern,
    take bundle: Bundle,
  ) -> Bundle? fails Error

  internal fetch_from_depot(key: Int, operation: Size, trip: Size, rank: Size) -> Bundle?
    fails Error

  // At the desk: the office, in uneven_run.stet.
  internal post_at_office(key: Int, caller: Caller, costs: Costs, take mail: Mail) -> Mail?
    fails Error

  internal pick_up_at_office(key: Int, operation: Size, rank: Size) -> Mail? fails Error

  // At the desk: the pool, for recycling.stet.
  internal take_spares(
    key: Int,
    item_type: ItemType,
    items: Size,
    wanted: Size,
  ) -> List<Frozen<Parcel>>

  internal put_spares(key: Int, take parcels: List<Frozen<Parcel>>)

  // At an inbox: the channels, in inbox.stet.
  internal send(key: Int, from: Size, take message: Message) -> (Sent, Notify?)
  internal receive(key: Int, from: Size) -> (Received, Notify?)
  internal close(key: Int, leaver: Size)

  // At an inbox: word of dropped tickets, for tickets.stet.
  internal drop_ticket(key: Int, ticket: Size)
  internal take_dropped_tickets(key: Int) -> List<Size>

  // Returns whether the station is the inbox of the member who has this bell. No other team's is.
  internal has_bell(key: Int, bell: Notify) -> Bool
}

// A member waits on `decided` for the desk, and on its own `bell` for a channel.
type Welcome { size: Size, options: Options, decided: Notify, bell: Notify }

// Makes a team of `size` members, which each have to `join` it once.
pub fn new_team(size: Size, options: Options = Options {}) -> List<Station> uses tasks {
  require size >= 1

  claim every station in result { station.has_capacity(options.capacity) }

  bells = Frozen.of(List.filled_by(size, _ => Notify.new()))
  desk = Desk {
    roll: Roll.new(size),
    options,
    decided: Notify.new(),
    bells,
    depot: Depot.new(size),
    office: Office.new(size),
    scripts: Scripts.new(size),
  }

  var stations: List<Station> = [Station { role: :desk(Box.of(desk)) }]
  for owner in 0..size {
    lanes = List.filled_by(size, _ => Lane { channel: Channel.new(options.capacity) })
    stations.push(Station { role: :inbox(Inbox { owner, bells, lanes }) })
  }

  stations
}

// Returns how many members have to join.
pub fn team_size() -> Size uses Team { Team.size(desk_key) }
