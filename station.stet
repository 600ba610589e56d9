part of collective

// A station passes each of the port's operations on to the desk or to an inbox.

pub locked type Station { role: Role }
type Role = desk(Box<Desk>) | inbox(Inbox)

// What the whole team shares, under one lock. Each route's file has the desk's methods for it.
type Desk {
  roll: Roll,
  options: Options,
  decided: Notify,
  bells: Bells,
  depot: Depot,
  office: Office,
  tallies: Map<Kind, Tallies> = Map(),
  scripts: Scripts,
  tray: Tray = Tray.new(),
  pool: Pool = Pool.new(),
}

pub Station is Team {
  fn size(self, _key: Int) -> Size { @role.as_desk().roll.size }

  fn join(edit self, _key: Int, rank: Int) -> Welcome fails Error uses tasks {
    @role.as_desk().join(rank)
  }

  fn tallies(edit self, _key: Int, kind: Kind) -> Tallies { @role.as_desk().tallies_for(kind) }

  fn report(edit self, _key: Int, error: Error) -> Error { @role.as_desk().roll.report(error) }

  fn leave(edit self, _key: Int, leaver: Size) uses tasks { @role.as_desk().leave(leaver) }

  fn sign_in(edit self, _key: Int, caller: Caller) -> Verdict {
    claim Roll.sign_in(caller: caller) returned result

    @role.as_desk().roll.sign_in(caller)
  }

  fn verdict(self, _key: Int, operation: Size) -> Verdict {
    claim Roll.verdict(operation: operation) returned result

    @role.as_desk().roll.verdict(operation)
  }

  fn hand_in_at_tray(
    edit self,
    _key: Int,
    caller: Caller,
    pattern: Pattern,
    items: Items,
    place: Span,
  ) -> Collected? fails Error {
    claim if succeeds {
      Desk.hand_in_at_tray(_, caller, pattern, items, place) returned result
    }

    @role.as_desk().hand_in_at_tray(caller, pattern, items, place)
  }

  fn collect_from_tray(
    self,
    _key: Int,
    operation: Size,
    item_type: ItemType,
    place: Span,
  ) -> Collected? fails Error {
    claim if succeeds {
      Desk.collect_from_tray(_, operation, item_type, place) returned result
    }

    @role.as_desk().collect_from_tray(operation, item_type, place)
  }

  fn bring_to_depot(
    edit self,
    _key: Int,
    caller: Caller,
    is_first: Bool,
    pattern: Pattern,
    take bundle: Bundle,
  ) -> Bundle? fails Error {
    claim if succeeds {
      Desk.bring_to_depot(_, caller, is_first, pattern, old bundle) returned result
    }

    @role.as_desk().bring_to_depot(caller, is_first, pattern, bundle)
  }

  fn fetch_from_depot(edit self, _key: Int, operation: Size, trip: Size, rank: Size) -> Bundle?
      fails Error {
    claim if succeeds {
      Desk.fetch_from_depot(_, operation, trip, rank) returned result
    }

    @role.as_desk().fetch_from_depot(operation, trip, rank)
  }

  fn post_at_office(edit self, _key: Int, caller: Caller, costs: Costs, take mail: Mail) -> Mail?
      fails Error {
    claim if succeeds {
      Desk.post_at_office(_, caller, costs, old mail) returned result
    }

    @role.as_desk().post_at_office(caller, costs, mail)
  }

  fn pick_up_at_office(edit self, _key: Int, operation: Size, rank: Size) -> Mail? fails Error {
    claim if succeeds { Desk.pick_up_at_office(_, operation, rank) returned result }

    @role.as_desk().pick_up_at_office(operation, rank)
  }

  fn take_spares(
    edit self,
    _key: Int,
    item_type: ItemType,
    items: Size,
    wanted: Size,
  ) -> List<Frozen<Parcel>> {
    @role.as_desk().pool.take_up_to(wanted, item_type, items)
  }

  fn put_spares(edit self, _key: Int, take parcels: List<Frozen<Parcel>>) {
    @role.as_desk().pool.put(parcels)
  }

  fn send(edit self, _key: Int, from: Size, take message: Message) -> (Sent, Notify?) {
    @role.as_inbox().send(from, message)
  }

  fn receive(edit self, _key: Int, from: Size) -> (Received, Notify?) {
    @role.as_inbox().receive(from)
  }

  fn close(edit self, _key: Int, leaver: Size) uses tasks { @role.as_inbox().close(leaver) }

  fn drop_ticket(edit self, _key: Int, ticket: Size) {
    @role.as_inbox().dropped_tickets.push(ticket)
  }

  fn take_dropped_tickets(edit self, _key: Int) -> List<Size> {
    replace(edit @role.as_inbox().dropped_tickets, [])
  }

  fn has_bell(self, _key: Int, bell: Notify) -> Bool {
    @role is :inbox(inbox) and inbox.bells[inbox.owner] == bell
  }
}

spec fn Station.has_capacity(self, capacity: Capacity) -> Bool {
  if @role is :inbox(inbox) {
    every lane in inbox.lanes { lane.channel.capacity == capacity }
  }
}

fn Role.as_desk(self) -> edit Desk {
  if edit self is :desk(desk) { desk.value } else { panic("an inbox was asked for the roll") }
}

fn Role.as_inbox(self) -> edit Inbox {
  if edit self is :inbox(inbox) { inbox } else { panic("the desk was asked for a channel") }
}

fn Desk.join(edit self, rank: Int) -> Welcome fails Error {
  if not @roll.join(rank) {
    @decided.wake_all()
    fail Error.bad_rank(rank)
  }

  Welcome { size: @roll.size, options: @options, decided: @decided, bell: @bells[rank] }
}

// Counting goes through every member's schedules, so it's done once for the whole team.
fn Desk.tallies_for(edit self, kind: Kind) -> Tallies {
  size = @roll.size
  @tallies.get_or_insert_by(kind, () => Tallies.new(kind, size))
}

fn Desk.leave(edit self, leaver: Size) {
  @decided.wake_all()
  @depot.close(leaver)
  _ = @roll.end(:left(leaver))
}
