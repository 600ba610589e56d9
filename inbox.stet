part of collective

// The channels into one member, under one lock. hand.stet has the members' side of them.
//
// `send` and `receive` return the bell of a member who was waiting for them. The caller rings it,
// because a thread that's woken under the lock may take the holder's core. If the caller is stopped
// before it can, it leaves the team, and that wakes everyone.

// There's a lane for each sender. `awaited` is the sender that the owner last found nothing from.
type Inbox {
  owner: Size,
  bells: Bells,
  lanes: List<Lane>,
  awaited: Size? = none,
  dropped_tickets: List<Size> = [],
}

type Lane { channel: Channel, is_sender_waiting: Bool = false }

// Every member's bell, by rank.
type Bells = Frozen<List<Notify>>

fn Inbox.send(edit self, from: Size, take message: Message) -> (Sent, Notify?) {
  sent = @lanes[from].channel.send(message)
  if sent is :full(_) { @lanes[from].is_sender_waiting = true }
  if @awaited != from { return (sent, none) }
  @awaited = none
  (sent, @bells[@owner])
}

fn Inbox.receive(edit self, from: Size) -> (Received, Notify?) {
  received = @lanes[from].channel.receive()
  if received is :empty { @awaited = from }
  is_sender_waiting = replace(edit @lanes[from].is_sender_waiting, false)
  (received, if is_sender_waiting { @bells[from] } else { none })
}

// Closes the channels to or from a member, and wakes the owner.
fn Inbox.close(edit self, leaver: Size) {
  if leaver != @owner {
    @lanes[leaver].channel.close()
  } else {
    for edit lane in @lanes { lane.channel.close() }
  }

  @bells[@owner].wake_all()
}
