part of collective

// The parcels that a member holds while it takes its own steps, and its ends of the channels.
type Hand {
  rank: Size,
  slots: List<Frozen<Parcel>?>,
  // A message that found its channel full.
  unsent: Message? = none,
}

fn Hand.new(rank: Size, slots: Size) -> Hand { Hand { rank, slots: List.filled(slots, none) } }

fn Hand.use_parcel(edit self, use: Use) -> Frozen<Parcel> {
  edit slot = @slots[use.slot]
  (if use.is_last { slot.take() } else { copy slot }) else panic("a step used an empty slot")
}

// Returns false if the channel is full.
fn Hand.send(edit self, to: Size, uses: [Use]) -> Bool fails Error {
  message = @unsent.take() else uses.map(use => @use_parcel(use))
  (sent, bell) = Team.send(inbox_key(to), @rank, message)
  ring(bell)
  match take sent {
    :done => true
    :full(returned) => {
      @unsent = returned
      false
    }
    :closed => fail Error.left(to)
  }
}

// Returns false if the channel is empty.
fn Hand.receive_into(edit self, from: Size, slots: [Size]) -> Bool fails Error {
  message = @receive(from) else return false
  for i, parcel in take message { @slots[slots[i]] = parcel }
  true
}

fn Hand.receive(self, from: Size) -> Message? fails Error {
  (received, bell) = Team.receive(inbox_key(@rank), from)
  ring(bell)
  match take received {
    :message(message) => message
    :empty => none
    :closed => fail Error.left(from)
  }
}

fn ring(bell: Notify?) {
  if bell is some(key) { key.wake_all() }
}
