// A bounded channel from one member to another.

import ./parcel { Parcel }

pub type Message = List<Frozen<Parcel>>

// How many messages a channel holds.
pub type Capacity = Size where it >= 1

// A channel is closed when the member at either end gives up or leaves.
pub type Channel {
  pub readonly capacity: Capacity,
  messages: Deque<Message> = Deque(),
  pub readonly is_closed: Bool = false,
  // Every message that has gone in, and every one that has come out.
  accepted: ProofOnly<List<Message>> = proof_only([]),
  delivered: ProofOnly<List<Message>> = proof_only([]),
}
  claim @messages.size <= @capacity
  // Messages come out in the order that they went in, and none is lost, changed or repeated.
  claim identical(@accepted, @delivered + @messages.items())
  claim every method {
    @capacity == old @capacity and (@is_closed or not old @is_closed)
  }

// A message that doesn't fit is handed back.
pub type Sent = done | full(Message) | closed
pub type Received = message(Message) | empty | closed

pub fn Channel.new(capacity: Capacity) -> Channel {
  claim result.capacity == capacity and result.accepted.is_empty() and not result.is_closed

  Channel { capacity }
}

pub fn Channel.send(edit self, take message: Message) -> Sent {
  claim (result is :done) == (not @is_closed and old @messages.size < @capacity)
  claim @messages.size == old @messages.size + Int(result is :done)
  claim (result is :closed) == old @is_closed
  claim if result is :full(returned) { identical(returned, message) }
  claim if result is :done {
    identical(@accepted, old @accepted + [message]) and identical(@delivered, old @delivered)
  } else {
    identical(self, old self)
  }

  if @is_closed { return :closed }
  if @messages.size >= @capacity { return :full(message) }
  @accepted = proof_only(@accepted + [message])
  @messages.push_back(message)
  :done
}

// What was sent before the channel closed can still be received.
pub fn Channel.receive(edit self) -> Received {
  claim identical(@accepted, old @accepted) and @is_closed == old @is_closed
  claim if result is :message(message) {
    identical(@delivered, old @delivered + [message])
  } else {
    identical(@delivered, old @delivered)
      and identical(@delivered, @accepted)
      and (result is :closed) == @is_closed
  }

  message = @messages.pop_front() else return if @is_closed { :closed } else { :empty }
  @delivered = proof_only(@delivered + [message])
  :message(message)
}

pub fn Channel.close(edit self) {
  claim identical(self, Channel { ..old self, is_closed: true })

  @is_closed = true
}
