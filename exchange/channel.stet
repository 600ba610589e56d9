// A bounded channel from one member to another.

import ./parcel { Parcel }

pub type Message = List<Frozen<Parcel>>

// How many messages a channel holds.
pub type Capacity = Size where it >= 1

// A channel is closed when the member at either end gives up or leaves.
pub type Channel { capacity: Capacity, messages: Deque<Message> = Deque(), is_closed: Bool = false }
  claim @messages.size <= @capacity

// A message that doesn't fit is handed back.
pub type Sent = done | full(Message) | closed
pub type Received = message(Message) | empty | closed

pub fn Channel.new(capacity: Capacity) -> Channel { Channel { capacity } }

pub fn Channel.send(edit self, take message: Message) -> Sent {
  claim (result is :done) == (not @is_closed and old @messages.size < @capacity)
  claim @messages.size == old @messages.size + Int(result is :done)

  if @is_closed { return :closed }
  if @messages.size >= @capacity { return :full(message) }
  @messages.push_back(message)
  :done
}

// What was sent before the channel closed can still be received.
pub fn Channel.receive(edit self) -> Received {
  if @messages.pop_front() is some(message) { return :message(message) }
  if @is_closed { :closed } else { :empty }
}

pub fn Channel.close(edit self) { @is_closed = true }
