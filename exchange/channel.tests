fn numbered(number: Int) -> Message { [Frozen.of(Parcel.pack([number][..]))] }

test "messages arrive in order, and one too many is handed back" {
  capacity = each(1, 3)
  var channel = Channel.new(capacity)
  for number in 0..capacity { expect channel.send(numbered(number)) == :done }
  expect channel.send(numbered(9)) == :full(numbered(9))
  for number in 0..capacity { expect channel.receive() == :message(numbered(number)) }
  expect channel.receive() == :empty
}

test "a closed channel gives what it has, and takes no more" {
  var channel = Channel.new(2)
  expect channel.send(numbered(1)) == :done
  channel.close()
  expect channel.send(numbered(2)) == :closed
  expect channel.receive() == :message(numbered(1))
  expect channel.receive() == :closed
}
