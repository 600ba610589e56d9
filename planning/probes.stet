// Schedules that are only run to be timed. Each does as little as it can besides one kind of work.

import ./schedule { Builder, Schedule, block }

// Passes a message of `parcels` parcels around the ring, for `rounds` rounds.
pub fn relay(size: Size, member: Size, parcels: Size, rounds: Size) -> Schedule {
  labels = List.filled_by(parcels, block)
  var builder = Builder.new(member, size)
  for _ in 0..rounds {
    builder.send(0, next(member, size), labels)
    builder.receive(0, previous(member, size), labels)
    builder.end_phase(:shift(1))
  }

  builder.finish(parcels)
}

// Has each even member send a parcel to the next, without waiting for anything in return.
pub fn stream(size: Size, member: Size) -> Schedule {
  var builder = Builder.new(member, size)
  if member % 2 == 1 {
    builder.receive(0, member - 1, [block(0)])
  } else if member + 1 < size {
    builder.send(0, member + 1, [block(0)])
  }

  builder.end_phase(:pair_up)
  builder.finish(1)
}

// Copies each member's array to the next member's.
pub fn copying(size: Size, member: Size) -> Schedule {
  var builder = Builder.new(member, size)
  builder.keeps = :everything
  builder.send(0, next(member, size), [block(0)])
  builder.receive(0, previous(member, size), [block(0)])
  builder.end_phase(:shift(1))
  builder.finish(1)
}

// Packs the first block, and passes it around the ring while the others are combined into it.
pub fn combining(size: Size, member: Size, blocks: Size) -> Schedule {
  var builder = Builder.new(member, size)
  for index in 1..blocks {
    builder.send(0, next(member, size), [block(index - 1)])
    builder.receive_total(0, previous(member, size), block(index))
    builder.end_phase(:shift(1))
  }

  builder.finish(blocks)
}

fn next(member: Size, size: Size) -> Size { (member + 1) % size }

fn previous(member: Size, size: Size) -> Size { (member + size - 1) % size }
