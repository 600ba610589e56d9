test "a spare takes items of any number and type" (first: List<Int>, second: List<Int>, size: u8) {
  ints = pack_into(pack_into(none, first), second)
  expect ints.value == Parcel.pack(second)
  floats = List.filled_by(size, at => F64(at))
  expect pack_into(ints, floats).value == Parcel.pack(floats)
}

test "a parcel that someone still holds is never changed" (gaps: List<Bool>) {
  var pair = Pair.new(), operation: Size = 0, held = List<Frozen<Parcel>>()
  for i, has_gap in gaps {
    operation += if has_gap { 2 } else { 1 }
    held.push(pair.pack(operation, [i][..]))
  }

  for i, parcel in held { expect parcel.value == Parcel.pack([i][..]) }
}

test "the pool gives out each spare once, and only for its own type and room" {
  var pool = Pool.new()
  pool.put([3000, 4096, 4097].map(size => pack_into(none, List.filled(size, 7))))
  expect pool.take_up_to(5, :float, 3000).is_empty()
  expect pool.take_up_to(5, :int, 2049).map(parcel => parcel.size()) == [3000, 4096]
  expect pool.take_up_to(5, :int, 2049).is_empty()
  expect pool.take_up_to(1, :int, 8192).size == 1
}
