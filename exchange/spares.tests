test "a spare takes items of any number and type" (first: List<Int>, second: List<Int>, size: u8) {
  ints = pack_into(pack_into(none, first), second)
  expect ints.value == Parcel.pack(second)
  floats = List.filled_by(size, at => F64(at))
  expect pack_into(ints, floats).value == Parcel.pack(floats)
}

test "a parcel that someone still holds is never changed" (gaps: List<Bool>) {
  var lent = Lent.new(), operation: Size = 0, held = List<Frozen<Parcel>>()
  for i, has_gap in gaps {
    operation += if has_gap { 2 } else { 1 }
    held.push(lent.pack(operation, [i][..]))
  }

  for i, parcel in held { expect parcel.value == Parcel.pack([i][..]) }
}
