test "each item is visited once" {
  for size in 0..1100 {
    var visits = List.filled(size, 0)
    in_lanes(size, (_, at, count) => for edit times in visits[at..at + count] { times += 1 })
    expect visits.all(times => times == 1)
  }
}

test "a copy in lanes is a plain copy" (size: u16) {
  from = List.filled_by(size, at => at + 1)
  var into = List.filled(size, 0)
  copy_in_lanes(edit into, from)
  expect into == from
}
