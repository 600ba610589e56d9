fn numbered(number: Int) -> Frozen<Parcel> { Frozen.of(Parcel.pack([number][..])) }

fn swap_script() -> Script { Script.new(:all_to_all, :ring, 2, 0) }

test "a quick member's next trip doesn't disturb what a slow one has yet to fetch" {
  var depot = Depot.new(2)
  expect not depot.bring(0, [none, numbered(1)])
  expect depot.fetch(0, 0) == :not_yet
  expect depot.bring(1, [numbered(2), none])
  depot.route(swap_script(), false)
  expect depot.fetch(0, 1) == :bundle([numbered(1), none])
  expect not depot.bring(1, [numbered(3), none])
  expect depot.fetch(0, 0) == :bundle([none, numbered(2)])
}

test "only the trips that a leaver didn't come to are lost" {
  var depot = Depot.new(2)
  expect not depot.bring(0, [none, numbered(1)])
  depot.close(0)
  expect depot.bring(1, [numbered(2), none])
  depot.route(swap_script(), false)
  expect depot.fetch(0, 1) == :bundle([numbered(1), none])
  expect not depot.bring(1, [numbered(3), none])
  depot.close(1)
  expect depot.fetch(1, 1) == :left(0)
}
