import ../tests/helpers { exact_answer }

const top = Int.max_value()

// Combines the first `split` rows in one parcel and the rest in another, and then merges the two.
fn combined<T: Item>(rows: [[T; 5]], split: Size, how: Combine) -> Parcel {
  var first = Parcel.pack(rows[0][..]), second = Parcel.pack(rows[split][..])
  for row in rows[1..split] { first.add_own(row[..], how) }
  for row in rows[split + 1..] { second.add_own(row[..], how) }
  first.merge(second, how)
  first
}

type Rows = List<[Int; 5]> where it.size >= 2

test "a sum is exact in any grouping, and overflows only if the true total does" (rows: Rows) {
  exact = List.filled_by(5, column => rows.sum(row => i128(row[column])))
  for split in 1..rows.size {
    parcel = combined(rows, split, :sum)
    expect parcel.first_overflow() == exact.find_where(total => Int.of(total) is none)
    expect Int.view(parcel.items) == exact.map(total => Int.wrap(total))
  }
}

test "a partial sum may overflow" {
  rows = [[top; 5], [top; 5], [-top; 5], [-top; 5], [7; 5]]
  parcel = combined(rows, each(1..5), :sum)
  expect parcel.first_overflow() is none and Int.view(parcel.items) == [7; 5]
}

test "a total that wraps all the way around is still an overflow" {
  rows = [[0, top, 0, 0, 0], [0, top, 0, 0, 0], [0, 2, 0, 0, 0]]
  expect combined(rows, each(1..3), :sum).first_overflow() == 1
}

test "the smallest and the largest are kept" (rows: Rows) {
  for column in 0..5 {
    items = rows.map(row => row[column])
    expect Int.view(combined(rows, 1, :min).items)[column] == items.min()
    expect Int.view(combined(rows, 1, :max).items)[column] == items.max()
  }
}

// Partners in a doubling combine the same two parcels from opposite sides.
test "floats combine to the same bits from either side" {
  odd = [0.0, -0.0, 0.1, F64.infinity(), 0.0 / 0.0]
  row = [each(odd); 5]
  how = each(Combine.all)
  one_way = F64.unwrap(combined([odd, row], 1, how).items)
  other_way = F64.unwrap(combined([row, odd], 1, how).items)
  expect one_way.map(x => x.bits()) == other_way.map(x => x.bits())
}

test "a long parcel combines as its items do, whichever is added to which" (
  rows: Rows,
  size: u16,
  how: Combine,
) {
  long_rows = rows.first_items(4).map(row => List.filled_by(size % 700, at => row[at % 5] ^ at))
  (totals, first_overflow) = exact_answer(how, long_rows)

  var parcel = Parcel.pack(long_rows[1]), own = copy long_rows[0]
  for row in long_rows[2..] { parcel.add_own(row, how) }
  overflow = parcel.add_to(edit own, how)
  expect overflow == first_overflow and own == totals

  parcel.add_own(long_rows[0], how)
  expect parcel.first_overflow() == overflow and Int.view(parcel.items) == own
}

test "so does a long parcel of odd floats" {
  odd = [0.0, -0.0, 0.1, F64.infinity(), 0.0 / 0.0]
  how = each(Combine.all)
  var own = List.filled_by(300, at => odd[at % 5])
  _ = Parcel.pack(List.filled_by(300, at => odd[at / 5 % 5])).add_to(edit own, how)
  for at, total in own {
    (a, b) = (odd[at / 5 % 5], odd[at % 5])
    expect total.bits() == [a + b, min(a, b), max(a, b), a * b][Int(how)].bits()
  }
}
