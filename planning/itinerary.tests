import ../tests/helpers { table_from }
import ./operation { Pattern }
import ./routes { shipments_in }
import ./schedule { Schedule }

type TeamSize = Size where 1 <= it <= 9

test "each piece has the steps of the schedule that would be made for it afresh" (
  pattern: Pattern,
  size: TeamSize,
  picks: List<(u8, u8, u8)>,
) {
  counts = table_from(size, picks, items => items % 7)
  routes = Routes.new(pattern, size, shipments_in(counts, 1))
  first = each(0, 2)
  for member in 0..size {
    var itinerary = Itinerary.new(routes, member, first)
    for piece in first..8 {
      fresh = routes.schedule(member, piece)
      steps = itinerary.stops.map(stop => stop.timed)
      expect itinerary.piece == piece
      expect Schedule { ..fresh, labels: itinerary.labels, steps }.lines() == fresh.lines()
      itinerary.next_piece()
    }
  }
}
