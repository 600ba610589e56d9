// In an uneven exchange, an array is a list for each member, one after another, and counts say how
// long they are.

import ../planning/shares { Span }

// What can be wrong with a member's counts.
pub type BadCounts =
  | wrong_number(Size)  // There are this many, and not one for each rank.
  | negative(Size)      // The count for this rank is.
  | wrong_total(Size)   // They don't add up to the array's size, which is this.

BadCounts is Shown {
  fn text(self) -> Text {
    match self {
      :wrong_number(number) =>
        "it gave {number.with_noun("count", "counts")}, and not one for each rank"
      :negative(rank) => "its count for member {rank} is negative"
      :wrong_total(items) => "its counts don't add up to its array's size of {items}"
    }
  }
}

// Returns the first thing that's wrong with the counts for an array of `items` items, if any.
pub fn fault_in(counts: [Int], team_size: Size, items: Size) -> BadCounts? {
  claim (result is none)
    == (counts.size == team_size and counts.sum() == items and every count in counts { count >= 0 })
  claim match result {
    some(:wrong_number(number)) => number == counts.size and number != team_size
    some(:negative(rank)) => rank < counts.size and counts[rank] < 0
    some(:wrong_total(size)) => size == items and counts.sum() != items
    none => true
  }

  if counts.size != team_size { return :wrong_number(counts.size) }
  if counts.find_where(count => count < 0) is some(rank) { return :negative(rank) }
  if counts.sum(count => i128(count)) != items { return :wrong_total(items) }
  none
}

// Returns where each list is in the array.
pub fn spans_of(counts: [Int]) -> List<Span> {
  claim result.size == counts.size
  claim every rank, span in result {
    span.start == counts[..rank].sum() and span.size() == counts[rank]
  }

  var spans = List<Span>(), start: Size = 0
  for count in counts {
    spans.push(Span { start, end: start + count })
    start += count
  }

  spans
}
