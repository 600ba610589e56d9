// Cuts a run of items into nearly equal shares. An array is cut into blocks this way, and each
// block into pieces.

// The items from `start` up to, but not including, `end`.
pub data Span { start: Size, end: Size } where start <= end

pub fn Span.size(self) -> Size { @end - @start }

// Returns one of `count` shares of this span. The first few have an extra item if it doesn't divide
// evenly.
pub fn Span.share(self, count: Size, index: Size) -> Span {
  require index < count

  claim @start <= result.start and result.end <= @end
  claim @size() / count <= result.size() <= @size() / count + 1

  usual = @size() / count
  extra = @size() % count
  start = @start + index * usual + min(index, extra)
  Span { start, end: start + usual + Int(index < extra) }
}

// No item is left out, and none is in two shares.
pub proof fn shares_cover_the_span(span: Span, count: Size, index: Size) {
  require index < count

  claim span.share(count, 0).start == span.start
  claim span.share(count, count - 1).end == span.end
  claim if index > 0 {
    span.share(count, index - 1).end == span.share(count, index).start
  }
}
