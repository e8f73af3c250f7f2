// Sets of block numbers. A set is a list of spans, in order, that neither overlap nor touch.

// The numbers from `start` up to, but not including, `end`.
pub data Span { start: Int, end: Int }

pub fn Span.size(self) -> Int { @end - @start }

// Makes a set from any spans, in any order.
pub fn union(take spans: List<Span>) -> List<Span> {
  spans.retain(span => span.size() > 0)
  spans.sort_by(span => span.start)
  var set = List<Span>()
  for span in spans {
    if set.last() is some(last) and span.start <= last.end {
      set[set.size - 1].end = max(last.end, span.end)
    } else {
      set.push(span)
    }
  }

  set
}

// Returns the parts of `span` that aren't in `set`.
pub fn Span.without(self, set: [Span]) -> List<Span> {
  var parts = List<Span>(), start = @start
  for taken in set[set.partition_point(each => each.end <= @start)..] {
    if taken.start >= @end { break }
    if start < taken.start { parts.push(Span { start, end: taken.start }) }
    start = taken.end
  }

  if start < @end { parts.push(Span { start, end: @end }) }
  parts
}

// Returns the lowest `count` numbers of a set.
pub fn first(set: [Span], count: Int) -> List<Span> {
  var parts = List<Span>(), left = count
  for span in set {
    if left <= 0 { break }
    parts.push(Span { start: span.start, end: min(span.end, span.start + left) })
    left -= span.size()
  }

  parts
}
