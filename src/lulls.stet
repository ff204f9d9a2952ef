// Finds the longest lull between any moment and a window's end. A lull is a stretch in which
// nothing was running.
import ./spans { Span }

// One window may be asked about for thousands of calls. So this keeps just the lulls that are
// longer than every later one, in order of time.
pub type Lulls { longest_first: List<Span> }

pub fn Lulls.new(window: Span, running: [Span]) -> Lulls {
  var lulls = Lulls { longest_first: [] }, reached = window.begin
  for span in running.sorted_by(span => span.begin) {
    if span.length() == 0s { continue }
    lulls.add(reached, min(span.begin, window.end))
    reached = max(reached, span.end)
  }

  lulls.add(reached, window.end)
  lulls
}

fn Lulls.add(edit self, begin: Moment, end: Moment) {
  if begin >= end { return }

  while @longest_first.last() is some(earlier) and earlier.length() <= end - begin {
    _ = @longest_first.pop()
  }

  @longest_first.push(Span { begin, end })
}

// Only the part of a lull that's after `from` counts. On a tie, this gives the later one.
pub fn Lulls.longest_after(self, from: Moment) -> Span? {
  at = @longest_first.partition_point(lull => lull.end <= from)

  // The first of these may be cut short, and the second is longer than all the rest.
  @longest_first[at..].first_items(2)
    .map(lull => Span { begin: max(lull.begin, from), end: lull.end })
    .max_by(lull => (lull.length(), lull.end))
}
