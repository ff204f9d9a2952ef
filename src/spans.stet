// Stretches of time, and how much of one is left when others are taken out of it.

// This includes `begin`, but not `end`.
pub data Span { begin: Moment, end: Moment } where begin <= end

pub fn between(begin: Moment, end: Moment) -> Span? {
  if begin <= end { Span { begin, end } } else { none }
}

pub fn Span.length(self) -> Duration { @end - @begin }

pub spec fn Span.covers(self, microsecond: Int) -> Bool {
  @begin.micros() <= microsecond < @end.micros()
}

pub spec fn is_free(children: [Span], microsecond: Int) -> Bool {
  every child in children { not child.covers(microsecond) }
}

pub spec fn free_microseconds(children: [Span], from: Int, to: Int) -> Int {
  range_list(from, to).count(microsecond => is_free(children, microsecond))
}

proof fn extend_free(children: [Span], from: Int, middle: Int, to: Int) {
  require from <= middle <= to, every microsecond in middle..to { is_free(children, microsecond) }
  claim free_microseconds(children, from, to)
    == free_microseconds(children, from, middle) + to - middle
}

proof fn extend_busy(children: [Span], from: Int, middle: Int, to: Int) {
  require from <= middle <= to
  require every microsecond in middle..to { not is_free(children, microsecond) }
  claim free_microseconds(children, from, to) == free_microseconds(children, from, middle)
}

// The part of `parent` in which none of its children was running.
pub fn own_time(parent: Span, children: [Span]) -> Duration {
  // Each microsecond counts once or not at all, however many children cover it.
  claim result.micros() == free_microseconds(children, parent.begin.micros(), parent.end.micros())
  claim 0s <= result <= parent.length()

  sorted = children.sorted_by(child => child.begin)
  var own = 0s, reached = parent.begin
  for at, child in sorted {
    invariant own.micros() == free_microseconds(children, parent.begin.micros(), reached.micros())
    invariant reached == parent.end or every done in sorted[..at] { done.end <= reached }

    begin = min(max(child.begin, reached), parent.end)
    end = min(max(child.end, reached), parent.end)
    proof extend_free(children, parent.begin.micros(), reached.micros(), begin.micros())
    proof extend_busy(children, parent.begin.micros(), begin.micros(), end.micros())
    own += begin - reached
    reached = end
  }

  proof extend_free(children, parent.begin.micros(), reached.micros(), parent.end.micros())
  own + (parent.end - reached)
}
