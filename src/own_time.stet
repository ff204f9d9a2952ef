// Works out a line's own time, in which its call wasn't waiting for any child.
import ./lines { awaited_spans }
import ./spans { Span }
import ./story { Story }
import ./timing { has_all_its_times }

// `at_most` is for a call that also waited for a child whose times aren't all known, or for a try
// that's missing.
pub type OwnTime = exactly(Duration) | at_most(Duration) | unknown

spec fn is_waiting(told: Story, at: Int, microsecond: Int) -> Bool {
  any child in told.lines {
    child.holds_up(at) and child.span is some(span) and span.covers(microsecond)
  }
}

// Each microsecond counts once or not at all, however many children were running in it.
spec fn own_microseconds(told: Story, at: Int, span: Span) -> Int {
  range_list(span.begin.micros(), span.end.micros())
    .count(microsecond => not is_waiting(told, at, microsecond))
}

pub fn of(told: Story, at: Size) -> OwnTime {
  claim (result is :unknown) == not has_all_its_times(told.lines[at])
  claim if result is :exactly(own) | :at_most(own) {
    told.lines[at].span is some(span) and own.micros() == own_microseconds(told, at, span)
  }

  claim if result is not :unknown {
    (result is :exactly(_))
      == (not (told.lines[at].call is some(call) and call.is_split() and call.lost_tries() > 0)
        and every child in told.lines {
          if child.holds_up(at) { has_all_its_times(child) }
        })
  }

  line = told.lines[at]
  span = line.span else return :unknown
  if not line.is_exact() { return :unknown }

  children = awaited_spans(told.lines, at)
  prove every microsecond in span.begin.micros()..span.end.micros() {
    spans.is_free(children, microsecond) == not is_waiting(told, at, microsecond)
  }

  own = spans.own_time(span, children)
  if line.call is some(call) and call.is_split() and call.lost_tries() > 0 { return :at_most(own) }

  if line.awaited.all(child => told.lines[child].is_exact()) {
    :exactly(own)
  } else {
    :at_most(own)
  }
}
