// Gives each line its span by the reference clock, and estimates the ends that weren't logged.
import ./calls { Call }
import ./clocks { Clocks }
import ./entries { Event, Reading }
import ./lines { Line, awaited_spans, awaits_its_children, has_same_calls }
import ./spans { Span }

spec fn opening_of(call: Call) -> Event {
  if call.sent is not none and (not call.is_job or call.received is not none) {
    :sent
  } else {
    :start
  }
}

spec fn closing_of(call: Call) -> Event {
  if call.received is none { :finish } else { :received }
}

spec fn opening_reading(line: Line) -> Reading? {
  call = try line.call
  call.exact_reading(opening_of(call))
}

spec fn closing_reading(line: Line) -> Reading? {
  call = try line.call
  call.exact_reading(closing_of(call))
}

pub spec fn has_all_its_times(line: Line) -> Bool {
  opening_reading(line) is not none and closing_reading(line) is not none and line.span is not none
}

// Each end that was logged is its reading plus its machine's adjustment, and a call with both ends
// only lacks a span if it would run backwards.
pub spec fn is_timed_by(line: Line, clocks: Clocks) -> Bool {
  line.has_begin == (opening_reading(line) is not none)
    and line.has_end == (closing_reading(line) is not none)
    and if line.call is some(call) {
      match line.span {
        some(span) => (if line.has_begin { clocks.is_time_of(call, opening_of(call), span.begin) })
          and if line.has_end { clocks.is_time_of(call, closing_of(call), span.end) }
        none => if line.has_begin and line.has_end {
          every begin: Moment {
            every end: Moment {
              if clocks.is_time_of(call, opening_of(call), begin)
                  and clocks.is_time_of(call, closing_of(call), end) {
                end < begin
              }
            }
          }
        }
      }
    }
}

// Children come after their parents, so this times them first.
pub fn time_lines(edit lines: List<Line>, reconciled: Clocks) {
  proved require awaits_its_children(lines)
  claim has_same_calls(old lines, lines) and awaits_its_children(lines)
  claim every line in lines { is_timed_by(line, reconciled) }

  for at in reverse 0..lines.size {
    children = awaited_spans(lines, at)
    set_times(edit lines[at], children, reconciled)
  }
}

// Where an end wasn't logged, the call is taken to cover its other readings and the children that
// it waited for, so that one lost entry doesn't hide all that's below it.
fn set_times(edit line: Line, children: [Span], reconciled: Clocks) {
  claim line.row == old line.row and line.call == old line.call and line.awaited == old line.awaited
  claim is_timed_by(line, reconciled)

  var begin: Moment? = none, end: Moment? = none
  var begins = children.map(child => child.begin), ends = children.map(child => child.end)
  if line.call is some(logged) {
    opening = logged.opening()
    closing: Event = if logged.received is none { :finish } else { :received }
    begin = if logged.exact_reading(opening) is none {
      none
    } else {
      reconciled.time_of(logged, opening)
    }

    end = if logged.exact_reading(closing) is none {
      none
    } else {
      reconciled.time_of(logged, closing)
    }

    // To cover a child that's really another try's would be to cover the pause between the two.
    if logged.attempt() is some(number) and number > 1 { begins.clear() }
    if logged.form is :one_try(it) and it.may_have_strays { ends.clear() }
    if begin is none or end is none {
      running = times_running(logged, reconciled)
      begins += running
      ends += running
    }
  }

  line.has_begin = begin is not none
  line.has_end = end is not none
  line.span = match (begin else begins.min(), end else ends.max()) {
    (some(first), some(last)) => spans.between(first, last)
    else => none
  }
}

// Moments at which the call was running. A job's time in its queue is apart. Its other runs only
// count on the machines that its own readings came from, as nothing has checked the other clocks.
fn times_running(call: Call, reconciled: Clocks) -> List<Moment> {
  readings = call.found_readings()
  others = call.other_readings.filter(((_, other)) => {
    readings.any(((_, reading)) => reading.host == other.host)
  })

  (readings + others)
    .filter(((event, _)) => event != :sent or not call.is_background())
    .map(((_, reading)) => reconciled.adjusted(reading))
}
