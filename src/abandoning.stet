// Finds the calls that were still running unanswered when their parents ended, and guesses when
// each parent stopped waiting.
import ./clocks { Clocks }
import ./lines { Line, awaited_spans }
import ./lulls { Lulls }
import ./spans { Span }

// The call was waited for, its last `sent` had no answer, and it was running when its parent ended.
pub spec fn is_abandoned(line: Line, lines: [Line]) -> Bool {
  line.call is some(call)
    and (not call.is_job or call.received is not none)
    and call.sent is not none
    and call.exact_reading(:received) is none
    and line.row.parent is some(parent)
    and parent < lines.size
    and lines[parent].span is some(outer)
    and line.span is some(span)
    and span.covers(outer.end.micros())
}

// Logs don't say when a caller gave up. It's taken to be at the end of the longest lull in its
// other calls since it last sent this one, as nothing else that was logged explains that time.
pub fn mark_abandoned(edit lines: List<Line>, reconciled: Clocks) {
  claim lines.size == (old lines).size
    and every at, line in lines { line == Line { ..(old lines)[at], given_up: line.given_up } }

  claim every line in lines { (line.given_up is not none) == is_abandoned(line, lines) }

  var by_parent = Map<Size, Lulls>()
  for at in 0..lines.size {
    lines[at].given_up = abandoned_by(lines, at).map(parent => {
      sent = last_sent(lines[at], reconciled) else panic("an abandoned call was sent")
      edit found = by_parent.get_or_insert_by(parent, () => lulls_in(lines, parent))
      found.longest_after(sent)?.end else sent
    })
  }
}

// The line's parent, if that abandoned it.
fn abandoned_by(lines: [Line], at: Size) -> Size? {
  call = try lines[at].call
  if call.is_background() or call.sent is none or call.exact_reading(:received) is not none {
    return none
  }

  parent = try lines[at].row.parent
  (span, outer) = (try lines[at].span, try lines[parent].span)
  if span.begin <= outer.end < span.end { parent } else { none }
}

fn last_sent(line: Line, reconciled: Clocks) -> Moment? {
  call = try line.call
  call.all_readings()
    .filter(((event, _)) => event == :sent)
    .map(((_, reading)) => reconciled.adjusted(reading))
    .max()
}

// The lulls in the calls that this line waited for and didn't abandon, from the first that began.
fn lulls_in(lines: [Line], at: Size) -> Lulls {
  begin = awaited_spans(lines, at).map(span => span.begin).min()
  (some(first), some(outer)) = (begin, lines[at].span) else panic("it abandoned a call")
  others = lines[at].awaited.filter(child => abandoned_by(lines, child) is none)
  Lulls(Span { begin: first, end: outer.end }, others.filter_map(child => lines[child].span))
}
