// One line of a story: a call, a try or a gap, with its times and the children that it waited for.
import ./calls { Call }
import ./spans { Span }
import ./tree { Row }

// Lines refer to each other by their positions in the story.
pub data Line {
  row: Row,
  call: Call?,  // none for a gap
  // For a call that's waited for, this runs from `sent` to `received` where they were logged. It's
  // none if nothing shows when the call ran, or if it would run backwards.
  span: Span? = none,
  // Whether each end was logged, for the outermost run if it was retried. If one wasn't, `span` is
  // the least that the call ran for.
  has_begin: Bool = false,
  has_end: Bool = false,
  // The children that it waited for, which leaves out background jobs. A job waits for its tries.
  awaited: List<Size> = [],
  // For a call that was abandoned, when its parent is guessed to have stopped waiting for it.
  given_up: Moment? = none,
}

pub fn Line.is_exact(self) -> Bool { @has_begin and @has_end and @span is not none }

// The part of `span` in which its parent may have been waiting for it.
pub fn Line.waited_span(self) -> Span? {
  claim if @given_up is none { result == @span }
  claim if @span is some(whole) and @given_up is some(end) and whole.begin <= end <= whole.end {
    result == Span { begin: whole.begin, end }
  }

  span = try @span
  spans.between(span.begin, min(span.end, @given_up else return span))
}

// The line is a try, a call that's not a job, or a job whose answer was received.
pub spec fn Line.is_waited_for(self) -> Bool {
  @call is some(call) and (call.is_try() or not call.is_job or call.received is not none)
}

// This goes by where the lines are shown, and not by `awaited`.
pub spec fn Line.holds_up(self, parent: Int) -> Bool {
  @row.parent is some(above) and above == parent and @is_waited_for()
}

// Each line's `awaited` has all of the children that it waited for, and no other line.
pub spec fn awaits_its_children(lines: [Line]) -> Bool {
  (every at, line in lines {
    every child in line.awaited {
      at < child < lines.size and lines[child].row.parent == at and lines[child].is_waited_for()
    }
  })
    and every at, line in lines {
      if line.row.parent is some(parent) and line.is_waited_for() {
        parent < at and lines[parent].awaited.has(at)
      }
    }
}

pub spec fn has_same_calls(was: [Line], now: [Line]) -> Bool {
  now.size == was.size
    and every at, line in now { line.row == was[at].row and line.call == was[at].call }
}

pub fn link_awaited(edit lines: List<Line>) {
  proved require every at, line in lines {
    line.awaited.is_empty() and if line.row.parent is some(parent) { parent < at }
  }

  claim has_same_calls(old lines, lines) and awaits_its_children(lines)

  for at in 0..lines.size {
    if lines[at].row.parent is some(parent)
        and (lines[at].call?.attempt() is not none or lines[at].call?.is_background() == false) {
      lines[parent].awaited.push(at)
    }
  }
}

pub fn awaited_spans(lines: [Line], at: Size) -> List<Span> {
  claim every span in result {
    any child in lines[at].awaited { lines[child].span == span }
  }

  claim every child in lines[at].awaited {
    if lines[child].span is some(span) { result.has(span) }
  }

  lines[at].awaited.filter_map(child => lines[child].span)
}
