// Finds the chain of calls that determined the total wait, which is also called the critical path.
import ./spans { Span }
import ./story { Line, Story }

// A stretch of the wait that's put down to this line, or to calls below it.
data Turn { line: Size, span: Span }

// `share` is the part of the wait that's put down to this line itself.
pub data Link { line: Size, share: Duration }

spec fn is_running(lines: [Line], turn: Turn) -> Bool {
  turn.line < lines.size
    and lines[turn.line].span is some(span)
    and span.begin <= turn.span.begin
    and turn.span.end <= span.end
}

spec fn total_microseconds(turns: [Turn]) -> Int {
  turns.sum(turn => turn.span.end.micros() - turn.span.begin.micros())
}

// Each call comes before those that it waited for, and they're in order of time. The chain is empty
// if the request's times aren't known.
pub fn find(told: Story) -> List<Link> {
  claim if told.lines[told.root].span is some(wait) {
    result.sum(link => link.share.micros()) == wait.length().micros()
  }

  claim every link in result {
    told.lines[link.line].span is some(span) and 0s <= link.share <= span.length()
  }

  wait = told.lines[told.root].span else return []
  var links = List<Link>(), stack: List<Turn> = [Turn { line: told.root, span: wait }]
  while not stack.is_empty() {
    invariant links.sum(link => link.share.micros()) + total_microseconds(stack)
      == wait.length().micros()
    invariant every turn in stack { is_running(told.lines, turn) }
    invariant every link in links {
      link.line < told.lines.size
        and told.lines[link.line].span is some(span)
        and 0s <= link.share <= span.length()
    }

    turn = stack.remove(stack.size - 1)
    (below, share) = divide(told.lines, turn)
    links.push(Link { line: turn.line, share })
    stack.append(below)
  }

  links
}

// Returns the turns of the children on the chain, latest first, and the time that's left over.
fn divide(lines: [Line], parent: Turn) -> (List<Turn>, Duration) {
  claim total_microseconds(result.0) + result.1.micros() == parent.span.length().micros()
  claim 0s <= result.1 <= parent.span.length()
  claim every turn in result.0 { is_running(lines, turn) }

  var turns = List<Turn>(), left_over = 0s, reached = parent.span.end
  for child in blockers(lines, parent) {
    invariant parent.span.begin <= reached <= parent.span.end
    invariant 0s <= left_over <= parent.span.end - reached

    // All of the time after `reached` has gone either to one child or to the parent.
    invariant total_microseconds(turns) + left_over.micros() == (parent.span.end - reached).micros()

    remaining = Span { begin: parent.span.begin, end: reached }
    span = overlap(lines[child], remaining) else panic("a blocker ran before the one after it")
    turns.push(Turn { line: child, span })
    left_over += reached - span.end
    reached = span.begin
  }

  (turns, left_over + (reached - parent.span.begin))
}

// The part of `window` in which this line was running, if there's any.
fn overlap(line: Line, window: Span) -> Span? {
  span = try line.span
  begin = max(span.begin, window.begin)
  end = min(span.end, window.end)
  if begin < end { Span { begin, end } } else { none }
}

// Works back from the end of the parent's turn. Each step takes the child whose end is nearest to
// the moment that has been reached, as that's the likeliest to have let the parent go on, and moves
// to where that child began. So a long call that only ran alongside a series isn't blamed.
fn blockers(lines: [Line], parent: Turn) -> List<Size> {
  var ended = lines[parent.line].awaited.filter_map(child => {
    overlap(lines[child], parent.span).map(span => Turn { line: child, span })
  })

  ended.sort_by(turn => (turn.span.end, turn.span.length()))

  // The last of `ended` is the nearest that ends by `reached`, and the last of `running` is the
  // nearest that goes on past it.
  var chosen = List<Size>(), running = List<Turn>(), reached = parent.span.end
  loop {
    while ended.last() is some(turn) and turn.span.end > reached {
      running.push(ended.remove(ended.size - 1))
    }

    while running.last() is some(turn) and turn.span.begin >= reached { _ = running.pop() }

    is_running_nearer = match (running.last(), ended.last()) {
      (some(late), some(early)) => late.span.end - reached < reached - early.span.end
      (late, _) => late is not none
    }

    nearest = (if is_running_nearer { running.pop() } else { ended.pop() }) else return chosen
    chosen.push(nearest.line)
    reached = nearest.span.begin
  }
}
