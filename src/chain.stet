// Finds the chain of calls that determined the total wait, which is also called the critical path.
// Here, a child that was abandoned counts as ending when its parent is guessed to have given up.
import ./lines { Line, awaits_its_children }
import ./spans { Span }
import ./story { Story }

// A stretch of the wait that's put down to this line, or to calls below it.
pub data Turn { line: Size, span: Span }

// `span` is this line's turn. `share` is the part of that which is put down to the line itself, and
// the rest is handed down to its children.
pub data Link { line: Size, span: Span, share: Duration, handed_down: ProofOnly<List<Turn>> }

spec fn is_running(lines: [Line], line: Size, during: Span) -> Bool {
  line < lines.size
    and lines[line].span is some(span)
    and span.begin <= during.begin
    and during.end <= span.end
}

spec fn total_microseconds(turns: [Turn]) -> Int {
  turns.sum(turn => turn.span.end.micros() - turn.span.begin.micros())
}

// The turn is within its parent's, is for a child that the parent waited for, and reaches back as
// far as that child does.
spec fn Turn.is_part_of(self, parent: Size, window: Span, lines: [Line]) -> Bool {
  is_running(lines, @line, @span)
    and lines[@line].holds_up(parent)
    and @span.begin < @span.end <= window.end
    and lines[@line].waited_span() is some(span)
    and @span.begin == max(span.begin, window.begin)
}

// The turns are latest first, and no two have the same call or the same moment.
spec fn are_apart(turns: [Turn]) -> Bool {
  every earlier in 0..turns.size {
    every later in 0..earlier {
      turns[earlier].line != turns[later].line
        and turns[earlier].span.end <= turns[later].span.begin
    }
  }
}

// Each turn goes on until its call ends, unless the next turn or the window's end comes first.
spec fn run_on(turns: [Turn], window: Span, lines: [Line]) -> Bool {
  every at, turn in turns {
    turn.line < lines.size
      and lines[turn.line].waited_span() is some(span)
      and turn.span.end
        == min(span.end, if at == 0 { window.end } else { turns[at - 1].span.begin })
  }
}

// If the child ran in the window, the last moment for which it did is in one of these turns.
spec fn is_allowed_for(child: Line, window: Span, turns: [Turn]) -> Bool {
  if child.waited_span() is some(span)
      and max(span.begin, window.begin) < min(span.end, window.end) {
    any turn in turns { turn.span.begin < min(span.end, window.end) <= turn.span.end }
  }
}

// A parent keeps just the time that it doesn't hand down, and is never blamed for the moment in
// which a child that it waited for was finishing. So a child that ran in its parent's turn is on
// the chain, unless it finished during the turn of a sibling that is.
spec fn Link.is_fair(self, lines: [Line]) -> Bool {
  (every turn in @handed_down { turn.is_part_of(@line, @span, lines) })
    and are_apart(@handed_down)
    and run_on(@handed_down, @span, lines)
    and @share.micros() == @span.length().micros() - total_microseconds(@handed_down)
    and every child in lines {
      if child.holds_up(@line) { is_allowed_for(child, @span, @handed_down) }
    }
}

spec fn has_turn(links: [Link], turn: Turn) -> Bool {
  any link in links { link.line == turn.line and link.span == turn.span }
}

spec fn hands_down(links: [Link], line: Size, span: Span) -> Bool {
  any link in links { link.handed_down.has(Turn { line, span }) }
}

// Each call comes before those that it waited for, and they're in order of time. The chain is empty
// if the request's times aren't known.
pub fn find(told: Story) -> List<Link> {
  claim match told.lines[told.root].span {
    some(wait) => result.size > 0
      and result[0].line == told.root
      and result[0].span == wait
      and result.sum(link => link.share.micros()) == wait.length().micros()
    none => result.is_empty()
  }

  claim every link in result {
    is_running(told.lines, link.line, link.span) and 0s <= link.share <= link.span.length()
  }

  // The links after the first are exactly the turns that were handed down, fairly, by earlier ones.
  claim every link in result {
    link.is_fair(told.lines) and every turn in link.handed_down { has_turn(result, turn) }
  }

  claim every at in 1..result.size { hands_down(result[..at], result[at].line, result[at].span) }

  // No call is blamed twice, and no background job is blamed for another call's wait.
  claim result.all_distinct(link => link.line)
  claim every at in 1..result.size { told.lines[result[at].line].is_waited_for() }

  wait = told.lines[told.root].span else return []
  var links = List<Link>(), stack: List<Turn> = [Turn { line: told.root, span: wait }]
  while not stack.is_empty() {
    invariant links.sum(link => link.share.micros()) + total_microseconds(stack)
      == wait.length().micros()
    invariant every link in links {
      is_running(told.lines, link.line, link.span) and 0s <= link.share <= link.span.length()
    }

    invariant every link in links { link.is_fair(told.lines) }
    invariant every link in links {
      every turn in link.handed_down { has_turn(links, turn) or stack.has(turn) }
    }

    invariant if links.is_empty() {
      stack == [Turn { line: told.root, span: wait }]
    } else {
      links[0].line == told.root
        and links[0].span == wait
        and every turn in stack { hands_down(links, turn.line, turn.span) }
    }

    invariant links.all_distinct(link => link.line) and stack.all_distinct(turn => turn.line)
    invariant every link in links {
      every turn in stack { link.line != turn.line }
    }

    invariant every link in links { follows_its_parent(told, link.line, links) }
    invariant every turn in stack { follows_its_parent(told, turn.line, links) }

    turn = stack.remove(stack.size - 1)
    (below, share) = divide(told.lines, turn)
    links.push(Link { line: turn.line, span: turn.span, share, handed_down: proof_only(below) })
    stack.append(below)
  }

  links
}

spec fn follows_its_parent(told: Story, line: Size, links: [Link]) -> Bool {
  line == told.root
    or (told.root < line < told.lines.size
      and any link in links { told.lines[line].holds_up(link.line) })
}

// Returns the turns of the children on the chain, latest first, and the time that's left over.
fn divide(lines: [Line], parent: Turn) -> (List<Turn>, Duration) {
  proved require awaits_its_children(lines)
  claim total_microseconds(result.0) + result.1.micros() == parent.span.length().micros()
  claim 0s <= result.1 <= parent.span.length()
  claim every turn in result.0 {
    turn.line > parent.line and turn.is_part_of(parent.line, parent.span, lines)
  }

  claim are_apart(result.0) and run_on(result.0, parent.span, lines)
  claim every child in lines {
    if child.holds_up(parent.line) { is_allowed_for(child, parent.span, result.0) }
  }

  turns = blockers(lines, parent)
  var left_over = 0s, reached = parent.span.end
  for at, turn in turns {
    invariant reached == if at == 0 { parent.span.end } else { turns[at - 1].span.begin }
    invariant 0s <= left_over <= parent.span.end - reached

    // All of the time after `reached` has gone either to one child or to the parent.
    invariant total_microseconds(turns[..at]) + left_over.micros()
      == (parent.span.end - reached).micros()

    left_over += reached - turn.span.end
    reached = turn.span.begin
  }

  (turns, left_over + (reached - parent.span.begin))
}

// The part of `window` in which this line was running, if there's any.
fn overlap(line: Line, window: Span) -> Span? {
  span = try line.waited_span()
  begin = max(span.begin, window.begin)
  end = min(span.end, window.end)
  if begin < end { Span { begin, end } } else { none }
}

// The part of the parent's turn for which each child that it waited for ran, in order of their
// ends.
fn candidates(lines: [Line], parent: Turn) -> List<Turn> {
  proved require awaits_its_children(lines)
  claim every turn in result {
    turn.line > parent.line and turn.is_part_of(parent.line, parent.span, lines)
  }

  claim every child in lines {
    if child.holds_up(parent.line) and overlap(child, parent.span) is some(span) {
      any turn in result { turn.span == span }
    }
  }

  claim every turn in result { overlap(lines[turn.line], parent.span) == turn.span }
  claim every later in 0..result.size {
    every earlier in 0..later { result[earlier].span.end <= result[later].span.end }
  }

  var turns = lines[parent.line].awaited.filter_map(child => {
    overlap(lines[child], parent.span).map(span => Turn { line: child, span })
  })

  turns.sort_by(turn => (turn.span.end, turn.span.length()))
  turns
}

// Works back from the end of the parent's turn. Each step takes the child whose end is nearest to
// the moment that has been reached, as that's the likeliest to have let the parent go on, and moves
// to where that child began. So a long call that only ran alongside a series isn't blamed.
fn blockers(lines: [Line], parent: Turn) -> List<Turn> {
  proved require awaits_its_children(lines)
  claim every turn in result {
    turn.line > parent.line and turn.is_part_of(parent.line, parent.span, lines)
  }

  claim are_apart(result) and run_on(result, parent.span, lines)
  claim every child in lines {
    if child.holds_up(parent.line) { is_allowed_for(child, parent.span, result) }
  }

  var ended = candidates(lines, parent)
  spec all = ended

  // The last of `ended` is the nearest that ends by `reached`, and the last of `running` is the
  // nearest that goes on past it.
  var chosen = List<Turn>(), running = List<Turn>(), reached = parent.span.end
  loop {
    invariant run_on(chosen, parent.span, lines)
    invariant reached == if chosen.last() is some(turn) { turn.span.begin } else { parent.span.end }
    invariant ended.is_prefix_of(all)
    invariant every turn in running { all.has(turn) and turn.span.end > reached }
    invariant every turn in chosen {
      turn.line > parent.line
        and turn.is_part_of(parent.line, parent.span, lines)
        and reached <= turn.span.begin
    }

    // Each child that ended after `reached` did so in a turn that has been chosen.
    invariant every child in all {
      child.span.end <= reached
        or any turn in chosen { turn.span.begin < child.span.end <= turn.span.end }
    }

    invariant every at in ended.size..all.size { all[at].span.end > reached }

    while ended.last() is some(turn) and turn.span.end > reached {
      invariant every late in running { all.has(late) and late.span.end > reached }
      invariant every at in ended.size..all.size { all[at].span.end > reached }

      running.push(ended.remove(ended.size - 1))
    }

    while running.last() is some(turn) and turn.span.begin >= reached { _ = running.pop() }

    is_running_nearer = match (running.last(), ended.last()) {
      (some(late), some(early)) => late.span.end - reached < reached - early.span.end
      (late, _) => late is not none
    }

    nearest = (if is_running_nearer { running.pop() } else { ended.pop() }) else return chosen
    span = Span { begin: nearest.span.begin, end: min(nearest.span.end, reached) }
    chosen.push(Turn { line: nearest.line, span })
    reached = nearest.span.begin
  }
}
