// Chooses the short calls that `--min` hides, and the line that each is counted on.
import ./missing { Lack }
import ./story { Story }

spec fn is_short(told: Story, at: Int, least: Duration) -> Bool {
  0 <= at < told.lines.size
    and at != told.root
    and told.lines[at].row.parent is not none
    and told.lines[at].has_begin
    and told.lines[at].has_end
    and told.lines[at].span is some(span)
    and span.end - span.begin < least
    and told.lines[at].call is some(call)
    and call.errors.is_empty()
    and every lack: Lack { not missing.is_missing(told, at, lack) }
}

// For each line of a story: itself if it's shown, or else its nearest ancestor that is, and how
// many hidden lines are counted on it.
pub type Hidden { pub readonly holders: List<Size>, pub readonly counts: List<Size> }

spec fn count_shown(holders: [Size]) -> Int {
  range_list(0, holders.size).count(at => holders[at] == at)
}

// A line that's shown is its own holder, and isn't counted.
spec fn count_held(holders: [Size], holder: Int) -> Int {
  holders.count(it => it == holder) - Int(holders.has(holder))
}

pub fn Hidden.has(self, at: Size) -> Bool { @holders[at] != at }

// Hides the calls that took less than `least`, unless a call below is shown.
pub fn choose(told: Story, least: Duration) -> Hidden {
  claim result.holders.size == told.lines.size and result.counts.size == told.lines.size

  // A call that isn't short is never hidden, and nor is the parent of a line that's shown.
  claim every at, line in told.lines {
    if result.has(at) {
      is_short(told, at, least)
    } else {
      if line.row.parent is some(parent) { not result.has(parent) }
    }
  }

  // Every other short call is hidden.
  claim every at in 0..told.lines.size {
    if is_short(told, at, least) and not result.has(at) {
      any child, line in told.lines { line.row.parent == at and not result.has(child) }
    }
  }

  // Each is counted once, on its nearest ancestor that's shown, so the lines all add up.
  claim every at, line in told.lines {
    if result.has(at) {
      line.row.parent is some(parent) and result.holders[at] == result.holders[parent]
    }
  }

  claim every at, count in result.counts { count == count_held(result.holders, at) }
  claim every at, count in result.counts {
    if result.has(at) { count == 0 }
  }

  claim count_shown(result.holders) + result.counts.sum() == told.lines.size

  marks = mark_hidden(told, least)
  var holders = List<Size>(), counts = List<Size>()
  for at, line in told.lines {
    invariant holders.size == at and counts.size == at
    invariant every done, holder in holders {
      holder <= done
        and not marks[holder]
        and if marks[done] {
          told.lines[done].row.parent is some(parent) and holder == holders[parent]
        } else {
          holder == done
        }
    }

    invariant every done, count in counts { count == count_held(holders, done) }
    invariant count_shown(holders) + counts.sum() == at

    counts.push(0)
    if marks[at] and line.row.parent is some(parent) {
      holder = holders[parent]
      holders.push(holder)
      counts[holder] += 1
    } else {
      holders.push(at)
    }
  }

  Hidden { holders, counts }
}

spec fn has_shown_child(told: Story, marks: [Bool], parent: Int, from: Int) -> Bool {
  any child, line in told.lines {
    from <= child < marks.size and line.row.parent == parent and not marks[child]
  }
}

// A short call stays if it has a child that's shown, or that child would seem to be another's.
fn mark_hidden(told: Story, least: Duration) -> List<Bool> {
  claim result.size == told.lines.size
  claim every at, marked in result {
    marked == (is_short(told, at, least) and not has_shown_child(told, result, at, 0))
  }

  var marks = mark_short(told, least)
  for at in reverse 0..told.lines.size {
    invariant every line, marked in marks {
      marked == (is_short(told, line, least) and not has_shown_child(told, marks, line, at))
    }

    if not marks[at] and told.lines[at].row.parent is some(parent) { marks[parent] = false }
  }

  marks
}

fn mark_short(told: Story, least: Duration) -> List<Bool> {
  claim result.size == told.lines.size
  claim every at, marked in result { marked == is_short(told, at, least) }

  lacking = Set.of(missing.pieces(told).map(piece => piece.line))
  List.filled_by(told.lines.size, at => {
    line = told.lines[at]
    at != told.root
      and line.row.parent is not none
      and line.is_exact()
      and line.span is some(span)
      and span.length() < least
      and line.call?.errors.is_empty() == true
      and not lacking.has(at)
  })
}
