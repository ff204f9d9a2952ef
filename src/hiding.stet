// Chooses the short calls that `--min` hides, and the line that each is counted on.
import ./missing { Lack }
import ./story { Story }

spec fn is_short(told: Story, at: Int, least: Duration) -> Bool {
  0 <= at < told.lines.size
    and at != told.root
    and told.lines[at].row.parent is not none
    and told.lines[at].has_begin
    and told.lines[at].has_end
    and told.lines[at].span is some(span)
    and span.end - span.begin < least
    and told.lines[at].call is some(call)
    and call.errors.is_empty()
    and every lack: Lack { not missing.is_missing(told, at, lack) }
}

// For each line of a story: itself if it's shown, or else its nearest ancestor that is, and how
// many hidden lines are counted on it.
pub type Hidden { pub readonly holders: List<Size>, pub readonly counts: List<Size> }

pub fn Hidden.has(self, at: Size) -> Bool { @holders[at] != at }

// Hides the calls that took less than `least`, unless a call below is shown.
pub fn choose(told: Story, least: Duration) -> Hidden {
  marks = mark_hidden(told, least)
  var holders = List<Size>(), counts = List<Size>()
  for at, line in told.lines {
    counts.push(0)
    if marks[at] and line.row.parent is some(parent) {
      holder = holders[parent]
      holders.push(holder)
      counts[holder] += 1
    } else {
      holders.push(at)
    }
  }

  Hidden { holders, counts }
}

// A short call stays if it has a child that's shown, or that child would seem to be another's.
fn mark_hidden(told: Story, least: Duration) -> List<Bool> {
  var marks = mark_short(told, least)
  for at in reverse 0..told.lines.size {
    if not marks[at] and told.lines[at].row.parent is some(parent) { marks[parent] = false }
  }

  marks
}

fn mark_short(told: Story, least: Duration) -> List<Bool> {
  claim result.size == told.lines.size
  claim every at, marked in result { marked == is_short(told, at, least) }

  lacking = Set.of(missing.pieces(told).map(piece => piece.line))
  List.filled_by(told.lines.size, at => {
    line = told.lines[at]
    at != told.root
      and line.row.parent is not none
      and line.is_exact()
      and line.span is some(span)
      and span.length() < least
      and line.call?.errors.is_empty() == true
      and not lacking.has(at)
  })
}
