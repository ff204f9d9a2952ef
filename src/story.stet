// Puts a request's entries together: the tree of calls, with each one's times by a single clock.
import ./calls { Call }
import ./clocks { Clocks }
import ./entries { Entry, Id }
import ./spans { Span }
import ./tree { Row }

// A call or a gap. Lines refer to each other by their positions in the story.
pub data Line {
  row: Row,
  call: Call?,  // none for a gap
  // For a call that's waited for, this runs from `sent` to `received` where they were logged. It's
  // none if nothing shows when the call ran, or if it would run backwards.
  span: Span? = none,
  // Whether each end was logged. If one wasn't, `span` is the least that the call ran for.
  has_begin: Bool = false,
  has_end: Bool = false,
  // The children that it waited for, which leaves out background jobs.
  awaited: List<Size> = [],
}

pub fn Line.is_exact(self) -> Bool { @has_begin and @has_end and @span is not none }

// `root` is the line that stands for the request itself.
pub data Story { request: Id, lines: List<Line>, root: Size, clocks: Clocks }

// Returns none if there are no entries.
pub fn assemble(request: Id, entries: [Entry]) -> Story? {
  var paired = calls.pair(entries)
  reconciled = clocks.reconcile(paired, try reference_host(request, paired))
  paired.sort_by(call => reconciled.adjusted(call.readings()[0].1))

  var lines = tree.nest(paired)
    .map(row => Line { row, call: if row.subject is :call(at) { paired[at] } else { none } })
  for at, line in copy lines {
    if line.row.parent is some(parent) and line.call?.is_background() == false {
      lines[parent].awaited.push(at)
    }
  }

  // Children come after their parents, so this times them first.
  for at in reverse 0..lines.size {
    children = awaited_spans(lines, at)
    lines[at].set_times(children, reconciled)
  }

  // If no call has the request's own identifier, it only tags them, and the first one is the root.
  root =
    lines.find_where(line => line.row.id == request and line.row.subject is not :looping_parent)
  Story { request, lines, root: root else 0, clocks: reconciled }
}

// The machine that handled the request, or else the nearest to that which is known.
fn reference_host(request: Id, paired: [Call]) -> Text? {
  call = try paired.min_by(call => (call.id != request, call.parent is not none))
  (call.start else call.finish else call.readings()[0].1).host
}

fn awaited_spans(lines: [Line], at: Size) -> List<Span> {
  lines[at].awaited.filter_map(child => lines[child].span)
}

// Where an end wasn't logged, the call is taken to cover its other readings and the children that
// it waited for, so that one lost entry doesn't hide all that's below it.
fn Line.set_times(edit self, children: [Span], reconciled: Clocks) {
  var begin: Moment? = none, end: Moment? = none
  var known = children.flat_map(child => [child.begin, child.end])
  if @call is some(logged) {
    for (event, reading) in logged.readings() {
      if event == :sent and logged.is_background() { continue }  // Its time in the queue is apart.
      moment = reconciled.adjusted(reading)
      known.push(moment)
      match event {
        :sent | :start => begin = begin else moment
        :finish | :received => end = moment
      }
    }
  }

  @has_begin = begin is not none
  @has_end = end is not none
  @span = spans.between(begin else known.min() else return, end else known.max() else return)
}

// `at_most` is for a call that also waited for a child whose times aren't all known.
pub type OwnTime = exactly(Duration) | at_most(Duration) | unknown

// The time in which this line's call wasn't waiting for any child.
pub fn Story.own_time(self, at: Size) -> OwnTime {
  line = @lines[at]
  span = line.span else return :unknown
  if not line.is_exact() { return :unknown }

  own = spans.own_time(span, awaited_spans(@lines, at))
  if line.awaited.all(child => @lines[child].is_exact()) { :exactly(own) } else { :at_most(own) }
}
