// Puts a request's entries together: the tree of calls, with each one's times by a single clock.
import ./abandoning
import ./calls { Call }
import ./clocks { Clocks }
import ./entries { Entry, Id }
import ./lines { Line, awaits_its_children, link_awaited }
import ./nesting
import ./placing { Begins }
import ./roots
import ./settling
import ./timing

// `root` is the line that stands for the request itself. `shared_ancestors` are the calls and gaps
// that are also above another request's call, which was left out.
pub type Story {
  pub readonly request: Id,
  pub readonly shared_ancestors: Set<Id>,
  pub readonly lines: List<Line>,
  pub readonly root: Size,
  pub readonly clocks: Clocks,
}
  claim every at, line in @lines {
    if line.row.parent is some(parent) { parent < at }
  }
  claim roots.stands_for(@lines, @root, @request, @shared_ancestors)
  claim awaits_its_children(@lines)
  claim every line in @lines { timing.is_timed_by(line, @clocks) }
  claim every line in @lines {
    (line.given_up is not none) == abandoning.is_abandoned(line, @lines)
  }

// Returns none if there are no entries.
pub fn assemble(request: Id, entries: [Entry], shared_ancestors: Set<Id> = Set()) -> Story? {
  claim (result is none) == entries.is_empty()
  claim if result is some(told) {
    told.request == request
      and told.shared_ancestors == shared_ancestors
      and nesting.shows_each_call(told.lines, entries)
  }

  claim if result is some(told) and clocks.already_fit(told.lines.filter_map(line => line.call)) {
    told.clocks.adjustments.is_empty()
  }

  if entries.is_empty() { return none }

  settled = settling.settle(request, entries, shared_ancestors)
  spec as_paired = settled.calls
  var paired = take settled.calls
  reconciled = take settled.clocks
  paired.sort_by(call => (call.attempt() else 1, reconciled.adjusted(call.first_reading())))

  var lines = nesting.nested_lines(paired, begins_of(paired, reconciled))
  spec nested = lines
  prove placing.has_whole_calls(paired)
  proof nesting.nesting_shows_each_call(lines, paired, entries)
  link_awaited(edit lines)
  timing.time_lines(edit lines, reconciled)
  abandoning.mark_abandoned(edit lines, reconciled)

  // The clocks were reconciled from the calls that are shown.
  proof nesting.every_call_has_a_line(nested, lines, paired)
  proof clocks.some_of_them_fit(lines.filter_map(line => line.call), as_paired)

  root = roots.root_of(lines, request, shared_ancestors)
  Story { request, shared_ancestors, root, lines, clocks: reconciled }
}

// Children are put under tries by the timeline, where a lost start depends on the calls below. So
// this times them all under the lowest try first, which makes no difference to when any began.
fn begins_of(paired: [Call], reconciled: Clocks) -> Begins {
  var begins = Begins()
  if paired.all(call => not call.is_split()) { return begins }

  var lines = nesting.nested_lines(paired, begins)
  link_awaited(edit lines)
  timing.time_lines(edit lines, reconciled)
  for line in lines {
    call = line.call else continue
    begins[call.key()] = line.span?.begin else reconciled.adjusted(call.first_reading())
  }

  begins
}
