// Puts a request's entries together: the tree of calls, with each one's times by a single clock.
import ./abandoning
import ./calls { Call }
import ./clocks { Clocks }
import ./culprits
import ./entries { Entry, Id }
import ./lines { Line, awaits_its_children, link_awaited }
import ./nesting
import ./placing { Begins }
import ./roots
import ./timing
import ./tries

// `root` is the line that stands for the request itself. `shared_ancestors` are the calls and gaps
// that are also above another request's call, which was left out.
pub type Story {
  pub readonly request: Id,
  pub readonly shared_ancestors: Set<Id>,
  pub readonly lines: List<Line>,
  pub readonly root: Size,
  pub readonly clocks: Clocks,
}
  claim every at, line in @lines {
    if line.row.parent is some(parent) { parent < at }
  }
  claim roots.stands_for(@lines, @root, @request, @shared_ancestors)
  claim awaits_its_children(@lines)
  claim every line in @lines { timing.is_timed_by(line, @clocks) }
  claim every line in @lines {
    (line.given_up is not none) == abandoning.is_abandoned(line, @lines)
  }

// Returns none if there are no entries.
pub fn assemble(request: Id, entries: [Entry], shared_ancestors: Set<Id> = Set()) -> Story? {
  claim (result is none) == entries.is_empty()
  claim if result is some(told) {
    told.request == request
      and told.shared_ancestors == shared_ancestors
      and nesting.shows_each_call(told.lines, entries)
  }

  claim if result is some(told) and clocks.already_fit(told.lines.filter_map(line => line.call)) {
    every _, adjustment in told.clocks.by_host { adjustment.offset.chosen == 0s }
  }

  rough = pair_across_clocks(request, entries, shared_ancestors)
  (settled, reconciled) = try reconcile_with_root(request, entries, rough, shared_ancestors)
  spec as_paired = settled
  var paired = settled
  paired.sort_by(call => (call.attempt() else 1, reconciled.adjusted(call.found_readings()[0].1)))

  var lines = nesting.nested_lines(paired, begins_of(paired, reconciled))
  spec nested = lines
  prove placing.has_whole_calls(paired)
  proof nesting.nesting_shows_each_call(lines, paired, entries)
  link_awaited(edit lines)
  timing.time_lines(edit lines, reconciled)
  abandoning.mark_abandoned(edit lines, reconciled)

  // The clocks were reconciled from the calls that are shown.
  proof nesting.every_call_has_a_line(nested, lines, paired)
  proof clocks.some_of_them_fit(lines.filter_map(line => line.call), as_paired)

  root = roots.root_of(lines, request, shared_ancestors)
  Story { request, shared_ancestors, root, lines, clocks: reconciled }
}

// A retried call may have run on machines whose clocks disagree. So its runs are put in order by
// what the calls and tries that ran just once show of those clocks.
fn pair_across_clocks(request: Id, entries: [Entry], shared_ancestors: Set<Id>) -> List<Call> {
  claim tries.are_paired(result, entries)

  as_read = tries.pair(entries)
  if as_read.all(call => call.other_readings.is_empty() and not call.is_split()) { return as_read }

  // A split call's first start and last finish aren't known yet, so they can't limit its children.
  split = Set.of(as_read.filter_map(call => if call.is_split() { call.id } else { none }))
  ran_once = as_read
    .filter(call => call.other_readings.is_empty() or call.is_split())
    .map(call => if call.parent is some(id) and split.has(id) {
      Call { ..call, parent: none }
    } else {
      call
    })

  reference = reference_host(request, as_read, shared_ancestors) else return as_read
  rough = clocks.reconcile(ran_once, reference)
  tries.pair(entries, rough.shifts())
}

// Children are put under tries by the timeline, where a lost start depends on the calls below. So
// this times them all under the lowest try first, which makes no difference to when any began.
fn begins_of(paired: [Call], reconciled: Clocks) -> Begins {
  var begins = Begins()
  if paired.all(call => not call.is_split()) { return begins }

  var lines = nesting.nested_lines(paired, begins)
  link_awaited(edit lines)
  timing.time_lines(edit lines, reconciled)
  for line in lines {
    call = line.call else continue
    begins[call.key()] = line.span?.begin else reconciled.adjusted(call.found_readings()[0].1)
  }

  begins
}

// Adjusting clocks may change which call in a shared batch is the first. That one then gives the
// reference, so long as it's still the first by its own clock.
fn reconcile_with_root(
  request: Id,
  entries: [Entry],
  take paired: List<Call>,
  shared_ancestors: Set<Id>,
) -> (List<Call>, Clocks)? {
  proved require tries.are_paired(paired, entries)
  claim (result is none) == paired.is_empty()
  claim if result is some((found, reconciled)) { is_settled(found, reconciled, entries) }

  first_host = try reference_host(request, paired, shared_ancestors)
  if shared_ancestors.is_empty() { return settle(entries, paired, first_host) }

  rough = settle(entries, paired, first_host)
  host = try reference_host(request, rough.0, shared_ancestors, rough.1)
  if host == rough.1.reference { return rough }

  again = settle(entries, paired, host)
  if reference_host(request, again.0, shared_ancestors, again.1) == host { again } else { rough }
}

spec fn is_settled(paired: [Call], reconciled: Clocks, entries: [Entry]) -> Bool {
  tries.are_paired(paired, entries)
    and if clocks.already_fit(paired) {
      every _, adjustment in reconciled.by_host { adjustment.offset.chosen == 0s }
    }
}

// Reconciles the clocks. If one wrong clock explains all, the runs are put in order again by its
// adjustment, unless that would hide what shows it to be wrong, or change what's missing.
fn settle(entries: [Entry], take paired: List<Call>, reference: Str) -> (List<Call>, Clocks) {
  proved require tries.are_paired(paired, entries)
  claim is_settled(result.0, result.1, entries)

  reconciled = clocks.reconcile(paired, reference)
  if culprits.adjust_alone(paired, reconciled) is some(alone) {
    // The adjustment may bring two runs level. Stopping just short keeps the one that needed it
    // outermost.
    shifts = alone.shifts().map((host, shift) => (host, shift - 1us * shift.micros().sign()))
    again = tries.pair(entries, Map.of_pairs(shifts))
    if alone.are_needed_by(again) and lost_ends(again) == lost_ends(paired) {
      return (again, alone)
    }
  }

  (paired, reconciled)
}

fn lost_ends(paired: [Call]) -> List<(Bool, Bool)> {
  paired.map(call => (call.lacks(:start, :finish), call.lacks(:finish, :start)))
}

// The machine of the call that stands for the request, or of the first call below its gap. If no
// clock has been adjusted yet, that goes by the times as they were read.
fn reference_host(
  request: Id,
  paired: [Call],
  shared_ancestors: Set<Id>,
  reconciled: Clocks? = none,
) -> Text? {
  claim (result is none) == paired.is_empty()

  if paired.is_empty() { return none }

  in_order = paired.sorted_by(call => {
    (_, first) = call.found_readings()[0]
    reconciled?.adjusted(first) else first.time
  })

  lines = nesting.nested_lines(in_order, Begins())
  root = roots.root_of(lines, request, shared_ancestors)
  call = lines[root..].first_where(line => line.call is not none)?.call
    else panic("a gap has a call below it")
  (call.start else call.finish else call.found_readings()[0].1).host
}
