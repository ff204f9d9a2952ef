// Puts a request's entries together: the tree of calls, with each one's times by a single clock.
import ./calls { Call }
import ./clocks { Clocks }
import ./culprits
import ./entries { Entry, Event, Id, Reading }
import ./lines { Line, awaited_spans, awaits_its_children, has_same_calls, link_awaited }
import ./lulls { Lulls }
import ./nesting
import ./placing { Begins }
import ./roots
import ./spans { Span }
import ./tries

spec fn opening_of(call: Call) -> Event {
  if call.sent is not none and (not call.is_job or call.received is not none) {
    :sent
  } else {
    :start
  }
}

spec fn closing_of(call: Call) -> Event {
  if call.received is none { :finish } else { :received }
}

spec fn first_reading(line: Line) -> Reading? {
  call = try line.call
  call.exact_reading(opening_of(call))
}

spec fn last_reading(line: Line) -> Reading? {
  call = try line.call
  call.exact_reading(closing_of(call))
}

spec fn has_all_its_times(line: Line) -> Bool {
  first_reading(line) is not none and last_reading(line) is not none and line.span is not none
}

// Each end that was logged is its reading plus its machine's adjustment, and a call with both ends
// only lacks a span if it would run backwards.
pub spec fn is_timed_by(line: Line, clocks: Clocks) -> Bool {
  line.has_begin == (first_reading(line) is not none)
    and line.has_end == (last_reading(line) is not none)
    and if line.call is some(call) {
      match line.span {
        some(span) => (if line.has_begin { clocks.is_time_of(call, opening_of(call), span.begin) })
          and if line.has_end { clocks.is_time_of(call, closing_of(call), span.end) }
        none => if line.has_begin and line.has_end {
          every begin: Moment {
            every end: Moment {
              if clocks.is_time_of(call, opening_of(call), begin)
                  and clocks.is_time_of(call, closing_of(call), end) {
                end < begin
              }
            }
          }
        }
      }
    }
}

// The call was waited for, its last `sent` had no answer, and it was running when its parent ended.
spec fn is_abandoned(line: Line, lines: [Line]) -> Bool {
  line.call is some(call)
    and (not call.is_job or call.received is not none)
    and call.sent is not none
    and call.exact_reading(:received) is none
    and line.row.parent is some(parent)
    and parent < lines.size
    and lines[parent].span is some(outer)
    and line.span is some(span)
    and span.covers(outer.end.micros())
}

// `root` is the line that stands for the request itself. `shared_ancestors` are the calls and gaps
// that are also above another request's call, which was left out.
pub type Story {
  pub readonly request: Id,
  pub readonly shared_ancestors: Set<Id>,
  pub readonly lines: List<Line>,
  pub readonly root: Size,
  pub readonly clocks: Clocks,
}
  claim every at, line in @lines {
    if line.row.parent is some(parent) { parent < at }
  }
  claim roots.stands_for(@lines, @root, @request, @shared_ancestors)
  claim awaits_its_children(@lines)
  claim every line in @lines { is_timed_by(line, @clocks) }
  claim every line in @lines { (line.given_up is not none) == is_abandoned(line, @lines) }

// Returns none if there are no entries.
pub fn assemble(request: Id, entries: [Entry], shared_ancestors: Set<Id> = Set()) -> Story? {
  claim (result is none) == entries.is_empty()
  claim if result is some(told) {
    told.request == request
      and told.shared_ancestors == shared_ancestors
      and nesting.shows_each_call(told.lines, entries)
  }

  claim if result is some(told) and clocks.already_fit(told.lines.filter_map(line => line.call)) {
    every _, adjustment in told.clocks.by_host { adjustment.offset.chosen == 0s }
  }

  rough = pair_across_clocks(request, entries, shared_ancestors)
  (settled, reconciled) = try reconcile_with_root(request, entries, rough, shared_ancestors)
  spec as_paired = settled
  var paired = settled
  paired.sort_by(call => (call.attempt() else 1, reconciled.adjusted(call.found_readings()[0].1)))

  var lines = nesting.nested_lines(paired, begins_of(paired, reconciled))
  spec nested = lines
  prove placing.has_whole_calls(paired)
  proof nesting.nesting_shows_each_call(lines, paired, entries)
  link_awaited(edit lines)
  time_lines(edit lines, reconciled)
  mark_abandoned(edit lines, reconciled)

  // The clocks were reconciled from the calls that are shown.
  proof nesting.every_call_has_a_line(nested, lines, paired)
  proof clocks.some_of_them_fit(lines.filter_map(line => line.call), as_paired)

  root = roots.root_of(lines, request, shared_ancestors)
  Story { request, shared_ancestors, root, lines, clocks: reconciled }
}

// A retried call may have run on machines whose clocks disagree. So its runs are put in order by
// what the calls and tries that ran just once show of those clocks.
fn pair_across_clocks(request: Id, entries: [Entry], shared_ancestors: Set<Id>) -> List<Call> {
  claim tries.are_paired(result, entries)

  as_read = tries.pair(entries)
  if as_read.all(call => call.other_readings.is_empty() and not call.is_split()) { return as_read }

  // A split call's first start and last finish aren't known yet, so they can't limit its children.
  split = Set.of(as_read.filter_map(call => if call.is_split() { call.id } else { none }))
  ran_once = as_read
    .filter(call => call.other_readings.is_empty() or call.is_split())
    .map(call => if call.parent is some(id) and split.has(id) {
      Call { ..call, parent: none }
    } else {
      call
    })

  reference = reference_host(request, as_read, shared_ancestors) else return as_read
  rough = clocks.reconcile(ran_once, reference)
  tries.pair(entries, rough.shifts())
}

// Children are put under tries by the timeline, where a lost start depends on the calls below. So
// this times them all under the lowest try first, which makes no difference to when any began.
fn begins_of(paired: [Call], reconciled: Clocks) -> Begins {
  var begins = Begins()
  if paired.all(call => not call.is_split()) { return begins }

  var lines = nesting.nested_lines(paired, begins)
  link_awaited(edit lines)
  time_lines(edit lines, reconciled)
  for line in lines {
    call = line.call else continue
    begins[call.key()] = line.span?.begin else reconciled.adjusted(call.found_readings()[0].1)
  }

  begins
}

// Children come after their parents, so this times them first.
fn time_lines(edit lines: List<Line>, reconciled: Clocks) {
  proved require awaits_its_children(lines)
  claim has_same_calls(old lines, lines) and awaits_its_children(lines)
  claim every line in lines { is_timed_by(line, reconciled) }

  for at in reverse 0..lines.size {
    children = awaited_spans(lines, at)
    set_times(edit lines[at], children, reconciled)
  }
}

// Adjusting clocks may change which call in a shared batch is the first. That one then gives the
// reference, so long as it's still the first by its own clock.
fn reconcile_with_root(
  request: Id,
  entries: [Entry],
  take paired: List<Call>,
  shared_ancestors: Set<Id>,
) -> (List<Call>, Clocks)? {
  proved require tries.are_paired(paired, entries)
  claim (result is none) == paired.is_empty()
  claim if result is some((found, reconciled)) { is_settled(found, reconciled, entries) }

  first_host = try reference_host(request, paired, shared_ancestors)
  if shared_ancestors.is_empty() { return settle(entries, paired, first_host) }

  rough = settle(entries, paired, first_host)
  host = try reference_host(request, rough.0, shared_ancestors, rough.1)
  if host == rough.1.reference { return rough }

  again = settle(entries, paired, host)
  if reference_host(request, again.0, shared_ancestors, again.1) == host { again } else { rough }
}

spec fn is_settled(paired: [Call], reconciled: Clocks, entries: [Entry]) -> Bool {
  tries.are_paired(paired, entries)
    and if clocks.already_fit(paired) {
      every _, adjustment in reconciled.by_host { adjustment.offset.chosen == 0s }
    }
}

// Reconciles the clocks. If one wrong clock explains all, the runs are put in order again by its
// adjustment, unless that would hide what shows it to be wrong, or change what's missing.
fn settle(entries: [Entry], take paired: List<Call>, reference: Str) -> (List<Call>, Clocks) {
  proved require tries.are_paired(paired, entries)
  claim is_settled(result.0, result.1, entries)

  reconciled = clocks.reconcile(paired, reference)
  if culprits.adjust_alone(paired, reconciled) is some(alone) {
    // The adjustment may bring two runs level. Stopping just short keeps the one that needed it
    // outermost.
    shifts = alone.shifts().map((host, shift) => (host, shift - 1us * shift.micros().sign()))
    again = tries.pair(entries, Map.of_pairs(shifts))
    if alone.are_needed_by(again) and lost_ends(again) == lost_ends(paired) {
      return (again, alone)
    }
  }

  (paired, reconciled)
}

fn lost_ends(paired: [Call]) -> List<(Bool, Bool)> {
  paired.map(call => (call.lacks(:start, :finish), call.lacks(:finish, :start)))
}

// The machine of the call that stands for the request, or of the first call below its gap. If no
// clock has been adjusted yet, that goes by the times as they were read.
fn reference_host(
  request: Id,
  paired: [Call],
  shared_ancestors: Set<Id>,
  reconciled: Clocks? = none,
) -> Text? {
  claim (result is none) == paired.is_empty()

  if paired.is_empty() { return none }

  in_order = paired.sorted_by(call => {
    (_, first) = call.found_readings()[0]
    reconciled?.adjusted(first) else first.time
  })

  lines = nesting.nested_lines(in_order, Begins())
  root = roots.root_of(lines, request, shared_ancestors)
  call = lines[root..].first_where(line => line.call is not none)?.call
    else panic("a gap has a call below it")
  (call.start else call.finish else call.found_readings()[0].1).host
}

// Where an end wasn't logged, the call is taken to cover its other readings and the children that
// it waited for, so that one lost entry doesn't hide all that's below it.
fn set_times(edit line: Line, children: [Span], reconciled: Clocks) {
  claim line.row == old line.row and line.call == old line.call and line.awaited == old line.awaited
  claim is_timed_by(line, reconciled)

  var begin: Moment? = none, end: Moment? = none
  var begins = children.map(child => child.begin), ends = children.map(child => child.end)
  if line.call is some(logged) {
    opening = logged.opening()
    closing: Event = if logged.received is none { :finish } else { :received }
    begin = if logged.exact_reading(opening) is none {
      none
    } else {
      reconciled.time_of(logged, opening)
    }

    end = if logged.exact_reading(closing) is none {
      none
    } else {
      reconciled.time_of(logged, closing)
    }

    // To cover a child that's really another try's would be to cover the pause between the two.
    if logged.attempt() is some(number) and number > 1 { begins.clear() }
    if logged.form is :one_try(it) and it.may_have_strays { ends.clear() }
    running = times_running(logged, reconciled)
    begins += running
    ends += running
  }

  line.has_begin = begin is not none
  line.has_end = end is not none
  line.span = match (begin else begins.min(), end else ends.max()) {
    (some(first), some(last)) => spans.between(first, last)
    else => none
  }
}

// Moments at which the call was running. A job's time in its queue is apart. Its other runs only
// count on the machines that its own readings came from, as nothing has checked the other clocks.
fn times_running(call: Call, reconciled: Clocks) -> List<Moment> {
  readings = call.found_readings()
  others = call.other_readings.filter(((_, other)) => {
    readings.any(((_, reading)) => reading.host == other.host)
  })

  (readings + others)
    .filter(((event, _)) => event != :sent or not call.is_background())
    .map(((_, reading)) => reconciled.adjusted(reading))
}

// Logs don't say when a caller gave up. It's taken to be at the end of the longest lull in its
// other calls since it last sent this one, as nothing else that was logged explains that time.
fn mark_abandoned(edit lines: List<Line>, reconciled: Clocks) {
  claim lines.size == (old lines).size
    and every at, line in lines { line == Line { ..(old lines)[at], given_up: line.given_up } }

  claim every line in lines { (line.given_up is not none) == is_abandoned(line, lines) }

  var by_parent = Map<Size, Lulls>()
  for at in 0..lines.size {
    lines[at].given_up = abandoned_by(lines, at).map(parent => {
      sent = last_sent(lines[at], reconciled) else panic("an abandoned call was sent")
      edit found = by_parent.get_or_insert_by(parent, () => lulls_in(lines, parent))
      found.longest_after(sent)?.end else sent
    })
  }
}

// The line's parent, if that abandoned it.
fn abandoned_by(lines: [Line], at: Size) -> Size? {
  call = try lines[at].call
  if call.is_background() or call.sent is none or call.exact_reading(:received) is not none {
    return none
  }

  parent = try lines[at].row.parent
  (span, outer) = (try lines[at].span, try lines[parent].span)
  if span.begin <= outer.end < span.end { parent } else { none }
}

fn last_sent(line: Line, reconciled: Clocks) -> Moment? {
  call = try line.call
  call.all_readings()
    .filter(((event, _)) => event == :sent)
    .map(((_, reading)) => reconciled.adjusted(reading))
    .max()
}

// The lulls in the calls that this line waited for and didn't abandon, from the first that began.
fn lulls_in(lines: [Line], at: Size) -> Lulls {
  begin = awaited_spans(lines, at).map(span => span.begin).min()
  (some(first), some(outer)) = (begin, lines[at].span) else panic("it abandoned a call")
  others = lines[at].awaited.filter(child => abandoned_by(lines, child) is none)
  Lulls(Span { begin: first, end: outer.end }, others.filter_map(child => lines[child].span))
}

// `at_most` is for a call that also waited for a child whose times aren't all known, or for a try
// that's missing.
pub type OwnTime = exactly(Duration) | at_most(Duration) | unknown

spec fn Story.is_waiting(self, at: Int, microsecond: Int) -> Bool {
  any child in @lines {
    child.holds_up(at) and child.span is some(span) and span.covers(microsecond)
  }
}

// Each microsecond counts once or not at all, however many children were running in it.
spec fn Story.own_microseconds(self, at: Int, span: Span) -> Int {
  range_list(span.begin.micros(), span.end.micros())
    .count(microsecond => not @is_waiting(at, microsecond))
}

// The time in which this line's call wasn't waiting for any child.
pub fn Story.own_time(self, at: Size) -> OwnTime {
  claim (result is :unknown) == not has_all_its_times(@lines[at])
  claim if result is :exactly(own) | :at_most(own) {
    @lines[at].span is some(span) and own.micros() == @own_microseconds(at, span)
  }

  claim if result is not :unknown {
    (result is :exactly(_))
      == (not (@lines[at].call is some(call) and call.is_split() and call.lost_tries() > 0)
        and every child in @lines {
          if child.holds_up(at) { has_all_its_times(child) }
        })
  }

  line = @lines[at]
  span = line.span else return :unknown
  if not line.is_exact() { return :unknown }

  children = awaited_spans(@lines, at)
  prove every microsecond in span.begin.micros()..span.end.micros() {
    spans.is_free(children, microsecond) == not @is_waiting(at, microsecond)
  }

  own = spans.own_time(span, children)
  if line.call is some(call) and call.is_split() and call.lost_tries() > 0 { return :at_most(own) }

  if line.awaited.all(child => @lines[child].is_exact()) { :exactly(own) } else { :at_most(own) }
}
