// Puts a request's entries together: the tree of calls, with each one's times by a single clock.
import ./calls { Call }
import ./clocks { Clocks }
import ./culprits
import ./entries { Attempt, Entry, Event, Id, Reading }
import ./lulls { Lulls }
import ./placing { Begins }
import ./spans { Span }
import ./tries
import ./tree { Row }

// A call, a try or a gap. Lines refer to each other by their positions in the story.
pub data Line {
  row: Row,
  call: Call?,  // none for a gap
  // For a call that's waited for, this runs from `sent` to `received` where they were logged. It's
  // none if nothing shows when the call ran, or if it would run backwards.
  span: Span? = none,
  // Whether each end was logged, for the outermost run if it was retried. If one wasn't, `span` is
  // the least that the call ran for.
  has_begin: Bool = false,
  has_end: Bool = false,
  // The children that it waited for, which leaves out background jobs. A job waits for its tries.
  awaited: List<Size> = [],
  // For a call that was abandoned, when its parent is guessed to have stopped waiting for it.
  given_up: Moment? = none,
}

pub fn Line.is_exact(self) -> Bool { @has_begin and @has_end and @span is not none }

// The part of `span` in which its parent may have been waiting for it.
pub fn Line.waited_span(self) -> Span? {
  claim if @given_up is none { result == @span }
  claim if @span is some(whole) and @given_up is some(end) and whole.begin <= end <= whole.end {
    result == Span { begin: whole.begin, end }
  }

  span = try @span
  spans.between(span.begin, min(span.end, @given_up else return span))
}

// The line is a try, a call that's not a job, or a job whose answer was received.
pub spec fn Line.is_waited_for(self) -> Bool {
  @call is some(call) and (call.is_try() or not call.is_job or call.received is not none)
}

// Each line's `awaited` has all of the children that it waited for, and no other line.
pub spec fn awaits_its_children(lines: [Line]) -> Bool {
  (every at, line in lines {
    every child in line.awaited {
      at < child < lines.size and lines[child].row.parent == at and lines[child].is_waited_for()
    }
  })
    and every at, line in lines {
      if line.row.parent is some(parent) and line.is_waited_for() {
        parent < at and lines[parent].awaited.has(at)
      }
    }
}

spec fn opening_of(call: Call) -> Event {
  if call.sent is not none and (not call.is_job or call.received is not none) {
    :sent
  } else {
    :start
  }
}

spec fn closing_of(call: Call) -> Event {
  if call.received is none { :finish } else { :received }
}

spec fn Line.first_reading(self) -> Reading? {
  call = try @call
  call.exact_reading(opening_of(call))
}

spec fn Line.last_reading(self) -> Reading? {
  call = try @call
  call.exact_reading(closing_of(call))
}

spec fn Line.has_all_its_times(self) -> Bool {
  @first_reading() is not none and @last_reading() is not none and @span is not none
}

// Each end that was logged is its reading plus its machine's adjustment, and a call with both ends
// only lacks a span if it would run backwards.
pub spec fn Line.is_timed_by(self, clocks: Clocks) -> Bool {
  @has_begin == (@first_reading() is not none)
    and @has_end == (@last_reading() is not none)
    and if @call is some(call) {
      match @span {
        some(span) => (if @has_begin { clocks.is_time_of(call, opening_of(call), span.begin) })
          and if @has_end { clocks.is_time_of(call, closing_of(call), span.end) }
        none => if @has_begin and @has_end {
          every begin: Moment {
            every end: Moment {
              if clocks.is_time_of(call, opening_of(call), begin)
                  and clocks.is_time_of(call, closing_of(call), end) {
                end < begin
              }
            }
          }
        }
      }
    }
}

// The call was waited for, its last `sent` had no answer, and it was running when its parent ended.
spec fn Line.is_abandoned(self, lines: [Line]) -> Bool {
  @call is some(call)
    and (not call.is_job or call.received is not none)
    and call.sent is not none
    and call.exact_reading(:received) is none
    and @row.parent is some(parent)
    and parent < lines.size
    and lines[parent].span is some(outer)
    and @span is some(span)
    and span.covers(outer.end.micros())
}

// `root` is the line that stands for the request itself. `shared_ancestors` are the calls and gaps
// that are also above another request's call, which was left out.
pub type Story {
  pub readonly request: Id,
  pub readonly shared_ancestors: Set<Id>,
  pub readonly lines: List<Line>,
  pub readonly root: Size,
  pub readonly clocks: Clocks,
}
  claim every at, line in @lines {
    if line.row.parent is some(parent) { parent < at }
  }
  claim stands_for(@lines, @root, @request, @shared_ancestors)
  claim awaits_its_children(@lines)
  claim every line in @lines { line.is_timed_by(@clocks) }
  claim every line in @lines { (line.given_up is not none) == line.is_abandoned(@lines) }

// A try is under its call, and a call is under its recorded parent or one of that parent's tries.
spec fn is_under_its_parent(rows: [Row], row: Row, call: Call) -> Bool {
  at = row.parent else return not call.is_try() and call.parent is none
  at < rows.size
    and if not call.is_try() {
      call.parent == rows[at].id
    } else {
      rows[at].id == call.id and rows[at].attempt is none and rows[at].subject is :call(_)
    }
}

spec fn has_line(lines: [Line], id: Id, attempt: Attempt?) -> Bool {
  any line in lines {
    line.call is some(call) and call.id == id and call.attempt() == attempt
  }
}

// There's one line for each identifier in the entries, and for each try of a split call. A call is
// under its recorded parent, or under a gap for a parent that has no entries or that makes a loop.
pub spec fn shows_each_call(lines: [Line], entries: [Entry]) -> Bool {
  rows = lines.map(line => line.row)
  tree.is_nested(rows)
    and tree.cuts_only_loops(rows)
    and (every entry in entries {
      has_line(lines, entry.id, none)
        and if tries.is_split(entries, entry.id) { has_line(lines, entry.id, entry.attempt) }
    })
    and (every at, line in lines {
      every earlier in 0..at {
        line.call is none or lines[earlier].call?.key() != line.call?.key()
      }
    })
    and every line in lines {
      match line.call {
        some(call) => line.row.subject is :call(_)
          and line.row.key() == call.key()
          and tries.is_true_to(call, entries)
          and is_under_its_parent(rows, line.row, call)
        none => line.row.subject is :looping_parent
          or (line.row.subject is :missing_parent
            and every entry in entries { entry.id != line.row.id })
      }
    }
}

// Returns none if there are no entries.
pub fn assemble(request: Id, entries: [Entry], shared_ancestors: Set<Id> = Set()) -> Story? {
  claim (result is none) == entries.is_empty()
  claim if result is some(told) {
    told.request == request
      and told.shared_ancestors == shared_ancestors
      and shows_each_call(told.lines, entries)
  }

  claim if result is some(told) and clocks.already_fit(told.lines.filter_map(line => line.call)) {
    every _, adjustment in told.clocks.by_host { adjustment.offset.chosen == 0s }
  }

  rough = pair_across_clocks(request, entries, shared_ancestors)
  (settled, reconciled) = try reconcile_with_root(request, entries, rough, shared_ancestors)
  spec as_paired = settled
  var paired = settled
  paired.sort_by(call => (call.attempt() else 1, reconciled.adjusted(call.found_readings()[0].1)))

  var lines = nested_lines(paired, begins_of(paired, reconciled))
  spec nested = lines
  prove placing.has_whole_calls(paired)
  proof nesting_shows_each_call(lines, paired, entries)
  link_awaited(edit lines)
  time_lines(edit lines, reconciled)
  mark_abandoned(edit lines, reconciled)

  // The clocks were reconciled from the calls that are shown.
  proof every_call_has_a_line(nested, lines, paired)
  proof clocks.some_of_them_fit(lines.filter_map(line => line.call), as_paired)

  root = root_of(lines, request, shared_ancestors)
  Story { request, shared_ancestors, root, lines, clocks: reconciled }
}

// A retried call may have run on machines whose clocks disagree. So its runs are put in order by
// what the calls and tries that ran just once show of those clocks.
fn pair_across_clocks(request: Id, entries: [Entry], shared_ancestors: Set<Id>) -> List<Call> {
  claim tries.are_paired(result, entries)

  as_read = tries.pair(entries)
  if as_read.all(call => call.other_readings.is_empty() and not call.is_split()) { return as_read }

  // A split call's first start and last finish aren't known yet, so they can't limit its children.
  split = Set.of(as_read.filter_map(call => if call.is_split() { call.id } else { none }))
  ran_once = as_read
    .filter(call => call.other_readings.is_empty() or call.is_split())
    .map(call => if call.parent is some(id) and split.has(id) {
      Call { ..call, parent: none }
    } else {
      call
    })

  reference = reference_host(request, as_read, shared_ancestors) else return as_read
  rough = clocks.reconcile(ran_once, reference)
  tries.pair(entries, rough.shifts())
}

// Children are put under tries by the timeline, where a lost start depends on the calls below. So
// this times them all under the lowest try first, which makes no difference to when any began.
fn begins_of(paired: [Call], reconciled: Clocks) -> Begins {
  var begins = Begins()
  if paired.all(call => not call.is_split()) { return begins }

  var lines = nested_lines(paired, begins)
  link_awaited(edit lines)
  time_lines(edit lines, reconciled)
  for line in lines {
    call = line.call else continue
    begins[call.key()] = line.span?.begin else reconciled.adjusted(call.found_readings()[0].1)
  }

  begins
}

spec fn Line.is_named(self, request: Id) -> Bool {
  @row.id == request and @row.attempt is none and @row.subject is not :looping_parent
}

spec fn Line.is_tagged(self, request: Id) -> Bool {
  @call is some(call) and call.requests.has(request)
}

spec fn is_first_tagged(lines: [Line], at: Int, request: Id) -> Bool {
  0 <= at < lines.size
    and lines[at].is_tagged(request)
    and every earlier in 0..at { not lines[earlier].is_tagged(request) }
}

// The request's own line stands for it. If it has none, the first line does, unless it's shared, or
// else the first call that's tagged with it. Going down from that line, a reader meets one of this
// request's calls before any of another request's, so the wait that's reported isn't another's.
spec fn stands_for(lines: [Line], root: Int, request: Id, shared_ancestors: Set<Id>) -> Bool {
  0 <= root < lines.size
    and if any line in lines { line.is_named(request) } {
      lines[root].is_named(request)
    } else if any line in lines { line.is_tagged(request) } {
      ((root == 0 and not shared_ancestors.has(lines[0].row.id))
          or is_first_tagged(lines, root, request))
        and every at in root..lines.size {
          if lines[at].call is some(call) and not call.requests.is_empty() {
            any mine in root..at + 1 { lines[mine].is_tagged(request) }
          }
        }
    } else {
      root == (lines.find_where(line => not shared_ancestors.has(line.row.id)) else 0)
    }
}

fn root_of(lines: [Line], request: Id, shared_ancestors: Set<Id>) -> Size {
  require lines.size > 0
  claim stands_for(lines, result, request, shared_ancestors)

  own = lines.find_where(line => {
    line.row.id == request and line.row.attempt is none and line.row.subject is not :looping_parent
  })

  if own is some(at) { return at }

  first = lines.find_where(line => line.call?.requests.has(request) == true) else {
    // The identifier is only the second of two parents that some call names.
    return lines.find_where(line => not shared_ancestors.has(line.row.id)) else 0
  }

  // The identifier only tags calls. The lines above those may be another request's.
  if shared_ancestors.has(lines[0].row.id) { return first }
  if lines[..first].any(line => line.call?.requests.is_empty() == false) { first } else { 0 }
}

// The lines are the rows that `tree.nest` promises, each with its call.
spec fn is_nesting_of(lines: [Line], paired: [Call]) -> Bool {
  rows = lines.map(line => line.row)
  tree.is_nested(rows)
    and tree.cuts_only_loops(rows)
    and (every row in rows {
      match row.subject {
        :call(at) => at < paired.size
          and row.key() == paired[at].key()
          and is_under_its_parent(rows, row, paired[at])
        :missing_parent => every call in paired { call.id != row.id }
        :looping_parent => true
      }
    })
    and (every at in 0..paired.size { tree.times_shown(rows, at) == 1 })
    and every line in lines {
      line.call == if line.row.subject is :call(at) { paired.get(at) } else { none }
    }
}

fn nested_lines(paired: [Call], begins: Begins) -> List<Line> {
  claim if placing.has_whole_calls(paired) { is_nesting_of(result, paired) }
  claim every at, line in result {
    line.awaited.is_empty() and if line.row.parent is some(parent) { parent < at }
  }

  rows = tree.nest(placing.place(paired, begins))
  rows.map(row => Line { row, call: if row.subject is :call(at) { paired[at] } else { none } })
}

proof fn no_call_has_two_lines(lines: [Line], paired: [Call]) {
  require is_nesting_of(lines, paired), paired.all_distinct(call => call.key())
  claim every at, line in lines {
    every earlier in 0..at {
      line.call is none or lines[earlier].call?.key() != line.call?.key()
    }
  }

  tree.shown_once(lines.map(line => line.row), paired.size)
}

proof fn nesting_shows_each_call(lines: [Line], paired: [Call], entries: [Entry]) {
  require is_nesting_of(lines, paired), tries.are_paired(paired, entries)
  claim shows_each_call(lines, entries)

  no_call_has_two_lines(lines, paired)
}

spec fn has_same_calls(was: [Line], now: [Line]) -> Bool {
  now.size == was.size
    and every at, line in now { line.row == was[at].row and line.call == was[at].call }
}

proof fn every_call_has_a_line(nested: [Line], now: [Line], paired: [Call]) {
  require is_nesting_of(nested, paired), has_same_calls(nested, now)
  claim every call in paired { now.filter_map(line => line.call).has(call) }
}

fn link_awaited(edit lines: List<Line>) {
  proved require every at, line in lines {
    line.awaited.is_empty() and if line.row.parent is some(parent) { parent < at }
  }

  claim has_same_calls(old lines, lines) and awaits_its_children(lines)

  for at in 0..lines.size {
    if lines[at].row.parent is some(parent)
        and (lines[at].call?.attempt() is not none or lines[at].call?.is_background() == false) {
      lines[parent].awaited.push(at)
    }
  }
}

// Children come after their parents, so this times them first.
fn time_lines(edit lines: List<Line>, reconciled: Clocks) {
  proved require awaits_its_children(lines)
  claim has_same_calls(old lines, lines) and awaits_its_children(lines)
  claim every line in lines { line.is_timed_by(reconciled) }

  for at in reverse 0..lines.size {
    children = awaited_spans(lines, at)
    lines[at].set_times(children, reconciled)
  }
}

// Adjusting clocks may change which call in a shared batch is the first. That one then gives the
// reference, so long as it's still the first by its own clock.
fn reconcile_with_root(
  request: Id,
  entries: [Entry],
  take paired: List<Call>,
  shared_ancestors: Set<Id>,
) -> (List<Call>, Clocks)? {
  proved require tries.are_paired(paired, entries)
  claim (result is none) == paired.is_empty()
  claim if result is some((found, reconciled)) { is_settled(found, reconciled, entries) }

  first_host = try reference_host(request, paired, shared_ancestors)
  if shared_ancestors.is_empty() { return settle(entries, paired, first_host) }

  rough = settle(entries, paired, first_host)
  host = try reference_host(request, rough.0, shared_ancestors, rough.1)
  if host == rough.1.reference { return rough }

  again = settle(entries, paired, host)
  if reference_host(request, again.0, shared_ancestors, again.1) == host { again } else { rough }
}

spec fn is_settled(paired: [Call], reconciled: Clocks, entries: [Entry]) -> Bool {
  tries.are_paired(paired, entries)
    and if clocks.already_fit(paired) {
      every _, adjustment in reconciled.by_host { adjustment.offset.chosen == 0s }
    }
}

// Reconciles the clocks. If one wrong clock explains all, the runs are put in order again by its
// adjustment, unless that would hide what shows it to be wrong, or change what's missing.
fn settle(entries: [Entry], take paired: List<Call>, reference: Str) -> (List<Call>, Clocks) {
  proved require tries.are_paired(paired, entries)
  claim is_settled(result.0, result.1, entries)

  reconciled = clocks.reconcile(paired, reference)
  if culprits.adjust_alone(paired, reconciled) is some(alone) {
    // The adjustment may bring two runs level. Stopping just short keeps the one that needed it
    // outermost.
    shifts = alone.shifts().map((host, shift) => (host, shift - 1us * shift.micros().sign()))
    again = tries.pair(entries, Map.of_pairs(shifts))
    if alone.are_needed_by(again) and lost_ends(again) == lost_ends(paired) {
      return (again, alone)
    }
  }

  (paired, reconciled)
}

fn lost_ends(paired: [Call]) -> List<(Bool, Bool)> {
  paired.map(call => (call.lacks(:start, :finish), call.lacks(:finish, :start)))
}

// The machine of the call that stands for the request, or of the first call below its gap. If no
// clock has been adjusted yet, that goes by the times as they were read.
fn reference_host(
  request: Id,
  paired: [Call],
  shared_ancestors: Set<Id>,
  reconciled: Clocks? = none,
) -> Text? {
  claim (result is none) == paired.is_empty()

  if paired.is_empty() { return none }

  in_order = paired.sorted_by(call => {
    (_, first) = call.found_readings()[0]
    reconciled?.adjusted(first) else first.time
  })

  lines = nested_lines(in_order, Begins())
  root = root_of(lines, request, shared_ancestors)
  call = lines[root..].first_where(line => line.call is not none)?.call
    else panic("a gap has a call below it")
  (call.start else call.finish else call.found_readings()[0].1).host
}

fn awaited_spans(lines: [Line], at: Size) -> List<Span> {
  claim every span in result {
    any child in lines[at].awaited { lines[child].span == span }
  }

  claim every child in lines[at].awaited {
    if lines[child].span is some(span) { result.has(span) }
  }

  lines[at].awaited.filter_map(child => lines[child].span)
}

// Where an end wasn't logged, the call is taken to cover its other readings and the children that
// it waited for, so that one lost entry doesn't hide all that's below it.
fn Line.set_times(edit self, children: [Span], reconciled: Clocks) {
  claim @row == old @row and @call == old @call and @awaited == old @awaited
  claim @is_timed_by(reconciled)

  var begin: Moment? = none, end: Moment? = none
  var begins = children.map(child => child.begin), ends = children.map(child => child.end)
  if @call is some(logged) {
    opening = logged.opening()
    closing: Event = if logged.received is none { :finish } else { :received }
    begin = if logged.exact_reading(opening) is none {
      none
    } else {
      reconciled.time_of(logged, opening)
    }

    end = if logged.exact_reading(closing) is none {
      none
    } else {
      reconciled.time_of(logged, closing)
    }

    // To cover a child that's really another try's would be to cover the pause between the two.
    if logged.attempt() is some(number) and number > 1 { begins.clear() }
    if logged.form is :one_try(it) and it.may_have_strays { ends.clear() }
    running = times_running(logged, reconciled)
    begins += running
    ends += running
  }

  @has_begin = begin is not none
  @has_end = end is not none
  @span = match (begin else begins.min(), end else ends.max()) {
    (some(first), some(last)) => spans.between(first, last)
    else => none
  }
}

// Moments at which the call was running. A job's time in its queue is apart. Its other runs only
// count on the machines that its own readings came from, as nothing has checked the other clocks.
fn times_running(call: Call, reconciled: Clocks) -> List<Moment> {
  readings = call.found_readings()
  others = call.other_readings.filter(((_, other)) => {
    readings.any(((_, reading)) => reading.host == other.host)
  })

  (readings + others)
    .filter(((event, _)) => event != :sent or not call.is_background())
    .map(((_, reading)) => reconciled.adjusted(reading))
}

// Logs don't say when a caller gave up. It's taken to be at the end of the longest lull in its
// other calls since it last sent this one, as nothing else that was logged explains that time.
fn mark_abandoned(edit lines: List<Line>, reconciled: Clocks) {
  claim lines.size == (old lines).size
    and every at, line in lines { line == Line { ..(old lines)[at], given_up: line.given_up } }

  claim every line in lines { (line.given_up is not none) == line.is_abandoned(lines) }

  var by_parent = Map<Size, Lulls>()
  for at in 0..lines.size {
    lines[at].given_up = abandoned_by(lines, at).map(parent => {
      sent = last_sent(lines[at], reconciled) else panic("an abandoned call was sent")
      edit found = by_parent.get_or_insert_by(parent, () => lulls_in(lines, parent))
      found.longest_after(sent)?.end else sent
    })
  }
}

// The line's parent, if that abandoned it.
fn abandoned_by(lines: [Line], at: Size) -> Size? {
  call = try lines[at].call
  if call.is_background() or call.sent is none or call.exact_reading(:received) is not none {
    return none
  }

  parent = try lines[at].row.parent
  (span, outer) = (try lines[at].span, try lines[parent].span)
  if span.begin <= outer.end < span.end { parent } else { none }
}

fn last_sent(line: Line, reconciled: Clocks) -> Moment? {
  call = try line.call
  call.all_readings()
    .filter(((event, _)) => event == :sent)
    .map(((_, reading)) => reconciled.adjusted(reading))
    .max()
}

// The lulls in the calls that this line waited for and didn't abandon, from the first that began.
fn lulls_in(lines: [Line], at: Size) -> Lulls {
  begin = awaited_spans(lines, at).map(span => span.begin).min()
  (some(first), some(outer)) = (begin, lines[at].span) else panic("it abandoned a call")
  others = lines[at].awaited.filter(child => abandoned_by(lines, child) is none)
  Lulls(Span { begin: first, end: outer.end }, others.filter_map(child => lines[child].span))
}

// `at_most` is for a call that also waited for a child whose times aren't all known, or for a try
// that's missing.
pub type OwnTime = exactly(Duration) | at_most(Duration) | unknown

// This goes by where the lines are shown, and not by `awaited`.
pub spec fn Line.holds_up(self, parent: Int) -> Bool {
  @row.parent is some(above) and above == parent and @is_waited_for()
}

spec fn Story.is_waiting(self, at: Int, microsecond: Int) -> Bool {
  any child in @lines {
    child.holds_up(at) and child.span is some(span) and span.covers(microsecond)
  }
}

// Each microsecond counts once or not at all, however many children were running in it.
spec fn Story.own_microseconds(self, at: Int, span: Span) -> Int {
  range_list(span.begin.micros(), span.end.micros())
    .count(microsecond => not @is_waiting(at, microsecond))
}

// The time in which this line's call wasn't waiting for any child.
pub fn Story.own_time(self, at: Size) -> OwnTime {
  claim (result is :unknown) == not @lines[at].has_all_its_times()
  claim if result is :exactly(own) | :at_most(own) {
    @lines[at].span is some(span) and own.micros() == @own_microseconds(at, span)
  }

  claim if result is not :unknown {
    (result is :exactly(_))
      == (not (@lines[at].call is some(call) and call.is_split() and call.lost_tries() > 0)
        and every child in @lines {
          if child.holds_up(at) { child.has_all_its_times() }
        })
  }

  line = @lines[at]
  span = line.span else return :unknown
  if not line.is_exact() { return :unknown }

  children = awaited_spans(@lines, at)
  prove every microsecond in span.begin.micros()..span.end.micros() {
    spans.is_free(children, microsecond) == not @is_waiting(at, microsecond)
  }

  own = spans.own_time(span, children)
  if line.call is some(call) and call.is_split() and call.lost_tries() > 0 { return :at_most(own) }

  if line.awaited.all(child => @lines[child].is_exact()) { :exactly(own) } else { :at_most(own) }
}
