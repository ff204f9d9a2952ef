// Pairs the entries that share an identifier into one call.
import ./adjustments { Adjustments }
import ./entries { Attempt, Entry, Event, Id, Reading }
import ./runs

// Names a call, or one try of it.
pub data CallKey { id: Id, attempt: Attempt? = none }

// A call, a background job, or one try of either. Each has at least one of the four readings.
pub data Call {
  id: Id,
  form: Form = :unsplit(Unsplit {}),
  name: Text? = none,
  parent: Id? = none,
  is_job: Bool = false,
  requests: List<Id> = [],  // those that its entries are tagged with
  errors: List<Text> = [],  // each different one, in order of event and then of time
  sent: Reading? = none,
  start: Reading? = none,
  finish: Reading? = none,
  received: Reading? = none,
  // What its entries said besides, where they disagreed.
  other_parents: List<Id> = [],
  other_readings: List<(Event, Reading)> = [],
  // The events whose readings aren't really its first or last, since another run went past them.
  outrun: List<Event> = [],
  // Its `received` has an error and its `finish` has none, as after a timeout or a refusal. For a
  // split call, that's a last `received` with no number, and any `finish` of its highest try.
  caller_gave_up: Bool = false,
  unlogged_run: UnloggedRun = UnloggedRun {},
}

pub type Form =
  | unsplit(Unsplit)  // a call with no tries below it, though it may have run several times
  | split(Split)      // a call whose tries come below it, and whose readings include theirs
  | one_try(Try)

pub data Unsplit {
  // It was sent more often than its runs and errors account for.
  has_lost_run: Bool = false,
  // If it has spare runs, which its caller may have given up on, the other runs' finishes in order.
  awaited_finishes: List<Reading>? = none,
  lost_tries: Size = 0,  // how many are known to have no entries
}

// The readings are those with no number, which belong to the whole call.
pub data Split {
  sent: Reading?,
  received: Reading?,
  other_readings: List<(Event, Reading)>,
  lost_tries: Size,
}

pub data Try {
  attempt: Attempt,
  awaited_finishes: List<Reading>? = none,  // as for an unsplit call, if the try was sent again
  // A later try's beginning isn't known, so that one's children may be under this one.
  may_have_strays: Bool = false,
}

// A sending or a try that wasn't waited for to its end may have run without logging all of that.
// These say how such a run may have gone past the call's readings, and its children with it.
pub data UnloggedRun { may_start_sooner: Bool = false, may_finish_later: Bool = false }

pub fn Call.attempt(self) -> Attempt? {
  if @form is :one_try(it) { it.attempt } else { none }
}

pub fn Call.key(self) -> CallKey { CallKey { id: @id, attempt: @attempt() } }

pub fn Call.is_try(self) -> Bool { @form is :one_try(_) }

pub fn Call.is_split(self) -> Bool { @form is :split(_) }

pub fn Call.has_lost_run(self) -> Bool { @form is :unsplit(it) and it.has_lost_run }

pub fn Call.lost_tries(self) -> Size {
  match @form {
    :unsplit(it) => it.lost_tries
    :split(it) => it.lost_tries
    :one_try(_) => 0
  }
}

pub fn Call.awaited_finishes(self) -> read List<Reading>? {
  match @form {
    :unsplit(it) => it.awaited_finishes
    :split(_) => none
    :one_try(it) => it.awaited_finishes
  }
}

// ## Which reading to use
//
// These four only differ for a call that was retried.
// - `found_reading` is the first sending or start, or the last finish or answer, in the logs.
// - `exact_reading` is for timing the call, and for limiting the calls below it.
// - `own_reading` is for what's shown on its own line, and has to fit its parent.
// - `ordered_reading` is for checking its events against each other.

pub fn Call.found_reading(self, event: Event) -> Reading? {
  match event {
    :sent => @sent
    :start => @start
    :finish => @finish
    :received => @received
  }
}

// The readings that it has, in the order in which they should have happened.
pub fn Call.found_readings(self) -> List<(Event, Reading)> {
  claim every (event, reading) in result { @found_reading(event) == reading }
  claim every event: Event {
    if @found_reading(event) is some(reading) { result.has((event, reading)) }
  }

  claim every later in 0..result.size {
    every earlier in 0..later { Int(result[earlier].0) < Int(result[later].0) }
  }

  var readings = List<(Event, Reading)>()
  if @sent is some(reading) { readings.push((:sent, reading)) }
  if @start is some(reading) { readings.push((:start, reading)) }
  if @finish is some(reading) { readings.push((:finish, reading)) }
  if @received is some(reading) { readings.push((:received, reading)) }
  readings
}

// The one that was found for its earliest event.
pub fn Call.first_reading(self) -> Reading {
  @sent else @start else @finish else @received else panic("a call has a reading")
}

// Every reading that was logged for it or its tries, for whichever run.
pub fn Call.all_readings(self) -> List<(Event, Reading)> { @found_readings() + @other_readings }

// The one that was found, if it's really the first or the last. It isn't if another run went past
// it, and may not be if a run left no entries.
pub fn Call.exact_reading(self, event: Event) -> Reading? {
  if @outrun.has(event) or (@has_lost_run() and event is :start | :finish) { return none }
  @found_reading(event)
}

pub fn Split.reading_of(self, event: Event) -> Reading? {
  match event {
    :sent => @sent
    :start | :finish => none
    :received => @received
  }
}

// A split call's own readings leave out those of its tries.
pub spec fn Call.own_reading(self, event: Event) -> Reading? {
  if @form is :split(split) { split.reading_of(event) } else { @found_reading(event) }
}

pub fn Call.own_readings(self) -> List<(Event, Reading)> {
  claim every (event, reading) in result { @own_reading(event) == reading }
  claim every event: Event {
    if @own_reading(event) is some(reading) { result.has((event, reading)) }
  }

  claim every later in 0..result.size {
    every earlier in 0..later { Int(result[earlier].0) < Int(result[later].0) }
  }

  if not @is_split() { @found_readings() } else { @ordered_readings() }
}

pub fn Call.own_other_readings(self) -> [(Event, Reading)] {
  if @form is :split(split) { split.other_readings } else { @other_readings }
}

// Its own reading, if that has to keep its place among the others. If another run went past it,
// it needn't: an earlier run's finish may come before the only start that was found.
fn Call.ordered_reading(self, event: Event) -> Reading? {
  if @form is :split(split) { return split.reading_of(event) }
  if @outrun.has(event) { none } else { @found_reading(event) }
}

pub fn Call.ordered_readings(self) -> List<(Event, Reading)> {
  claim every (event, reading) in result { @own_reading(event) == reading }
  claim every event: Event {
    if @ordered_reading(event) is some(reading) { result.has((event, reading)) }
  }

  claim every later in 0..result.size {
    every earlier in 0..later { Int(result[earlier].0) < Int(result[later].0) }
  }

  var readings = List<(Event, Reading)>()
  for event in Event.all {
    readings.push((event, @ordered_reading(event) else continue))
  }

  readings
}

// The nearest of its ordered readings that can't come after this event. A call may go on once its
// caller has given up.
pub fn Call.ordered_before(self, event: Event) -> (Event, Reading)? {
  claim if result is some((earlier, reading)) {
    @ordered_reading(earlier) == reading and @must_precede(earlier, event)
  }

  claim if event == :received and result?.0 == :start { @ordered_reading(:finish) is none }

  for earlier in reverse Event.all[..Int(event)] {
    if @caller_gave_up and event == :received and earlier != :sent { continue }
    if @ordered_reading(earlier) is some(reading) { return (earlier, reading) }
  }

  none
}

// The same, except that an answer needn't come after a spare run's finish.
pub fn Call.awaited_before(self, event: Event) -> (Event, Reading)? {
  claim if result is some((earlier, reading)) {
    @must_precede(earlier, event)
      and if event == :received and earlier != :sent and @has_spare_runs() {
        @awaited_finishes()?.has(reading) == true
      } else {
        @own_reading(earlier) == reading
      }
  }

  before = try @ordered_before(event)
  if before.0 != :finish { return before }

  awaited = @awaited_finishes() else return before
  if awaited.last() is some(finish) {
    (:finish, finish)
  } else {
    (:sent, try @ordered_reading(:sent))
  }
}

pub spec fn Call.has_spare_runs(self) -> Bool {
  not @is_split() and @ordered_reading(:finish) is not none and @awaited_finishes() is not none
}

pub spec fn Call.must_precede(self, earlier: Event, later: Event) -> Bool {
  Int(earlier) < Int(later)
    and not (@caller_gave_up and earlier is :start | :finish and later == :received)
}

// ## What its readings show

// A parent doesn't wait for a job, unless it logged that it received the job's answer.
pub fn Call.is_background(self) -> Bool { @is_job and @received is none }

// The event that it's timed from. A background job's time in its queue is apart.
pub fn Call.opening(self) -> Event {
  if @sent is none or @is_background() { :start } else { :sent }
}

pub fn Call.is_unanswered(self) -> Bool {
  not @is_job and @sent is not none and @exact_reading(:received) is none
}

pub fn Call.may_not_have_arrived(self) -> Bool {
  @caller_gave_up and @start is none and @finish is none and not @has_lost_run()
}

// Whether a start or a finish is known to be missing. A call that ran more than once should have as
// many of one as of its partner. A split call's are looked for on its tries.
pub fn Call.lacks(self, event: Event, partner: Event) -> Bool {
  if @is_split() or @may_not_have_arrived() { return false }
  @exact_reading(event) is none or @count_logged(event) < @count_logged(partner)
}

fn Call.count_logged(self, event: Event) -> Int {
  Int(@found_reading(event) is not none) + @other_readings.count(((other, _)) => other == event)
}

// ## Pairing

// A call has all of the entries with its identifier, and a try has those with its number too.
pub spec fn CallKey.has(self, entry: Entry) -> Bool {
  entry.id == @id and (@attempt is none or entry.attempt == @attempt)
}

// The reading is one that was logged for this event, and it's only none if none was.
spec fn is_logged(entries: [Entry], key: CallKey, event: Event, reading: Reading?) -> Bool {
  match reading {
    some(kept) => any entry in entries {
      key.has(entry) and entry.event == event and entry.reading == kept
    }
    none => every entry in entries { not key.has(entry) or entry.event != event }
  }
}

spec fn is_recorded_parent(entries: [Entry], id: Id, parent: Id?) -> Bool {
  match parent {
    some(named) => any entry in entries { entry.id == id and entry.parent == named }
    none => every entry in entries { entry.id != id or entry.parent is none }
  }
}

spec fn are_tags(entries: [Entry], id: Id, requests: [Id]) -> Bool {
  (every request in requests {
    any entry in entries { entry.id == id and entry.request == request }
  })
    and every entry in entries {
      if entry.id == id and entry.request is some(request) { requests.has(request) }
    }
}

spec fn is_failed(entries: [Entry], key: CallKey, event: Event, reading: Reading?) -> Bool {
  any entry in entries {
    key.has(entry) and entry.event == event and entry.reading == reading and entry.error is not none
  }
}

pub spec fn Call.is_read_from(self, key: CallKey, entries: [Entry]) -> Bool {
  (any entry in entries { key.has(entry) })
    and is_logged(entries, key, :sent, @sent)
    and is_logged(entries, key, :start, @start)
    and is_logged(entries, key, :finish, @finish)
    and is_logged(entries, key, :received, @received)
    and if not @is_split() {
      @caller_gave_up
        == (is_failed(entries, key, :received, @exact_reading(:received))
          and not is_failed(entries, key, :finish, @finish))
    }
}

// The call says what its own entries say, and nothing that another call's do.
pub spec fn Call.is_made_from(self, entries: [Entry]) -> Bool {
  @is_read_from(@key(), entries)
    and is_recorded_parent(entries, @id, @parent)
    and if not @is_try() {
      @is_job == (any entry in entries { entry.id == @id and entry.is_job })
        and are_tags(entries, @id, @requests)
    }
}

pub spec fn Call.is_unsplit(self) -> Bool { @form is :unsplit(_) }

fn id_of(entry: Entry) -> Str { entry.id }

// `run` is all of the entries that have one identifier.
pub spec fn is_one_calls(run: [Entry], entries: [Entry]) -> Bool {
  run.size > 0
    and (every entry in run { entry.id == run[0].id and entries.has(entry) })
    and every entry in entries { entry.id != run[0].id or run.has(entry) }
}

pub proof fn only_own_entries_matter(call: Call, run: [Entry], entries: [Entry]) {
  require is_one_calls(run, entries), call.id == run[0].id
  claim call.is_made_from(entries) == call.is_made_from(run)
}

proof fn runs_are_whole(sorted: [Entry]) {
  require every later in 0..sorted.size {
    every earlier in 0..later { sorted[earlier].id[..] <= sorted[later].id[..] }
  }

  spec runs = sorted.chunks_by(id_of)
  claim every run in runs { is_one_calls(run, sorted) }
  claim every entry in sorted {
    any run in runs { run[0].id == entry.id }
  }

  claim runs.all_distinct(run => run[0].id)

  decreases sorted.size

  if sorted.size > 0 {
    end = runs[0].size
    prove runs == [sorted[..end]] + sorted[end..].chunks_by(id_of)
    prove every at in 0..end { sorted[at].id == sorted[0].id }
    prove every at in end..sorted.size { sorted[at].id != sorted[0].id }
    runs_are_whole(sorted[end..])
  }
}

// Returns the calls in order of their identifiers. The order of the entries makes no difference,
// and nor does an entry that's repeated. A call's runs are put in order by their readings, once
// those are adjusted.
pub fn pair(entries: [Entry], adjustments: Adjustments = Adjustments()) -> List<Call> {
  claim every entry in entries {
    any call in result { call.id == entry.id }
  }

  claim result.all_distinct(call => call.id)
  claim every call in result { call.is_made_from(entries) and call.is_unsplit() }

  sorted = entries.sorted_by(
    entry => (
      entry.id[..],
      Int(entry.event),
      adjustments.apply(entry.reading),
      entry.reading.host[..],
      entry.parent else "",
      entry.name else "",
      entry.error else "",
    )
  )
  proof runs_are_whole(sorted)
  runs = sorted.chunks_by(id_of)
  calls = runs.map(own => call_of(own, adjustments))
  prove every run in runs { is_one_calls(run, entries) }
  prove every at, run in runs { calls[at].id == run[0].id and calls[at].is_made_from(run) }
  prove every at, run in runs { calls[at].is_made_from(entries) } by {
    only_own_entries_matter(calls[at], run, entries)
  }

  calls
}

// `own` is one call's entries, in order of event and then of time.
fn call_of(own: [Entry], adjustments: Adjustments) -> Call {
  claim result.id == own[0].id and result.is_unsplit()
  claim if every entry in own { entry.id == own[0].id } { result.is_made_from(own) }

  parents = Set.of(own.filter_map(entry => entry.parent)).keys()
  var call = Call {
    id: own[0].id,
    name: own.first_where(entry => entry.name is not none)?.name,
    parent: parents.first(),
    is_job: own.any(entry => entry.is_job),
    requests: Set.of(own.filter_map(entry => entry.request)).keys().sorted(),
    errors: errors_in(own),
    sent: own.first_where(entry => entry.event == :sent)?.reading,
    start: own.first_where(entry => entry.event == :start)?.reading,
    finish: own.last_where(entry => entry.event == :finish)?.reading,
    received: own.last_where(entry => entry.event == :received)?.reading,
  }

  prove are_tags(own, call.id, call.requests) or any entry in own { entry.id != own[0].id }
  used = call.found_readings()
  call.other_parents = parents.filter(parent => parent != call.parent)
  call.other_readings =
    own.map(entry => (entry.event, entry.reading)).filter(it => not used.has(it))
  call.other_readings.dedup()
  call.outrun =
    outrun(own, :sent, :received, adjustments) + outrun(own, :start, :finish, adjustments)
  call.caller_gave_up = has_error(own, :received, call.exact_reading(:received))
    and not has_error(own, :finish, call.finish)

  // Most calls were sent once, started and had no error, and then the counts show nothing.
  sendings = own.count(entry => entry.event == :sent)
  if sendings > 1 or call.start is none or not call.errors.is_empty() {
    tally = runs.tally(own)
    call.form = :unsplit(Unsplit {
      has_lost_run: tally.has_lost_run(),
      awaited_finishes: tally.awaited_finishes(own),
    })

    call.unlogged_run = UnloggedRun {
      may_start_sooner: tally.may_hide_a_start() and had_failed_by(call.start, own, adjustments),
      may_finish_later: tally.may_hide_a_finish(),
    }
  }

  call
}

fn had_failed_by(reading: Reading?, own: [Entry], adjustments: Adjustments) -> Bool {
  time = adjustments.apply(reading else return false)
  own.any(entry => {
    entry.event == :received
      and entry.error is not none
      and adjustments.apply(entry.reading) <= time
  })
}

fn has_error(own: [Entry], event: Event, reading: Reading?) -> Bool {
  own.any(entry => entry.error is not none and entry.event == event and entry.reading == reading)
}

fn errors_in(own: [Entry]) -> List<Text> { Set.of(own.filter_map(entry => entry.error)).keys() }

// Of a pair of events, the opening if an earlier run closed before it, and the closing if a later
// run opened after it. Where the two times are the same, that run shows in the counts.
fn outrun(own: [Entry], opening: Event, closing: Event, adjustments: Adjustments) -> List<Event> {
  (opened, closed) = (times_of(own, opening, adjustments), times_of(own, closing, adjustments))
  if opened.is_empty() or closed.is_empty() or opened.size + closed.size == 2 { return [] }

  var events = List<Event>()
  if (closed[0], opened.size) < (opened[0], closed.size) { events.push(opening) }
  if (closed[closed.size - 1], closed.size) < (opened[opened.size - 1], opened.size) {
    events.push(closing)
  }

  events
}

fn times_of(own: [Entry], event: Event, adjustments: Adjustments) -> List<Moment> {
  var readings = own.filter(entry => entry.event == event).map(entry => entry.reading)
  readings.dedup()
  readings.map(reading => adjustments.apply(reading))
}
