// Pairs the entries that share an identifier into one call.
import ./entries { Entry, Event, Id, Reading }

// A call or a background job. Each has at least one of the four readings.
pub data Call {
  id: Id,
  name: Text? = none,
  parent: Id? = none,
  is_job: Bool = false,
  sent: Reading? = none,
  start: Reading? = none,
  finish: Reading? = none,
  received: Reading? = none,
  // What its entries said besides, where they disagreed.
  other_parents: List<Id> = [],
  other_readings: List<(Event, Reading)> = [],
}

// The readings that it has, in the order in which they should have happened.
pub fn Call.readings(self) -> List<(Event, Reading)> {
  var readings = List<(Event, Reading)>()
  if @sent is some(reading) { readings.push((:sent, reading)) }
  if @start is some(reading) { readings.push((:start, reading)) }
  if @finish is some(reading) { readings.push((:finish, reading)) }
  if @received is some(reading) { readings.push((:received, reading)) }
  readings
}

// A parent doesn't wait for a job, unless it logged that it received the job's answer.
pub fn Call.is_background(self) -> Bool { @is_job and @received is none }

pub fn Call.is_unanswered(self) -> Bool { not @is_job and @sent is not none and @received is none }

// Returns the calls in order of their identifiers. The order of the entries makes no difference,
// and nor does an entry that's repeated.
pub fn pair(entries: [Entry]) -> List<Call> {
  sorted = entries.sorted_by(
    entry => (
      entry.id[..],
      Int(entry.event),
      entry.reading.time,
      entry.reading.host[..],
      entry.parent else "",
      entry.name else "",
    )
  )
  sorted.chunks_by(entry => entry.id[..]).map(own => call_of(own))
}

// `own` is one call's entries, in order of event and then of time.
fn call_of(own: [Entry]) -> Call {
  parents = Set.of(own.filter_map(entry => entry.parent)).keys()
  var call = Call {
    id: own[0].id,
    name: own.first_where(entry => entry.name is not none)?.name,
    parent: parents.first(),
    is_job: own.any(entry => entry.is_job),
    sent: own.first_where(entry => entry.event == :sent)?.reading,
    start: own.first_where(entry => entry.event == :start)?.reading,
    finish: own.last_where(entry => entry.event == :finish)?.reading,
    received: own.last_where(entry => entry.event == :received)?.reading,
  }

  used = call.readings()
  call.other_parents = parents.filter(parent => parent != call.parent)
  call.other_readings =
    own.map(entry => (entry.event, entry.reading)).filter(it => not used.has(it))
  call.other_readings.dedup()
  call
}
