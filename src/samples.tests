// Short ways to write entries and stories in tests.
import ./entries { Attempt, Entry, Event, Id, Reading }
import ./spans { Span }
import ./story { Story }

// 2027-01-06 at 09:00 UTC, and then this many milliseconds.
pub fn at(ms: Int) -> Moment { Moment.from_seconds(1_799_226_000) + 1ms * ms }

pub fn on(host: Str, ms: Int) -> Reading { Reading { time: at(ms), host } }

// A `parent` of "" stands for none.
pub fn logged(id: Str, parent: Str, event: Event, host: Str, ms: Int) -> Entry {
  Entry { id, event, reading: on(host, ms), parent: Id.of(parent) }
}

pub fn ran(id: Str, parent: Str, host: Str, start: Int, finish: Int) -> List<Entry> {
  [logged(id, parent, :start, host, start), logged(id, parent, :finish, host, finish)]
}

// What the caller logs, on its own machine.
pub fn asked(id: Str, parent: Str, host: Str, sent: Int, received: Int) -> List<Entry> {
  [logged(id, parent, :sent, host, sent), logged(id, parent, :received, host, received)]
}

// A call that's sent from web and never answered. It starts on api 2 ms later.
pub fn unanswered(id: Str, parent: Str, sent: Int, finish: Int) -> List<Entry> {
  [logged(id, parent, :sent, "web", sent)] + ran(id, parent, "api", sent + 2, finish)
}

pub fn as_job(entries: [Entry]) -> List<Entry> {
  entries.map(entry => Entry { ..entry, is_job: true })
}

pub fn tagged(request: Id, entries: [Entry]) -> List<Entry> {
  entries.map(entry => Entry { ..entry, request })
}

pub fn numbered(attempt: Attempt, entries: [Entry]) -> List<Entry> {
  entries.map(entry => Entry { ..entry, attempt })
}

// A try of r's call c, which web sends. It spends 2 ms in transit each way.
pub fn tried(attempt: Attempt, host: Str, sent: Int, received: Int) -> List<Entry> {
  numbered(
    attempt,
    asked("c", "r", "web", sent, received) + ran("c", "r", host, sent + 2, received - 2),
  )
}

// The entries as they'd be logged if this machine's clock were fast by `ms`.
pub fn skewed(host: Str, ms: Int, entries: [Entry]) -> List<Entry> {
  entries.map(entry => {
    if entry.reading.host != host { return entry }
    Entry { ..entry, reading: Reading { time: entry.reading.time + 1ms * ms, host } }
  })
}

pub fn without(events: [Event], entries: [Entry]) -> List<Entry> {
  entries.filter(entry => not events.has(entry.event))
}

// Puts the error on the entries for this event.
pub fn failing(event: Event, error: Str, entries: [Entry]) -> List<Entry> {
  entries.map(entry => if entry.event == event { Entry { ..entry, error } } else { entry })
}

pub fn story_of(entries: [Entry], request: Id = "r", shared_ancestors: Set<Id> = Set()) -> Story {
  story.assemble(request, entries, shared_ancestors) else panic("there are entries")
}

// The request r runs on web from 0 to 1000.
pub fn request_with(entries: [Entry]) -> Story { story_of(ran("r", "", "web", 0, 1000) + entries) }

// Which `sent` and `received` are logged for a call that's retried.
pub type Caller = logs_nothing | logs_the_call | logs_each_try

// One run of a call that's retried, and which of its two entries were kept.
pub data PartlyLogged { pause: u8, length: u8, has_opening: Bool, has_closing: Bool }

// There are few identifiers and hosts, so that generated entries often name the same ones.
pub type Name = r | a | b | c | d | e
pub type Host = web | api | db
pub type SmallAttempt = Int where 1 <= it <= 3

pub data Drawn {
  id: Name,
  parent: Name?,
  request: Name?,
  event: Event,
  host: Host,
  ms: u8,
  is_job: Bool,
  error: Name?,
  attempt: SmallAttempt?,
}

pub fn Drawn.entry(self) -> Entry {
  entry = logged(@id.name, @parent?.name else "", @event, @host.name, @ms)
  Entry {
    ..entry,
    request: Id.of(@request?.name else ""),
    is_job: @is_job,
    error: @error?.name,
    attempt: @attempt,
  }
}

pub fn span(begin: Int, end: Int) -> Span { Span { begin: at(begin), end: at(end) } }
