// The log entries that a story is made from, and how they're read from a service's JSON.
import json { Json }
import time

pub type Id = Text where not it.is_empty(), "can't be empty"

// A call's own machine logs `start` and `finish`. Its caller's machine may also log when it `sent`
// the call or queued the job, and when it `received` the answer.
pub type Event = sent | start | finish | received

// Which try of a call an entry is from, counting from 1.
pub type Attempt = Int where 1 <= it <= 1_000_000

// The number that the logs give to a call's first try.
pub type FirstAttempt = Int where 0 <= it <= 1, "must be 0 or 1"

// A time, and the machine whose clock it was read from.
pub data Reading { time: Moment, host: Text }

pub data Entry {
  id: Id,
  event: Event,
  reading: Reading,
  parent: Id? = none,
  request: Id? = none,
  name: Text? = none,
  is_job: Bool = false,
  attempt: Attempt? = none,
  error: Text? = none,
}

type Kind = Text where it == "call" or it == "job" or it.is_empty(), "must be call or job"

data Logged is Json {
  id: Id,
  event: Event,
  time: time.Timestamp,
  host: Id,
  parent: Text?,
  request: Text?,
  name: Text?,
  kind: Kind?,
}

// Returns none for an ordinary log line, which a search finds if it mentions an identifier. Fails
// for a line that has one of the four events, but can't be read.
pub fn read(line: json.Node, first_attempt: FirstAttempt = 1) -> Entry? {
  _ = try Event.from_name(try line.at("event").as_text())
  logged = line.decode<Logged>()
  Entry {
    id: logged.id,
    event: logged.event,
    reading: Reading { time: logged.time.moment(), host: logged.host },
    parent: unless_empty(logged.parent),
    request: unless_empty(logged.request),
    name: unless_empty(logged.name),
    is_job: logged.kind == "job",
    attempt: attempt_in(line.at("attempt"), first_attempt),
    error: error_in(line.at("error")),
  }
}

// Logs use these two names for other things too, so a value that doesn't fit is ignored.
fn attempt_in(field: json.Node, first_attempt: FirstAttempt) -> Attempt? {
  number = try field.as_float()  // Some loggers write 2 as 2.0.
  if number != number.floor() { return none }
  Attempt.of(try (number + F64(1 - first_attempt)).to_int())
}

fn error_in(field: json.Node) -> Text? {
  text = try field.as_text()
  if text.is_empty() { none } else { text }
}

// Many loggers write "" for a field that has no value.
fn unless_empty(field: Text?) -> Id? { Id.of(try field) }
