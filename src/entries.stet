// The log entries that a story is made from, and how they're read from a service's JSON.
import json { Json }
import time

pub type Id = Text where not it.is_empty(), "can't be empty"

// A call's own machine logs `start` and `finish`. Its caller's machine may also log when it `sent`
// the call or queued the job, and when it `received` the answer.
pub type Event = sent | start | finish | received

// A time, and the machine whose clock it was read from.
pub data Reading { time: Moment, host: Text }

pub data Entry {
  id: Id,
  event: Event,
  reading: Reading,
  parent: Id? = none,
  request: Id? = none,
  name: Text? = none,
  is_job: Bool = false,
}

type Kind = Text where it == "call" or it == "job" or it.is_empty(), "must be call or job"

data Logged is Json {
  id: Id,
  event: Event,
  time: time.Timestamp,
  host: Id,
  parent: Text?,
  request: Text?,
  name: Text?,
  kind: Kind?,
}

// Returns none for an ordinary log line, which a search finds if it mentions an identifier. Fails
// for a line that has one of the four events, but can't be read.
pub fn read(line: json.Node) -> Entry? {
  _ = try Event.from_name(try line.at("event").as_text())
  logged = line.decode<Logged>()
  Entry {
    id: logged.id,
    event: logged.event,
    reading: Reading { time: logged.time.moment(), host: logged.host },
    parent: unless_empty(logged.parent),
    request: unless_empty(logged.request),
    name: unless_empty(logged.name),
    is_job: logged.kind == "job",
  }
}

// Many loggers write "" for a field that has no value.
fn unless_empty(field: Text?) -> Id? { Id.of(try field) }
