// Searches both services for a request, and then for each identifier that turns up.
import tasks
import ./entries { Entry, Id }
import ./service { Service }
import ./trail { Trail }

const ids_per_search = 100

pub data Findings {
  entries: List<Entry> = [],
  failures: List<Text> = [],  // a message for each service that couldn't be searched to the end
  unreadable: List<Text> = [],  // a message for each line that couldn't be read
  left_out: List<(Id, Int)> = [],  // ancestors with children that may be another request's
}

// The reasons why there may be more to the story than was found.
pub fn Findings.doubts(self) -> List<Text> { @failures + @unreadable }

// `unreadable` is keyed by the line, since many searches may return the same one.
type Search { trail: Trail, unreadable: Map<Text, Text> = Map() }

pub fn gather(services: [Service], request: Id) -> Findings {
  var search = Search { trail: Trail(request) }
  search.run_round(services)
}

// Searches until no identifier is due. A service that fails isn't asked again in this round, so
// that one which hangs costs just one timeout.
fn Search.run_round(edit self, services: [Service]) -> Findings {
  var working = List.filled_by(services.size, at => at), failures = List<Text>()
  while not working.is_empty() {
    ids = @trail.next_batch(ids_per_search)
    if ids.is_empty() { break }

    for (at, answer) in tasks.map(working, at => (at, services[at].search(ids))) {
      name = services[at].name
      for entry in answer.entries { @trail.add(entry) }
      for damaged in answer.unreadable {
        @unreadable[damaged.line] =
          "an entry in {name} can't be read: {damaged.reason}, in {damaged.line}"
      }

      if answer.failure is some(reason) {
        failures.push("couldn't search {name}: {reason}")
        working.retain(other => other != at)
      }
    }
  }

  Findings {
    entries: @trail.entries(),
    failures,
    unreadable: @unreadable.values(),
    left_out: @trail.left_out(),
  }
}
