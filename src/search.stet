// Searches both services for a request, and then for each identifier that turns up.
import tasks
import ./entries { Entry, Id }
import ./missing
import ./service { Service }
import ./story
import ./trail { Trail }

const ids_per_search = 100

pub data Findings {
  entries: List<Entry> = [],
  failures: List<Text> = [],  // a message for each service that couldn't be searched to the end
  unreadable: List<Text> = [],  // a message for each line that couldn't be read
  unfollowed: Size = 0,  // how many identifiers were still due when the round reached its limit
  left_out: List<(Id, Int)> = [],  // ancestors with children that may be another request's
  shared_ancestors: Set<Id> = Set(),  // those that are known to be above another request's call
}

// The reasons why there may be more to the story than was found.
pub fn Findings.doubts(self) -> List<Text> {
  @failures + @unreadable + if @unfollowed > 0 { [stopped_at_limit(@unfollowed)] } else { [] }
}

pub fn stopped_at_limit(unfollowed: Size) -> Text {
  count = unfollowed.with_noun("identifier", "identifiers")
  "the search stopped at --limit, with {count} still to follow"
}

// `unreadable` is keyed by the line, since many searches may return the same one.
type Search { trail: Trail, unreadable: Map<Text, Text> = Map() }

// Late entries are waited for until `wait` has passed, with a pause of `interval` between rounds.
// A round that has lasted for `limit` begins no new search.
pub data Patience { wait: Duration, interval: Duration, limit: Duration }

// Searches in rounds, since entries may be indexed late. A late call may leave no other trace, so
// even a story that looks whole is only accepted early once a further round has added nothing.
// `on_waiting` is told what the search is waiting for, whenever that changes.
pub fn gather(
  services: [Service],
  request: Id,
  patience: Patience,
  on_waiting: fn(Str),
) -> Findings {
  // What's reported is the last round, with all of its failures.
  claim last Search.run_round returned findings and identical(findings, result)
  claim trail.all_belong(result.entries, request)

  deadline = Clock.monotonic() + patience.wait
  var search = Search { trail: Trail(request) }, entry_count = 0, last_reason: Text? = none
  loop {
    // The last round begins after the deadline, so that it sees all that was indexed by then.
    is_last = Clock.monotonic() >= deadline
    findings = search.run_round(services, patience.limit)
    if is_last or findings.unfollowed > 0 { return findings }

    reason = reason_to_wait(request, findings)
    if reason is none and findings.entries.size == entry_count { return findings }
    if reason is some(text) and reason != last_reason { on_waiting(text) }
    last_reason = reason
    entry_count = findings.entries.size

    pause = min(patience.interval, deadline - Clock.monotonic())
    if pause > 0s and tasks.sleep(pause) is not :woke { return findings }
    search.trail.revisit_all()
  }
}

// A line that can't be read is no reason, as it will never get better.
fn reason_to_wait(request: Id, findings: Findings) -> Text? {
  if not findings.failures.is_empty() { return findings.failures.join(", and ") }

  told = story.assemble(request, findings.entries, findings.shared_ancestors)
    else return "nothing has been found yet"
  count = missing.pieces(told).size
  if count == 0 { none } else { "{count.with_noun("piece is", "pieces are")} missing" }
}

// Searches until no identifier is due, or until a search ends after `limit`. A service that fails
// isn't asked again in this round, so that one which hangs costs just one timeout.
fn Search.run_round(edit self, services: [Service], limit: Duration) -> Findings {
  claim @trail.request == old @trail.request and trail.all_belong(result.entries, @trail.request)

  // A round only has no failure if every search was answered in full. It then says whether any is
  // still due.
  claim if result.failures.is_empty() and not services.is_empty() {
    @trail.is_followed_to_its_end() == (result.unfollowed == 0)
  }

  claim if result.failures.is_empty() {
    every Service.search returned answer { answer.failure is none }
  }

  deadline = Clock.monotonic() + limit
  var working = List.filled_by(services.size, at => at), failures = List<Text>()
  var unfollowed: Size = 0
  while not working.is_empty() {
    ids = @trail.next_batch(ids_per_search)
    if ids.is_empty() { break }

    answers = tasks.map(working, at => (at, services[at].search(ids)))
    for done, (at, answer) in answers {
      invariant if failures.is_empty()
          and every (_, left) in answers[done..] { left.failure is none } {
        every Service.search returned given { given.failure is none }
      }

      name = services[at].name
      for entry in answer.entries { @trail.add(entry) }
      for damaged in answer.unreadable {
        @unreadable[damaged.line] =
          "an entry in {name} can't be read: {damaged.reason}, in {damaged.line}"
      }

      if answer.failure is some(reason) {
        failures.push("couldn't search {name}: {reason}")
        working.retain(other => other != at)
      }
    }

    if Clock.monotonic() >= deadline {
      unfollowed = @trail.due_count()
      break
    }
  }

  Findings {
    entries: @trail.entries(),
    failures,
    unreadable: @unreadable.values(),
    unfollowed,
    left_out: @trail.left_out(),
    shared_ancestors: @trail.shared_ancestors(),
  }
}
