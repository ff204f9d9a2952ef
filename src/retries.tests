import ./entries { Entry, Event }
import ./remarks
import ./samples { Caller, as_job, asked, at, failing, numbered, ran, span, story_of, without }

fn cost_of(entries: [Entry]) -> Duration {
  told = story_of(entries)
  cost(told, chain.find(told))
}

fn run(attempt: Attempt, start: Int, finish: Int) -> List<Entry> {
  numbered(attempt, ran("c", "r", "web", start, finish))
}

test "a try is only a cost of retrying if a higher one is on the chain" {
  request = ran("r", "", "web", 0, 1000)
  expect cost_of(request + run(1, 100, 900) + run(2, 200, 300)) == 0s
  expect cost_of(request + run(1, 0, 50) + run(2, 100, 900) + run(3, 200, 300)) == 100ms
  expect cost_of(request + run(2, 0, 50) + run(1, 100, 900)) == 850ms
}

test "another call's tries don't make this one's last try a cost of retrying" {
  other = numbered(7, ran("d", "r", "web", 950, 960))
  expect cost_of(ran("r", "", "web", 0, 1000) + run(1, 0, 50) + run(2, 60, 900) + other) == 60ms
}

test "a job that's asked about by its own identifier has the cost of its own retries" {
  job = numbered(1, ran("r", "", "w1", 0, 100)) + numbered(2, ran("r", "", "w2", 900, 950))
  expect cost_of(as_job(job)) == 900ms
}

test "a try with no finish covers its children, unless they may be a later try's" {
  hung = without([:finish], run(2, 0, 50)) + ran("q", "c", "web", 500, 600)
  (later, took) = each(
    (List<Entry>(), 600ms),
    (run(3, 800, 900), 600ms),
    (run(4, 800, 900), 0s),
    (run(3, 800, 900) + without([:start], run(4, 490, 700)), 0s),
  )
  told = story_of(hung + later, request: "c")
  line = told.lines[told.root + 1]
  expect line.span?.length() == took and not line.is_exact()
}

// ## Retries that really happened, by clocks that are right, with any of their entries lost

type Tick = Int where 0 <= it <= 9
type Ending = answered | timed_out | refused

// A try is sent after a `pause`, and starts once it has been `queued`. It then makes one call.
data Happened { pause: Tick, queued: Tick, length: Tick, ending: Ending, lost: List<Event> }
type History = List<Happened> where it.size <= 5

// With nothing left from one side, a timeout is the same as a fast clock, as NOTES.md says.
fn Happened.ending_for(self, caller: Caller) -> Ending {
  if caller != :logs_each_try or (@lost.has(:sent) and @lost.has(:received)) { return :answered }
  @ending
}

// Returns the entries, and each millisecond in which some try was under way. If the last tries have
// no entries, their children are left out too, as nothing could tell those from an earlier try's.
fn log_of(history: [Happened], caller: Caller) -> (List<Entry>, Set<Int>) {
  var entries = ran("r", "", "web", 0, 400), busy = Set<Int>(), now = 0
  var children = List<Entry>()
  for index, it in history {
    ending = it.ending_for(caller)
    sent = now + it.pause
    (start, finish) = (sent + it.queued, sent + it.queued + it.length + 2)
    now = if ending == :answered { finish + 1 } else { sent + 1 }

    var own = if caller == :logs_each_try { asked("c", "r", "web", sent, now) } else { [] }
    if ending != :answered { own = failing(:received, ending.name, own) }
    if ending != :refused {
      own += ran("c", "r", "api{index}", start, finish)
      children += ran("q{index}", "c", "db{index}", start + 1, finish - 1)
      for ms in sent..finish { busy.add(ms) }
    }

    for ms in sent..now { busy.add(ms) }
    kept = numbered(index + 1, without(it.lost, own))
    if not kept.is_empty() { entries += kept + replace(edit children, []) }
  }

  if caller == :logs_the_call { entries += asked("c", "r", "web", 0, now) }
  (entries, busy)
}

test "no try is blamed for a pause, no clock is moved, and nothing is out of order" (
  history: History,
) {
  (entries, busy) = log_of(history, each(Caller.all))
  if not entries.any(entry => (entry.attempt else 1) > 1) { return }

  told = story_of(entries)
  expect told.clocks.adjustments.is_empty()
  for line in 0..told.lines.size {
    expect not remarks.about(told, line).any(remark => remark.starts_with("out of order"))
  }

  for link in chain.find(told) {
    if told.lines[link.line].row.attempt is none { continue }
    for ms in (link.span.begin - at(0)).ms()..(link.span.end - at(0)).ms() { expect busy.has(ms) }
  }
}

// ## One deadline around all the tries, by clocks that are right

type Deadline = Int where 0 <= it <= 40
type Tries = List<Happened> where 2 <= it.size <= 5

// Tries start in order, but may overlap, and go on whatever the deadline. Each calls a call that's
// retried too. Their caller may log each try, but logs no answer once it has given up.
fn log_of_tries(history: [Happened], deadline: Int, caller: Caller) -> List<Entry> {
  var entries = List<Entry>(), start = 0
  for index, it in history {
    ending = it.ending_for(caller)
    sent = start + it.pause
    start = sent + it.queued
    finish = start + 3 * it.length + 2
    received = if ending == :answered { finish } else { sent }

    var own = if caller == :logs_each_try { asked("c", "r", "web", sent, received) } else { [] }
    if ending != :answered { own = failing(:received, ending.name, own) }
    if received > deadline { own = without([:received], own) }
    if ending != :refused {
      own += ran("c", "r", "api{index}", start, finish)
      entries += numbered(1, ran("q{index}", "c", "db{index}", start, start + 1))
      entries += numbered(2, ran("q{index}", "c", "spare{index}", start + 1, finish))
    }

    entries += numbered(index + 1, without(it.lost, own))
  }

  entries
}

test "whatever goes on after a caller gave up moves no clock, and isn't part of its wait" (
  history: Tries,
  deadline: Deadline,
  is_job: Bool,
) {
  // Nothing shows a lost try above the highest that's found.
  logged = log_of_tries(history, deadline, each(Caller.logs_the_call, Caller.logs_each_try))
  if not logged.any(entry => entry.id == "c" and entry.attempt == history.size) { return }

  whole = failing(:received, "deadline", asked("c", "r", "web", 0, deadline))
  request = ran("r", "", "web", 0, deadline + each(0, 400))
  told = story_of(request + logged + if is_job { as_job(whole) } else { whole })
  expect told.clocks.adjustments.is_empty()
  expect told.lines[1].span == span(0, deadline) and told.lines[1].has_end
  expect remarks.about(told, 1) == ["error: deadline"]

  // An answer in the instant of the first sending may be an earlier run's, which makes that a
  // bound.
  expect told.lines[1].has_begin
    or logged.any(it => it.event == :received and it.reading.time == at(0))
  for line in 0..told.lines.size {
    expect not remarks.about(told, line).any(remark => remark.starts_with("out of order"))
  }
}
