import ./calls
import ./entries { Entry }
import ./samples {
  Host, as_job, asked, at, failing, logged, numbered, on, ran, skewed, tried, without,
}
import ./tries

// The request runs on web from 0 to 1000.
fn clocks_with(entries: [Entry]) -> Clocks {
  reconcile(tries.pair(ran("r", "", "web", 0, 1000) + entries), "web")
}

fn moved(entries: [Entry], host: Str) -> Duration {
  clocks_with(entries).adjusted(on(host, 0)) - at(0)
}

test "a call that lies within its parent moves no clock" {
  expect moved(ran("a", "r", "db", 0, 1000), "db") == 0s
}

test "a slow clock is set forward, and a fast one back, no further than needed" {
  expect moved(ran("a", "r", "db", -30, 100), "db") == 30ms
  expect moved(ran("a", "r", "db", 900, 1200), "db") == -200ms
}

test "the caller's own entries pin the adjustment down" {
  clocks = clocks_with(asked("a", "r", "web", 100, 300) + ran("a", "r", "db", 5102, 5297))
  expect clocks.adjustment("db") == -4997ms
  expect clocks.bases.get("db")
    == Basis { limits: Limits { least: -5002ms, most: -4997ms }, is_assumed: false }
}

test "an adjustment that a timeout could also explain is marked as assumed" {
  expect clocks_with(ran("a", "r", "db", 900, 1200)).bases.get("db")?.is_assumed == true
}

test "a call that was never answered, or is longer than its parent, moves no clock" {
  timed_out = ran("a", "r", "db", 802, 1500) + [logged("a", "r", :sent, "web", 100)]
  expect moved(timed_out, "db") == 0s
  expect moved(ran("a", "r", "db", 10, 3000), "db") == 0s
}

test "a job may finish after its parent, but can't start before it" {
  expect moved(as_job(ran("j", "r", "worker", 5000, 6000)), "worker") == 0s
  expect moved(as_job(ran("j", "r", "worker", -400, 6000)), "worker") == 400ms
}

test "a call back to the reference machine doesn't move it" {
  entries = ran("a", "r", "api", 100, 500) + ran("b", "a", "web", 50, 300)
  expect moved(entries, "web") == 0s and moved(entries, "api") == -50ms
}

test "a call that doesn't fit moves only the clocks that have to move" {
  entries = ran("a", "r", "db", -30, 100) + ran("b", "r", "api", 5, 100)
  expect moved(entries, "db") == 30ms and moved(entries, "api") == 0s
}

test "a fast clock is set back far enough to leave the machines that it calls alone" {
  entries = ran("a", "r", "api", 5100, 5300) + ran("b", "a", "db", 110, 290)
  expect moved(entries, "db") == 0s and moved(entries, "api") == -4990ms
}

test "a parent that only its caller logged still bounds its children" {
  parent = asked("a", "r", "web", 100, 300)
  expect moved(parent + ran("b", "a", "db", 50, 150), "db") == 50ms
  expect moved(parent + ran("b", "a", "db", 250, 350), "db") == -50ms
}

test "a call whose parent's start is lost still can't begin before the request" {
  entries = [logged("a", "r", :finish, "web", 900)] + ran("b", "a", "db", -4890, -4110)
  expect moved(entries, "db") == 4890ms
}

test "of two orders that contradict each other, the one that needs less adjustment wins" {
  entries = asked("a", "r", "web", 100, 200) + ran("a", "r", "db", 90, 500)
  expect moved(entries, "db") == 10ms
}

test "once a caller has given up, its answer limits neither the call nor that call's children" {
  timed_out = failing(:received, "timeout", asked("a", "r", "web", 100, 600))
  hung = [logged("a", "r", :start, "api", 2000)] + ran("b", "a", "db", 2010, 2020)
  expect moved(timed_out + hung, each("api", "db")) == 0s
  expect moved(timed_out + ran("a", "r", "api", 2000, 2050), "api") == 0s
  expect moved(timed_out + ran("a", "r", "api", 70, 2050), "api") == 30ms
}

test "each try pins down its own machine's clock" {
  retried = skewed("a", 5000, tried(1, "a", 10, 210)) + skewed("b", -5000, tried(2, "b", 700, 900))
  expect moved(retried, "a") == -4998ms and moved(retried, "b") == 4998ms
}

test "a split call's child need only fit the whole call" {
  retried = tried(1, "a", 10, 210) + tried(2, "b", 700, 900)
  expect moved(retried + ran("q", "c", "db", 300, 400), "db") == 0s
  expect moved(retried + ran("q", "c", "db", 4, 100), "db") == 8ms
}

test "a try has to fit its call's sending and answer, and its call's parent" {
  runs = numbered(1, ran("c", "r", "a", -50, 0)) + numbered(2, ran("c", "r", "b", 1100, 1200))
  expect moved(runs, "a") == 50ms and moved(runs, "b") == -200ms

  answered = runs + asked("c", "r", "web", 100, 900)
  expect moved(answered, "a") == 150ms and moved(answered, "b") == -300ms
  expect moved(without([:received], answered), "b") == 0s and moved(as_job(runs), "b") == 0s
}

test "a try that timed out, and its children, may go on after the retry was answered" {
  slow =
    failing(:received, "timeout", asked("c", "r", "web", 100, 600)) + ran("c", "r", "a", 800, 5000)
  lost = each(Event.sent, Event.start, Event.finish, Event.received)
  entries = numbered(1, without([lost], slow))
    + tried(2, "b", 700, 900)
    + ran("late", "c", "db", 4000, 4100)
    + ran("early", "c", "api", 710, 720)
  expect moved(entries, each("a", "b", "db", "api")) == 0s
}

test "after a deadline, a wrong clock is still moved by all but the call's answer" {
  deadline = failing(:received, "deadline", asked("c", "r", "web", 100, 600))
  entries =
    deadline + numbered(1, ran("c", "r", "a", 70, 200)) + numbered(2, ran("c", "r", "b", 500, 1800))
  expect moved(entries, "a") == 30ms and moved(entries, "b") == 0s
  expect moved(entries + ran("q", "c", "db", 1700, 1900), "b") == 100ms
  expect moved(deadline + skewed("b", 5000, tried(2, "b", 300, 400)), "b") == -4998ms
}

test "a split call's own answer is reconciled, even if a try's answer is later" {
  expect moved(tried(2, "b", 700, 900) + [logged("c", "r", :received, "proxy", -5)], "proxy")
    == 905ms
}

test "a retry with no sending or start may have overtaken a try that timed out in a queue" {
  queued = failing(:received, "timeout", asked("c", "r", "web", 0, 10)) + ran("c", "r", "a", 90, 95)
  retry = each(without([:sent, :start], tried(2, "b", 10, 100)), tried(3, "b", 200, 300))
  expect moved(numbered(1, queued) + retry + ran("q", "c", "db", 20, 30), "db") == 0s
}

test "the child of a try that was lost isn't moved into a later one" {
  expect moved(tried(2, "b", 700, 900) + ran("q", "c", "db", 20, 200), "db") == 0s
}

data Hop { host: Host, delay: u8, logs_sending: Bool }

test "however far off the clocks are, nested calls end up nested" (
  hops: List<Hop>,
  errors: [i32; 3],
) {
  var entries = List<Entry>(), caller = Host.web, begin = 0, end = 1_000_000
  entries += ran("0", "", "web", begin + errors[0], end + errors[0])
  for at, hop in hops {
    (id, parent) = ("{at + 1}", "{at}")
    error = Int(errors[Int(caller)])
    if hop.logs_sending {
      entries += asked(id, parent, caller.name, begin + error, end + error)
    }

    begin += hop.delay
    end -= hop.delay / 2
    caller = hop.host
    own_error = Int(errors[Int(caller)])
    entries += ran(id, parent, caller.name, begin + own_error, end + own_error)
  }

  // The entries were written from the outside in.
  clocks = reconcile(calls.pair(entries), "web")
  times = entries.map(entry => clocks.adjusted(entry.reading))
  for at in 2..times.size by 2 {
    expect times[at - 2] <= times[at] <= times[at + 1] <= times[at - 1]
  }
}

test "whichever starts are lost, no call is left before one that it descends from" (
  hops: List<(Hop, Bool)>,
  errors: [i32; 3],
) {
  var entries = ran("0", "", "web", errors[0], 1_000_000 + Int(errors[0])), begin = 0
  for at, (hop, has_start) in hops {
    (id, parent, error) = ("{at + 1}", "{at}", Int(errors[Int(hop.host)]))
    begin += hop.delay
    if has_start {
      entries.push(logged(id, parent, :start, hop.host.name, begin + error))
    }

    entries.push(logged(id, parent, :finish, hop.host.name, 1_000_000 - begin + error))
  }

  // The entries were written from the outside in.
  clocks = reconcile(calls.pair(entries), "web")
  for at, above in entries {
    if above.event != :start { continue }
    expect entries[at..].all(
      below => clocks.adjusted(above.reading) <= clocks.adjusted(below.reading)
    )
  }
}
