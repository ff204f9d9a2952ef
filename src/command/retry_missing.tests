// What a retried call is said to lack.
import server/scenarios { Peers, run_command }
import ../entries { Attempt, Entry }
import ../samples { as_job, asked, failing, logged, ran, tagged, tried }
import ./retry_samples {
  first_and_second, refused_then, retried, retried_job, retried_request, run_with, sending,
  slow_try,
}
import ./services { Logs, log, nothing_missing, report_from, report_of, timed, with_services }

with scenarios
with Peers = Logs {}

// ## Tries

test "a try that's missing between two others makes the call's own time a bound" {
  report = report_of(1000, slow_try() + tried(3, "b", 700, 900))
  expect report.timeline[..2] == ["0 1000 200 r on web", "100 800 ≤100 │ c [1 try missing]"]
  expect report.exit_code == 1 and report.rest == ["Missing", "c: 1 try missing"]
}

test "if the first tries are missing, the call's start is only a bound" {
  report = report_of(1000, tried(3, "b", 700, 900))
  expect report.timeline[..2] == ["0 1000 ≤800 r on web", "≤700 ≥200 ? │ c [2 tries missing]"]
  expect report.exit_code == 1 and report.rest == ["Missing", "c: 2 tries missing"]
}

test "a sending with no number shows when a call began, even if its first tries are missing" {
  report = report_of(1000, tried(3, "b", 700, 900) + [logged("c", "r", :sent, "web", 100)])
  expect report.timeline[1] == "100 800 ≤600 │ c [2 tries missing]"
}

test "a try's lost finish is missing from that try alone" {
  report =
    report_of(1000, retried_job().filter(entry => entry.attempt != 1 or entry.event != :finish))
  expect report.exit_code == 1 and report.rest == ["Missing", "try 1 of j: finish missing"]
}

test "a retried request whose first try is lost lacks just that" {
  report = report_from(retried_request().filter(entry => entry.attempt != 1))
  expect report.exit_code == 1 and report.rest == ["Missing", "r: 1 try missing"]
}

test "the search waits for a late try" {
  with_services(() => {
    log("app", ran("r", "", "web", 0, 1000) + tried(2, "b", 700, 900))
    log("jobs", slow_try(), late_by: 7s)
    run = run_command("r")
    expect run.exit_code == 0 and run.stdout.contains("try 1 of c on a")
    expect run.stderr == "request-story: asking again: 1 piece is missing\n"
  })
}

// ## Runs of a call that isn't split

// The second run has no entries.
fn busy_then_answered(numbers: (Attempt?, Attempt?)) -> List<Entry> {
  sending(numbers.0, 100, 300, "busy")
    + run_with("busy", "a", 102, 298)
    + sending(numbers.1, 400, 900)
}

const lacks_a_run: List<Text> = ["Missing", "c: start missing", "c: finish missing"]

test "a story isn't whole without the run that gave the answer" {
  report = report_of(1000, busy_then_answered(first_and_second()))
  expect report.exit_code == 1 and report.rest == lacks_a_run
  expect report.timeline[1] == "100 800 800 │ c on a [start missing, finish missing]"
  expect report.shares() == ["200 r", "800 │ c"]
}

test "a story isn't whole without the run of a sending that wasn't answered" {
  report = report_of(1000, busy_then_answered((none, none))[..5])
  expect report.exit_code == 1 and report.rest == lacks_a_run
}

test "a proxy that logs the same error doesn't excuse a lost run" {
  proxy =
    failing(:received, "busy", asked("c", "r", "p", 101, 299)) + asked("c", "r", "p", 401, 899)
  report = report_of(1000, busy_then_answered((none, none)) + proxy)
  expect report.exit_code == 1 and report.rest == lacks_a_run
  expect report.timeline[1] == "100 800 800 │ c on a [start missing, finish missing]"
  expect report.shares() == ["200 r", "800 │ c"]
}

test "a lost run's child needn't fit the run that was found" {
  others = ran("q", "c", "db", 410, 560) + ran("d", "r", "db", 920, 980)
  report = report_of(1000, busy_then_answered((none, none)) + others)
  expect report.exit_code == 1 and report.rest == lacks_a_run
  expect report.shares() == ["140 r", "650 │ c", "150 │ │ q", "60 │ d"]
}

test "a job that was queued again lacks a run, so its times are only bounds" {
  job = [logged("j", "r", :sent, "web", 100), logged("j", "r", :sent, "web", 400)]
    + failing(:finish, "boom", ran("j", "r", "w", 200, 300))
  report = report_of(1000, as_job(job))
  expect report.exit_code == 1
    and report.rest == ["Missing", "j: start missing", "j: finish missing"]
  expect report.timeline[1] == "≤200 ≥100 ? │ job j on w [start missing, finish missing]"
}

test "a sending that was refused needs no run" {
  run = each(ran("c", "r", "b", 2702, 2898), run_with("deadlock", "b", 2702, 2898))
  report = report_of(3000, refused_then(run))
  expect report.exit_code == 0 and report.rest == [nothing_missing]
  expect report.timeline[1] == "10 2890 2890 │ c on b"
}

test "a sending that's logged twice needs one run" {
  entries = each(
    sending(none, 100, 300) + asked("c", "r", "p", 101, 299) + ran("c", "r", "a", 102, 298),
    busy_then_answered((1, 2)) + ran("c", "r", "b", 402, 898) + sending(none, 99, 901),
  )
  report = report_of(1000, entries)
  expect report.exit_code == 0 and report.rest == [nothing_missing]
}

test "the search waits for a late run" {
  with_services(() => {
    log("app", ran("r", "", "web", 0, 1000) + busy_then_answered((none, none)))
    log("jobs", ran("c", "r", "b", 402, 898), late_by: 5s)
    run = run_command("r")
    expect run.exit_code == 0 and run.stdout.contains("finish read 2027-01-06T09:00:00.298Z on a")
    expect run.stderr == "request-story: asking again: 2 pieces are missing\n"
  })
}

// ## Parents

test "a retried request is confirmed by one more round, as any whole story is" {
  with_services(() => {
    log("app", retried_request())
    (run, took) = timed("r")
    expect run.exit_code == 0 and run.stderr == "" and 2s <= took < 3s
  })
}

test "a request's retried ancestor lacks nothing" {
  report = report_from(retried("p") + ran("r", "p", "db", 950, 1100))
  expect report.exit_code == 0 and report.chain == ["150 r"] and report.rest == [nothing_missing]
}

test "a split call's lost parent is one piece, of the call" {
  report = report_of(1300, tagged("r", retried("s")))
  expect report.timeline.filter(line => line.contains("[")) == ["0 1200 400 s [no parent recorded]"]
  expect report.exit_code == 1
    and report.rest == [
      "Missing",
      "s: no parent recorded",
      "Time in calls that are cut off from the request may be counted as another call's own.",
    ]
}
