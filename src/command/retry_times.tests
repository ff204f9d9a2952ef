// How a retried call is shown and timed, and what its retries cost.
import server/scenarios { CommandResult, Peers, run_command }
import ../entries { Entry }
import ../samples { numbered, ran, tried, without }
import ./retry_samples {
  backoff, backoff_chain, backoff_timeline, refused_then, refused_try, retried_job, retried_request,
  slow_try,
}
import ./services {
  Logs, Report, chain_heading, log, nothing_missing, report_from, report_of, with_services,
}

with scenarios
with Peers = Logs {}

test "the pause between two tries is the call's own" {
  expect report_of(3000, backoff()) == Report {
    exit_code: 0,
    top: ["r took 3000 ms.", "Retries cost 2690 ms of that."],
    timeline: backoff_timeline,
    chain: backoff_chain,
    rest: [nothing_missing],
  }
}

test "logs that count from 0 give the same report with --first-attempt 0" {
  with_services(() => {
    log("app", ran("r", "", "web", 0, 3000) + backoff())
    from_one = run_command("r --wait 0s")
    Peers.clear()
    log(each("app", "jobs"), ran("r", "", "web", 0, 3000) + backoff(), first_attempt: 0)
    expect run_command("r --wait 0s --first-attempt 0") == from_one
  })
}

test "a call isn't split if its starts and finishes have no numbers" {
  report = report_of(3000, backoff().map(entry => {
    if entry.event is :start | :finish { Entry { ..entry, attempt: none } } else { entry }
  }))

  expect report.exit_code == 0 and report.top == ["r took 3000 ms."]
  expect report.chain == [
    "110 r",
    "2620 │ c [logged more than once, so this may include pauses] [error: deadlock]",
    "180 │ │ q1",
    "90 │ │ q2",
  ]
}

test "a caller's backoff isn't blamed on the network" {
  report = report_of(3000, refused_then(ran("c", "r", "b", 2702, 2898)))
  expect report.timeline[1..] == [
    "10 2890 2890 │ c on b",
    "│ │ - error: refused",
    "│ │ - also logged: sent read 2027-01-06T09:00:02.700Z on web",
    "│ │ - also logged: received read 2027-01-06T09:00:00.015Z on web",
  ]
}

test "a try that was never answered is abandoned" {
  report =
    report_of(1000, without([:received], slow_try()) + refused_try() + tried(3, "b", 700, 900))
  expect report.exit_code == 0 and report.rest == [nothing_missing]
  expect report.top[1] == "Retries cost 600 ms of that."
  expect report.chain == [
    "200 r",
    "45 │ c [between tries]",
    "550 │ │ try 1 of c [never answered, so its share is a guess]",
    "5 │ │ try 2 of c [error: refused]",
    "200 │ │ try 3 of c",
  ]
}

test "a background job waits for its tries, but the request doesn't" {
  with_services(() => {
    log("jobs", ran("r", "", "web", 0, 1000) + retried_job())
    stdout = """
      r took 1000 ms.

      Timeline, in ms from 2027-01-06T09:00:00.000Z on web
        start   took    own
      *     0   1000   1000  |████████████████████|  r on web
         1000  30200  29900  |                   ░>  │ job j
                                                     │ │ - it was queued for 100 ms
         1000    100    100  |                   ░>  │ │ try 1 of j on w1
        31000    200    200  |                    >  │ │ try 2 of j on w2

      {chain_heading}
        1000  100%  r

      No piece is known to be missing.

      """
    expect run_command("r --wait 0s") == CommandResult { stdout }
  })
}

test "retries within a retry are each on the chain, and their cost counts once" {
  (outer, inner) = each(("web", "web"), ("a", "b"))
  entries = numbered(1, ran("c", "r", outer, 100, 500) + ran("d", "c", inner, 150, 200))
    + numbered(2, ran("c", "r", outer, 600, 900) + ran("d", "c", inner, 300, 450))
  report = report_of(1000, entries)
  expect report.top[1] == "Retries cost 500 ms of that."
  expect report.exit_code == 0
    and report.chain == [
      "200 r",
      "100 │ c [between tries]",
      "100 │ │ try 1 of c",
      "100 │ │ │ d [between tries]",
      "50 │ │ │ │ try 1 of d",
      "150 │ │ │ │ try 2 of d",
      "300 │ │ try 2 of c",
    ]
}

test "a request that was itself retried lacks nothing" {
  expect report_from(retried_request()) == Report {
    exit_code: 0,
    top: ["r took 1200 ms.", "Retries cost 900 ms of that."],
    timeline: [
      "0 1200 400 r",
      "0 500 500 │ try 1 of r on w1",
      "│ │ - error: boom",
      "900 300 150 │ try 2 of r on w2",
      "950 150 150 │ │ q on db",
    ],
    chain: [
      "400 r [between tries]",
      "500 │ try 1 of r [error: boom]",
      "150 │ try 2 of r",
      "150 │ │ q",
    ],
    rest: [nothing_missing],
  }
}
