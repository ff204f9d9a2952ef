import server/scenarios { CommandResult, Peers, run_command }
import ./command/services {
  Logs, Report, chain_heading, log, nothing_missing, report_from, report_of, timed, with_services,
}
import ./entries { Attempt, Entry }
import ./samples {
  as_job, asked, failing, logged, numbered, ran, skewed, tagged, tried, unanswered, without,
}

with scenarios
with Peers = Logs {}

// ## Abandoned calls

test "a hedged call that was abandoned doesn't take the blame for what came after it" {
  with_services(() => {
    log("app", ran("r", "", "web", 0, 1000) + unanswered("h1", "r", 100, 5000))
    log("app", ran("h2", "r", "api", 200, 300) + ran("pay", "r", "bank", 310, 990))
    stdout = """
      r took 1000 ms.

      Timeline, in ms from 2027-01-06T09:00:00.000Z on web
        start  took   own
      *     0  1000   100  |████████████████████|  r on web
      *   100  4900  4900  |  ██████████████████>  │ h1 on api
                                                   │ │ - its caller logged no answer
                                                   │ │ - it outlasted its parent by 4000 ms
      *   200   100   100  |    ██              |  │ h2 on api
      *   310   680   680  |      ██████████████|  │ pay on bank

      {chain_heading}
        120   12%  r
        100   10%  │ h1 [never answered, so its share is a guess]
        100   10%  │ h2
        680   68%  │ pay

      No piece is known to be missing.

      """
    expect run_command("r --wait 0s") == CommandResult { stdout }
  })
}

test "a call that timed out is blamed until its fallback began" {
  with_services(() => {
    log("app", ran("r", "", "web", 0, 1000) + unanswered("c", "r", 100, 5000))
    log("app", ran("f", "r", "db", 610, 990))
    expect run_command("r --wait 0s").stdout.split_text("\n\n").get(2) == """
      {chain_heading}
        110   11%  r
        510   51%  │ c [never answered, so its share is a guess]
        380   38%  │ f
      """
  })
}

test "a call that timed out is blamed to the end, if the only other call was early and short" {
  with_services(() => {
    log("app", ran("r", "", "web", 0, 1000) + unanswered("c", "r", 100, 5000))
    log("app", ran("f", "r", "db", 110, 150))
    expect run_command("r --wait 0s").stdout.split_text("\n\n").get(2) == """
      {chain_heading}
        100   10%  r
        900   90%  │ c [never answered, so its share is a guess]
      """
  })
}

// ## Tries and errors

fn timed_out() -> List<Entry> {
  failing(:received, "timeout", asked("c", "r", "web", 100, 600))
}

test "a timeout in a queue moves no clock" {
  report = report_of(1000, timed_out() + ran("c", "r", "a", 900, 950))
  expect report == Report {
    exit_code: 0,
    top: ["r took 1000 ms."],
    timeline: [
      "0 1000 500 r on web",
      "100 500 500 │ c on a",
      "│ │ - error: timeout",
      "│ │ - it finished 350 ms after its caller gave up",
    ],
    chain: ["500 r", "500 │ c [error: timeout]"],
    rest: [nothing_missing],
  }
}

test "if the finish has an error too, the caller didn't give up" {
  report = report_of(1000, timed_out() + failing(:finish, "timeout", ran("c", "r", "a", 900, 950)))
  expect report.exit_code == 0 and report.rest[1] == "a by -350 ms (-800 to -350 would fit)"
  expect report.timeline.count(line => line.contains("error: timeout")) == 1
  expect not report.timeline.any(line => line.contains("gave up"))
}

fn backoff() -> List<Entry> {
  failing(:finish, "deadlock", tried(1, "a", 10, 210))
    + tried(2, "b", 2700, 2900)
    + ran("q1", "c", "db", 20, 200)
    + ran("q2", "c", "db", 2710, 2800)
}

const backoff_timeline: List<Text> = [
  "0 3000 110 r on web",
  "10 2890 2490 │ c",
  "10 200 20 │ │ try 1 of c on a",
  "│ │ │ - error: deadlock",
  "│ │ │ - 4 ms of this was in transit or in a queue",
  "20 180 180 │ │ │ q1 on db",
  "2700 200 110 │ │ try 2 of c on b",
  "│ │ │ - 4 ms of this was in transit or in a queue",
  "2710 90 90 │ │ │ q2 on db",
]

const backoff_chain: List<Text> = [
  "110 r",
  "2490 │ c [between tries]",
  "20 │ │ try 1 of c [error: deadlock]",
  "180 │ │ │ q1",
  "110 │ │ try 2 of c",
  "90 │ │ │ q2",
]

test "the pause between two tries is the call's own" {
  expect report_of(3000, backoff()) == Report {
    exit_code: 0,
    top: ["r took 3000 ms.", "Retries cost 2690 ms of that."],
    timeline: backoff_timeline,
    chain: backoff_chain,
    rest: [nothing_missing],
  }
}

test "logs that count from 0 give the same report with --first-attempt 0" {
  with_services(() => {
    log("app", ran("r", "", "web", 0, 3000) + backoff())
    from_one = run_command("r --wait 0s")
    Peers.clear()
    log(each("app", "jobs"), ran("r", "", "web", 0, 3000) + backoff(), first_attempt: 0)
    expect run_command("r --wait 0s --first-attempt 0") == from_one
  })
}

test "a call isn't split if its starts and finishes have no numbers" {
  report = report_of(3000, backoff().map(entry => {
    if entry.event is :start | :finish { Entry { ..entry, attempt: none } } else { entry }
  }))

  expect report.exit_code == 0 and report.top == ["r took 3000 ms."]
  expect report.chain == [
    "110 r",
    "2620 │ c [logged more than once, so this may include pauses] [error: deadlock]",
    "180 │ │ q1",
    "90 │ │ q2",
  ]
}

test "each try has the clock remarks for its own readings" {
  report = report_of(3000, skewed("a", 5000, skewed("b", -5000, backoff())))
  expect report.exit_code == 0 and report.chain == backoff_chain
  expect report.timeline
    == backoff_timeline[..4]
      + [
        "│ │ │ - clock: start read 2027-01-06T09:00:05.012Z on a, adjusted by -4998 ms",
        "│ │ │ - clock: finish read 2027-01-06T09:00:05.208Z on a, adjusted by -4998 ms",
      ]
      + backoff_timeline[4..7]
      + [
        "│ │ │ - clock: start read 2027-01-06T08:59:57.702Z on b, adjusted by +4998 ms",
        "│ │ │ - clock: finish read 2027-01-06T08:59:57.898Z on b, adjusted by +4998 ms",
      ]
      + backoff_timeline[7..]
  expect report.rest == [
    "Clocks adjusted to agree with web",
    "a by -4998 ms (-5002 to -4998 would fit)",
    "b by +4998 ms (+4998 to +5002 would fit)",
    nothing_missing,
  ]
}

fn slow_try() -> List<Entry> { numbered(1, timed_out() + ran("c", "r", "a", 102, 5000)) }

fn refused_try() -> List<Entry> {
  numbered(2, failing(:received, "refused", asked("c", "r", "web", 650, 655)))
}

test "a timeout and a refusal leave nothing missing or out of order" {
  expect report_of(1000, slow_try() + refused_try() + tried(3, "b", 700, 900)) == Report {
    exit_code: 0,
    top: ["r took 1000 ms.", "Retries cost 600 ms of that."],
    timeline: [
      "0 1000 200 r on web",
      "100 800 95 │ c",
      "100 500 500 │ │ try 1 of c on a",
      "│ │ │ - error: timeout",
      "│ │ │ - it finished 4400 ms after its caller gave up",
      "650 5 5 │ │ try 2 of c",
      "│ │ │ - error: refused",
      "700 200 200 │ │ try 3 of c on b",
      "│ │ │ - 4 ms of this was in transit or in a queue",
    ],
    chain: [
      "200 r",
      "95 │ c [between tries]",
      "500 │ │ try 1 of c [error: timeout]",
      "5 │ │ try 2 of c [error: refused]",
      "200 │ │ try 3 of c",
    ],
    rest: [nothing_missing],
  }
}

test "a try that was never answered is abandoned" {
  report =
    report_of(1000, without([:received], slow_try()) + refused_try() + tried(3, "b", 700, 900))
  expect report.exit_code == 0 and report.rest == [nothing_missing]
  expect report.top[1] == "Retries cost 600 ms of that."
  expect report.chain == [
    "200 r",
    "45 │ c [between tries]",
    "550 │ │ try 1 of c [never answered, so its share is a guess]",
    "5 │ │ try 2 of c [error: refused]",
    "200 │ │ try 3 of c",
  ]
}

test "a try that's missing between two others makes the call's own time a bound" {
  report = report_of(1000, slow_try() + tried(3, "b", 700, 900))
  expect report.timeline[..2] == ["0 1000 200 r on web", "100 800 ≤100 │ c [1 try missing]"]
  expect report.exit_code == 1 and report.rest == ["Missing", "c: 1 try missing"]
}

test "if the first tries are missing, the call's start is a bound too" {
  report = report_of(1000, tried(3, "b", 700, 900))
  expect report.timeline[..2] == ["0 1000 ≤800 r on web", "≤700 ≥200 ? │ c [2 tries missing]"]
  expect report.exit_code == 1 and report.rest == ["Missing", "c: 2 tries missing"]
}

test "a sending with no number shows when a call began, even if its first tries are missing" {
  report = report_of(1000, tried(3, "b", 700, 900) + [logged("c", "r", :sent, "web", 100)])
  expect report.timeline[1] == "100 800 ≤600 │ c [2 tries missing]"
}

test "it waits for a late try" {
  with_services(() => {
    log("app", ran("r", "", "web", 0, 1000) + tried(2, "b", 700, 900))
    log("jobs", slow_try(), late_by: 7s)
    run = run_command("r")
    expect run.exit_code == 0 and run.stdout.contains("try 1 of c on a")
    expect run.stderr == "request-story: asking again: 1 piece is missing\n"
  })
}

fn retried_job() -> List<Entry> {
  as_job([logged("j", "r", :sent, "web", 900)])
    + numbered(1, ran("j", "r", "w1", 1000, 1100))
    + numbered(2, ran("j", "r", "w2", 31_000, 31_200))
}

test "a background job waits for its tries, but the request doesn't" {
  with_services(() => {
    log("jobs", ran("r", "", "web", 0, 1000) + retried_job())
    stdout = """
      r took 1000 ms.

      Timeline, in ms from 2027-01-06T09:00:00.000Z on web
        start   took    own
      *     0   1000   1000  |████████████████████|  r on web
         1000  30200  29900  |                   ░>  │ job j
                                                     │ │ - it was queued for 100 ms
         1000    100    100  |                   ░>  │ │ try 1 of j on w1
        31000    200    200  |                    >  │ │ try 2 of j on w2

      {chain_heading}
        1000  100%  r

      No piece is known to be missing.

      """
    expect run_command("r --wait 0s") == CommandResult { stdout }
  })
}

test "a try's lost finish is missing from that try alone" {
  report =
    report_of(1000, retried_job().filter(entry => entry.attempt != 1 or entry.event != :finish))
  expect report.exit_code == 1 and report.rest == ["Missing", "try 1 of j: finish missing"]
}

test "retries within a retry" {
  (outer, inner) = each(("web", "web"), ("a", "b"))
  entries = numbered(1, ran("c", "r", outer, 100, 500) + ran("d", "c", inner, 150, 200))
    + numbered(2, ran("c", "r", outer, 600, 900) + ran("d", "c", inner, 300, 450))
  report = report_of(1000, entries)
  expect report.top[1] == "Retries cost 500 ms of that."
  expect report.exit_code == 0
    and report.chain == [
      "200 r",
      "100 │ c [between tries]",
      "100 │ │ try 1 of c",
      "100 │ │ │ d [between tries]",
      "50 │ │ │ │ try 1 of d",
      "150 │ │ │ │ try 2 of d",
      "300 │ │ try 2 of c",
    ]
}

// ## A retried call with no parent

fn retried(id: Str) -> List<Entry> {
  numbered(1, failing(:finish, "boom", ran(id, "", "w1", 0, 500)))
    + numbered(2, ran(id, "", "w2", 900, 1200))
}

fn retried_request() -> List<Entry> { retried("r") + ran("q", "r", "db", 950, 1100) }

test "a request that was itself retried lacks nothing" {
  expect report_from(retried_request()) == Report {
    exit_code: 0,
    top: ["r took 1200 ms.", "Retries cost 900 ms of that."],
    timeline: [
      "0 1200 400 r",
      "0 500 500 │ try 1 of r on w1",
      "│ │ - error: boom",
      "900 300 150 │ try 2 of r on w2",
      "950 150 150 │ │ q on db",
    ],
    chain: [
      "400 r [between tries]",
      "500 │ try 1 of r [error: boom]",
      "150 │ try 2 of r",
      "150 │ │ q",
    ],
    rest: [nothing_missing],
  }
}

test "a retried request is confirmed by one more round, as any whole story is" {
  with_services(() => {
    log("app", retried_request())
    (run, took) = timed("r")
    expect run.exit_code == 0 and run.stderr == "" and 2s <= took < 3s
  })
}

test "a retried request whose first try is lost lacks just that" {
  report = report_from(retried_request().filter(entry => entry.attempt != 1))
  expect report.exit_code == 1 and report.rest == ["Missing", "r: 1 try missing"]
}

test "a request's retried ancestor lacks nothing" {
  report = report_from(retried("p") + ran("r", "p", "db", 950, 1100))
  expect report.exit_code == 0 and report.chain == ["150 r"] and report.rest == [nothing_missing]
}

test "a split call's lost parent is one piece, of the call" {
  report = report_of(1300, tagged("r", retried("s")))
  expect report.timeline.filter(line => line.contains("[")) == ["0 1200 400 s [no parent recorded]"]
  expect report.exit_code == 1
    and report.rest == [
      "Missing",
      "s: no parent recorded",
      "Time in calls that are cut off from the request may be counted as another call's own.",
    ]
}

// ## One deadline around all the tries

// The caller gives up on c at 600, after its first try has failed.
fn deadline_with(second_try: [Entry]) -> List<Entry> {
  failing(:received, "deadline", asked("c", "r", "web", 100, 600))
    + numbered(1, failing(:finish, "busy", ran("c", "r", "a", 102, 200)))
    + numbered(2, second_try)
}

test "a deadline during a try moves no clock" {
  entries = deadline_with(ran("c", "r", "b", 500, 800)) + ran("q", "c", "db", 520, 780)
  expect report_of(1000, entries) == Report {
    exit_code: 0,
    top: ["r took 1000 ms.", "Retries cost 400 ms of that."],
    timeline: [
      "0 1000 500 r on web",
      "100 500 302 │ c",
      "│ │ - error: deadline",
      "102 98 98 │ │ try 1 of c on a",
      "│ │ │ - error: busy",
      "500 300 40 │ │ try 2 of c on b",
      "│ │ │ - it outlasted its parent by 200 ms",
      "520 260 260 │ │ │ q on db",
    ],
    chain: [
      "500 r",
      "302 │ c [between tries] [error: deadline]",
      "98 │ │ try 1 of c [error: busy]",
      "20 │ │ try 2 of c",
      "80 │ │ │ q",
    ],
    rest: [nothing_missing],
  }
}

test "a try may only start after the deadline" {
  expect report_of(1000, deadline_with(ran("c", "r", "b", 700, 900))) == Report {
    exit_code: 0,
    top: ["r took 1000 ms.", "Retries cost 402 ms of that."],
    timeline: [
      "0 1000 500 r on web",
      "100 500 402 │ c",
      "│ │ - error: deadline",
      "102 98 98 │ │ try 1 of c on a",
      "│ │ │ - error: busy",
      "700 200 200 │ │ try 2 of c on b",
      "│ │ │ - it outlasted its parent by 300 ms",
    ],
    chain: [
      "500 r",
      "402 │ c [between tries] [error: deadline]",
      "98 │ │ try 1 of c [error: busy]",
    ],
    rest: [nothing_missing],
  }
}

test "if the last try's failure was the answer, the caller didn't give up" {
  failed = failing(:finish, "busy", ran("c", "r", "b", 500, 800))
  report = report_of(1000, deadline_with(failed) + ran("q", "c", "db", 520, 780))
  expect report.exit_code == 0 and report.top[1] == "Retries cost 200 ms of that."
  expect report.rest[1].starts_with("b by -200 ms") and report.rest[2].starts_with("db by -180 ms")
}

// ## A retried call that isn't split

fn run_with(error: Str, host: Str, start: Int, finish: Int) -> List<Entry> {
  failing(:finish, error, ran("c", "r", host, start, finish))
}

// What web logs of one sending of c. An `error` of "" stands for none.
fn sending(attempt: Attempt?, sent: Int, received: Int, error: Str = "") -> List<Entry> {
  entries = asked("c", "r", "web", sent, received).map(entry => Entry { ..entry, attempt })
  if error.is_empty() { entries } else { failing(:received, error, entries) }
}

fn first_and_second() -> (Attempt?, Attempt?) {
  if each(false, true) { (1, 2) } else { (none, none) }
}

// The second run has no entries.
fn busy_then_answered(numbers: (Attempt?, Attempt?)) -> List<Entry> {
  sending(numbers.0, 100, 300, "busy")
    + run_with("busy", "a", 102, 298)
    + sending(numbers.1, 400, 900)
}

const lacks_a_run: List<Text> = ["Missing", "c: start missing", "c: finish missing"]

test "a story isn't whole without the run that gave the answer" {
  report = report_of(1000, busy_then_answered(first_and_second()))
  expect report.exit_code == 1 and report.rest == lacks_a_run
  expect report.timeline[1] == "100 800 800 │ c on a [start missing, finish missing]"
  expect report.shares() == ["200 r", "800 │ c"]
}

test "nor without the run of a sending that wasn't answered" {
  report = report_of(1000, busy_then_answered((none, none))[..5])
  expect report.exit_code == 1 and report.rest == lacks_a_run
}

test "a proxy that logs the same error doesn't excuse a lost run" {
  proxy =
    failing(:received, "busy", asked("c", "r", "p", 101, 299)) + asked("c", "r", "p", 401, 899)
  report = report_of(1000, busy_then_answered((none, none)) + proxy)
  expect report.exit_code == 1 and report.rest == lacks_a_run
  expect report.timeline[1] == "100 800 800 │ c on a [start missing, finish missing]"
  expect report.shares() == ["200 r", "800 │ c"]
}

test "a lost run's child needn't fit the run that was found" {
  others = ran("q", "c", "db", 410, 560) + ran("d", "r", "db", 920, 980)
  report = report_of(1000, busy_then_answered((none, none)) + others)
  expect report.exit_code == 1 and report.rest == lacks_a_run
  expect report.shares() == ["140 r", "650 │ c", "150 │ │ q", "60 │ d"]
}

test "it waits for a late run" {
  with_services(() => {
    log("app", ran("r", "", "web", 0, 1000) + busy_then_answered((none, none)))
    log("jobs", ran("c", "r", "b", 402, 898), late_by: 5s)
    run = run_command("r")
    expect run.exit_code == 0 and run.stdout.contains("finish read 2027-01-06T09:00:00.298Z on a")
    expect run.stderr == "request-story: asking again: 2 pieces are missing\n"
  })
}

test "a job that was queued again lacks a run, so its times are only bounds" {
  job = [logged("j", "r", :sent, "web", 100), logged("j", "r", :sent, "web", 400)]
    + failing(:finish, "boom", ran("j", "r", "w", 200, 300))
  report = report_of(1000, as_job(job))
  expect report.exit_code == 1
    and report.rest == ["Missing", "j: start missing", "j: finish missing"]
  expect report.timeline[1] == "≤200 ≥100 ? │ job j on w [start missing, finish missing]"
}

fn refused_then(run: [Entry]) -> List<Entry> {
  sending(none, 10, 15, "refused") + sending(none, 2700, 2900) + run
}

test "a sending that was refused needs no run" {
  run = each(ran("c", "r", "b", 2702, 2898), run_with("deadlock", "b", 2702, 2898))
  report = report_of(3000, refused_then(run))
  expect report.exit_code == 0 and report.rest == [nothing_missing]
  expect report.timeline[1] == "10 2890 2890 │ c on b"
}

test "after a refusal, the run that gave the answer still shows a fast clock" {
  report = report_of(3000, refused_then(ran("c", "r", "b", 7702, 7898)))
  expect report.exit_code == 0 and report.rest[2..] == [nothing_missing]
  expect report.rest[1].starts_with("b by -4998 ms")
}

test "a sending that's logged twice needs one run" {
  entries = each(
    sending(none, 100, 300) + asked("c", "r", "p", 101, 299) + ran("c", "r", "a", 102, 298),
    busy_then_answered((1, 2)) + ran("c", "r", "b", 402, 898) + sending(none, 99, 901),
  )
  report = report_of(1000, entries)
  expect report.exit_code == 0 and report.rest == [nothing_missing]
}

// The first sending times out, and the second is answered from b.
fn timed_out_in_a_queue(numbers: (Attempt?, Attempt?), late_run: [Entry]) -> List<Entry> {
  sending(numbers.0, 100, 600, "timeout")
    + late_run
    + sending(numbers.1, 600, 700)
    + ran("c", "r", "b", 605, 695)
    + ran("d", "r", "a", 2700, 2900)
}

test "a run that timed out in a queue moves no clock, and nor does its child" {
  late = ran("c", "r", "a", 2500, 2600) + each([], ran("q", "c", "db", 2520, 2580))
  report = report_of(3000, timed_out_in_a_queue(first_and_second(), late))
  expect report.exit_code == 0 and report.rest == [nothing_missing]
  expect report.timeline[1] == "100 600 600 │ c on b"
  expect report.timeline.has("│ │ - out of order: received is 1900 ms before finish")
  expect report.timeline.last() == "2700 200 200 │ d on a"
  expect report.shares() == ["2200 r", "600 │ c", "200 │ d"]
}

test "a run with an error on its finish wasn't given up on" {
  late = run_with(each("timeout", "boom"), "a", 2500, 2600)
  report = report_of(3000, timed_out_in_a_queue((1, 2), late))
  expect report.exit_code == 0 and report.rest[2..] == [nothing_missing]
  expect report.rest[1].starts_with("a by -1900 ms")
}

test "the run that gave the answer still has to finish before it" {
  entries = timed_out_in_a_queue((1, 2), ran("c", "r", "a", 2500, 2600))
  report = report_of(3000, skewed("b", 100, entries))
  expect report.rest[1..] == ["b by -95 ms (-605 to -95 would fit)", nothing_missing]
}

// ## Late work of a try that left no logs

// The first sending times out, and the second is answered from b.
fn unlogged_try(numbers: (Attempt?, Attempt?)) -> List<Entry> {
  sending(numbers.0, 100, 600, "timeout")
    + sending(numbers.1, 650, 900)
    + ran("c", "r", "b", 652, 898).map(entry => Entry { ..entry, attempt: numbers.1 })
    + ran("q", "c", "db", 1500, 1600)
    + ran("d", "r", "db", 2700, 2900)
}

test "the late child of a try with no start or finish moves no clock" {
  report = report_of(3000, unlogged_try((1, 2)))
  expect report.exit_code == 0 and report.rest == [nothing_missing]
  expect report.top[1] == "Retries cost 550 ms of that."
  expect report.timeline.last_items(5) == [
    "650 250 250 │ │ try 2 of c on b",
    "│ │ │ - 4 ms of this was in transit or in a queue",
    "1500 100 100 │ │ │ q on db",
    "│ │ │ │ - it outlasted its parent by 700 ms",
    "2700 200 200 │ d on db",
  ]
  expect report.shares()
    == ["2000 r", "50 │ c", "500 │ │ try 1 of c", "250 │ │ try 2 of c", "200 │ d"]
}

test "nor does the late child of a sending with no start or finish" {
  report = report_of(3000, unlogged_try((none, none)))
  expect report.exit_code == 0 and report.rest == [nothing_missing]
  expect report.timeline.has("1500 100 100 │ │ q on db")
  expect report.timeline.last() == "2700 200 200 │ d on db"
  expect report.shares() == ["2000 r", "800 │ c", "200 │ d"]
}

test "the early child of a sending with no start or finish moves no clock" {
  sendings = sending(none, 100, 600, "timeout") + sending(none, 650, 900)
  report = report_of(1000, sendings + ran("c", "r", "b", 652, 898) + ran("q", "c", "db", 200, 300))
  expect report.exit_code == 0 and report.rest == [nothing_missing]
  expect report.timeline[1] == "100 800 700 │ c on b"
  expect report.timeline.last() == "200 100 100 │ │ q on db"
  expect report.shares() == ["200 r", "700 │ c", "100 │ │ q"]
}

test "a child that began before the call was sent still shows a slow clock" {
  (numbers, moved) = each(((1, 2), "db by +3600 ms"), ((none, none), "db by +4152 ms"))
  expect report_of(3000, skewed("db", -5000, unlogged_try(numbers))).rest[1].starts_with(moved)
}

// ## Time in transit

test "a caller's backoff isn't blamed on the network" {
  report = report_of(3000, refused_then(ran("c", "r", "b", 2702, 2898)))
  expect report.timeline[1..] == [
    "10 2890 2890 │ c on b",
    "│ │ - error: refused",
    "│ │ - also logged: sent read 2027-01-06T09:00:02.700Z on web",
    "│ │ - also logged: received read 2027-01-06T09:00:00.015Z on web",
  ]
}

// ## One wrong clock under a retried call

// The clock of a is 5000 ms fast.
fn fast_first_try(child_host: Str = "db", child_start: Int = 110) -> List<Entry> {
  numbered(1, run_with("busy", "a", 5100, 5300))
    + numbered(2, ran("c", "r", "b", 500, 900))
    + ran("q", "c", child_host, child_start, child_start + 180)
}

test "a fast clock under the first try is the only one that's moved" {
  report = report_of(1000, fast_first_try(each("db", "web")))
  expect report.exit_code == 0 and report.moved() == ["a by -4990"]
  expect report.top[1] == "Retries cost 390 ms of that."
  expect report.shares()
    == ["210 r", "190 │ c", "20 │ │ try 1 of c", "180 │ │ │ q", "400 │ │ try 2 of c"]
}

test "so it is if the whole call was sent and received" {
  report = report_of(1000, fast_first_try() + sending(none, 95, 905))
  expect report.exit_code == 0 and report.moved() == ["a by -4990"]
  expect report.top[1] == "Retries cost 410 ms of that."
}

test "or if the call isn't split" {
  report = report_of(1000, fast_first_try().map(entry => Entry { ..entry, attempt: none }))
  expect report.exit_code == 0 and report.moved() == ["a by -4990"]
  expect report.shares() == ["210 r", "610 │ c", "180 │ │ q"]
}

test "it's moved no further for a child that fits the other try" {
  expect report_of(1000, fast_first_try(child_start: 510)).moved() == ["a by -4300"]
}

test "a slow clock under the last try is the only one that's moved" {
  entries = numbered(1, run_with("busy", "a", 100, 600))
    + numbered(2, ran("c", "r", "b", -4300, -4100))
    + ran("q", "c", "db", 710, 890)
  report = report_of(1000, entries)
  expect report.exit_code == 0 and report.moved() == ["b by +4990"]
  expect report.top[1] == "Retries cost 590 ms of that."
  expect report.shares()
    == ["210 r", "90 │ c", "500 │ │ try 1 of c", "20 │ │ try 2 of c", "180 │ │ │ q"]
}

// ## Limits that README.md gives

test "a call's share of the chain can be larger than its own time" {
  children =
    ran("x", "r", "db", 0, 10) + ran("y", "r", "db", 0, 900) + ran("z", "r", "db", 400, 950)
  report = report_of(1000, children)
  expect report.exit_code == 0 and report.rest == [nothing_missing]
  expect report.timeline[0] == "0 1000 50 r on web"
  expect report.chain == ["440 r", "10 │ x", "550 │ z"]
}

test "a fast clock under a background job sets its child's clock forward" {
  job = as_job([logged("j", "r", :sent, "web", 900)] + ran("j", "r", "w", 1300, 1500))
  report = report_of(1000, job + ran("q", "j", "db", 1012, 1188))
  expect report.exit_code == 0 and report.rest.last() == nothing_missing
  expect report.moved() == ["db by +288"]
  expect report.timeline.has("1300 200 24 │ job j on w")
  expect report.timeline.has("1300 176 176 │ │ q on db")
  expect report.chain == ["1000 r"]
}
