import tasks
import server/scenarios { Behavior, CommandResult, Peers, run_command, set_peer, set_peer_behavior }
import ./command/services {
  Logs, Report, chain_heading, log, log_request, nothing_missing, report_from, report_of, timed,
  whole_report, with_services,
}
import ./entries { Attempt, Entry }
import ./samples {
  as_job, asked, failing, logged, numbered, ran, skewed, tagged, tried, unanswered, without,
}

with scenarios
with Peers = Logs {}

// ## One search

test "it reads every page of both services" {
  with_services(() => {
    log_request()
    Peers.store("app", `{"message":"R is slow","level":"warn","level":"warn"}`)
    expect run_command("R") == CommandResult { stdout: whole_report }
  })
}

test "a request that neither service has" {
  with_services(() => {
    set_peer_behavior("jobs", Behavior { body: `{"entries":null,"next":""}` })
    run = run_command("R")
    expect run.exit_code == 4 and run.stdout == ""
    expect run.stderr.ends_with("request-story: no entries were found for R\n")
  })
}

test "an entry that can't be read is reported, and the rest are used" {
  with_services(() => {
    log_request()
    Peers.store("jobs", `{"id":"K","parent":"R","event":"start","time":"noon","host":"worker"}`)
    run = run_command("R")
    expect run.exit_code == 1 and run.stdout.contains("job J on worker")
    expect run.stdout.contains("Missing\n  an entry in the job logs can't be read: ")
  })
}

test "an entry that can't be read doesn't hide those after it, and nor does a failure hide it" {
  with_services(() => {
    Peers.store("app", `{"id":"K","parent":"R","event":"start","time":"noon","host":"worker"}`)
    log("app", ran("R", "", "web", 0, 1000))
    set_peer("jobs", :down)
    run = run_command("R")
    expect run.exit_code == 3 and run.stdout.starts_with("R took 1000 ms.")
    expect run.stdout.contains("\n  an entry in the app logs can't be read: ")
  })
}

table Trouble  | reason: Str {
  down         | "refused"
  stall        | "no response arrived in time"
  unauthorized | "401"
  overloaded   | "503"
  html         | "isn't a page of entries"
  other_json   | "isn't a page of entries"
  cut_short    | "isn't a page of entries"
  not_a_list   | "isn't a page of entries"
  odd_cursor   | "isn't a page of entries"
  endless      | "it gave the same cursor twice"
}

fn Trouble.behavior(self) -> Behavior {
  match self {
    :down => Behavior { response: :down }
    :stall => Behavior { response: :stall }
    :unauthorized => Behavior { response: :status(401) }
    :overloaded => Behavior { response: :status(503) }
    :html => Behavior { body: "<html>" }
    :other_json => Behavior { body: `{"error":"no index"}` }
    :cut_short => Behavior { body: `{"entries":[` }
    :not_a_list => Behavior { body: `{"entries":{}}` }
    :odd_cursor => Behavior { body: `{"entries":[],"next":7}` }
    :endless => Behavior { body: `{"entries":[],"next":"0"}` }
  }
}

test "if one service fails, the report says why, and has what the other one knows" {
  trouble = each(Trouble.all)
  with_services(() => {
    log_request()
    set_peer_behavior("jobs", trouble.behavior())
    run = run_command("R")
    expect run.exit_code == 3 and run.stdout.contains("A on db")
    expect run.stdout.cut_text("Missing\n  couldn't search the job logs: ").1 is some(reason)
      and reason.contains(trouble.reason)
  })
}

test "a failure on a later page counts, even if the first page looks like a whole story" {
  with_services(() => {
    log("app", ran("R", "", "web", 0, 1000))
    Peers.store("app", `{"message":"R is slow"}`)
    log("app", ran("A", "R", "db", 100, 900))
    Peers.lose_cursors()
    run = run_command("R")
    expect run.exit_code == 3 and run.stdout.starts_with("R took 1000 ms.")
    expect run.stdout.contains("Missing\n  couldn't search the app logs: ")
  })
}

test "a failed search isn't mistaken for an unknown request" {
  with_services(() => {
    set_peer("app", :down)
    run = run_command("R")
    expect run.exit_code == 3 and run.stderr.contains("couldn't search the app logs")
  })
}

// ## Following identifiers

test "it follows calls and jobs from one service to the other and back" {
  with_services(() => {
    log_request()
    log("app", ran("K", "J", "api", 1000, 1500) + ran("K2", "Other", "api", 0, 5))
    log("jobs", as_job(ran("L", "K", "worker", 3000, 3100)))
    run = run_command("R")
    expect run.exit_code == 0 and run.stdout.contains("│ │ │ job L on worker")
    expect not run.stdout.contains("K2")
  })
}

test "a tagged call whose parent is lost goes under a gap, without that parent's other children" {
  with_services(() => {
    log_request()
    log("app", ran("B", "Lost", "db", 10, 20).map(entry => Entry { ..entry, request: "R" }))
    log("app", ran("Theirs", "Lost", "db", 10, 20))
    run = run_command("R")
    expect run.exit_code == 1 and not run.stdout.contains("Theirs")
    expect run.stdout.contains("[gap] Lost") and run.stdout.contains("1 other call under Lost")
    expect run.stdout.contains("Time in those calls may be counted as their parent's own.")
  })
}

test "another request's call is shown only if this request started it, and then it's marked" {
  with_services(() => {
    log_request()
    log("jobs", tagged("Q", as_job(ran("Started", "J", "worker", 2000, 2100))))
    log("app", tagged("R2", ran("R2", "", "web", 0, 9) + ran("Theirs", "R2", "db", 1, 2)))
    run = run_command("R")
    expect run.exit_code == 0
      and not run.stdout.contains("R2")
      and not run.stdout.contains("Theirs")
    expect run.stdout.cut_text("job Started on worker\n").1 is some(rest)
      and rest.lines()[0].ends_with("│ - logged as part of another request, Q")
  })
}

test "if one service fails, the other is still followed to the end" {
  (working, broken) = each(("app", "jobs"), ("jobs", "app"))
  with_services(() => {
    log(working, ran("R", "", "web", 0, 9) + ran("A", "R", "db", 1, 8) + ran("B", "A", "db", 2, 7))
    set_peer(broken, :down)
    run = run_command("R --wait 0s")  // Further rounds would each get one level deeper anyway.
    expect run.exit_code == 3 and run.stdout.contains("│ │ B on db")
  })
}

test "more calls than fit in one search are all followed" {
  with_services(() => {
    log_request()
    for n in 0..105 { log("app", ran("C{n}.", "R", "db", n, n + 1)) }
    log("jobs", as_job(ran("Last", "C104.", "worker", 500, 600)))
    expect run_command("R").stdout.contains("job Last")
  })
}

// ## Shared batches

test "a batch that also ran another request's call is shown, but isn't reported as the wait" {
  is_batch_logged = each(true, false)
  with_services(() => {
    if is_batch_logged { log("jobs", ran("batch", "", "worker", 0, 60_000)) }
    log("app", tagged("r", ran("s", "batch", "api", 100, 600)))
    log(each("app", "jobs"), tagged("other", ran("o", "batch", "api", 700, 59_000)))
    run = run_command("r --wait 0s")
    expect run.stdout.starts_with(
      "s took 500 ms.\n\nTimeline, in ms from 2027-01-06T09:00:00.100Z on api\n"
    )
    expect run.stdout.contains("{chain_heading}\n  500  100%  s\n\n")
    expect run.stdout.contains("\n  1 other call under batch\n")
    expect run.stdout.contains(if is_batch_logged { "batch on worker" } else { "[gap] batch" })
    expect run.exit_code == if is_batch_logged { 0 } else { 1 }
  })
}

test "a parent whose other calls have no tag still stands for the request" {
  with_services(() => {
    log("jobs", ran("batch", "", "worker", 0, 60_000))
    log("app", tagged("r", ran("s", "batch", "api", 100, 600)))
    log("app", ran("o", "batch", "api", 700, 59_000))
    run = run_command("r --wait 0s")
    expect run.exit_code == 0 and run.stdout.starts_with("batch took 60000 ms.")
  })
}

type Tag = untagged | mine | anothers

// `parent` picks one of the earlier calls. An untagged call may have lost its entries.
data Planned { parent: u8, tag: Tag, is_lost: Bool }
type Plan = List<Planned> where it.size <= 8

fn Planned.entries(self, at: Int, parent: Int?) -> List<Entry> {
  call = ran("c{at}", parent.map(it => "c{it}") else "", "host{at}", at, 100 - at)
  match @tag {
    :untagged => if @is_lost { [] } else { call }
    :mine => tagged("R", call)
    :anothers => tagged("Q", call)
  }
}

fn lineage(parents: [Int?], at: Int) -> List<Int> {
  var found: List<Int> = [at]
  while parents[found[found.size - 1]] is some(parent) { found.push(parent) }
  found
}

test "the request's first call replaces an ancestor just when that's known to be shared" (
  around: Plan,
  parent_of_mine: u8,
  parent_of_theirs: u8,
) {
  var plan: List<Planned> = [Planned { parent: 0, tag: :untagged, is_lost: each(false, true) }]
  plan += around
  plan.push(Planned { parent: parent_of_mine, tag: :mine, is_lost: false })
  plan.push(Planned { parent: parent_of_theirs, tag: :anothers, is_lost: false })

  var calls = List<List<Entry>>(), parents = List<Int?>()
  for at, planned in plan {
    parent: Int? = if at == 0 { none } else { Int(planned.parent) % at }
    calls.push(planned.entries(at, parent))
    parents.push(if calls[at].is_empty() { none } else { parent })
  }

  all = List.filled_by(plan.size, at => at)
  mine = all.filter(at => lineage(parents, at).any(above => plan[above].tag == :mine))
  shown = mine.flat_map(at => lineage(parents, at))
  left_out = all.filter(at => not shown.has(at))
  shared = left_out
    .filter(at => plan[at].tag == :anothers and parents[at] is some(parent) and shown.has(parent))
    .flat_map(at => lineage(parents, at))

  with_services(() => {
    for at in shown { log("app", calls[at]) }
    alone = run_command("R --wait 0s").stdout.lines().map(line => "{line}")
    for at in left_out { log("jobs", calls[at]) }
    together = run_command("R --wait 0s").stdout.lines().map(line => "{line}")
    if shared.any(at => alone[0].starts_with("c{at} took")) {
      in_order = together[4..].filter_map(line => all.find_where(at => line.contains(" c{at} on ")))
      first = in_order.first_where(at => plan[at].tag == :mine) else panic("one is mine")
      expect together[0] == "c{first} took {100 - 2 * first} ms."
      expect together[2].ends_with(" on host{first}")
    } else {
      expect together[..3] == alone[..3]
    }
  })
}

// ## Abandoned calls

test "a hedged call that was abandoned doesn't take the blame for what came after it" {
  with_services(() => {
    log("app", ran("r", "", "web", 0, 1000) + unanswered("h1", "r", 100, 5000))
    log("app", ran("h2", "r", "api", 200, 300) + ran("pay", "r", "bank", 310, 990))
    stdout = """
      r took 1000 ms.

      Timeline, in ms from 2027-01-06T09:00:00.000Z on web
        start  took   own
      *     0  1000   100  |████████████████████|  r on web
      *   100  4900  4900  |  ██████████████████>  │ h1 on api
                                                   │ │ - its caller logged no answer
                                                   │ │ - it outlasted its parent by 4000 ms
      *   200   100   100  |    ██              |  │ h2 on api
      *   310   680   680  |      ██████████████|  │ pay on bank

      {chain_heading}
        120   12%  r
        100   10%  │ h1 [never answered, so its share is a guess]
        100   10%  │ h2
        680   68%  │ pay

      No piece is known to be missing.

      """
    expect run_command("r --wait 0s") == CommandResult { stdout }
  })
}

test "a call that timed out is blamed until its fallback began" {
  with_services(() => {
    log("app", ran("r", "", "web", 0, 1000) + unanswered("c", "r", 100, 5000))
    log("app", ran("f", "r", "db", 610, 990))
    expect run_command("r --wait 0s").stdout.split_text("\n\n").get(2) == """
      {chain_heading}
        110   11%  r
        510   51%  │ c [never answered, so its share is a guess]
        380   38%  │ f
      """
  })
}

test "a call that timed out is blamed to the end, if the only other call was early and short" {
  with_services(() => {
    log("app", ran("r", "", "web", 0, 1000) + unanswered("c", "r", 100, 5000))
    log("app", ran("f", "r", "db", 110, 150))
    expect run_command("r --wait 0s").stdout.split_text("\n\n").get(2) == """
      {chain_heading}
        100   10%  r
        900   90%  │ c [never answered, so its share is a guess]
      """
  })
}

// ## Asking again

test "a whole story is confirmed by one more round" {
  with_services(() => {
    log_request()
    (run, took) = timed("R")
    expect run.exit_code == 0 and 2s <= took < 3s
  })
}

test "it waits for a late finish, and says so" {
  with_services(() => {
    log("app", ran("R", "", "web", 0, 1000) + [logged("A", "R", :start, "db", 100)])
    log("app", [logged("A", "", :finish, "db", 900)], late_by: 7s)
    log("jobs", as_job(ran("J", "R", "worker", 950, 2000)))
    (run, took) = timed("R")
    expect run == CommandResult {
      stdout: whole_report,
      stderr: "request-story: asking again: 1 piece is missing\n",
    }

    expect 10s <= took < 11s
  })
}

test "it waits for a late ancestor" {
  with_services(() => {
    log("app", ran("R", "Edge", "web", 10, 20))
    log("jobs", ran("Edge", "", "web", 0, 30), late_by: 5s)
    run = run_command("R")
    expect run.exit_code == 0 and run.stdout.contains("Edge on web")
  })
}

test "a service that hangs costs one timeout in a round, however many searches that takes" {
  broken = each("app", "jobs")
  with_services(() => {
    log(each("app", "jobs"), ran("R", "", "web", 0, 9) + ran("A", "R", "db", 1, 8))
    set_peer(broken, :stall)
    (run, took) = timed("R --wait 0s --timeout 3s")
    expect run.exit_code == 3 and 3s <= took < 4s
  })
}

test "late jobs are found even if nothing showed that they were missing" {
  with_services(() => {
    log_request()
    log("jobs", as_job(ran("K", "J", "worker", 2000, 2100)), late_by: 1s)
    log("jobs", as_job(ran("L", "K", "worker", 2200, 2300)), late_by: 3s)
    expect run_command("R").stdout.contains("job L")
  })
}

test "a request that's indexed just before the wait ends is found" {
  with_services(() => {
    log("app", ran("R", "", "web", 0, 1000), late_by: 14.9s)
    expect run_command("R").exit_code == 0
  })
}

test "it gives up on a piece that never comes, and doesn't wait at all if told not to" {
  with_services(() => {
    log("app", [logged("R", "", :start, "web", 0)])
    wait = each(0s, 5s, 1m)
    (run, took) = timed("R --wait {wait}")
    expect run.exit_code == 1 and run.stdout.ends_with("Missing\n  R: finish missing\n")
    expect wait <= took < wait + 1s
  })
}

test "a service that comes back in time leaves no doubt" {
  with_services(() => {
    log_request()
    set_peer("jobs", :status(503))
    (run, _) = tasks.all(
      () => run_command("R"),
      () => {
        _ = tasks.sleep(5s)
        set_peer("jobs", :ok)
      },
    )
    expect run.exit_code == 0 and run.stdout == whole_report
  })
}

test "a service that goes down after one good round leaves a doubt, and loses nothing" {
  with_services(() => {
    log_request()
    (run, _) = tasks.all(
      () => run_command("R"),
      () => {
        _ = tasks.sleep(1s)
        set_peer("jobs", :down)
      },
    )
    expect run.exit_code == 3 and run.stdout.contains("job J on worker")
  })
}

test "whatever fails, it gives the whole story or says that a search failed" {
  with_services(() => {
    log_request()
    set_peer("jobs", :flaky(40))
    run = simulate(only: [], () => run_command("R --wait {each("0s", "5s")}"))
    if run.stdout == whole_report {
      expect run.exit_code == 0
    } else {
      expect run.exit_code == 3 and run.stdout.contains("couldn't search the job logs")
    }
  })
}

// ## The limit on a round

// The request R queues a job, which queues the next. Each search finds one more.
fn log_jobs(levels: Int, search_time: Duration) {
  log("app", ran("R", "", "web", 0, 1000))
  for level in 1..=levels {
    parent = if level == 1 { "R" } else { "J{level - 1}." }
    log(
      if level % 2 == 0 { "app" } else { "jobs" },
      as_job(ran("J{level}.", parent, "worker", 10 * level, 10 * level + 5)),
    )
  }

  for peer in ["app", "jobs"] { set_peer_behavior(peer, Behavior { delay: search_time }) }
}

const one_to_follow = "  the search stopped at --limit, with 1 identifier still to follow\n"

test "a job that keeps queueing itself is only followed for a minute" {
  with_services(() => {
    log_jobs(100, 1s)
    (run, took) = timed("R --wait 1s --timeout 2s")
    expect 60s <= took < 62s
    expect run.exit_code == 1 and run.stdout.ends_with("Missing\n{one_to_follow}")
  })
}

type Levels = Int where 0 <= it <= 12
type SearchSeconds = Int where 5 <= it <= 70

test "a round makes the searches that begin within its limit, and says just when any were left" (
  levels: Levels,
  seconds: SearchSeconds,
  is_patient: Bool,
) {
  with_services(() => {
    log_jobs(levels, 1s * seconds)
    (run, took) = timed("R --timeout 1h --wait {if is_patient { "1h" } else { "0s" }}")
    allowed = 60.ceil_div(seconds)
    expect run.stdout.count("job J") == min(levels, allowed)
    if levels < allowed {
      expect run.exit_code == 0 and run.stdout.ends_with("No piece is known to be missing.\n")
    } else {
      expect run.exit_code == 1 and run.stdout.ends_with("Missing\n{one_to_follow}")
      expect took.seconds() == allowed * seconds
    }
  })
}

test "--limit sets how long a round may go on" {
  with_services(() => {
    log_jobs(1000, 50ms)
    (run, took) = timed("R --wait 1s --limit 2s")
    expect 2s <= took < 2.1s and run.stdout.count("job J") == 40
    expect run.exit_code == 1 and run.stdout.ends_with("Missing\n{one_to_follow}")
  })
}

test "a few jobs are followed to their end within the limit" {
  with_services(() => {
    log_jobs(5, 50ms)
    run = run_command("R --wait 1s --limit 2s")
    expect run.exit_code == 0 and run.stdout.count("job J") == 5
    expect not run.stdout.contains("--limit")
  })
}

test "the limit is for each round, and not for the whole run" {
  with_services(() => {
    log_jobs(5, 50ms)
    log("jobs", as_job(ran("Late", "J5.", "worker", 60, 70)), late_by: 0.9s)
    run = run_command("R --limit 2s --interval 3s")
    expect run.exit_code == 0 and run.stdout.contains("job Late")
  })
}

test "a round that's cut short is the last even if a service failed, and both are reported" {
  with_services(() => {
    log_request()
    set_peer("jobs", :stall)
    (run, took) = timed("R --limit 1s --timeout 3s")
    expect run.exit_code == 3 and 3s <= took < 4s
    expect run.stdout.contains("Missing\n  couldn't search the job logs: ")
    expect run.stdout.ends_with(one_to_follow)
  })
}

test "the first search is always made, and each identifier that's left counts once" {
  with_services(() => {
    // A falls due as the parent of B, and again as a child of R.
    log("app", tagged("R", ran("B", "A", "db", 2, 7)))
    log("app", ran("A", "R", "db", 1, 8) + ran("R", "", "web", 0, 9))
    run = run_command("R --limit 1us")
    expect run.exit_code == 1 and run.stdout.contains("│ │ B on db")
    expect run.stdout.ends_with("at --limit, with 2 identifiers still to follow\n")
  })
}

// ## Tries and errors

fn timed_out() -> List<Entry> {
  failing(:received, "timeout", asked("c", "r", "web", 100, 600))
}

test "a timeout in a queue moves no clock" {
  report = report_of(1000, timed_out() + ran("c", "r", "a", 900, 950))
  expect report == Report {
    exit_code: 0,
    top: ["r took 1000 ms."],
    timeline: [
      "0 1000 500 r on web",
      "100 500 500 │ c on a",
      "│ │ - error: timeout",
      "│ │ - it finished 350 ms after its caller gave up",
    ],
    chain: ["500 r", "500 │ c [error: timeout]"],
    rest: [nothing_missing],
  }
}

test "if the finish has an error too, the caller didn't give up" {
  report = report_of(1000, timed_out() + failing(:finish, "timeout", ran("c", "r", "a", 900, 950)))
  expect report.exit_code == 0 and report.rest[1] == "a by -350 ms (-800 to -350 would fit)"
  expect report.timeline.count(line => line.contains("error: timeout")) == 1
  expect not report.timeline.any(line => line.contains("gave up"))
}

fn backoff() -> List<Entry> {
  failing(:finish, "deadlock", tried(1, "a", 10, 210))
    + tried(2, "b", 2700, 2900)
    + ran("q1", "c", "db", 20, 200)
    + ran("q2", "c", "db", 2710, 2800)
}

const backoff_timeline: List<Text> = [
  "0 3000 110 r on web",
  "10 2890 2490 │ c",
  "10 200 20 │ │ try 1 of c on a",
  "│ │ │ - error: deadlock",
  "│ │ │ - 4 ms of this was in transit or in a queue",
  "20 180 180 │ │ │ q1 on db",
  "2700 200 110 │ │ try 2 of c on b",
  "│ │ │ - 4 ms of this was in transit or in a queue",
  "2710 90 90 │ │ │ q2 on db",
]

const backoff_chain: List<Text> = [
  "110 r",
  "2490 │ c [between tries]",
  "20 │ │ try 1 of c [error: deadlock]",
  "180 │ │ │ q1",
  "110 │ │ try 2 of c",
  "90 │ │ │ q2",
]

test "the pause between two tries is the call's own" {
  expect report_of(3000, backoff()) == Report {
    exit_code: 0,
    top: ["r took 3000 ms.", "Retries cost 2690 ms of that."],
    timeline: backoff_timeline,
    chain: backoff_chain,
    rest: [nothing_missing],
  }
}

test "logs that count from 0 give the same report with --first-attempt 0" {
  with_services(() => {
    log("app", ran("r", "", "web", 0, 3000) + backoff())
    from_one = run_command("r --wait 0s")
    Peers.clear()
    log(each("app", "jobs"), ran("r", "", "web", 0, 3000) + backoff(), first_attempt: 0)
    expect run_command("r --wait 0s --first-attempt 0") == from_one
  })
}

test "a call isn't split if its starts and finishes have no numbers" {
  report = report_of(3000, backoff().map(entry => {
    if entry.event is :start | :finish { Entry { ..entry, attempt: none } } else { entry }
  }))

  expect report.exit_code == 0 and report.top == ["r took 3000 ms."]
  expect report.chain == [
    "110 r",
    "2620 │ c [logged more than once, so this may include pauses] [error: deadlock]",
    "180 │ │ q1",
    "90 │ │ q2",
  ]
}

test "each try has the clock remarks for its own readings" {
  report = report_of(3000, skewed("a", 5000, skewed("b", -5000, backoff())))
  expect report.exit_code == 0 and report.chain == backoff_chain
  expect report.timeline
    == backoff_timeline[..4]
      + [
        "│ │ │ - clock: start read 2027-01-06T09:00:05.012Z on a, adjusted by -4998 ms",
        "│ │ │ - clock: finish read 2027-01-06T09:00:05.208Z on a, adjusted by -4998 ms",
      ]
      + backoff_timeline[4..7]
      + [
        "│ │ │ - clock: start read 2027-01-06T08:59:57.702Z on b, adjusted by +4998 ms",
        "│ │ │ - clock: finish read 2027-01-06T08:59:57.898Z on b, adjusted by +4998 ms",
      ]
      + backoff_timeline[7..]
  expect report.rest == [
    "Clocks adjusted to agree with web",
    "a by -4998 ms (-5002 to -4998 would fit)",
    "b by +4998 ms (+4998 to +5002 would fit)",
    nothing_missing,
  ]
}

fn slow_try() -> List<Entry> { numbered(1, timed_out() + ran("c", "r", "a", 102, 5000)) }

fn refused_try() -> List<Entry> {
  numbered(2, failing(:received, "refused", asked("c", "r", "web", 650, 655)))
}

test "a timeout and a refusal leave nothing missing or out of order" {
  expect report_of(1000, slow_try() + refused_try() + tried(3, "b", 700, 900)) == Report {
    exit_code: 0,
    top: ["r took 1000 ms.", "Retries cost 600 ms of that."],
    timeline: [
      "0 1000 200 r on web",
      "100 800 95 │ c",
      "100 500 500 │ │ try 1 of c on a",
      "│ │ │ - error: timeout",
      "│ │ │ - it finished 4400 ms after its caller gave up",
      "650 5 5 │ │ try 2 of c",
      "│ │ │ - error: refused",
      "700 200 200 │ │ try 3 of c on b",
      "│ │ │ - 4 ms of this was in transit or in a queue",
    ],
    chain: [
      "200 r",
      "95 │ c [between tries]",
      "500 │ │ try 1 of c [error: timeout]",
      "5 │ │ try 2 of c [error: refused]",
      "200 │ │ try 3 of c",
    ],
    rest: [nothing_missing],
  }
}

test "a try that was never answered is abandoned" {
  report =
    report_of(1000, without([:received], slow_try()) + refused_try() + tried(3, "b", 700, 900))
  expect report.exit_code == 0 and report.rest == [nothing_missing]
  expect report.top[1] == "Retries cost 600 ms of that."
  expect report.chain == [
    "200 r",
    "45 │ c [between tries]",
    "550 │ │ try 1 of c [never answered, so its share is a guess]",
    "5 │ │ try 2 of c [error: refused]",
    "200 │ │ try 3 of c",
  ]
}

test "a try that's missing between two others makes the call's own time a bound" {
  report = report_of(1000, slow_try() + tried(3, "b", 700, 900))
  expect report.timeline[..2] == ["0 1000 200 r on web", "100 800 ≤100 │ c [1 try missing]"]
  expect report.exit_code == 1 and report.rest == ["Missing", "c: 1 try missing"]
}

test "if the first tries are missing, the call's start is a bound too" {
  report = report_of(1000, tried(3, "b", 700, 900))
  expect report.timeline[..2] == ["0 1000 ≤800 r on web", "≤700 ≥200 ? │ c [2 tries missing]"]
  expect report.exit_code == 1 and report.rest == ["Missing", "c: 2 tries missing"]
}

test "a sending with no number shows when a call began, even if its first tries are missing" {
  report = report_of(1000, tried(3, "b", 700, 900) + [logged("c", "r", :sent, "web", 100)])
  expect report.timeline[1] == "100 800 ≤600 │ c [2 tries missing]"
}

test "it waits for a late try" {
  with_services(() => {
    log("app", ran("r", "", "web", 0, 1000) + tried(2, "b", 700, 900))
    log("jobs", slow_try(), late_by: 7s)
    run = run_command("r")
    expect run.exit_code == 0 and run.stdout.contains("try 1 of c on a")
    expect run.stderr == "request-story: asking again: 1 piece is missing\n"
  })
}

fn retried_job() -> List<Entry> {
  as_job([logged("j", "r", :sent, "web", 900)])
    + numbered(1, ran("j", "r", "w1", 1000, 1100))
    + numbered(2, ran("j", "r", "w2", 31_000, 31_200))
}

test "a background job waits for its tries, but the request doesn't" {
  with_services(() => {
    log("jobs", ran("r", "", "web", 0, 1000) + retried_job())
    stdout = """
      r took 1000 ms.

      Timeline, in ms from 2027-01-06T09:00:00.000Z on web
        start   took    own
      *     0   1000   1000  |████████████████████|  r on web
         1000  30200  29900  |                   ░>  │ job j
                                                     │ │ - it was queued for 100 ms
         1000    100    100  |                   ░>  │ │ try 1 of j on w1
        31000    200    200  |                    >  │ │ try 2 of j on w2

      {chain_heading}
        1000  100%  r

      No piece is known to be missing.

      """
    expect run_command("r --wait 0s") == CommandResult { stdout }
  })
}

test "a try's lost finish is missing from that try alone" {
  report =
    report_of(1000, retried_job().filter(entry => entry.attempt != 1 or entry.event != :finish))
  expect report.exit_code == 1 and report.rest == ["Missing", "try 1 of j: finish missing"]
}

test "retries within a retry" {
  (outer, inner) = each(("web", "web"), ("a", "b"))
  entries = numbered(1, ran("c", "r", outer, 100, 500) + ran("d", "c", inner, 150, 200))
    + numbered(2, ran("c", "r", outer, 600, 900) + ran("d", "c", inner, 300, 450))
  report = report_of(1000, entries)
  expect report.top[1] == "Retries cost 500 ms of that."
  expect report.exit_code == 0
    and report.chain == [
      "200 r",
      "100 │ c [between tries]",
      "100 │ │ try 1 of c",
      "100 │ │ │ d [between tries]",
      "50 │ │ │ │ try 1 of d",
      "150 │ │ │ │ try 2 of d",
      "300 │ │ try 2 of c",
    ]
}

// ## A retried call with no parent

fn retried(id: Str) -> List<Entry> {
  numbered(1, failing(:finish, "boom", ran(id, "", "w1", 0, 500)))
    + numbered(2, ran(id, "", "w2", 900, 1200))
}

fn retried_request() -> List<Entry> { retried("r") + ran("q", "r", "db", 950, 1100) }

test "a request that was itself retried lacks nothing" {
  expect report_from(retried_request()) == Report {
    exit_code: 0,
    top: ["r took 1200 ms.", "Retries cost 900 ms of that."],
    timeline: [
      "0 1200 400 r",
      "0 500 500 │ try 1 of r on w1",
      "│ │ - error: boom",
      "900 300 150 │ try 2 of r on w2",
      "950 150 150 │ │ q on db",
    ],
    chain: [
      "400 r [between tries]",
      "500 │ try 1 of r [error: boom]",
      "150 │ try 2 of r",
      "150 │ │ q",
    ],
    rest: [nothing_missing],
  }
}

test "a retried request is confirmed by one more round, as any whole story is" {
  with_services(() => {
    log("app", retried_request())
    (run, took) = timed("r")
    expect run.exit_code == 0 and run.stderr == "" and 2s <= took < 3s
  })
}

test "a retried request whose first try is lost lacks just that" {
  report = report_from(retried_request().filter(entry => entry.attempt != 1))
  expect report.exit_code == 1 and report.rest == ["Missing", "r: 1 try missing"]
}

test "a request's retried ancestor lacks nothing" {
  report = report_from(retried("p") + ran("r", "p", "db", 950, 1100))
  expect report.exit_code == 0 and report.chain == ["150 r"] and report.rest == [nothing_missing]
}

test "a split call's lost parent is one piece, of the call" {
  report = report_of(1300, tagged("r", retried("s")))
  expect report.timeline.filter(line => line.contains("[")) == ["0 1200 400 s [no parent recorded]"]
  expect report.exit_code == 1
    and report.rest == [
      "Missing",
      "s: no parent recorded",
      "Time in calls that are cut off from the request may be counted as another call's own.",
    ]
}

// ## One deadline around all the tries

// The caller gives up on c at 600, after its first try has failed.
fn deadline_with(second_try: [Entry]) -> List<Entry> {
  failing(:received, "deadline", asked("c", "r", "web", 100, 600))
    + numbered(1, failing(:finish, "busy", ran("c", "r", "a", 102, 200)))
    + numbered(2, second_try)
}

test "a deadline during a try moves no clock" {
  entries = deadline_with(ran("c", "r", "b", 500, 800)) + ran("q", "c", "db", 520, 780)
  expect report_of(1000, entries) == Report {
    exit_code: 0,
    top: ["r took 1000 ms.", "Retries cost 400 ms of that."],
    timeline: [
      "0 1000 500 r on web",
      "100 500 302 │ c",
      "│ │ - error: deadline",
      "102 98 98 │ │ try 1 of c on a",
      "│ │ │ - error: busy",
      "500 300 40 │ │ try 2 of c on b",
      "│ │ │ - it outlasted its parent by 200 ms",
      "520 260 260 │ │ │ q on db",
    ],
    chain: [
      "500 r",
      "302 │ c [between tries] [error: deadline]",
      "98 │ │ try 1 of c [error: busy]",
      "20 │ │ try 2 of c",
      "80 │ │ │ q",
    ],
    rest: [nothing_missing],
  }
}

test "a try may only start after the deadline" {
  expect report_of(1000, deadline_with(ran("c", "r", "b", 700, 900))) == Report {
    exit_code: 0,
    top: ["r took 1000 ms.", "Retries cost 402 ms of that."],
    timeline: [
      "0 1000 500 r on web",
      "100 500 402 │ c",
      "│ │ - error: deadline",
      "102 98 98 │ │ try 1 of c on a",
      "│ │ │ - error: busy",
      "700 200 200 │ │ try 2 of c on b",
      "│ │ │ - it outlasted its parent by 300 ms",
    ],
    chain: [
      "500 r",
      "402 │ c [between tries] [error: deadline]",
      "98 │ │ try 1 of c [error: busy]",
    ],
    rest: [nothing_missing],
  }
}

test "if the last try's failure was the answer, the caller didn't give up" {
  failed = failing(:finish, "busy", ran("c", "r", "b", 500, 800))
  report = report_of(1000, deadline_with(failed) + ran("q", "c", "db", 520, 780))
  expect report.exit_code == 0 and report.top[1] == "Retries cost 200 ms of that."
  expect report.rest[1].starts_with("b by -200 ms") and report.rest[2].starts_with("db by -180 ms")
}

// ## Hiding short calls

fn quick_queries() -> List<Entry> {
  ran("q1", "r", "db", 10, 14)
    + ran("q2", "r", "db", 20, 29)
    + ran("q3", "r", "db", 30, 40)
    + ran("pay", "r", "p", 100, 900)
}

test "quick queries are counted in the timeline, and share one line of the chain" {
  with_services(() => {
    log("app", ran("r", "", "web", 0, 1000) + quick_queries())
    stdout = """
      r took 1000 ms.

      Timeline, in ms from 2027-01-06T09:00:00.000Z on web
        start  took  own
      *     0  1000  177  |████████████████████|  r on web
                                                  │ - 2 short calls hidden
      *    30    10   10  | █                  |  │ q3 on db
      *   100   800  800  |  ████████████████  |  │ pay on p

      {chain_heading}
        177   18%  r
         10    1%  │ q3
        800   80%  │ pay
         13    1%  2 short calls

      No piece is known to be missing.

      """
    expect run_command("r --wait 0s --min 10ms") == CommandResult { stdout }
  })
}

test "if all calls are short, the request is still shown" {
  with_services(() => {
    log("app", ran("r", "", "web", 0, 1000) + quick_queries())
    run = run_command("r --wait 0s --min 5s")
    expect run.exit_code == 0
    expect run.stdout.contains("{chain_heading}\n  177   18%  r\n  823   82%  4 short calls\n\n")
  })

  expect report_of(1000, quick_queries(), "--min 5s").timeline
    == ["0 1000 177 r on web", "│ - 4 short calls hidden"]
}

test "short calls are counted on the nearest ancestor that's shown" {
  entries = ran("a", "r", "x", 100, 108)
    + ran("b", "a", "db", 102, 106)
    + ran("c", "r", "y", 200, 800)
    + ran("d", "c", "db", 300, 305)
  expect report_of(1000, entries, "--min 10ms") == Report {
    exit_code: 0,
    top: ["r took 1000 ms."],
    timeline: [
      "0 1000 392 r on web",
      "│ - 2 short calls hidden",
      "200 600 595 │ c on y",
      "│ │ - 1 short call hidden",
    ],
    chain: ["392 r", "595 │ c", "13 3 short calls"],
    rest: [nothing_missing],
  }
}

test "a short call that's off the chain adds no line to it" {
  entries = ran("slow", "r", "x", 100, 900) + ran("s", "r", "db", 200, 205)
  expect report_of(1000, entries, "--min 10ms") == Report {
    exit_code: 0,
    top: ["r took 1000 ms."],
    timeline: ["0 1000 200 r on web", "│ - 1 short call hidden", "100 800 800 │ slow on x"],
    chain: ["200 r", "800 │ slow"],
    rest: [nothing_missing],
  }
}

test "trouble stays in view" {
  with_services(() => {
    log(
      "app",
      ran("r", "", "web", 0, 1000) + failing(:finish, "refused", ran("e", "r", "db", 10, 12)),
    )
    log("app", [logged("m", "r", :start, "db", 500)])
    run = run_command("r --wait 0s --min 10ms")
    expect run.exit_code == 1 and run == run_command("r --wait 0s")
  })
}

test "a quick try is hidden, and retries cost what they did" {
  entries = numbered(1, failing(:finish, "busy", ran("c", "r", "a", 100, 600)))
    + numbered(2, ran("c", "r", "b", 700, 705))
  expect report_of(1000, entries, "--min 10ms") == Report {
    exit_code: 0,
    top: ["r took 1000 ms.", "Retries cost 600 ms of that."],
    timeline: [
      "0 1000 395 r on web",
      "100 605 100 │ c",
      "│ │ - 1 short call hidden",
      "100 500 500 │ │ try 1 of c on a",
      "│ │ │ - error: busy",
    ],
    chain: [
      "395 r",
      "100 │ c [between tries]",
      "500 │ │ try 1 of c [error: busy]",
      "5 1 short call",
    ],
    rest: [nothing_missing],
  }
}

test "a quick call that started a long job stays, so that the job is under its parent" {
  entries = ran("a", "r", "api", 100, 105) + as_job(ran("j", "a", "worker", 200, 900))
  expect report_of(1000, entries, "--min 10ms") == report_of(1000, entries)
}

// ## A retried call that isn't split

fn run_with(error: Str, host: Str, start: Int, finish: Int) -> List<Entry> {
  failing(:finish, error, ran("c", "r", host, start, finish))
}

// What web logs of one sending of c. An `error` of "" stands for none.
fn sending(attempt: Attempt?, sent: Int, received: Int, error: Str = "") -> List<Entry> {
  entries = asked("c", "r", "web", sent, received).map(entry => Entry { ..entry, attempt })
  if error.is_empty() { entries } else { failing(:received, error, entries) }
}

fn first_and_second() -> (Attempt?, Attempt?) {
  if each(false, true) { (1, 2) } else { (none, none) }
}

// The second run has no entries.
fn busy_then_answered(numbers: (Attempt?, Attempt?)) -> List<Entry> {
  sending(numbers.0, 100, 300, "busy")
    + run_with("busy", "a", 102, 298)
    + sending(numbers.1, 400, 900)
}

const lacks_a_run: List<Text> = ["Missing", "c: start missing", "c: finish missing"]

test "a story isn't whole without the run that gave the answer" {
  report = report_of(1000, busy_then_answered(first_and_second()))
  expect report.exit_code == 1 and report.rest == lacks_a_run
  expect report.timeline[1] == "100 800 800 │ c on a [start missing, finish missing]"
  expect report.shares() == ["200 r", "800 │ c"]
}

test "nor without the run of a sending that wasn't answered" {
  report = report_of(1000, busy_then_answered((none, none))[..5])
  expect report.exit_code == 1 and report.rest == lacks_a_run
}

test "a proxy that logs the same error doesn't excuse a lost run" {
  proxy =
    failing(:received, "busy", asked("c", "r", "p", 101, 299)) + asked("c", "r", "p", 401, 899)
  report = report_of(1000, busy_then_answered((none, none)) + proxy)
  expect report.exit_code == 1 and report.rest == lacks_a_run
  expect report.timeline[1] == "100 800 800 │ c on a [start missing, finish missing]"
  expect report.shares() == ["200 r", "800 │ c"]
}

test "a lost run's child needn't fit the run that was found" {
  others = ran("q", "c", "db", 410, 560) + ran("d", "r", "db", 920, 980)
  report = report_of(1000, busy_then_answered((none, none)) + others)
  expect report.exit_code == 1 and report.rest == lacks_a_run
  expect report.shares() == ["140 r", "650 │ c", "150 │ │ q", "60 │ d"]
}

test "it waits for a late run" {
  with_services(() => {
    log("app", ran("r", "", "web", 0, 1000) + busy_then_answered((none, none)))
    log("jobs", ran("c", "r", "b", 402, 898), late_by: 5s)
    run = run_command("r")
    expect run.exit_code == 0 and run.stdout.contains("finish read 2027-01-06T09:00:00.298Z on a")
    expect run.stderr == "request-story: asking again: 2 pieces are missing\n"
  })
}

test "a job that was queued again lacks a run, so its times are only bounds" {
  job = [logged("j", "r", :sent, "web", 100), logged("j", "r", :sent, "web", 400)]
    + failing(:finish, "boom", ran("j", "r", "w", 200, 300))
  report = report_of(1000, as_job(job))
  expect report.exit_code == 1
    and report.rest == ["Missing", "j: start missing", "j: finish missing"]
  expect report.timeline[1] == "≤200 ≥100 ? │ job j on w [start missing, finish missing]"
}

fn refused_then(run: [Entry]) -> List<Entry> {
  sending(none, 10, 15, "refused") + sending(none, 2700, 2900) + run
}

test "a sending that was refused needs no run" {
  run = each(ran("c", "r", "b", 2702, 2898), run_with("deadlock", "b", 2702, 2898))
  report = report_of(3000, refused_then(run))
  expect report.exit_code == 0 and report.rest == [nothing_missing]
  expect report.timeline[1] == "10 2890 2890 │ c on b"
}

test "after a refusal, the run that gave the answer still shows a fast clock" {
  report = report_of(3000, refused_then(ran("c", "r", "b", 7702, 7898)))
  expect report.exit_code == 0 and report.rest[2..] == [nothing_missing]
  expect report.rest[1].starts_with("b by -4998 ms")
}

test "a sending that's logged twice needs one run" {
  entries = each(
    sending(none, 100, 300) + asked("c", "r", "p", 101, 299) + ran("c", "r", "a", 102, 298),
    busy_then_answered((1, 2)) + ran("c", "r", "b", 402, 898) + sending(none, 99, 901),
  )
  report = report_of(1000, entries)
  expect report.exit_code == 0 and report.rest == [nothing_missing]
}

// The first sending times out, and the second is answered from b.
fn timed_out_in_a_queue(numbers: (Attempt?, Attempt?), late_run: [Entry]) -> List<Entry> {
  sending(numbers.0, 100, 600, "timeout")
    + late_run
    + sending(numbers.1, 600, 700)
    + ran("c", "r", "b", 605, 695)
    + ran("d", "r", "a", 2700, 2900)
}

test "a run that timed out in a queue moves no clock, and nor does its child" {
  late = ran("c", "r", "a", 2500, 2600) + each([], ran("q", "c", "db", 2520, 2580))
  report = report_of(3000, timed_out_in_a_queue(first_and_second(), late))
  expect report.exit_code == 0 and report.rest == [nothing_missing]
  expect report.timeline[1] == "100 600 600 │ c on b"
  expect report.timeline.has("│ │ - out of order: received is 1900 ms before finish")
  expect report.timeline.last() == "2700 200 200 │ d on a"
  expect report.shares() == ["2200 r", "600 │ c", "200 │ d"]
}

test "a run with an error on its finish wasn't given up on" {
  late = run_with(each("timeout", "boom"), "a", 2500, 2600)
  report = report_of(3000, timed_out_in_a_queue((1, 2), late))
  expect report.exit_code == 0 and report.rest[2..] == [nothing_missing]
  expect report.rest[1].starts_with("a by -1900 ms")
}

test "the run that gave the answer still has to finish before it" {
  entries = timed_out_in_a_queue((1, 2), ran("c", "r", "a", 2500, 2600))
  report = report_of(3000, skewed("b", 100, entries))
  expect report.rest[1..] == ["b by -95 ms (-605 to -95 would fit)", nothing_missing]
}

// ## Late work of a try that left no logs

// The first sending times out, and the second is answered from b.
fn unlogged_try(numbers: (Attempt?, Attempt?)) -> List<Entry> {
  sending(numbers.0, 100, 600, "timeout")
    + sending(numbers.1, 650, 900)
    + ran("c", "r", "b", 652, 898).map(entry => Entry { ..entry, attempt: numbers.1 })
    + ran("q", "c", "db", 1500, 1600)
    + ran("d", "r", "db", 2700, 2900)
}

test "the late child of a try with no start or finish moves no clock" {
  report = report_of(3000, unlogged_try((1, 2)))
  expect report.exit_code == 0 and report.rest == [nothing_missing]
  expect report.top[1] == "Retries cost 550 ms of that."
  expect report.timeline.last_items(5) == [
    "650 250 250 │ │ try 2 of c on b",
    "│ │ │ - 4 ms of this was in transit or in a queue",
    "1500 100 100 │ │ │ q on db",
    "│ │ │ │ - it outlasted its parent by 700 ms",
    "2700 200 200 │ d on db",
  ]
  expect report.shares()
    == ["2000 r", "50 │ c", "500 │ │ try 1 of c", "250 │ │ try 2 of c", "200 │ d"]
}

test "nor does the late child of a sending with no start or finish" {
  report = report_of(3000, unlogged_try((none, none)))
  expect report.exit_code == 0 and report.rest == [nothing_missing]
  expect report.timeline.has("1500 100 100 │ │ q on db")
  expect report.timeline.last() == "2700 200 200 │ d on db"
  expect report.shares() == ["2000 r", "800 │ c", "200 │ d"]
}

test "the early child of a sending with no start or finish moves no clock" {
  sendings = sending(none, 100, 600, "timeout") + sending(none, 650, 900)
  report = report_of(1000, sendings + ran("c", "r", "b", 652, 898) + ran("q", "c", "db", 200, 300))
  expect report.exit_code == 0 and report.rest == [nothing_missing]
  expect report.timeline[1] == "100 800 700 │ c on b"
  expect report.timeline.last() == "200 100 100 │ │ q on db"
  expect report.shares() == ["200 r", "700 │ c", "100 │ │ q"]
}

test "a child that began before the call was sent still shows a slow clock" {
  (numbers, moved) = each(((1, 2), "db by +3600 ms"), ((none, none), "db by +4152 ms"))
  expect report_of(3000, skewed("db", -5000, unlogged_try(numbers))).rest[1].starts_with(moved)
}

// ## Time in transit

test "a caller's backoff isn't blamed on the network" {
  report = report_of(3000, refused_then(ran("c", "r", "b", 2702, 2898)))
  expect report.timeline[1..] == [
    "10 2890 2890 │ c on b",
    "│ │ - error: refused",
    "│ │ - also logged: sent read 2027-01-06T09:00:02.700Z on web",
    "│ │ - also logged: received read 2027-01-06T09:00:00.015Z on web",
  ]
}

// ## One wrong clock under a retried call

// The clock of a is 5000 ms fast.
fn fast_first_try(child_host: Str = "db", child_start: Int = 110) -> List<Entry> {
  numbered(1, run_with("busy", "a", 5100, 5300))
    + numbered(2, ran("c", "r", "b", 500, 900))
    + ran("q", "c", child_host, child_start, child_start + 180)
}

test "a fast clock under the first try is the only one that's moved" {
  report = report_of(1000, fast_first_try(each("db", "web")))
  expect report.exit_code == 0 and report.moved() == ["a by -4990"]
  expect report.top[1] == "Retries cost 390 ms of that."
  expect report.shares()
    == ["210 r", "190 │ c", "20 │ │ try 1 of c", "180 │ │ │ q", "400 │ │ try 2 of c"]
}

test "so it is if the whole call was sent and received" {
  report = report_of(1000, fast_first_try() + sending(none, 95, 905))
  expect report.exit_code == 0 and report.moved() == ["a by -4990"]
  expect report.top[1] == "Retries cost 410 ms of that."
}

test "or if the call isn't split" {
  report = report_of(1000, fast_first_try().map(entry => Entry { ..entry, attempt: none }))
  expect report.exit_code == 0 and report.moved() == ["a by -4990"]
  expect report.shares() == ["210 r", "610 │ c", "180 │ │ q"]
}

test "it's moved no further for a child that fits the other try" {
  expect report_of(1000, fast_first_try(child_start: 510)).moved() == ["a by -4300"]
}

test "a slow clock under the last try is the only one that's moved" {
  entries = numbered(1, run_with("busy", "a", 100, 600))
    + numbered(2, ran("c", "r", "b", -4300, -4100))
    + ran("q", "c", "db", 710, 890)
  report = report_of(1000, entries)
  expect report.exit_code == 0 and report.moved() == ["b by +4990"]
  expect report.top[1] == "Retries cost 590 ms of that."
  expect report.shares()
    == ["210 r", "90 │ c", "500 │ │ try 1 of c", "20 │ │ try 2 of c", "180 │ │ │ q"]
}

// ## Limits that README.md gives

test "a call's share of the chain can be larger than its own time" {
  children =
    ran("x", "r", "db", 0, 10) + ran("y", "r", "db", 0, 900) + ran("z", "r", "db", 400, 950)
  report = report_of(1000, children)
  expect report.exit_code == 0 and report.rest == [nothing_missing]
  expect report.timeline[0] == "0 1000 50 r on web"
  expect report.chain == ["440 r", "10 │ x", "550 │ z"]
}

test "a fast clock under a background job sets its child's clock forward" {
  job = as_job([logged("j", "r", :sent, "web", 900)] + ran("j", "r", "w", 1300, 1500))
  report = report_of(1000, job + ran("q", "j", "db", 1012, 1188))
  expect report.exit_code == 0 and report.rest.last() == nothing_missing
  expect report.moved() == ["db by +288"]
  expect report.timeline.has("1300 200 24 │ job j on w")
  expect report.timeline.has("1300 176 176 │ │ q on db")
  expect report.chain == ["1000 r"]
}
