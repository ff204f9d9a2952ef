// Reading both services, and following the identifiers that turn up.
import server/scenarios { Behavior, CommandResult, Peers, run_command, set_peer, set_peer_behavior }
import ../entries { Entry }
import ../samples { as_job, ran, tagged }
import ./services { Logs, log, log_request, whole_report, with_services }

with scenarios
with Peers = Logs {}

// ## One search

test "the search reads every page of both services" {
  with_services(() => {
    log_request()
    Peers.store("app", `{"message":"R is slow","level":"warn","level":"warn"}`)
    expect run_command("R") == CommandResult { stdout: whole_report }
  })
}

test "a request that neither service has gives no report, and exits with 4" {
  with_services(() => {
    set_peer_behavior("jobs", Behavior { body: `{"entries":null,"next":""}` })
    run = run_command("R")
    expect run.exit_code == 4 and run.stdout == ""
    expect run.stderr.ends_with("request-story: no entries were found for R\n")
  })
}

test "an entry that can't be read is reported, and the rest are used" {
  with_services(() => {
    log_request()
    Peers.store("jobs", `{"id":"K","parent":"R","event":"start","time":"noon","host":"worker"}`)
    run = run_command("R")
    expect run.exit_code == 1 and run.stdout.contains("job J on worker")
    expect run.stdout.contains("Missing\n  an entry in the job logs can't be read: ")
  })
}

test "an entry that can't be read doesn't hide those after it, and nor does a failure hide it" {
  with_services(() => {
    Peers.store("app", `{"id":"K","parent":"R","event":"start","time":"noon","host":"worker"}`)
    log("app", ran("R", "", "web", 0, 1000))
    set_peer("jobs", :down)
    run = run_command("R")
    expect run.exit_code == 3 and run.stdout.starts_with("R took 1000 ms.")
    expect run.stdout.contains("\n  an entry in the app logs can't be read: ")
  })
}

table Trouble  | reason: Str {
  down         | "refused"
  stall        | "no response arrived in time"
  unauthorized | "401"
  overloaded   | "503"
  html         | "isn't a page of entries"
  other_json   | "isn't a page of entries"
  cut_short    | "isn't a page of entries"
  not_a_list   | "isn't a page of entries"
  odd_cursor   | "isn't a page of entries"
  endless      | "it gave the same cursor twice"
}

fn Trouble.behavior(self) -> Behavior {
  match self {
    :down => Behavior { response: :down }
    :stall => Behavior { response: :stall }
    :unauthorized => Behavior { response: :status(401) }
    :overloaded => Behavior { response: :status(503) }
    :html => Behavior { body: "<html>" }
    :other_json => Behavior { body: `{"error":"no index"}` }
    :cut_short => Behavior { body: `{"entries":[` }
    :not_a_list => Behavior { body: `{"entries":{}}` }
    :odd_cursor => Behavior { body: `{"entries":[],"next":7}` }
    :endless => Behavior { body: `{"entries":[],"next":"0"}` }
  }
}

test "if one service fails, the report says why, and has what the other one knows" {
  trouble = each(Trouble.all)
  with_services(() => {
    log_request()
    set_peer_behavior("jobs", trouble.behavior())
    run = run_command("R")
    expect run.exit_code == 3 and run.stdout.contains("A on db")
    expect run.stdout.cut_text("Missing\n  couldn't search the job logs: ").1 is some(reason)
      and reason.contains(trouble.reason)
  })
}

test "a failure on a later page counts, even if the first page looks like a whole story" {
  with_services(() => {
    log("app", ran("R", "", "web", 0, 1000))
    Peers.store("app", `{"message":"R is slow"}`)
    log("app", ran("A", "R", "db", 100, 900))
    Peers.lose_cursors()
    run = run_command("R")
    expect run.exit_code == 3 and run.stdout.starts_with("R took 1000 ms.")
    expect run.stdout.contains("Missing\n  couldn't search the app logs: ")
  })
}

test "a failed search isn't mistaken for an unknown request" {
  with_services(() => {
    set_peer("app", :down)
    run = run_command("R")
    expect run.exit_code == 3 and run.stderr.contains("couldn't search the app logs")
  })
}

// ## Following identifiers

test "the search follows calls and jobs from one service to the other and back" {
  with_services(() => {
    log_request()
    log("app", ran("K", "J", "api", 1000, 1500) + ran("K2", "Other", "api", 0, 5))
    log("jobs", as_job(ran("L", "K", "worker", 3000, 3100)))
    run = run_command("R")
    expect run.exit_code == 0 and run.stdout.contains("│ │ │ job L on worker")
    expect not run.stdout.contains("K2")
  })
}

test "a tagged call whose parent is lost goes under a gap, without that parent's other children" {
  with_services(() => {
    log_request()
    log("app", ran("B", "Lost", "db", 10, 20).map(entry => Entry { ..entry, request: "R" }))
    log("app", ran("Theirs", "Lost", "db", 10, 20))
    run = run_command("R")
    expect run.exit_code == 1 and not run.stdout.contains("Theirs")
    expect run.stdout.contains("[gap] Lost") and run.stdout.contains("1 other call under Lost")
    expect run.stdout.contains("Time in those calls may be counted as their parent's own.")
  })
}

test "another request's call is shown only if this request started it, and then it's marked" {
  with_services(() => {
    log_request()
    log("jobs", tagged("Q", as_job(ran("Started", "J", "worker", 2000, 2100))))
    log("app", tagged("R2", ran("R2", "", "web", 0, 9) + ran("Theirs", "R2", "db", 1, 2)))
    run = run_command("R")
    expect run.exit_code == 0
      and not run.stdout.contains("R2")
      and not run.stdout.contains("Theirs")
    expect run.stdout.cut_text("job Started on worker\n").1 is some(rest)
      and rest.lines()[0].ends_with("│ - logged as part of another request, Q")
  })
}

test "if one service fails, the other is still followed to the end" {
  (working, broken) = each(("app", "jobs"), ("jobs", "app"))
  with_services(() => {
    log(working, ran("R", "", "web", 0, 9) + ran("A", "R", "db", 1, 8) + ran("B", "A", "db", 2, 7))
    set_peer(broken, :down)
    run = run_command("R --wait 0s")  // Further rounds would each get one level deeper anyway.
    expect run.exit_code == 3 and run.stdout.contains("│ │ B on db")
  })
}

test "more calls than fit in one search are all followed" {
  with_services(() => {
    log_request()
    for n in 0..105 { log("app", ran("C{n}.", "R", "db", n, n + 1)) }
    log("jobs", as_job(ran("Last", "C104.", "worker", 500, 600)))
    expect run_command("R").stdout.contains("job Last")
  })
}
