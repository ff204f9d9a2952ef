// Searching in rounds, for entries that are indexed late.
import tasks
import server/scenarios { Behavior, CommandResult, Peers, run_command, set_peer, set_peer_behavior }
import ../samples { as_job, logged, ran, tagged }
import ./services { Logs, log, log_request, timed, whole_report, with_services }

with scenarios
with Peers = Logs {}

// ## Asking again

test "a whole story is confirmed by one more round" {
  with_services(() => {
    log_request()
    (run, took) = timed("R")
    expect run.exit_code == 0 and 2s <= took < 3s
  })
}

test "the search waits for a late finish, and says so" {
  with_services(() => {
    log("app", ran("R", "", "web", 0, 1000) + [logged("A", "R", :start, "db", 100)])
    log("app", [logged("A", "", :finish, "db", 900)], late_by: 7s)
    log("jobs", as_job(ran("J", "R", "worker", 950, 2000)))
    (run, took) = timed("R")
    expect run == CommandResult {
      stdout: whole_report,
      stderr: "request-story: asking again: 1 piece is missing\n",
    }

    expect 10s <= took < 11s
  })
}

test "the search waits for a late ancestor" {
  with_services(() => {
    log("app", ran("R", "Edge", "web", 10, 20))
    log("jobs", ran("Edge", "", "web", 0, 30), late_by: 5s)
    run = run_command("R")
    expect run.exit_code == 0 and run.stdout.contains("Edge on web")
  })
}

test "a service that hangs costs one timeout in a round, however many searches that takes" {
  broken = each("app", "jobs")
  with_services(() => {
    log(each("app", "jobs"), ran("R", "", "web", 0, 9) + ran("A", "R", "db", 1, 8))
    set_peer(broken, :stall)
    (run, took) = timed("R --wait 0s --timeout 3s")
    expect run.exit_code == 3 and 3s <= took < 4s
  })
}

test "late jobs are found even if nothing showed that they were missing" {
  with_services(() => {
    log_request()
    log("jobs", as_job(ran("K", "J", "worker", 2000, 2100)), late_by: 1s)
    log("jobs", as_job(ran("L", "K", "worker", 2200, 2300)), late_by: 3s)
    expect run_command("R").stdout.contains("job L")
  })
}

test "a request that's indexed just before the wait ends is found" {
  with_services(() => {
    log("app", ran("R", "", "web", 0, 1000), late_by: 14.9s)
    expect run_command("R").exit_code == 0
  })
}

test "the search gives up on a piece that never comes, and doesn't wait at all if told not to" {
  with_services(() => {
    log("app", [logged("R", "", :start, "web", 0)])
    wait = each(0s, 5s, 1m)
    (run, took) = timed("R --wait {wait}")
    expect run.exit_code == 1 and run.stdout.ends_with("Missing\n  R: finish missing\n")
    expect wait <= took < wait + 1s
  })
}

test "a service that comes back in time leaves no doubt" {
  with_services(() => {
    log_request()
    set_peer("jobs", :status(503))
    (run, _) = tasks.all(
      () => run_command("R"),
      () => {
        _ = tasks.sleep(5s)
        set_peer("jobs", :ok)
      },
    )
    expect run.exit_code == 0 and run.stdout == whole_report
  })
}

test "a service that goes down after one good round leaves a doubt, and loses nothing" {
  with_services(() => {
    log_request()
    (run, _) = tasks.all(
      () => run_command("R"),
      () => {
        _ = tasks.sleep(1s)
        set_peer("jobs", :down)
      },
    )
    expect run.exit_code == 3 and run.stdout.contains("job J on worker")
  })
}

test "whatever fails, the command gives the whole story or says that a search failed" {
  with_services(() => {
    log_request()
    set_peer("jobs", :flaky(40))
    run = simulate(only: [], () => run_command("R --wait {each("0s", "5s")}"))
    if run.stdout == whole_report {
      expect run.exit_code == 0
    } else {
      expect run.exit_code == 3 and run.stdout.contains("couldn't search the job logs")
    }
  })
}

// ## The limit on a round

// The request R queues a job, which queues the next. Each search finds one more.
fn log_jobs(levels: Int, search_time: Duration) {
  log("app", ran("R", "", "web", 0, 1000))
  for level in 1..=levels {
    parent = if level == 1 { "R" } else { "J{level - 1}." }
    log(
      if level % 2 == 0 { "app" } else { "jobs" },
      as_job(ran("J{level}.", parent, "worker", 10 * level, 10 * level + 5)),
    )
  }

  for peer in ["app", "jobs"] { set_peer_behavior(peer, Behavior { delay: search_time }) }
}

const one_to_follow = "  the search stopped at --limit, with 1 identifier still to follow\n"

test "a job that keeps queueing itself is only followed for a minute" {
  with_services(() => {
    log_jobs(100, 1s)
    (run, took) = timed("R --wait 1s --timeout 2s")
    expect 60s <= took < 62s
    expect run.exit_code == 1 and run.stdout.ends_with("Missing\n{one_to_follow}")
  })
}

type Levels = Int where 0 <= it <= 12
type SearchSeconds = Int where 5 <= it <= 70

test "a round makes the searches that begin within its limit, and says just when any were left" (
  levels: Levels,
  seconds: SearchSeconds,
  is_patient: Bool,
) {
  with_services(() => {
    log_jobs(levels, 1s * seconds)
    (run, took) = timed("R --timeout 1h --wait {if is_patient { "1h" } else { "0s" }}")
    allowed = 60.ceil_div(seconds)
    expect run.stdout.count("job J") == min(levels, allowed)
    if levels < allowed {
      expect run.exit_code == 0 and run.stdout.ends_with("No piece is known to be missing.\n")
    } else {
      expect run.exit_code == 1 and run.stdout.ends_with("Missing\n{one_to_follow}")
      expect took.seconds() == allowed * seconds
    }
  })
}

test "--limit sets how long a round may go on" {
  with_services(() => {
    log_jobs(1000, 50ms)
    (run, took) = timed("R --wait 1s --limit 2s")
    expect 2s <= took < 2.1s and run.stdout.count("job J") == 40
    expect run.exit_code == 1 and run.stdout.ends_with("Missing\n{one_to_follow}")
  })
}

test "a few jobs are followed to their end within the limit" {
  with_services(() => {
    log_jobs(5, 50ms)
    run = run_command("R --wait 1s --limit 2s")
    expect run.exit_code == 0 and run.stdout.count("job J") == 5
    expect not run.stdout.contains("--limit")
  })
}

test "the limit is for each round, and not for the whole run" {
  with_services(() => {
    log_jobs(5, 50ms)
    log("jobs", as_job(ran("Late", "J5.", "worker", 60, 70)), late_by: 0.9s)
    run = run_command("R --limit 2s --interval 3s")
    expect run.exit_code == 0 and run.stdout.contains("job Late")
  })
}

test "a round that's cut short is the last even if a service failed, and both are reported" {
  with_services(() => {
    log_request()
    set_peer("jobs", :stall)
    (run, took) = timed("R --limit 1s --timeout 3s")
    expect run.exit_code == 3 and 3s <= took < 4s
    expect run.stdout.contains("Missing\n  couldn't search the job logs: ")
    expect run.stdout.ends_with(one_to_follow)
  })
}

test "the first search is always made, and each identifier that's left counts once" {
  with_services(() => {
    // A falls due as the parent of B, and again as a child of R.
    log("app", tagged("R", ran("B", "A", "db", 2, 7)))
    log("app", ran("A", "R", "db", 1, 8) + ran("R", "", "web", 0, 9))
    run = run_command("R --limit 1us")
    expect run.exit_code == 1 and run.stdout.contains("│ │ B on db")
    expect run.stdout.ends_with("at --limit, with 2 identifiers still to follow\n")
  })
}
