// Hiding short calls with --min.
import server/scenarios { CommandResult, Peers, run_command }
import ../entries { Entry }
import ../samples { as_job, failing, logged, numbered, ran }
import ./services { Logs, Report, chain_heading, log, nothing_missing, report_of, with_services }

with scenarios
with Peers = Logs {}

fn quick_queries() -> List<Entry> {
  ran("q1", "r", "db", 10, 14)
    + ran("q2", "r", "db", 20, 29)
    + ran("q3", "r", "db", 30, 40)
    + ran("pay", "r", "p", 100, 900)
}

test "quick queries are counted in the timeline, and share one line of the chain" {
  with_services(() => {
    log("app", ran("r", "", "web", 0, 1000) + quick_queries())
    stdout = """
      r took 1000 ms.

      Timeline, in ms from 2027-01-06T09:00:00.000Z on web
        start  took  own
      *     0  1000  177  |████████████████████|  r on web
                                                  │ - 2 short calls hidden
      *    30    10   10  | █                  |  │ q3 on db
      *   100   800  800  |  ████████████████  |  │ pay on p

      {chain_heading}
        177   18%  r
         10    1%  │ q3
        800   80%  │ pay
         13    1%  2 short calls

      No piece is known to be missing.

      """
    expect run_command("r --wait 0s --min 10ms") == CommandResult { stdout }
  })
}

test "if all calls are short, the request is still shown" {
  with_services(() => {
    log("app", ran("r", "", "web", 0, 1000) + quick_queries())
    run = run_command("r --wait 0s --min 5s")
    expect run.exit_code == 0
    expect run.stdout.contains("{chain_heading}\n  177   18%  r\n  823   82%  4 short calls\n\n")
  })

  expect report_of(1000, quick_queries(), "--min 5s").timeline
    == ["0 1000 177 r on web", "│ - 4 short calls hidden"]
}

test "short calls are counted on the nearest ancestor that's shown" {
  entries = ran("a", "r", "x", 100, 108)
    + ran("b", "a", "db", 102, 106)
    + ran("c", "r", "y", 200, 800)
    + ran("d", "c", "db", 300, 305)
  expect report_of(1000, entries, "--min 10ms") == Report {
    exit_code: 0,
    top: ["r took 1000 ms."],
    timeline: [
      "0 1000 392 r on web",
      "│ - 2 short calls hidden",
      "200 600 595 │ c on y",
      "│ │ - 1 short call hidden",
    ],
    chain: ["392 r", "595 │ c", "13 3 short calls"],
    rest: [nothing_missing],
  }
}

test "a short call that's off the chain adds no line to it" {
  entries = ran("slow", "r", "x", 100, 900) + ran("s", "r", "db", 200, 205)
  expect report_of(1000, entries, "--min 10ms") == Report {
    exit_code: 0,
    top: ["r took 1000 ms."],
    timeline: ["0 1000 200 r on web", "│ - 1 short call hidden", "100 800 800 │ slow on x"],
    chain: ["200 r", "800 │ slow"],
    rest: [nothing_missing],
  }
}

test "--min hides no call that has an error or lacks an entry" {
  with_services(() => {
    log(
      "app",
      ran("r", "", "web", 0, 1000) + failing(:finish, "refused", ran("e", "r", "db", 10, 12)),
    )
    log("app", [logged("m", "r", :start, "db", 500)])
    run = run_command("r --wait 0s --min 10ms")
    expect run.exit_code == 1 and run == run_command("r --wait 0s")
  })
}

test "a quick try is hidden, and retries cost what they did" {
  entries = numbered(1, failing(:finish, "busy", ran("c", "r", "a", 100, 600)))
    + numbered(2, ran("c", "r", "b", 700, 705))
  expect report_of(1000, entries, "--min 10ms") == Report {
    exit_code: 0,
    top: ["r took 1000 ms.", "Retries cost 600 ms of that."],
    timeline: [
      "0 1000 395 r on web",
      "100 605 100 │ c",
      "│ │ - 1 short call hidden",
      "100 500 500 │ │ try 1 of c on a",
      "│ │ │ - error: busy",
    ],
    chain: [
      "395 r",
      "100 │ c [between tries]",
      "500 │ │ try 1 of c [error: busy]",
      "5 1 short call",
    ],
    rest: [nothing_missing],
  }
}

test "a quick call that started a long job stays, so that the job is under its parent" {
  entries = ran("a", "r", "api", 100, 105) + as_job(ran("j", "a", "worker", 200, 900))
  expect report_of(1000, entries, "--min 10ms") == report_of(1000, entries)
}
