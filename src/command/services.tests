// The tests in this folder run the real main against two fake log services, on a simulated network
// and clock. This has those services, and ways to read what the command printed.
import json
import server/scenarios {
  CommandResult, FakeResponse, PeerRequest, Peers, peer_address, run_command,
}
import ../entries { Entry }
import ../main
import ../samples { as_job, ran }

with scenarios

// ## The fake services

pub data Stored { peer: Text, line: Text, indexed: Moment }

pub shared type Logs { pub stored: List<Stored> = [], pub has_lost_cursors: Bool = false }

const page_size = 3

pub Logs is Peers {
  fn respond(edit self, request: PeerRequest) -> FakeResponse {
    expect request.route == ["POST", "search"]

    // Only the app logs have a token, and it goes nowhere else.
    expect request.header("authorization")
      == if request.peer == "app" { "Bearer placeholder-token" } else { none }

    query = json.try_decode<Asked>(request.body) else panic("the query is valid")

    // Like a search of the full text, this also finds an identifier inside a longer one.
    found = @stored.filter(it => {
      it.peer == request.peer
        and it.indexed <= request.at
        and query.ids.any(id => it.line.contains("\"{id}"))
    })

    from = query.cursor.to_int() else panic("the cursor is one that was given")
    if from > 0 and @has_lost_cursors { return FakeResponse { status: 410, body: "" } }
    page = found[from..].first_items(page_size).map(it => it.line)
    next: Text? = if from + page_size < found.size { "{from + page_size}" } else { none }
    FakeResponse { body: json.object().raw_list("entries", page).opt_text("next", next).finish() }
  }
}

data Asked is json.Json { ids: List<Text>, cursor: Text = "0" }

pub fn Logs.store(edit self, peer: Str, line: Str, indexed: Moment = Moment.epoch()) {
  @stored.push(Stored { peer, line, indexed })
}

pub fn Logs.clear(edit self) { @stored.clear() }

pub fn Logs.lose_cursors(edit self) { @has_lost_cursors = true }

with Peers = Logs {}

pub fn log(peer: Str, entries: [Entry], late_by: Duration = 0s, first_attempt: Int = 1) {
  for entry in entries {
    line = json.object()
      .text("id", entry.id)
      .text("event", entry.event.name)
      .moment("time", entry.reading.time)
      .text("host", entry.reading.host)
      .put("parent", entry.parent)
      .put("request", entry.request)
      .put("attempt", entry.attempt.map(number => number - 1 + first_attempt))
      .put("error", entry.error)
      .text("kind", if entry.is_job { "job" } else { "call" })
      .finish()
    Peers.store(peer, line, Clock.now() + late_by)
  }
}

pub fn with_services(scene: fn()) {
  variables: [Str] = [
    "APP_LOGS_URL={peer_address("app")}",
    "APP_LOGS_TOKEN=placeholder-token",
    "JOB_LOGS_URL={peer_address("jobs")}",
  ]
  scenarios.run(main.main, autostart: false, settings: variables, scene)
}

// The request R, with a call in one service and a job in the other.
pub fn log_request() {
  log("app", ran("R", "", "web", 0, 1000) + ran("A", "R", "db", 100, 900))
  log("jobs", as_job(ran("J", "R", "worker", 950, 2000)))
}

pub const whole_report = """
  R took 1000 ms.

  Timeline, in ms from 2027-01-06T09:00:00.000Z on web
    start  took   own
  *     0  1000   200  |████████████████████|  R on web
  *   100   800   800  |  ████████████████  |  │ A on db
      950  1050  1050  |                   ░>  │ job J on worker

  The chain that determined the wait (* above), and each call's share in ms
    200   20%  R
    800   80%  │ A

  No piece is known to be missing.

  """

pub const chain_heading =
  "The chain that determined the wait (* above), and each call's share in ms"

pub const nothing_missing = "No piece is known to be missing."

pub fn timed(arguments: Str) -> (CommandResult, Duration) {
  began = Clock.now()
  run = run_command(arguments)
  (run, Clock.now() - began)
}

// ## Reading a report

// The lines of a report, without their bars, their marks for the chain, or any padding.
pub data Report {
  exit_code: Int,
  top: List<Text>,
  timeline: List<Text>,
  chain: List<Text>,
  rest: List<Text>,
}

// The request r runs on web from 0 to `end`.
pub fn report_of(end: Int, entries: [Entry], options: Str = "") -> Report {
  report_from(ran("r", "", "web", 0, end) + entries, options)
}

pub fn report_from(entries: [Entry], options: Str = "") -> Report {
  var run = CommandResult {}
  with_services(() => {
    log("app", entries)
    run = run_command("r --wait 0s {options}")
  })

  sections = run.stdout.split_text("\n\n").map(section => section.lines().map(line => bare(line)))
  Report {
    exit_code: run.exit_code,
    top: sections[0],
    timeline: sections[1][2..],
    chain: sections[2][1..],
    rest: sections[3..].flat_map(section => section),
  }
}

fn bare(line: Str) -> Text {
  line.words()
    .filter(word => not ["*", "|", "█", "░", ">", "%"].any(mark => word.contains(mark)))
    .join(" ")
}

// The chain's lines without their notes.
pub fn Report.shares(self) -> List<Text> { @chain.map(line => "{line.cut_text(" [").0}") }

// Each machine that's adjusted, as in "db by +30".
pub fn Report.moved(self) -> List<Text> {
  @rest.filter(line => line.contains(" by ")).map(line => "{line.cut_text(" ms").0}")
}
