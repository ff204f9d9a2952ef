// Work that goes on after its caller gave up, which mustn't be taken for a wrong clock.
import server/scenarios { Peers }
import ../entries { Attempt, Entry }
import ../samples { asked, failing, numbered, ran, skewed, tried }
import ./retry_samples { first_and_second, refused_try, run_with, sending, slow_try, timed_out }
import ./services { Logs, Report, nothing_missing, report_of }

with scenarios
with Peers = Logs {}

// ## On a call or a try

test "a timeout in a queue moves no clock" {
  report = report_of(1000, timed_out() + ran("c", "r", "a", 900, 950))
  expect report == Report {
    exit_code: 0,
    top: ["r took 1000 ms."],
    timeline: [
      "0 1000 500 r on web",
      "100 500 500 │ c on a",
      "│ │ - error: timeout",
      "│ │ - it finished 350 ms after its caller gave up",
    ],
    chain: ["500 r", "500 │ c [error: timeout]"],
    rest: [nothing_missing],
  }
}

test "a caller didn't give up on a call if both its answer and its finish have an error" {
  report = report_of(1000, timed_out() + failing(:finish, "timeout", ran("c", "r", "a", 900, 950)))
  expect report.exit_code == 0 and report.rest[1] == "a by -350 ms (-800 to -350 would fit)"
  expect report.timeline.count(line => line.contains("error: timeout")) == 1
  expect not report.timeline.any(line => line.contains("gave up"))
}

test "a timeout and a refusal leave nothing missing or out of order" {
  expect report_of(1000, slow_try() + refused_try() + tried(3, "b", 700, 900)) == Report {
    exit_code: 0,
    top: ["r took 1000 ms.", "Retries cost 600 ms of that."],
    timeline: [
      "0 1000 200 r on web",
      "100 800 95 │ c",
      "100 500 500 │ │ try 1 of c on a",
      "│ │ │ - error: timeout",
      "│ │ │ - it finished 4400 ms after its caller gave up",
      "650 5 5 │ │ try 2 of c",
      "│ │ │ - error: refused",
      "700 200 200 │ │ try 3 of c on b",
      "│ │ │ - 4 ms of this was in transit or in a queue",
    ],
    chain: [
      "200 r",
      "95 │ c [between tries]",
      "500 │ │ try 1 of c [error: timeout]",
      "5 │ │ try 2 of c [error: refused]",
      "200 │ │ try 3 of c",
    ],
    rest: [nothing_missing],
  }
}

// ## On a whole split call

// The caller gives up on c at 600, after its first try has failed.
fn deadline_with(second_try: [Entry]) -> List<Entry> {
  failing(:received, "deadline", asked("c", "r", "web", 100, 600))
    + numbered(1, failing(:finish, "busy", ran("c", "r", "a", 102, 200)))
    + numbered(2, second_try)
}

test "a deadline during a try moves no clock" {
  entries = deadline_with(ran("c", "r", "b", 500, 800)) + ran("q", "c", "db", 520, 780)
  expect report_of(1000, entries) == Report {
    exit_code: 0,
    top: ["r took 1000 ms.", "Retries cost 400 ms of that."],
    timeline: [
      "0 1000 500 r on web",
      "100 500 302 │ c",
      "│ │ - error: deadline",
      "102 98 98 │ │ try 1 of c on a",
      "│ │ │ - error: busy",
      "500 300 40 │ │ try 2 of c on b",
      "│ │ │ - it outlasted its parent by 200 ms",
      "520 260 260 │ │ │ q on db",
    ],
    chain: [
      "500 r",
      "302 │ c [between tries] [error: deadline]",
      "98 │ │ try 1 of c [error: busy]",
      "20 │ │ try 2 of c",
      "80 │ │ │ q",
    ],
    rest: [nothing_missing],
  }
}

test "a try may only start after the deadline" {
  expect report_of(1000, deadline_with(ran("c", "r", "b", 700, 900))) == Report {
    exit_code: 0,
    top: ["r took 1000 ms.", "Retries cost 402 ms of that."],
    timeline: [
      "0 1000 500 r on web",
      "100 500 402 │ c",
      "│ │ - error: deadline",
      "102 98 98 │ │ try 1 of c on a",
      "│ │ │ - error: busy",
      "700 200 200 │ │ try 2 of c on b",
      "│ │ │ - it outlasted its parent by 300 ms",
    ],
    chain: [
      "500 r",
      "402 │ c [between tries] [error: deadline]",
      "98 │ │ try 1 of c [error: busy]",
    ],
    rest: [nothing_missing],
  }
}

test "if the last try's failure was the answer, the caller didn't give up" {
  failed = failing(:finish, "busy", ran("c", "r", "b", 500, 800))
  report = report_of(1000, deadline_with(failed) + ran("q", "c", "db", 520, 780))
  expect report.exit_code == 0 and report.top[1] == "Retries cost 200 ms of that."
  expect report.rest[1].starts_with("b by -200 ms") and report.rest[2].starts_with("db by -180 ms")
}

// ## On one run of a call that isn't split

// The first sending times out, and the second is answered from b.
fn timed_out_in_a_queue(numbers: (Attempt?, Attempt?), late_run: [Entry]) -> List<Entry> {
  sending(numbers.0, 100, 600, "timeout")
    + late_run
    + sending(numbers.1, 600, 700)
    + ran("c", "r", "b", 605, 695)
    + ran("d", "r", "a", 2700, 2900)
}

test "a run that timed out in a queue moves no clock, and nor does its child" {
  late = ran("c", "r", "a", 2500, 2600) + each([], ran("q", "c", "db", 2520, 2580))
  report = report_of(3000, timed_out_in_a_queue(first_and_second(), late))
  expect report.exit_code == 0 and report.rest == [nothing_missing]
  expect report.timeline[1] == "100 600 600 │ c on b"
  expect report.timeline.has("│ │ - out of order: received is 1900 ms before finish")
  expect report.timeline.last() == "2700 200 200 │ d on a"
  expect report.shares() == ["2200 r", "600 │ c", "200 │ d"]
}

test "a run with an error on its finish wasn't given up on" {
  late = run_with(each("timeout", "boom"), "a", 2500, 2600)
  report = report_of(3000, timed_out_in_a_queue((1, 2), late))
  expect report.exit_code == 0 and report.rest[2..] == [nothing_missing]
  expect report.rest[1].starts_with("a by -1900 ms")
}

test "when one run is spare, the run that gave the answer still has to finish before it" {
  entries = timed_out_in_a_queue((1, 2), ran("c", "r", "a", 2500, 2600))
  report = report_of(3000, skewed("b", 100, entries))
  expect report.rest[1..] == ["b by -95 ms (-605 to -95 would fit)", nothing_missing]
}

// ## On a try or a sending that left no logs

// The first sending times out, and the second is answered from b.
fn unlogged_try(numbers: (Attempt?, Attempt?)) -> List<Entry> {
  sending(numbers.0, 100, 600, "timeout")
    + sending(numbers.1, 650, 900)
    + ran("c", "r", "b", 652, 898).map(entry => Entry { ..entry, attempt: numbers.1 })
    + ran("q", "c", "db", 1500, 1600)
    + ran("d", "r", "db", 2700, 2900)
}

test "the late child of a try with no start or finish moves no clock" {
  report = report_of(3000, unlogged_try((1, 2)))
  expect report.exit_code == 0 and report.rest == [nothing_missing]
  expect report.top[1] == "Retries cost 550 ms of that."
  expect report.timeline.last_items(5) == [
    "650 250 250 │ │ try 2 of c on b",
    "│ │ │ - 4 ms of this was in transit or in a queue",
    "1500 100 100 │ │ │ q on db",
    "│ │ │ │ - it outlasted its parent by 700 ms",
    "2700 200 200 │ d on db",
  ]
  expect report.shares()
    == ["2000 r", "50 │ c", "500 │ │ try 1 of c", "250 │ │ try 2 of c", "200 │ d"]
}

test "the late child of a sending with no start or finish moves no clock" {
  report = report_of(3000, unlogged_try((none, none)))
  expect report.exit_code == 0 and report.rest == [nothing_missing]
  expect report.timeline.has("1500 100 100 │ │ q on db")
  expect report.timeline.last() == "2700 200 200 │ d on db"
  expect report.shares() == ["2000 r", "800 │ c", "200 │ d"]
}

test "the early child of a sending with no start or finish moves no clock" {
  sendings = sending(none, 100, 600, "timeout") + sending(none, 650, 900)
  report = report_of(1000, sendings + ran("c", "r", "b", 652, 898) + ran("q", "c", "db", 200, 300))
  expect report.exit_code == 0 and report.rest == [nothing_missing]
  expect report.timeline[1] == "100 800 700 │ c on b"
  expect report.timeline.last() == "200 100 100 │ │ q on db"
  expect report.shares() == ["200 r", "700 │ c", "100 │ │ q"]
}

test "a child that began before the call was sent still shows a slow clock" {
  (numbers, moved) = each(((1, 2), "db by +3600 ms"), ((none, none), "db by +4152 ms"))
  expect report_of(3000, skewed("db", -5000, unlogged_try(numbers))).rest[1].starts_with(moved)
}
