// Which clocks are moved when a retried call or a background job ran on a wrong one.
import server/scenarios { Peers }
import ../entries { Entry }
import ../samples { as_job, logged, numbered, ran, skewed }
import ./retry_samples { backoff, backoff_chain, backoff_timeline, refused_then, run_with, sending }
import ./services { Logs, nothing_missing, report_of }

with scenarios
with Peers = Logs {}

test "each try has the clock remarks for its own readings" {
  report = report_of(3000, skewed("a", 5000, skewed("b", -5000, backoff())))
  expect report.exit_code == 0 and report.chain == backoff_chain
  expect report.timeline
    == backoff_timeline[..4]
      + [
        "│ │ │ - clock: start read 2027-01-06T09:00:05.012Z on a, adjusted by -4998 ms",
        "│ │ │ - clock: finish read 2027-01-06T09:00:05.208Z on a, adjusted by -4998 ms",
      ]
      + backoff_timeline[4..7]
      + [
        "│ │ │ - clock: start read 2027-01-06T08:59:57.702Z on b, adjusted by +4998 ms",
        "│ │ │ - clock: finish read 2027-01-06T08:59:57.898Z on b, adjusted by +4998 ms",
      ]
      + backoff_timeline[7..]
  expect report.rest == [
    "Clocks adjusted to agree with web",
    "a by -4998 ms (-5002 to -4998 would fit)",
    "b by +4998 ms (+4998 to +5002 would fit)",
    nothing_missing,
  ]
}

test "after a refusal, the run that gave the answer still shows a fast clock" {
  report = report_of(3000, refused_then(ran("c", "r", "b", 7702, 7898)))
  expect report.exit_code == 0 and report.rest[2..] == [nothing_missing]
  expect report.rest[1].starts_with("b by -4998 ms")
}

// The clock of a is 5000 ms fast.
fn fast_first_try(child_host: Str = "db", child_start: Int = 110) -> List<Entry> {
  numbered(1, run_with("busy", "a", 5100, 5300))
    + numbered(2, ran("c", "r", "b", 500, 900))
    + ran("q", "c", child_host, child_start, child_start + 180)
}

test "a fast clock under the first try is the only one that's moved" {
  report = report_of(1000, fast_first_try(each("db", "web")))
  expect report.exit_code == 0 and report.moved() == ["a by -4990"]
  expect report.top[1] == "Retries cost 390 ms of that."
  expect report.shares()
    == ["210 r", "190 │ c", "20 │ │ try 1 of c", "180 │ │ │ q", "400 │ │ try 2 of c"]
}

test "a fast clock under the first try is moved alone if the whole call was sent and received" {
  report = report_of(1000, fast_first_try() + sending(none, 95, 905))
  expect report.exit_code == 0 and report.moved() == ["a by -4990"]
  expect report.top[1] == "Retries cost 410 ms of that."
}

test "a fast clock under the first run of a call that isn't split is moved alone" {
  report = report_of(1000, fast_first_try().map(entry => Entry { ..entry, attempt: none }))
  expect report.exit_code == 0 and report.moved() == ["a by -4990"]
  expect report.shares() == ["210 r", "610 │ c", "180 │ │ q"]
}

test "a fast clock under the first try is moved no further for a child that fits the other try" {
  expect report_of(1000, fast_first_try(child_start: 510)).moved() == ["a by -4300"]
}

test "a slow clock under the last try is the only one that's moved" {
  entries = numbered(1, run_with("busy", "a", 100, 600))
    + numbered(2, ran("c", "r", "b", -4300, -4100))
    + ran("q", "c", "db", 710, 890)
  report = report_of(1000, entries)
  expect report.exit_code == 0 and report.moved() == ["b by +4990"]
  expect report.top[1] == "Retries cost 590 ms of that."
  expect report.shares()
    == ["210 r", "90 │ c", "500 │ │ try 1 of c", "20 │ │ try 2 of c", "180 │ │ │ q"]
}

test "a fast clock under a background job sets its child's clock forward" {
  job = as_job([logged("j", "r", :sent, "web", 900)] + ran("j", "r", "w", 1300, 1500))
  report = report_of(1000, job + ran("q", "j", "db", 1012, 1188))
  expect report.exit_code == 0 and report.rest.last() == nothing_missing
  expect report.moved() == ["db by +288"]
  expect report.timeline.has("1300 200 24 │ job j on w")
  expect report.timeline.has("1300 176 176 │ │ q on db")
  expect report.chain == ["1000 r"]
}
