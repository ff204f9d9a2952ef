import ./entries { Entry, Reading }
import ./samples { Drawn, as_job, asked, at, failing, logged, numbered, ran, request_with, tagged }

// The remarks on the call a, in a request that runs on web from 0 to 1000.
fn remarks(entries: [Entry]) -> List<Text> {
  told = request_with(entries)
  about(told, told.lines.find_where(line => line.row.id == "a") else panic("there's a call a"))
}

test "an ordinary call has no remarks" { expect remarks(ran("a", "r", "db", 1, 2)).is_empty() }

test "each adjusted reading is shown as it was logged" {
  expect remarks(asked("a", "r", "web", 100, 300) + ran("a", "r", "db", 5102, 5297)) == [
    "clock: start read 2027-01-06T09:00:05.102Z on db, adjusted by -4997 ms",
    "clock: finish read 2027-01-06T09:00:05.297Z on db, adjusted by -4997 ms",
    "5 ms of this was in transit or in a queue",
  ]
}

test "a reading and an adjustment of a microsecond aren't rounded away" {
  early = Entry {
    ..logged("a", "r", :start, "db", 0),
    reading: Reading { time: at(0) - 1us, host: "db" },
  }

  expect remarks([early])
    == ["clock: start read 2027-01-06T08:59:59.999999Z on db, adjusted by +0.001 ms"]
}

test "the caller's readings are shown too, if it's the caller's clock that's adjusted" {
  expect remarks(asked("a", "r", "proxy", -40, 100) + ran("a", "r", "web", 0, 140)) == [
    "clock: sent read 2027-01-06T08:59:59.960Z on proxy, adjusted by +40 ms",
    "clock: received read 2027-01-06T09:00:00.100Z on proxy, adjusted by +40 ms",
  ]
}

test "a job has a remark on its time in its queue" {
  expect remarks(as_job([logged("a", "r", :sent, "web", 5)] + ran("a", "r", "w", 50, 3000)))
    == ["it was queued for 45 ms"]
}

test "a job that hasn't started shows when it was queued" {
  expect remarks(as_job([logged("a", "r", :sent, "web", 5)]))
    == ["it was queued: sent read 2027-01-06T09:00:00.005Z on web"]
}

test "a call that was never answered has a remark on that, and on outlasting its parent" {
  expect remarks([logged("a", "r", :sent, "web", 5)] + ran("a", "r", "db", 6, 1500))
    == ["its caller logged no answer", "it outlasted its parent by 500 ms"]
}

test "times that no adjustment can put in order are noted" {
  expect remarks(ran("a", "r", "db", 30, 10)) == ["out of order: finish is 20 ms before start"]
  expect remarks(ran("a", "r", "web", -30, 10))
    == ["out of order: it began 30 ms before its parent"]
}

test "where entries disagree, the parent or reading that wasn't used is noted" {
  expect remarks(ran("a", "r", "db", 1, 9) + [logged("a", "q", :start, "db", 5)])
    == ["also logged: its parent is q", "also logged: start read 2027-01-06T09:00:00.005Z on db"]
}

test "another run's reading is shown with its adjustment" {
  expect remarks(ran("a", "r", "db", -30, -20) + [logged("a", "r", :start, "db", 5)]).last()
    == "also logged: start read 2027-01-06T09:00:00.005Z on db, adjusted by +30 ms"
}

test "a call that's tagged with another request says so, even if it's tagged with this one too" {
  expect remarks(tagged("r", ran("a", "r", "db", 1, 2))).is_empty()
  expect remarks(
    tagged("q", ran("a", "r", "db", 1, 2)) + tagged(each("q", "r"), ran("a", "r", "db", 1, 2))
  ) == ["logged as part of another request, q"]
}

test "each different error is one remark" {
  call = asked("a", "r", "web", 1, 2) + ran("a", "r", "db", 1, 2)
  expect remarks(
    failing(:start, "slow", failing(:finish, "full", failing(:received, "full", call)))
  ) == ["error: slow", "error: full"]
}

test "a call whose caller gave up has a remark on a later finish, or else on transit" {
  timed_out = failing(:received, "timeout", asked("a", "r", "web", 100, 600))
  expect remarks(timed_out[each(0, 1)..] + ran("a", "r", "web", 590, 601))
    == ["error: timeout", "it finished 1 ms after its caller gave up"]
  expect remarks(timed_out + ran("a", "r", "web", 590, 600))
    == ["error: timeout", "490 ms of this was in transit or in a queue"]
}

test "a split call whose caller gave up has no remark on a later finish or on transit" {
  timed_out = failing(:received, "timeout", asked("a", "r", "web", 100, 600))
  tries = numbered(1, ran("a", "r", "web", 110, 200))
    + numbered(2, ran("a", "r", "web", 300, each(400, 700)))
  expect remarks(timed_out + tries) == ["error: timeout"]
}

test "a caller can't give up before it has sent the call" {
  expect remarks(
    failing(:received, "x", asked("a", "r", "web", 9, 5)) + ran("a", "r", "web", 10, 11)
  ).last() == "out of order: received is 4 ms before sent"
}

test "a job whose first try is missing may have left its queue sooner" {
  job = [logged("a", "r", :sent, "web", 5)] + numbered(2, ran("a", "r", "w", 50, 60))
  expect remarks(as_job(job)) == ["it was queued for at most 45 ms"]
}

test "no call or try has two remarks on its delays" (drawn: List<Drawn>) {
  told = request_with(drawn.map(it => it.entry()))
  for call in told.lines.filter_map(line => line.call) {
    expect delays(call, told.clocks).size <= 1
  }
}

type Numbering = no_entry | every_entry | only_the_runs
type Refusals = List<u8> where it.size <= 2

test "time in transit is only given for one sending and one answer, and then it's exact" (
  before: Refusals,
  after: Refusals,
  lost: List<Bool>,
) {
  // Each refusal is this far from the sending that ran, which spent 4 ms in transit.
  var callers = asked("a", "r", "web", 400, 600)
  for at, ms in before.map(pause => 300 - Int(pause)) + after.map(pause => 700 + Int(pause)) {
    refusal = failing(:received, "refused", asked("a", "r", "web", ms, ms + 5))
    callers += if lost.get(at) is some(is_answer) { [refusal[Int(is_answer)]] } else { refusal }
  }

  run = ran("a", "r", "db", 402, 598)
  entries = match each(Numbering.all) {
    :no_entry => callers + run
    :every_entry => numbered(2, callers + run)
    :only_the_runs => callers + numbered(1, run) + numbered(2, ran("a", "r", "db", 598, 598))
  }

  told = request_with(entries)
  all = List.filled_by(told.lines.size, line => about(told, line)).flat_map(found => found)
  transit = all.filter(remark => remark.contains("in transit"))
  expect transit
    == if callers.size == 2 { ["4 ms of this was in transit or in a queue"] } else { [] }
}
