// Draws calls that were really sent several times, and checks the story against what happened.
import ./entries { Entry }
import ./missing
import ./samples { as_job, asked, failing, numbered, ran, skewed, story_of, without }
import ./story { Story }

type Tick = Int where 0 <= it <= 9
type Ending = answered | failed | refused | unanswered | timed_out

// It's sent after a `pause`, and starts once it has been `queued`. Its run makes one call. If it
// times out, its caller moves on, and it stays in its queue for much longer.
data Sending { pause: Tick, queued: Tick, length: Tick, ending: Ending, is_lost: Bool }
type Sendings = List<Sending> where 1 <= it.size <= 4

// The caller logs each sending. A proxy may log each too, and the caller may log the whole call.
data Logging { is_numbered: Bool, has_proxy: Bool, logs_the_call: Bool, is_job: Bool }

fn Sending.has_run(self) -> Bool { @ending != :refused }

fn Sending.as_logged_by(self, host: Str, sent: Int, received: Int) -> List<Entry> {
  entries = asked("c", "r", host, sent, received)
  match @ending {
    :answered => entries
    :failed => failing(:received, "busy", entries)
    :refused => failing(:received, "refused", entries)
    :timed_out => failing(:received, "timeout", entries)
    :unanswered => without([:received], entries)
  }
}

// All clocks are right. A run that's lost leaves neither its start nor its finish. Each has its own
// machine, as two finishes with the same reading are one entry.
fn log_of(sendings: [Sending], logging: Logging) -> List<Entry> {
  var own = List<Entry>(), children = List<Entry>(), now = 0
  for index, it in sendings {
    sent = now + 1 + it.pause
    start = sent + 1 + it.queued * if it.ending == :timed_out { 20 } else { 1 }
    finish = start + 2 + it.length
    now = if it.ending == :timed_out { sent + 3 } else { finish + 2 }

    var callers = it.as_logged_by("web", sent, now)
    if logging.has_proxy { callers += it.as_logged_by("proxy", sent + 1, now - 1) }
    own += if logging.is_numbered { numbered(index + 1, callers) } else { callers }
    if not it.has_run() { continue }

    children += ran("q{index}", "c", "db", start + 1, finish - 1)
    run = ran("c", "r", "api{index}", start, finish)
    if not it.is_lost {
      own += if it.ending == :failed { failing(:finish, "busy", run) } else { run }
    }
  }

  if logging.logs_the_call and logging.is_numbered {
    own += sendings[sendings.size - 1].as_logged_by("web", 0, now + 1)
  }

  ran("r", "", "web", 0, 200) + children + if logging.is_job { as_job(own) } else { own }
}

// With no start or finish at all, numbered sendings make it a split call.
fn is_split(told: Story) -> Bool { told.lines.any(line => line.row.attempt is not none) }

fn moves_no_clock(told: Story) -> Bool { told.clocks.adjustments.is_empty() }

// A lost run with an error can't be told from a refusal, and one that timed out can pass for
// another.
fn is_known_to_lack_a_run(sendings: [Sending]) -> Bool {
  sendings.count(it => it.is_lost and it.ending is :answered | :unanswered)
    > sendings.count(it => not it.is_lost and it.ending == :timed_out)
}

test "a start and a finish are missing just if a run was lost, whatever the clocks say" (
  sendings: Sendings,
  logging: Logging,
  error: i16,
) {
  told = story_of(skewed(each("api0", "api1", "db"), error, log_of(sendings, logging)))
  if is_split(told) { return }

  lacks = missing.pieces(told).map(piece => piece.lack)
  expect lacks == if is_known_to_lack_a_run(sendings) { [:start, :finish] } else { [] }
}

test "the children of a run that's lost move no clock, however early or late they are" (
  sendings: Sendings,
  logging: Logging,
) {
  // As README.md says, a run that timed out can pass for the one that gave the answer.
  if sendings.any(it => it.is_lost and it.ending is :answered | :unanswered)
      and sendings.any(it => not it.is_lost and it.ending == :timed_out) {
    return
  }

  expect moves_no_clock(story_of(log_of(sendings, logging)))
}

test "if every run was found, none moves a clock however late it is, and nor does its child" (
  sendings: Sendings,
  logging: Logging,
) {
  entries = log_of(sendings.map(it => Sending { ..it, is_lost: false }), logging)
  expect moves_no_clock(story_of(entries))

  // The answers show as much, if each sending had one.
  if sendings.all(it => it.ending != :unanswered) {
    expect moves_no_clock(story_of(without([:sent], entries)))
  }
}
