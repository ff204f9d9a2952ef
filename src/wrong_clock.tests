// Draws trees of retried calls with one wrong clock, and checks the story against a plain model.
import ./entries { Entry, Event }
import ./missing
import ./remarks
import ./samples { Caller, asked, at, numbered, ran, skewed, story_of }

const request_ms = 10_000_000

type Machine = web | a | b | db
type Tenths = Int where 0 <= it <= 4

// Each run has an equal part of its parent's time, less some tenths of that at each end.
data Run { host: Machine, before: Tenths, after: Tenths }
type Runs = List<Run> where 1 <= it.size <= 3

// `parent` picks one run of an earlier call.
data Planned { parent: u8, runs: Runs, caller: Caller, is_numbered: Bool }
type Plan = List<Planned> where 1 <= it.size <= 5

data Ran { id: Text, host: Machine, start: Int, finish: Int }

fn log_of(plan: [Planned]) -> List<Entry> {
  var entries = ran("r", "", "web", 0, request_ms)
  var runs: List<Ran> = [Ran { id: "r", host: :web, start: 0, finish: request_ms }]
  for index, planned in plan {
    (id, parent) = ("c{index}", runs[runs.size - 1 - Int(planned.parent) % runs.size])
    part = (parent.finish - parent.start) / planned.runs.size
    for number, run in planned.runs {
      (begin, end) = (parent.start + number * part, parent.start + (number + 1) * part)
      (start, finish) = (begin + part * run.before / 10, end - part * run.after / 10)
      var own = ran(id, parent.id, run.host.name, start, finish)
      if planned.caller == :logs_each_try {
        own += asked(id, parent.id, parent.host.name, begin, end)
      }

      entries += if planned.is_numbered { numbered(number + 1, own) } else { own }
      runs.push(Ran { id, host: run.host, start, finish })
    }

    if planned.caller == :logs_the_call {
      entries += asked(id, parent.id, parent.host.name, parent.start, parent.finish)
    }
  }

  entries
}

// Whether the entry lies between the first and the last of these events, if there are any.
fn is_between(entry: Entry, events: [Event], others: [Entry]) -> Bool {
  times = others.filter(other => events.has(other.event)).map(other => other.reading.time)
  time = entry.reading.time
  times.is_empty() or (times.any(other => other <= time) and times.any(other => other >= time))
}

// Each entry is within its parent's runs, and within the sendings and answers that may be its own.
fn everything_fits(entries: [Entry]) -> Bool {
  entries.all(entry => {
    own = entries.filter(other => {
      other.id == entry.id and (other.attempt is none or other.attempt == entry.attempt)
    })

    is_between(entry, [:sent, :received], own)
      and is_between(entry, [:start, :finish], entries.filter(other => other.id == entry.parent))
  })
}

// The adjustment nearest to zero that makes everything fit. Those that do form one range.
fn least_adjustment(entries: [Entry], host: Str, error: Int) -> Int {
  var too_little = 0, enough = -error
  while (enough - too_little).abs() > 1 {
    middle = (too_little + enough) / 2
    if everything_fits(skewed(host, middle, entries)) {
      enough = middle
    } else {
      too_little = middle
    }
  }

  enough
}

test "a clock that can't be right is the only one that's moved, and as little as will do" (
  plan: Plan,
  steps: i8,
  are_others_known: Bool,
) {
  error = Int(steps) * each(10_000, 250_000)
  var entries = skewed("a", error, log_of(plan))
  if everything_fits(entries) { return }

  // It can't be right if it reads outside the request, or if other calls show that the rest are.
  if are_others_known {
    for host in ["b", "db"] {
      entries += asked(host, "r", "web", 0, 0) + ran(host, "r", host, 0, 0)
    }
  } else if entries.all(entry => at(0) <= entry.reading.time <= at(request_ms)) {
    return
  }

  told = story_of(entries)
  expect ["a", "b", "db"].map(host => told.clocks.adjustment(host))
    == [1ms * least_adjustment(entries, "a", error), 0s, 0s]
  expect missing.pieces(told).is_empty()
  for line in 0..told.lines.size {
    expect not remarks.about(told, line).any(remark => remark.starts_with("out of order"))
  }
}
