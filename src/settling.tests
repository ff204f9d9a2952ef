import ./adjustments { Adjustments }
import ./entries { Reading }
import ./samples {
  Host, Name, PartlyLogged, asked, at, logged, numbered, on, ran, request_with, skewed, span,
  story_of, tagged,
}
import ./spans { Span }
import ./story { Story }

// ## The reference clock

test "the request's machine is the reference, even if it has a parent" {
  story = story_of(ran("edge", "", "proxy", 500, 900) + ran("r", "edge", "web", 0, 100))
  expect story.root == 1 and story.clocks.reference == "web"
}

// The batch runs on web from 0 to 1000.
fn shared_batch_with(entries: [Entry]) -> Story {
  story_of(ran("batch", "", "web", 0, 1000) + entries, shared_ancestors: Set.of([Id("batch")]))
}

test "of several calls in a shared batch, the first stands for the request and gives the clock" {
  mine = tagged("r", ran("a", "batch", "db", 700, 900) + ran("b", "batch", "api", 100, 600))
  story = shared_batch_with(mine)
  expect story.lines[story.root].row.id == "b" and story.clocks.reference == "api"
}

test "a call in a shared batch gives the clock even if it's only first once clocks are adjusted" {
  mine = tagged("r", ran("a", "batch", "api", 5100, 5900) + ran("b", "batch", "web", 300, 400))
  story = shared_batch_with(mine)
  expect story.lines[story.root].row.id == "a" and story.clocks.reference == "api"
}

test "a call in a shared batch doesn't give the clock if going by that would put another first" {
  mine = tagged("r", ran("a", "batch", "api", 5100, 5900) + ran("b", "batch", "db", 300, 400))
  story = shared_batch_with(mine)
  expect story.lines[story.root].row.id == "a" and story.clocks.reference == "db"
}

test "a shared batch doesn't stand for a request that's only named as a call's second parent" {
  mine = [logged("a", "batch", :start, "api", 100), logged("a", "r", :finish, "api", 600)]
  story = shared_batch_with(mine)
  expect story.lines[story.root].row.id == "a"
}

test "a call that's cut off doesn't supply the reference clock, and so come to stand for the request" {
  stray = tagged("r", ran("audit", "", "mail", 2000, 2100))
  story = story_of(
    tagged("r", ran("top", "", "web", 0, 1000)) + ran("a", "top", "db", 5100, 5900) + stray
  )
  expect story.lines[story.root].row.id == "top" and story.clocks.reference == "web"
}

// A call above the request's, which may be another request's.
data Ancestor { host: Host, is_anothers: Bool }

test "times are by the clock of the call that stands for the request, whatever is around it" (
  ancestors: List<Ancestor>,
  strays: List<(Name, Host)>,
  errors: [i16; 3],
) {
  var entries = List<Entry>(), parent = ""
  for at, ancestor in ancestors {
    error = Int(errors[Int(ancestor.host)])
    call = ran("above {at}", parent, ancestor.host.name, error, 1000 + error)
    entries += if ancestor.is_anothers { tagged("q", call) } else { call }
    parent = "above {at}"
  }

  entries += tagged("r", ran("mine", parent, "front", 0, 1000))
  for (name, host) in strays {
    entries += tagged("r", ran("{name.name} stray", "", host.name, 100_000, 100_001))
  }

  story = story_of(entries)
  expect story.lines[story.root].call?.start?.host == story.clocks.reference
}

// ## Putting runs in order

test "a call that was retried on another machine has its runs in their true order" {
  shows_fast_clock = asked("p", "r", "web", 700, 800) + ran("p", "r", "w1", 5700, 5800)
  story =
    request_with(ran("a", "r", "w1", 5010, 5020) + ran("a", "r", "w2", 500, 600) + shows_fast_clock)
  expect story.clocks.adjusted(on("w2", 500)) == at(500)
  expect story.lines[1].span == span(10, 600)
}

test "where other calls show each clock's error, it makes no difference to a retried call" (
  runs: List<(PartlyLogged, Host)>,
  errors: [i16; 3],
) {
  var truth = ran("r", "", "front", 0, 1_000_000), now = 0
  for host in Host.all {
    truth += asked(host.name, "r", "front", 0, 0) + ran(host.name, "r", host.name, 0, 0)
  }

  for (run, host) in runs {
    now += 1 + Int(run.pause)
    if run.has_opening { truth.push(logged("a", "r", :start, host.name, now)) }
    now += 1 + Int(run.length)
    if run.has_closing { truth.push(logged("a", "r", :finish, host.name, now)) }
  }

  skewed = truth.map(entry => {
    error = 1ms * errors[Int(Host.from_name(entry.reading.host) else return entry)]
    Entry { ..entry, reading: Reading { ..entry.reading, time: entry.reading.time + error } }
  })

  // One finish and a later start can't be told from a single run on clocks that disagree.
  if truth.filter(entry => entry.id == "a").map(entry => entry.event) == [:finish, :start] {
    return
  }

  expect times_in(story_of(skewed)) == times_in(story_of(truth))
}

fn times_in(story: Story) -> List<(Id, Span?, Bool)> {
  story.lines.map(line => (line.row.id, line.span, line.is_exact()))
}

test "where each try shows its clock's error, that makes no difference to the story" (
  runs: List<(u8, u8, Host)>,
  errors: [i16; 3],
) {
  var truth = ran("r", "", "front", 0, 1_000_000), now = 0
  for at, (pause, length, host) in runs {
    (begin, end) = (now + 1 + pause, now + 1 + pause + length)
    run = asked("c", "r", "front", begin, end) + ran("c", "r", host.name, begin, end)
    truth += numbered(at + 1, run) + ran("q{at}", "c", "store", begin, end)
    now = end
  }

  var as_read = copy truth
  for host in Host.all { as_read = skewed(host.name, errors[Int(host)], as_read) }
  expect times_in(story_of(as_read)) == times_in(story_of(truth))
}

// ## One wrong clock

test "a wrong clock is moved even if its own run seems to be the last, and its child ends later" {
  runs = ran("c", "r", "web", 800, 900) + ran("c", "r", "a", 850, 950)
  story = request_with(runs + ran("q", "c", "a", 960, 1050))
  expect story.clocks.adjustments == Adjustments.just("a", -150ms)
}

test "runs are put in order again if a wrong clock made a right one seem slow" {
  retried = ran("c", "r", "db", 0, 450) + ran("c", "r", "web", 500, 1000)
  child =
    asked("q", "c", "db", 0, 450) + ran("q", "c", "web", 0, 200) + ran("q", "c", "a", 800, 1050)
  below = asked("x", "q", "a", 800, 1050) + ran("x", "q", "db", 200, 450)
  story = request_with(retried + child + below)
  expect story.clocks.adjustments == Adjustments.just("a", -600ms)
  expect story.lines[1].span == span(0, 1000)
}

test "runs are put in order again if a child on a right clock would begin before its parent" {
  retried = ran("c", "r", "a", 550, 750) + ran("c", "r", "web", 500, 600)
  late = ran("d", "r", "a", 1300, 1450) + ran("d", "r", "web", 700, 800)
  story = request_with(retried + late + ran("q", "c", "web", 110, 290))
  expect story.clocks.adjustments == Adjustments.just("a", -450ms)
  expect story.lines[1].span == span(100, 600)
}

test "a wrong clock is moved even if that only brings its run level with another" {
  retried = ran("c", "r", "a", 550, 800) + ran("c", "r", "web", 500, 1000)
  below =
    asked("q", "c", "a", 550, 800) + ran("q", "c", "a", 550, 750) + ran("q", "c", "web", 300, 400)
  expect request_with(retried + below).clocks.adjustments == Adjustments.just("a", -250ms)
}

test "putting runs in order by one wrong clock doesn't hide a lost finish" {
  runs = [logged("c", "r", :start, "a", 5100), logged("c", "r", :finish, "api", 950)]
  story = request_with(runs + ran("c", "r", "b", 500, 900) + ran("q", "c", "db", 110, 290))
  expect story.lines[1].call?.lacks(:finish, :start) == true
}

test "if a child fits by moving either of two clocks, the one that's behind is set forward" {
  runs = numbered(1, ran("c", "r", "a", 550, 750)) + numbered(2, ran("c", "r", "b", 500, 900))
  story = request_with(runs + ran("q", "c", "db", 110, 290))
  expect story.clocks.adjustments == Adjustments.just("db", 390ms)
}
