import ./entries { Entry }
import ./samples {
  Caller, Host, as_job, asked, failing, logged, numbered, ran, skewed, story_of, tried,
}
import ./wording

fn lacking(entries: [Entry]) -> Text {
  told = story_of(entries)
  pieces(told).map(piece => "{told.lines[piece.line].row.id} {piece.lack}").join(", ")
}

fn request() -> List<Entry> { ran("r", "", "web", 0, 1000) }

test "a whole story lacks nothing" {
  expect lacking(request() + ran("a", "r", "db", 1, 2)) == ""
  expect lacking(ran("edge", "", "web", 0, 9) + ran("r", "edge", "web", 1, 2)) == ""
}

test "a start or a finish that has no partner shows that its partner is missing" {
  expect lacking(request() + [logged("a", "r", :start, "db", 1)]) == "a finish"
  expect lacking(request() + [logged("a", "r", :finish, "db", 1)]) == "a start"
  expect lacking(request() + ran("a", "r", "db", 1, 2) + [logged("a", "r", :start, "db", 3)])
    == "a finish"
}

test "a lost start and a lost finish of different runs don't make up for each other" {
  runs = [logged("a", "r", :finish, "db", 1), logged("a", "r", :start, "db", 9)]
  expect lacking(request() + runs + ran("a", "r", "db", 3, 4)) == "a start, a finish"
}

test "two runs that finish with the same reading can't be told from one that's in both services" {
  expect lacking(request() + ran("a", "r", "db", 1, 9) + ran("a", "r", "db", 2, 9)) == "a finish"
}

test "a call that only its caller logged lacks a start and a finish" {
  expect lacking(request() + asked("a", "r", "web", 1, 2)) == "a start, a finish"
}

test "a parent that has no entries, isn't recorded or is in a loop is a missing piece" {
  expect lacking(request() + ran("a", "x", "db", 1, 2)) == "x all_entries"
  expect lacking(request() + ran("a", "", "db", 1, 2)) == "a parent"
  expect lacking(request() + ran("a", "a", "db", 1, 2)) == "a true_parent"
}

test "a call whose caller gave up may never have arrived, unless it has a start or a finish" {
  refused = request() + failing(:received, "refused", asked("a", "r", "web", 1, 2))
  expect lacking(refused) == ""
  expect lacking(refused + [logged("a", "r", :start, "db", 1)]) == "a finish"
  expect lacking(refused + [logged("a", "r", :finish, "db", 9)]) == "a start"
  expect lacking(refused + [logged("a", "r", :sent, "web", 9)]) == "a start, a finish"
}

test "the numbers below the highest that have no entries are counted" {
  expect lacking(request() + tried(2, "a", 10, 20) + tried(5, "a", 30, 40)) == "c tries(3)"
  expect lacking(request() + tried(1_000_000, "a", 10, 20)) == "c tries(999999)"
}

test "a call that isn't split only lacks the tries that its runs with no number can't be" {
  once = request() + ran("c", "r", "a", 10, 20)
  expect lacking(once + tried(2, "a", 30, 40)) == ""
  expect lacking(once + tried(3, "a", 30, 40)) == "c tries(1)"
}

// ## Calls that logged all their entries

type Ending = answered | failed | timed_out | refused

data Run { host: Host, pause: u8, length: u8, ending: Ending }
type Runs = List<Run> where 1 <= it.size <= 3

// `parent` picks one of the earlier calls, and is none if it wasn't recorded.
data Planned { parent: u8?, runs: Runs, caller: Caller, is_numbered: Bool, is_job: Bool }
type Plan = List<Planned> where 1 <= it.size <= 6

fn Run.entries(self, id: Str, parent: Str, sent: Int, caller: Caller) -> List<Entry> {
  own = ran(id, parent, @host.name, sent, sent + @length)
  if caller != :logs_each_try {
    return if @ending == :answered { own } else { failing(:finish, "full", own) }
  }

  callers = asked(id, parent, "web", sent, sent + if @ending == :timed_out { 0 } else { @length })
  match @ending {
    :answered => callers + own
    :failed => failing(:received, "full", callers) + failing(:finish, "full", own)
    :timed_out => failing(:received, "timeout", callers) + own
    :refused => failing(:received, "refused", callers)
  }
}

fn Planned.entries(self, id: Str, parent: Str) -> List<Entry> {
  var entries = List<Entry>(), now = 0
  for at, run in @runs {
    now += 1 + Int(run.pause)
    own = run.entries(id, parent, now, @caller)
    entries += if @is_numbered { numbered(at + 1, own) } else { own }
    now += run.length
  }

  if @caller == :logs_the_call {
    whole = asked(id, parent, "web", 0, now)
    entries += if @runs[0].ending == :answered { whole } else { failing(:received, "late", whole) }
  }

  if @is_job { as_job(entries) } else { entries }
}

test "if every call and try logged all its entries, only an unrecorded parent is missing" (
  plan: Plan,
  errors: [i16; 3],
) {
  // `tops` has each call's oldest ancestor.
  var entries = List<Entry>(), tops = List<Int>()
  for at, planned in plan {
    parent = if at == 0 { none } else { planned.parent.map(pick => Int(pick) % at) }
    entries += planned.entries("c{at}", parent.map(above => "c{above}") else "")
    tops.push(parent.map(above => tops[above]) else at)
  }

  for host in Host.all { entries = skewed(host.name, errors[Int(host)], entries) }
  for at, top in tops {
    told = story_of(entries, request: "c{at}")
    found = pieces(told).map(piece => "{wording.title(told.lines[piece.line])} {piece.lack}")
    loose = Set.of(tops).keys().filter(other => other != top)
    expect found.sorted() == loose.map(other => "c{other} parent")
  }
}
