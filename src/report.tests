import ./entries { Entry, Id, Reading }
import ./samples {
  Drawn, Host, as_job, asked, at, failing, logged, numbered, ran, story_of, unanswered,
}
import ./story

fn report_on(entries: [Entry], failures: [Text] = [], least: Duration = 0s) -> Text {
  told = story.assemble("r", entries) else return ""
  var lines = List<Text>()
  write(told, Findings { failures }, least, line => lines.push(line))
  lines.join("\n")
}

test "the report on a whole story with a fast clock has every section" {
  entries = ran("r", "", "web", 0, 1000)
    + asked("a", "r", "web", 100, 900)
    + ran("a", "r", "db", 5102, 5897)
  expect report_on(entries) == """
    r took 1000 ms.

    Timeline, in ms from 2027-01-06T09:00:00.000Z on web
      start  took  own
    *     0  1000  200  |████████████████████|  r on web
    *   100   800  800  |  ████████████████  |  │ a on db
                                                │ │ - clock: start read 2027-01-06T09:00:05.102Z on db, adjusted by -4997 ms
                                                │ │ - clock: finish read 2027-01-06T09:00:05.897Z on db, adjusted by -4997 ms
                                                │ │ - 5 ms of this was in transit or in a queue

    The chain that determined the wait (* above), and each call's share in ms
      200   20%  r
      800   80%  │ a

    Clocks adjusted to agree with web
      db by -4997 ms (-5002 to -4997 would fit)

    No piece is known to be missing.
    """
}

test "a request isn't blamed outright for a child that never finished" {
  report = report_on(ran("r", "", "web", 0, 1000) + [logged("a", "r", :start, "db", 10)])
  expect report.contains(
    "1000  100%  r [may include waiting for a call whose times aren't all known]"
  )
  expect report.ends_with("Missing\n  a: finish missing")
}

test "a request with no finish took at least as long as its children" {
  report = report_on([logged("r", "", :start, "web", 0)] + ran("a", "r", "db", 10, 70))
  expect report.starts_with("r took at least 70 ms.")
  expect report.contains("10   14%  r [its times aren't all known]")
}

test "a request that runs backwards has no time and no chain" {
  report = report_on(ran("r", "", "web", 9, 0))
  expect report.starts_with("r took an unknown time.") and not report.contains("The chain")
}

test "the chain is indented from the request, and not from its ancestors" {
  entries =
    ran("edge", "", "web", 0, 20) + ran("r", "edge", "web", 0, 10) + ran("a", "r", "db", 0, 4)
  expect report_on(entries).contains("  6   60%  r\n  4   40%  │ a\n")
}

test "an abandoned call that's asked about by its own identifier keeps its whole time" {
  report = report_on(ran("edge", "", "web", 0, 1000) + unanswered("r", "edge", 100, 5000))
  expect report.starts_with("r took 4900 ms.")
  expect report.contains("\n  4900  100%  r [never answered, so its share is a guess]\n")
}

test "an abandoned call with no finish has both notes on the chain" {
  hung = [logged("a", "r", :sent, "web", 100)] + ran("b", "a", "web", 200, 5000)
  expect report_on(ran("r", "", "web", 0, 1000) + hung)
    .contains("│ a [never answered, so its share is a guess] [its times aren't all known]\n")
}

test "each error is a note on the chain" {
  call = failing(:start, "cold", failing(:finish, "deadlock", ran("a", "r", "db", 100, 900)))
  expect report_on(ran("r", "", "web", 0, 1000) + call)
    .contains("  800   80%  │ a [error: cold] [error: deadlock]\n")
}

test "a call with two readings for an event may include pauses, but not one with a repeated entry" {
  once = ran("r", "", "web", 0, 10)
  expect report_on(once + ran("r", "", "web", 90, 100))
    .contains("  100  100%  r [logged more than once, so this may include pauses]\n")
  expect report_on(once + failing(:finish, "full", once)).contains("  10  100%  r [error: full]\n")
}

test "a clock that's set forward is in the list of clocks" {
  expect report_on(ran("r", "", "web", 0, 1000) + ran("a", "r", "db", -30, 100))
    .contains("Clocks adjusted to agree with web\n  db by +30 ms (+30 to +900 would fit)\n")
}

test "an adjustment that rests on an assumption says so" {
  expect report_on(ran("r", "", "web", 0, 1000) + ran("a", "r", "db", 900, 1200)).contains(
    "db by -200 ms (-900 to -200 would fit), assuming that calls ended before their parents"
  )
}

test "each kind of missing piece is named as what it is" {
  entries = ran("r", "", "web", 0, 1000)
    + [logged("a", "r", :finish, "web", 10), logged("b", "r", :start, "web", 20)]
    + ran("c", "", "web", 30, 40)
    + ran("d", "x", "web", 50, 60)
    + ran("e", "e", "web", 70, 80)
  expect report_on(entries).cut_text("\nMissing\n").1?.lines() == [
    "  a: start missing",
    "  b: finish missing",
    "  c: no parent recorded",
    "  x: named as a parent, but has no entries",
    "  e: named as a parent, but that makes a loop",
    "  Time in calls that are cut off from the request may be counted as another call's own.",
  ]
}

test "a doubt about the search is enough to say that pieces are missing" {
  expect report_on(ran("r", "", "web", 0, 9), ["it broke"]).ends_with("Missing\n  it broke")
}

table Era   | seconds: Int {
  year_0    | -62_167_219_200
  today     | 1_799_226_000
  year_9999 | 253_402_300_000
}

test "any entries can be reported, even from clocks that are millennia apart" (
  drawn: List<(Drawn, Era)>,
) {
  entries = drawn.map(((entry, era)) => Entry {
    ..entry.entry(),
    reading: Reading {
      time: Moment.from_seconds(era.seconds) + 1us * entry.ms,
      host: entry.host.name,
    },
  })

  expect report_on(entries).is_empty() == entries.is_empty()
}

test "no text from a log or a service can add a line or an escape" (drawn: List<Drawn>) {
  entries = drawn.map(it => it.entry()).map(entry => Entry {
    ..entry,
    id: hostile(entry.id),
    parent: entry.parent.map(id => hostile(id)),
    request: entry.request.map(id => hostile(id)),
    name: hostile("name"),
    error: entry.error.map(error => "{hostile(error)}"),
    reading: Reading { ..entry.reading, host: hostile(entry.reading.host) },
  })

  told = story.assemble(hostile("r"), entries) else return
  findings = Findings {
    failures: [hostile("down")],
    unreadable: [hostile("line")],
    left_out: [(hostile("p"), 1)],
  }

  write(told, findings, each(0s, 1s), line => {
    expect not line.contains("\n") and not line.contains("\u{1b}")
  })
}

fn hostile(text: Str) -> Id { "{text}\n\u{1b}[2J" }

// ## The printed figures, checked against the entries alone

// `parent` picks one of the earlier calls.
data Planned { parent: u8, host: Host, begin: u8, length: u8, is_job: Bool, logs_sending: Bool }
type Plan = List<Planned> where it.size <= 12

// A call as the timeline shows it. `adjustments` is keyed by the reading that's shown beside each.
data Printed { start: Int, took: Int, own: Int, is_on_chain: Bool, adjustments: Map<Text, Int> }

fn figure(text: Str) -> Int {
  text.trim_prefix("+").to_int() else panic("it's a whole number")
}

fn read_timeline(section: Str) -> Map<Text, Printed> {
  var printed = Map<Text, Printed>(), id = ""
  for line in section.lines()[2..] {
    if line.cut_text("│ - ").1 is some(remark) {
      (reading, some(by)) = remark.trim_prefix("clock: ").cut_text(", adjusted by ") else continue
      edit call = printed.get(id) else panic("a remark is below a call")
      call.adjustments[reading] = figure(by.trim_suffix(" ms"))
      continue
    }

    words = line[1..].words().list()
    id = words[words.size - 3]  // The line ends with "ID on HOST".
    printed[id] = Printed {
      start: figure(words[0]),
      took: figure(words[1]),
      own: figure(words[2]),
      is_on_chain: line.starts_with("*"),
      adjustments: Map(),
    }
  }

  printed
}

test "a reader can work out every figure from the entries and the adjustments shown" (plan: Plan) {
  // `ends` has the two entries that each call should be timed by.
  var entries = ran("r", "", "web", 0, 400), ids: List<Text> = ["r"], hosts: List<Text> = ["web"]
  var ends = Map<Text, List<Entry>>(), awaited = Map<Text, List<Text>>()
  ends["r"] = entries
  for planned in plan {
    (id, parent) = ("c{ids.size}", Int(planned.parent) % ids.size)
    (begin, end) = (Int(planned.begin), Int(planned.begin) + planned.length)
    own = ran(id, ids[parent], planned.host.name, begin, end)
    callers = if planned.logs_sending {
      asked(id, ids[parent], hosts[parent], begin - 1, end + 1)
    } else {
      []
    }

    entries += if planned.is_job { as_job(own + callers) } else { own + callers }
    ends[id] = if planned.logs_sending { callers } else { own }
    if planned.logs_sending or not planned.is_job {
      awaited.get_or_insert(ids[parent], []).push(id)
    }

    ids.push(id)
    hosts.push(planned.host.name)
  }

  sections = report_on(entries).split_text("\n\n").list()
  expect sections[0] == "r took 400 ms." and sections.last() == "No piece is known to be missing."

  printed = read_timeline(sections[1])
  expect printed.keys().sorted() == ids.sorted()
  for id, call in printed {
    times = (ends.get(id) else []).map(entry => {
      reading = "{entry.event.name} read {entry.reading.time} on {entry.reading.host}"
      (entry.reading.time - at(0)).ms() + (call.adjustments.get(reading) else 0)
    })

    expect times == [call.start, call.start + call.took]

    children = (awaited.get(id) else []).map(child => printed.get(child) else panic("it's printed"))
    var own = 0
    for ms in call.start..call.start + call.took {
      if children.all(child => not (child.start <= ms < child.start + child.took)) { own += 1 }
    }

    expect call.own == own
  }

  var total = 0, on_chain = List<Text>()
  for line in sections[2].lines()[1..] {
    words = line.words().list()
    (share, id) = (figure(words[0]), words[words.size - 1])
    expect printed.get(id) is some(call) and 0 <= share <= call.took
    expect (figure(words[1].trim_suffix("%")) * 4 - share).abs() <= 2
    total += share
    on_chain.push(id)
  }

  expect total == 400
  expect on_chain.sorted() == ids.filter(id => printed.get(id)?.is_on_chain == true).sorted()
}

// ## Hiding short calls

test "the count is the last remark, and a hidden call's remarks go with it" {
  entries = failing(:finish, "full", ran("r", "", "web", 0, 1000))
    + asked("a", "r", "web", 10, 18)
    + ran("a", "r", "db", 12, 16)
  remarked = report_on(entries, least: 10ms).lines().filter_map(line => line.cut_text("│ - ").1)
  expect remarked == ["error: full", "1 short call hidden"]
}

test "the chain's last line has the percentage of the sum, and may be the widest" {
  var entries = ran("r", "", "web", 0, 1300)
  for n in 0..400 { entries += ran("q{n}", "r", "db", 3 * n, 3 * n + 3) }
  expect report_on(entries, least: 10ms)
    .contains("in ms\n   100    8%  r\n  1200   92%  400 short calls\n\n")
}

// A line of the timeline, and the remarks below it. `text` has no padding.
data Shown { text: Text, depth: Int, took: Text, is_marked: Bool, remarks: List<Text> = [] }

fn read_shown(report: Str) -> List<Shown> {
  var shown = List<Shown>()
  for line in (report.split_text("\n\n").get(1) else return []).lines()[2..] {
    if line.cut_text("│ - ").1 is some(remark) {
      shown[shown.size - 1].remarks.push(remark)
      continue
    }

    shown.push(Shown {
      text: line.words().list().join(" "),
      depth: line.count("│"),
      took: line[1..].words().list()[1],
      is_marked: line.ends_with("]"),
    })
  }

  shown
}

fn Shown.is_short(self, least_ms: Int) -> Bool {
  @depth > 0
    and @took.to_int() is some(ms)
    and ms < least_ms
    and not @is_marked
    and not @remarks.any(remark => remark.starts_with("error: "))
}

// The timeline that README.md describes, worked out from the one that's printed without `--min`.
fn without_short_calls(all: [Shown], root: Size, least_ms: Int) -> List<Shown> {
  var kept = List<(Shown, Int)>(), path = List<Size>()
  for at, line in all {
    end = at + 1 + (all[at + 1..].find_where(it => it.depth <= line.depth) else all.size - at - 1)
    path.truncate(line.depth)
    if all[at..end].all(it => it.is_short(least_ms)) and not (at <= root < end) {
      kept[path[path.size - 1]].1 += 1
    } else {
      path.push(kept.size)
      kept.push((line, 0))
    }
  }

  kept.map(((line, count)) => match count {
    0 => line
    1 => Shown { ..line, remarks: line.remarks + ["1 short call hidden"] }
    else => Shown { ..line, remarks: line.remarks + ["{count} short calls hidden"] }
  })
}

// Each share and label, without the percentage.
fn read_chain(report: Str) -> List<(Int, Text)> {
  section = report.split_text("\n\n").first_where(it => it.starts_with("The chain")) else return []
  section.lines()[1..]
    .map(line => (figure(line.words().list()[0]), "{line.cut_text("%  ").1 else ""}"))
}

// Calls below r, which lack nothing but may be on any clocks.
fn planned_entries(plan: Plan) -> List<Entry> {
  var entries = ran("r", "", "web", 0, 400), ids: List<Text> = ["r"]
  for planned in plan {
    (id, parent) = ("c{ids.size}", ids[Int(planned.parent) % ids.size])
    (begin, end) = (Int(planned.begin), Int(planned.begin) + planned.length)
    var own = ran(id, parent, planned.host.name, begin, end)
    if planned.logs_sending { own += asked(id, parent, "web", begin - 1, end + 1) }
    entries += if planned.is_job { as_job(own) } else { own }
    ids.push(id)
  }

  entries
}

test "the report is the one without --min, less the short calls that have no other below them" (
  plan: Plan,
  drawn: List<Drawn>,
  least_ms: u8,
) {
  set_time_limit(120s)
  entries = planned_entries(plan) + each([], drawn).map(it => it.entry())
  told = story_of(entries)
  (whole, brief) = (report_on(entries), report_on(entries, least: 1ms * least_ms))
  expect read_shown(brief) == without_short_calls(read_shown(whole), told.root, least_ms)
  expect brief.split_text("\n\n").first() == whole.split_text("\n\n").first()
  expect brief.split_text("\n\n").last() == whole.split_text("\n\n").last()

  (all, rows) = (read_chain(whole), read_chain(brief))
  if all.is_empty() {
    expect rows.is_empty()
    return
  }

  left_out = all.filter(row => not rows.has(row))
  count = "{left_out.size} short call{if left_out.size == 1 { "" } else { "s" }}"
  summary: List<(Int, Text)> = if left_out.is_empty() {
    []
  } else {
    [(left_out.sum(row => row.0), count)]
  }

  expect rows == all.filter(row => rows.has(row)) + summary
  expect all.size - left_out.size == read_shown(brief).count(line => line.text.starts_with("*"))
}

fn clocks_with_min(entries: [Entry]) -> List<Text> {
  report = report_on(ran("r", "", "web", 0, 1000) + entries, least: 10ms)
  section = report.split_text("\n\n").first_where(it => it.starts_with("Clocks")) else return []
  section.lines()[1..].map(line => "{line.trim()}")
}

test "a clock whose calls are all hidden is listed with one of its readings" {
  quick = ran("a", "r", "db", -30, -28) + ran("b", "r", "db", 100, 102)
  listed = "db by +30 ms (+30 to +898 would fit)"
  expect clocks_with_min(quick)
    == [listed, "a is hidden: start read 2027-01-06T08:59:59.970Z on db, adjusted by +30 ms"]
  expect clocks_with_min(quick + ran("c", "r", "db", 0, 50)) == [listed]
}

test "a hidden reading is listed if a shown line begins or ends at it" {
  finish = "finish read 2027-01-06T09:00:00.705Z on db, adjusted by +30 ms"
  split = numbered(1, ran("c", "r", "db", -30, 500)) + numbered(2, ran("c", "r", "db", 700, 705))
  expect clocks_with_min(split)[1..] == ["try 2 of c is hidden: {finish}"]

  unfinished = [logged("c", "r", :start, "db", -30)] + ran("q", "c", "db", 700, 705)
  expect clocks_with_min(unfinished)[1..] == ["q is hidden: {finish}"]
}

test "whatever is hidden, each adjusted clock is shown beside an original reading" (
  plan: Plan,
  drawn: List<Drawn>,
  least_ms: u8,
) {
  entries = planned_entries(plan) + each([], drawn).map(it => it.entry())
  told = story_of(entries)
  report = report_on(entries, least: 1ms * least_ms)
  for host, _ in told.clocks.bases {
    adjustment = told.clocks.adjustment(host)
    expect (adjustment != 0s) == entries.any(entry => {
      entry.reading.host == host
        and report.contains(
          "read {entry.reading.time} on {host}, adjusted by {signed_milliseconds(adjustment)} ms"
        )
    })
  }
}
