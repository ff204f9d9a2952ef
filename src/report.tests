import ./entries { Entry, Reading }
import ./samples { Drawn, asked, logged, ran }
import ./story

fn report_on(entries: [Entry], failures: [Text] = []) -> Text {
  told = story.assemble("r", entries) else return ""
  var lines = List<Text>()
  write(told, Findings { failures }, line => lines.push(line))
  lines.join("\n")
}

test "a whole story, with a fast clock" {
  entries = ran("r", "", "web", 0, 1000)
    + asked("a", "r", "web", 100, 900)
    + ran("a", "r", "db", 5102, 5897)
  expect report_on(entries) == """
    r took 1000 ms.

    Timeline, in ms from 2027-01-06T09:00:00.000Z on web
      start  took  own
    *     0  1000  200  |████████████████████|  r on web
    *   100   800  800  |  ████████████████  |  │ a on db
                                                │ │ - clock: start read 2027-01-06T09:00:05.102Z on db, adjusted by -4997 ms
                                                │ │ - clock: finish read 2027-01-06T09:00:05.897Z on db, adjusted by -4997 ms
                                                │ │ - 5 ms of this was in transit or in a queue

    The chain that determined the wait (* above), and each call's share in ms
      200   20%  r
      800   80%  │ a

    Clocks adjusted to agree with web
      db by -4997 ms (-5002 to -4997 would fit)

    No piece is known to be missing.
    """
}

test "a request isn't blamed outright for a child that never finished" {
  report = report_on(ran("r", "", "web", 0, 1000) + [logged("a", "r", :start, "db", 10)])
  expect report.contains(
    "1000  100%  r [may include waiting for a call whose times aren't all known]"
  )
  expect report.ends_with("Missing\n  a: finish missing")
}

test "a request with no finish took at least as long as its children" {
  report = report_on([logged("r", "", :start, "web", 0)] + ran("a", "r", "db", 10, 70))
  expect report.starts_with("r took at least 70 ms.")
}

test "an adjustment that rests on an assumption says so" {
  expect report_on(ran("r", "", "web", 0, 1000) + ran("a", "r", "db", 900, 1200)).contains(
    "db by -200 ms (-900 to -200 would fit), assuming that calls ended before their parents"
  )
}

test "a doubt about the search is enough to say that pieces are missing" {
  expect report_on(ran("r", "", "web", 0, 9), ["it broke"]).ends_with("Missing\n  it broke")
}

table Era   | seconds: Int {
  year_0    | -62_167_219_200
  today     | 1_799_226_000
  year_9999 | 253_402_300_000
}

test "any entries can be reported, even from clocks that are millennia apart" (
  drawn: List<(Drawn, Era)>,
) {
  entries = drawn.map(((entry, era)) => Entry {
    ..entry.entry(),
    reading: Reading {
      time: Moment.from_seconds(era.seconds) + 1us * entry.ms,
      host: entry.host.name,
    },
  })

  expect report_on(entries).is_empty() == entries.is_empty()
}
