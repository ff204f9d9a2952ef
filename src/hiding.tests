import ./entries { Entry }
import ./samples { as_job, asked, failing, logged, numbered, ran, tagged, without }
import ./wording { title }

// The lines that are shown with `--min 10ms`, each with any count of hidden calls.
fn shown_for(entries: [Entry]) -> List<Text> {
  told = story.assemble("r", entries) else return []
  hidden = choose(told, 10ms)
  var shown = List<Text>()
  for at, line in told.lines {
    if hidden.has(at) { continue }
    shown.push(
      if hidden.counts[at] == 0 { title(line) } else { "{title(line)} +{hidden.counts[at]}" }
    )
  }

  shown
}

fn shown_with_request(entries: [Entry]) -> List<Text> {
  shown_for(ran("r", "", "web", 0, 1000) + entries)
}

test "a call or a job is short if it took less than the least, and not if it took just that" {
  entries = ran("a", "r", "db", 10, 19) + ran("b", "r", "db", 20, 30)
  expect shown_with_request(entries) == ["r +1", "b"]
  expect shown_with_request(as_job(entries)) == ["r +1", "b"]
}

test "a quick call isn't short if its caller waited long for it" {
  expect shown_with_request(asked("a", "r", "web", 10, 90) + ran("a", "r", "db", 50, 51))
    == ["r", "a"]
}

test "a call with an error, or that lacks something, isn't short" {
  quick = ran("a", "r", "db", 10, 12)
  troubled = each(
    failing(:start, "cold", quick),
    without([:finish], quick),
    asked("a", "r", "web", 10, 12),
    quick + [logged("a", "r", :start, "db", 11)],
    ran("a", "r", "web", 12, 10),
  )
  expect shown_with_request(troubled) == ["r", "a"]
}

test "a call whose time is only a bound isn't short, even if it lacks nothing" {
  entries = asked("a", "r", "web", 10, 14) + ran("a", "r", "db", 11, 13)
  expect shown_with_request(entries + [logged("a", "r", :sent, "web", 15)]) == ["r", "a"]
}

test "the top level and the request stay, and so does all that's between them" {
  above = ran("edge", "", "web", 0, 4) + ran("proxy", "edge", "web", 0, 3)
  expect shown_for(above + ran("r", "proxy", "web", 0, 2) + ran("a", "r", "web", 0, 1))
    == ["edge", "proxy", "r +1"]
}

test "a gap stays, and has the count for the calls below it" {
  parent = each("lost", "a")
  entries = tagged("r", ran("a", parent, "db", 10, 14)) + ran("b", "a", "db", 11, 12)
  expect shown_with_request(entries) == ["r", "{parent} +2"]
}

test "a split call and its tries count as one each" {
  tries = numbered(1, ran("c", "r", "db", 10, 12)) + numbered(2, ran("c", "r", "db", 14, 16))
  expect shown_with_request(tries) == ["r +3"]
  expect shown_with_request(tries.filter(entry => entry.attempt == 2)) == ["r", "c +1"]
}

test "short calls stay if they're above one that isn't short" {
  quick = ran("a", "r", "api", 10, 18) + ran("b", "a", "api", 11, 15) + ran("q", "a", "db", 16, 17)
  below = each(
    as_job(ran("c", "b", "worker", 20, 900)),
    failing(:finish, "refused", ran("c", "b", "db", 12, 13)),
    [logged("c", "b", :start, "db", 12)],
  )
  expect shown_with_request(quick + below) == ["r", "a +1", "b", "c"]
}
