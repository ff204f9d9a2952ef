import ./chain
import ./entries { Entry }
import ./samples { Drawn, as_job, logged, ran }
import ./story

fn drawn_for(entries: [Entry]) -> List<Text> {
  told = story.assemble("r", entries) else return []
  var lines = List<Text>()
  write(
    told,
    chain.find(told),
    missing.pieces(told),
    hiding.choose(told, 0s),
    line => lines.push(line),
  )
  lines
}

test "the timeline has figures and a bar for calls, a job and a gap" {
  entries = ran("r", "", "web", 0, 1000)
    + ran("a", "r", "api", 100, 600)
    + ran("b", "r", "api", 100, 900)
    + [logged("c", "b", :start, "db", 200)]
    + as_job(ran("j", "r", "worker", 950, 4000))
    + ran("d", "x", "db", 300, 400)
  expect drawn_for(entries).join("\n") == """
    Timeline, in ms from 2027-01-06T09:00:00.000Z on web
      start  took   own
    *     0  1000   200  |████████████████████|  r on web
        100   500   500  |  ██████████        |  │ a on api
    *   100   800  ≤800  |  ████████████████  |  │ b on api
        200    ≥0     ?  |    █               |  │ │ c on db [finish missing]
        950  3050  3050  |                   ░>  │ job j on worker
       ≤300  ≥100     ?  |      ██            |  [gap] x [named as a parent, but has no entries]
        300   100   100  |      ██            |  │ d on db
    """
}

test "text from a log can't add a line or an escape" {
  entry = Entry { ..logged("r", "", :start, "w\n", 0), name: "a\u{1b}[2Jb" }
  expect drawn_for([entry])[2].ends_with("a\u{fffd}[2Jb (r) on w\u{fffd} [finish missing]")
}

// This reads the printed lines as a person would, going by their indentation.
test "each call is printed once, under its parent, with its adjusted readings" (
  drawn: List<Drawn>,
) {
  entries = drawn.map(it => it.entry())
  told = story.assemble("r", entries) else return
  lines = drawn_for(entries)
  label_column = lines[1].size + bar_cells + 6

  var path = List<Text>(), parents = Map<Text, Text?>(), remarks_on = Map<Text, List<Text>>()
  var in_loops = Set<Text>()
  for at in 2..lines.size {
    chars = lines[at].char_list()[label_column..].map(char => "{char}").join("")
    text = chars.replace("│ ", "")
    if text.strip_prefix("- ") is some(remark) {
      remarks_on.get_or_insert(path[path.size - 1], []).push(remark)
      continue
    }

    path.truncate(chars.count("│"))
    words = text.trim_prefix("job ").trim_prefix("[gap] ").words().list()
    id = words.first_items(if words[0] == "try" { 4 } else { 1 }).join(" ")
    if not text.starts_with("[gap] ") {
      expect not parents.has(id)
      parents[id] = path.last()
      if lines[at - 1].ends_with("makes a loop]") { in_loops.add(id) }
    }

    path.push(id)
  }

  shown = told.lines.filter_map(line => line.call)
  titles = entries.flat_map(entry => ["{entry.id}", title_for(entry, entries)])
  expect Set.of(parents.keys()) == Set.of(titles) and shown.size == parents.size
  for call in shown {
    id = if call.attempt() is some(number) { "try {number} of {call.id}" } else { "{call.id}" }
    above = parents.get(id) else panic("it's printed")
    tries = titles.filter(it => call.parent is some(parent) and it.ends_with(" of {parent}"))
    if call.is_try() {
      expect above == "{call.id}"
    } else if tries.is_empty() or in_loops.has(id) {
      expect above == call.parent.map(parent => "{parent}")
    } else {
      expect tries.any(it => it == above)
    }

    for (event, reading) in call.own_readings() {
      moved = told.clocks.adjusted(reading) - reading.time
      remark = "clock: {event.name} read {reading.time} on {reading.host}, "
        + "adjusted by {if moved > 0s { "+" } else { "" }}{moved.ms()} ms"
      expect (remarks_on.get(id)?.has(remark) == true) == (moved != 0s)
    }
  }

  for entry in entries {
    if told.clocks.adjustment(entry.reading.host) == 0s { continue }
    reading = "{entry.event.name} read {entry.reading.time} on {entry.reading.host}, adjusted by "
    expect remarks_on.get(title_for(entry, entries))?.any(it => it.contains(reading)) == true
  }
}

// The title of the call or the try that the entry belongs to.
fn title_for(entry: Entry, all: [Entry]) -> Text {
  own = all.filter(it => it.id == entry.id)
  is_split = own.any(it => (it.attempt else 1) > 1)
    and not own.any(it => it.attempt is none and it.event is :start | :finish)
  if is_split and entry.attempt is some(number) {
    "try {number} of {entry.id}"
  } else {
    "{entry.id}"
  }
}
