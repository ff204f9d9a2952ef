import ./chain
import ./entries { Entry }
import ./samples { Drawn, as_job, logged, ran }
import ./story

fn drawn_for(entries: [Entry]) -> List<Text> {
  told = story.assemble("r", entries) else return []
  var lines = List<Text>()
  write(told, chain.find(told), missing.pieces(told), line => lines.push(line))
  lines
}

test "calls, a job and a gap" {
  entries = ran("r", "", "web", 0, 1000)
    + ran("a", "r", "api", 100, 600)
    + ran("b", "r", "api", 100, 900)
    + [logged("c", "b", :start, "db", 200)]
    + as_job(ran("j", "r", "worker", 950, 4000))
    + ran("d", "x", "db", 300, 400)
  expect drawn_for(entries).join("\n") == """
    Timeline, in ms from 2027-01-06T09:00:00.000Z on web
      start  took   own
    *     0  1000   200  |████████████████████|  r on web
        100   500   500  |  ██████████        |  │ a on api
    *   100   800  ≤800  |  ████████████████  |  │ b on api
        200    ≥0     ?  |    █               |  │ │ c on db [finish missing]
        950  3050  3050  |                   ░>  │ job j on worker
       ≤300  ≥100     ?  |      ██            |  [gap] x [named as a parent, but has no entries]
        300   100   100  |      ██            |  │ d on db
    """
}

test "text from a log can't add a line or an escape" {
  entry = Entry { ..logged("r", "", :start, "w\n", 0), name: "a\u{1b}[2Jb" }
  expect drawn_for([entry])[2].ends_with("a\u{fffd}[2Jb (r) on w\u{fffd} [finish missing]")
}

// This reads the printed lines as a person would, going by their indentation.
test "each call is printed once, under its parent, with its adjusted readings" (
  drawn: List<Drawn>,
) {
  entries = drawn.map(it => it.entry())
  told = story.assemble("r", entries) else return
  lines = drawn_for(entries)
  label_column = lines[1].size + bar_cells + 6

  var path = List<Text>(), parents = Map<Text, Text?>(), remarks_on = Map<Text, List<Text>>()
  for line in lines[2..] {
    chars = line.char_list()[label_column..].map(char => "{char}").join("")
    text = chars.replace("│ ", "")
    if text.strip_prefix("- ") is some(remark) {
      remarks_on.get_or_insert(path[path.size - 1], []).push(remark)
      continue
    }

    path.truncate(chars.count("│"))
    id = text.trim_prefix("job ").trim_prefix("[gap] ").cut(' ').0
    if not text.starts_with("[gap] ") {
      expect not parents.has(id)
      parents[id] = path.last()
    }

    path.push(id)
  }

  shown = told.lines.filter_map(line => line.call)
  expect Set.of(parents.keys()) == Set.of(entries.map(entry => "{entry.id}"))
  expect parents == Map.of(shown, call => ("{call.id}", call.parent.map(id => "{id}")))
  for call in shown {
    for (event, reading) in call.readings() {
      moved = told.clocks.adjusted(reading) - reading.time
      remark = "clock: {event.name} read {reading.time} on {reading.host}, "
        + "adjusted by {if moved > 0s { "+" } else { "" }}{moved.ms()} ms"
      expect (remarks_on.get(call.id)?.has(remark) == true) == (moved != 0s)
    }
  }
}
