import ./entries { Entry }
import ./own_time
import ./samples { PartlyLogged, as_job, asked, at, logged, on, ran, request_with, span, story_of }

test "a call lasts as long as its caller waited" {
  story = request_with(asked("a", "r", "web", 100, 400) + ran("a", "r", "db", 150, 350))
  expect story.lines[1].span == span(100, 400)
  expect own_time.of(story, 0) == :exactly(700ms)
}

test "a background job isn't subtracted, and its time in the queue isn't its own" {
  story = request_with(as_job([logged("j", "r", :sent, "web", 5)] + ran("j", "r", "w", 50, 300)))
  expect story.lines[1].span == span(50, 300)
  expect own_time.of(story, 0) == :exactly(1s)
}

test "a job whose answer was received is subtracted" {
  story = request_with(as_job(asked("j", "r", "web", 5, 305) + ran("j", "r", "w", 50, 300)))
  expect own_time.of(story, 0) == :exactly(700ms)
}

test "a call with no finish lasts at least as long as its children" {
  story = request_with([logged("a", "r", :start, "api", 100)] + ran("b", "a", "db", 200, 700))
  expect story.lines[1].span == span(100, 700) and not story.lines[1].is_exact()
  expect own_time.of(story, 1) == :unknown
  expect own_time.of(story, 0) == :at_most(400ms)
}

test "a call that was started again doesn't end with its first run" {
  runs = ran("a", "r", "api", 10, 20) + [logged("a", "r", :start, "api", 100)]
  story = request_with(runs + ran("b", "a", "db", 110, 900))
  expect story.lines[1].span == span(10, 900) and not story.lines[1].is_exact()
  expect own_time.of(story, 0) == :at_most(110ms)
}

test "a call that was sent again doesn't end with its first answer" {
  answered = asked("a", "r", "web", 10, 30) + ran("a", "r", "db1", 12, 28)
  story =
    request_with(answered + [logged("a", "r", :sent, "web", 40)] + ran("a", "r", "db2", 42, 950))
  expect story.clocks.adjusted(on("db2", 950)) == at(950)
  expect story.lines[1].span == span(10, 950) and not story.lines[1].is_exact()
}

test "a call that runs backwards on one clock has no times" {
  story = request_with(ran("a", "r", "web", 300, 200))
  expect story.lines[1].span is none and own_time.of(story, 0) == :at_most(1s)
}

test "a retried call covers all of its runs, and an end is only exact if no run went past it" (
  runs: List<PartlyLogged>,
) {
  (opening, closing) = each((Event.start, Event.finish), (Event.sent, Event.received))
  var entries = List<Entry>(), now = 0
  for run in runs {
    now += 1 + Int(run.pause)
    if run.has_opening { entries.push(logged("r", "", opening, "web", now)) }
    now += 1 + Int(run.length)
    if run.has_closing { entries.push(logged("r", "", closing, "web", now)) }
  }

  // With fewer entries, nothing shows that it was retried.
  if entries.size < 3 { return }

  (first, last) = (entries[0], entries[entries.size - 1])
  line = story_of(entries).lines[0]
  expect line.span == Span { begin: first.reading.time, end: last.reading.time }
  expect line.has_begin == (first.event == opening) and line.has_end == (last.event == closing)
}
