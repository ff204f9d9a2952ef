import ./entries { Attempt }
import ./samples { as_job, asked, logged, numbered, ran, request_with, span, tried }

test "there's no story without entries" { expect assemble("r", []) is none }

test "children are in order of their adjusted times" {
  slow_clock = asked("a", "r", "web", 500, 600) + ran("a", "r", "db", -900, -800)
  story =
    request_with(slow_clock + ran("b", "r", "web", 100, 200) + ran("c", "a", "db", -890, -880))
  expect story.lines.map(line => "{line.row.id}") == ["r", "b", "a", "c"]
  expect story.lines[3].span == span(510, 520)
}

// ## Tries

fn try_above(id: Str, entries: [Entry]) -> Attempt? {
  story = request_with(tried(1, "a", 100, 300) + tried(2, "b", 600, 900) + entries)
  parent = story.lines.first_where(line => line.row.id == id)?.row.parent else panic("it's a child")
  story.lines[parent].row.attempt
}

test "a child goes under a try by when it began in the timeline" {
  no_start = [logged("q", "c", :finish, "db", 700)]
  expect try_above("q", no_start) == 2
  expect try_above("q", no_start + ran("below", "q", "db", 200, 250)) == 1

  // The clock of db is 400 ms slow.
  shows_slow_clock = asked("p", "r", "web", 950, 960) + ran("p", "r", "db", 550, 560)
  expect try_above("q", ran("q", "c", "db", 250, 260) + shows_slow_clock) == 2
}

test "a background job goes under a try by its start, or by its sending if it hasn't started" {
  queued = [logged("j", "c", :sent, "a", 200)]
  expect try_above("j", as_job(queued + ran("j", "c", "w", 650, 660))) == 2
  expect try_above("j", as_job(queued)) == 1
  expect try_above("j", as_job([logged("j", "c", :sent, "b", 700)])) == 2
}

test "a split call covers its tries, even if adjusting their clocks changes which is first" {
  inner = numbered(1, ran("d", "c", "x", 150, 200)) + numbered(2, ran("d", "c", "y", -4700, -4550))
  story = request_with(tried(1, "web", 98, 500) + tried(2, "web", 600, 900) + inner)
  expect story.lines[3].row.id == "d" and story.lines[3].span == span(100, 250)
  expect story.clocks.adjustment("x") == 0s
}
