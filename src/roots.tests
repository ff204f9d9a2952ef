import ./samples { ran, span, story_of, tagged }

test "a request with no entries of its own is a gap that covers its children" {
  story =
    story_of(ran("x", "", "db", 0, 5) + ran("a", "r", "db", 10, 20) + ran("b", "r", "db", 30, 40))
  expect story.lines[story.root].row.subject == :missing_parent
  expect story.lines[story.root].span == span(10, 40)
}

test "if the identifier only tags calls, the root is the one with no parent" {
  story = story_of(ran("a", "top", "db", 10, 20) + ran("top", "", "web", 0, 100))
  expect story.lines[story.root].row.id == "top" and story.clocks.reference == "web"
}

test "a shared parent that's another request's doesn't stand for this one" {
  batch = ran("batch", "", "web", 0, 9000)
  mine = tagged("r", ran("mine", "batch", "web", 10, 20) + ran("a", "mine", "db", 12, 15))
  story = story_of(tagged("q", batch) + mine)
  expect story.lines[story.root].row.id == "mine"
  expect story_of(tagged("q", batch) + tagged("r", batch) + mine).root == 0
}

test "a call or a gap above another request's call doesn't stand for this request" {
  edge = if each(true, false) { ran("edge", "", "web", 0, 9001) } else { [] }
  batch = tagged("q", ran("batch", "edge", "web", 1, 9000))
  story = story_of(edge + batch + tagged("r", ran("mine", "batch", "web", 10, 20)))
  expect story.lines[story.root].row.id == "mine"
}
