import ./samples { Drawn, Name, logged }

fn start(id: Str, parent: Str, request: Str = "") -> Entry {
  Entry { ..logged(id, parent, :start, "web", 0), request: Id.of(request) }
}

// Follows the request r to the end, in a log whose search finds exactly what mentions an
// identifier.
fn followed(log: [Entry], batch_size: Size = 2) -> Trail {
  var trail = Trail("r")
  loop {
    ids = trail.next_batch(batch_size)
    if ids.is_empty() { return trail }
    for entry in log {
      if ids.any(id => id == entry.id or id == entry.parent or id == entry.request) {
        trail.add(entry)
      }
    }
  }
}

fn ids_in(trail: Trail) -> Text {
  trail.entries().map(entry => "{entry.id}").sorted().join(" ")
}

test "descendants are followed, even if they have a request of their own" {
  log = [start("c", "b", "other"), start("b", "a"), start("a", "r"), start("z", "y")]
  expect ids_in(followed(log)) == "a b c"
}

test "a shared parent is shown, but not the other requests below it" {
  log = [
    start("mine", "batch", "r"),
    start("batch", "cron"),
    start("theirs", "batch", "other"),
    start("below theirs", "theirs"),
  ]
  expect ids_in(followed(log)) == "batch mine"
  expect followed(log).left_out() == [("batch", 1)]
}

test "all that's above another request's call is shared, by any parent, and nothing below it is" {
  log = [
    start("mine", "wrapper", "r"),
    start("untagged", "wrapper"),
    start("wrapper", "batch"),
    start("theirs", "batch", "other"),
    start("batch", "cron"),
    start("batch", "lost"),
    start("cron", "cron"),
  ]
  expect followed(log).shared_ancestors().keys().sorted() == ["batch", "cron", "lost"]
}

test "a batch is known to be shared whichever entry came first, even if the search goes no further" {
  log = [start("mine", "batch", "r"), start("theirs", "batch", "r2"), start("far", "away", "r2")]
  var trail = Trail("r")
  for at in each([0, 1, 2], [2, 1, 0]) { trail.add(log[at]) }
  expect trail.shared_ancestors().keys() == ["batch"]
}

test "a call that was passed over, but turns out to be an ancestor, doesn't make its parent shared" {
  log = [start("a", "top", "r"), start("b", "x", "r"), start("x", "y"), start("y", "top", "other")]
  expect followed(log, 1).shared_ancestors().is_empty()
}

test "a parent that turns out to be inside the request has all of its children followed" {
  log = [start("x", "b"), start("c", "b", "r"), start("b", "a"), start("a", "q"), start("q", "r")]
  expect ids_in(followed(log)) == "a b c q x" and followed(log).left_out().is_empty()
}

test "a trail keeps exactly the request's calls, their descendants and their ancestors" (
  drawn: List<Drawn>,
  is_one_at_a_time: Bool,
) {
  log = drawn.map(it => it.entry())

  var members = Set<Text>()
  members.add("r")
  for _ in Name.all {
    for entry in log {
      if entry.request == "r" or members.has(entry.parent else "") { members.add(entry.id) }
    }
  }

  for _ in Name.all {
    for entry in log {
      if members.has(entry.id) { members.add(entry.parent else continue) }
    }
  }

  expect Set.of(followed(log, if is_one_at_a_time { 1 } else { 9 }).entries())
    == Set.of(log.filter(entry => members.has(entry.id)))
}
