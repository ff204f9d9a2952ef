import ./samples { Drawn, as_job, asked, logged, on, ran }

test "a start is paired with its own finish, wherever that is in the log" {
  entries = [
    logged("b", "", :finish, "db", 9),
    logged("a", "r", :start, "db", 1),
    logged("b", "r", :start, "db", 2),
  ]
  expect pair(entries) == [
    Call { id: "a", parent: "r", start: on("db", 1) },
    Call { id: "b", parent: "r", start: on("db", 2), finish: on("db", 9) },
  ]
}

test "a call that ran twice goes from its first start to its last finish" {
  expect pair(ran("a", "r", "w2", 50, 60) + ran("a", "q", "w1", 10, 20)) == [
    Call {
      id: "a",
      parent: "q",
      start: on("w1", 10),
      finish: on("w2", 60),
      other_parents: ["r"],
      other_readings: [(:start, on("w2", 50)), (:finish, on("w1", 20))],
    },
  ]
}

test "a call that was retried goes from its first sending to its last answer" {
  [call] = pair(asked("a", "r", "web", 50, 60) + asked("a", "r", "web", 10, 20))
    else panic("expected one call")
  expect call.sent == on("web", 10) and call.received == on("web", 60)
}

test "a run that opens in the same instant as another closes is told by the counts" {
  run = ran("a", "r", "db", 10, 20)
  expect pair(run + [logged("a", "r", :start, "db", 20)])[0].outrun == [:finish]
  expect pair(run + [logged("a", "r", :finish, "db", 10)])[0].outrun == [:start]
  expect pair(run + ran("a", "r", "db", 5, 5) + ran("a", "r", "db", 30, 30))[0].outrun.is_empty()
}

test "a job is in the background unless its answer was received" {
  job = as_job(ran("j", "r", "worker", 5, 9))
  expect pair(job)[0].is_background()
  expect not pair(job + asked("j", "r", "web", 4, 10))[0].is_background()
}

test "a sending that's in both services counts once" {
  sent: List<Entry> = [logged("a", "r", :sent, "web", 1)]
  run = each([], ran("a", "r", "db", 2, 3))
  expect pair(sent + sent + run) == pair(sent + run)
}

test "the order of the entries, and any repeats, make no difference to the calls" (
  drawn: List<Drawn>,
) {
  entries = drawn.map(it => it.entry())
  expect pair(entries.reversed() + entries) == pair(entries)
}

test "no reading or parent is lost" (drawn: List<Drawn>) {
  calls = pair(drawn.map(it => it.entry()))
  for entry in drawn.map(it => it.entry()) {
    [call] = calls.filter(call => call.id == entry.id) else panic("expected one call")
    expect call.all_readings().has((entry.event, entry.reading))
    if entry.parent is some(parent) {
      expect call.parent == parent or call.other_parents.has(parent)
    }
  }
}
