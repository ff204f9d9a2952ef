import ./entries { Entry }
import ./samples { asked, failing, logged, ran, tried }
import ./story

fn lacking(entries: [Entry]) -> Text {
  told = story.assemble("r", entries) else panic("there are entries")
  pieces(told).map(piece => "{told.lines[piece.line].row.id} {piece.lack}").join(", ")
}

fn request() -> List<Entry> { ran("r", "", "web", 0, 1000) }

test "a whole story lacks nothing" {
  expect lacking(request() + ran("a", "r", "db", 1, 2)) == ""
  expect lacking(ran("edge", "", "web", 0, 9) + ran("r", "edge", "web", 1, 2)) == ""
}

test "a start or a finish that has no partner" {
  expect lacking(request() + [logged("a", "r", :start, "db", 1)]) == "a finish"
  expect lacking(request() + [logged("a", "r", :finish, "db", 1)]) == "a start"
  expect lacking(request() + ran("a", "r", "db", 1, 2) + [logged("a", "r", :start, "db", 3)])
    == "a finish"
}

test "a lost start and a lost finish of different runs don't make up for each other" {
  runs = [logged("a", "r", :finish, "db", 1), logged("a", "r", :start, "db", 9)]
  expect lacking(request() + runs + ran("a", "r", "db", 3, 4)) == "a start, a finish"
}

test "a call that only its caller logged" {
  expect lacking(request() + asked("a", "r", "web", 1, 2)) == "a start, a finish"
}

test "a parent that's missing, not recorded or in a loop" {
  expect lacking(request() + ran("a", "x", "db", 1, 2)) == "x all_entries"
  expect lacking(request() + ran("a", "", "db", 1, 2)) == "a parent"
  expect lacking(request() + ran("a", "a", "db", 1, 2)) == "a true_parent"
}

test "a call whose caller gave up may never have arrived, unless it has a start or a finish" {
  refused = request() + failing(:received, "refused", asked("a", "r", "web", 1, 2))
  expect lacking(refused) == ""
  expect lacking(refused + [logged("a", "r", :start, "db", 1)]) == "a finish"
  expect lacking(refused + [logged("a", "r", :finish, "db", 9)]) == "a start"
  expect lacking(refused + [logged("a", "r", :sent, "web", 9)]) == "a start, a finish"
}

test "the numbers below the highest that have no entries are counted" {
  expect lacking(request() + tried(2, "a", 10, 20) + tried(5, "a", 30, 40)) == "c tries(3)"
  expect lacking(request() + tried(1_000_000, "a", 10, 20)) == "c tries(999999)"
}

test "a call that isn't split only lacks the tries that its runs with no number can't be" {
  once = request() + ran("c", "r", "a", 10, 20)
  expect lacking(once + tried(2, "a", 30, 40)) == ""
  expect lacking(once + tried(3, "a", 30, 40)) == "c tries(1)"
}
