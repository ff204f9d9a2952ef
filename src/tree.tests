import ./calls
import ./samples { Drawn }

fn node(id: Id, parent: Id?) -> Node {
  Node { key: CallKey { id }, parent: parent.map(above => CallKey { id: above }) }
}

// Each pair is a call and its parent.
fn outline(links: [(Str, Str)]) -> List<Text> {
  rows = nest(links.map(((id, parent)) => node(id, Id.of(parent))))
  rows.map(
    row => " ".repeat(row.depth) + match row.subject {
      :call(_) => "{row.id}"
      :missing_parent => "missing {row.id}"
      :looping_parent => "loop {row.id}"
    }
  )
}

test "calls are nested under their parents, in the order given" {
  expect outline([("c", "a"), ("b", "r"), ("a", "r"), ("r", "")]) == ["r", " b", " a", "  c"]
}

test "calls whose parent is missing share one gap" {
  expect outline([("a", "x"), ("r", ""), ("b", "x"), ("c", "a")])
    == ["r", "missing x", " a", "  c", " b"]
}

test "a loop is cut at one of its own calls, and not at a descendant" {
  expect outline([("c", "a"), ("a", "b"), ("b", "a")]) == ["loop b", " a", "  c", "  b"]
  expect outline([("a", "a")]) == ["loop a", " a"]
}

test "a loop is never cut between a call and its try" {
  (call, retry) = (CallKey { id: "a" }, CallKey { id: "a", attempt: 2 })
  rows = nest([
    Node { key: CallKey { id: "b" }, parent: retry },
    Node { key: retry, parent: call },
    Node { key: call, parent: retry },
  ])
  expect rows.map(row => (row.key(), row.depth))
    == [(retry, 0), (call, 1), (retry, 2), (CallKey { id: "b" }, 3)]
}

test "a gap is marked as a loop only if the call below it is its own ancestor" (
  drawn: List<Drawn>,
) {
  paired = calls.pair(drawn.map(it => it.entry()))
  rows = nest(paired.map(call => node(call.id, call.parent)))
  for at, row in rows {
    if row.subject is not :looping_parent { continue }
    var ancestors: List<Text> = [row.id]
    for _ in paired {
      call = paired.first_where(call => call.id == ancestors.last()) else break
      ancestors.push(call.parent else break)
    }

    expect ancestors.has(rows[at + 1].id)
    expect rows.count(other => other.parent == at) == 1
  }
}

test "a very deep tree doesn't overflow the stack" {
  rows = nest(List.filled_by(100_000, n => node("{n + 1}", "{n}")))
  expect rows[100_000].depth == 100_000
}
