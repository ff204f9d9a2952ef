import ./calls { Try }
import ./samples { at }

type Number = Int where 1 <= it <= 8
type Tick = Int where 0 <= it <= 8

test "a child goes under the highest try that began no later than it did, or else the lowest" (
  drawn: List<(Number, Tick)>,
  child_began: Tick,
) {
  tries = Map.of_pairs(drawn)
  var calls: List<Call> = [Call { id: "q", parent: "c" }, Call { id: "c" }], begins = Begins()
  begins[CallKey { id: "q" }] = at(child_began)
  for attempt, began in tries {
    calls.push(Call { id: "c", form: :one_try(Try { attempt }) })
    begins[CallKey { id: "c", attempt }] = at(began)
  }

  in_time = tries.filter_map((number, began) => if began <= child_began { number } else { none })
  nodes = place(calls, begins)
  expect nodes[0].parent?.id == "c" and nodes[1].parent is none
  expect nodes[0].parent?.attempt == (in_time.max() else tries.keys().min())
  expect nodes[2..].all(node => node.parent == CallKey { id: "c" })
}
