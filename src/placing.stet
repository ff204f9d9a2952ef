// Decides what each call goes under. Logs don't say which try made a child, so that's a guess.
import ./calls { Call, CallKey }
import ./entries { Attempt, Id }
import ./tree { Node }

// When each call and try began. A child that isn't listed goes under the lowest try.
pub type Begins = Map<CallKey, Moment>

// Each try comes with its call.
pub spec fn has_whole_calls(calls: [Call]) -> Bool {
  every call in calls { has_key(calls, call.id, none) }
}

spec fn has_key(calls: [Call], id: Id, attempt: Attempt?) -> Bool {
  any call in calls { call.id == id and call.attempt() == attempt }
}

spec fn may_go_under(call: Call, parent: CallKey?, calls: [Call]) -> Bool {
  if call.is_try() { return parent == CallKey { id: call.id } }
  above = parent else return call.parent is none
  call.parent == above.id and (above.attempt is none or has_key(calls, above.id, above.attempt))
}

// A try goes under its call. A split call's child goes under the highest-numbered try that began no
// later than it did, or else under the lowest.
pub fn place(calls: [Call], begins: Begins) -> List<Node> {
  claim result.size == calls.size
  claim every at, call in calls {
    result[at].key == call.key() and may_go_under(call, result[at].parent, calls)
  }

  by_call = choices_by_call(calls, begins)
  calls.map(call => Node { key: call.key(), parent: parent_of(call, by_call, begins) })
}

fn parent_of(call: Call, by_call: Map<Id, Choices>, begins: Begins) -> CallKey? {
  if call.is_try() { return CallKey { id: call.id } }

  id = try call.parent
  CallKey { id, attempt: by_call.get(id)?.choose(begins.get(call.key())) }
}

// A call may have thousands of tries and children. So `later` keeps just the tries that began
// before every higher one, which puts them in order of time as well as of number.
data Choices { lowest: Attempt, later: List<(Attempt, Moment)> = [] }

spec fn Choices.are_tries_of(self, id: Id, calls: [Call]) -> Bool {
  has_key(calls, id, @lowest) and every (attempt, _) in @later { has_key(calls, id, attempt) }
}

fn choices_by_call(calls: [Call], begins: Begins) -> Map<Id, Choices> {
  claim every id, choices in result { choices.are_tries_of(id, calls) }

  tries = calls.filter_map(call => call.attempt().map(attempt => (call.id, attempt)))
  var by_call = Map<Id, Choices>()
  for (id, attempt) in tries.sorted_by(((_, attempt)) => attempt) {
    invariant every other, choices in by_call { choices.are_tries_of(other, calls) }

    prove has_key(calls, id, attempt)
    edit choices = by_call.get_or_insert(id, Choices { lowest: attempt })
    if begins.get(CallKey { id, attempt }) is some(begin) { choices.add(attempt, begin) }
  }

  by_call
}

fn Choices.add(edit self, attempt: Attempt, begin: Moment) {
  claim @lowest == old @lowest
  claim every choice in @later { choice.0 == attempt or (old @later).has(choice) }

  while @later.last() is some((_, began)) and began >= begin { _ = @later.pop() }
  @later.push((attempt, begin))
}

fn Choices.choose(self, child_began: Moment?) -> Attempt {
  moment = child_began else return @lowest
  count = @later.partition_point(((_, began)) => began <= moment)
  if count == 0 { @lowest } else { @later[count - 1].0 }
}
