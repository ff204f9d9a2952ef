// Decides what each call goes under. Logs don't say which try made a child, so that's a guess.
import ./calls { Call, CallKey }
import ./entries { Attempt, Id }
import ./tree { Node }

// When each call and try began. A child that isn't listed goes under the lowest try.
pub type Begins = Map<CallKey, Moment>

// A try goes under its call. A split call's child goes under the highest-numbered try that began no
// later than it did, or else under the lowest.
pub fn place(calls: [Call], begins: Begins) -> List<Node> {
  by_call = choices_by_call(calls, begins)
  calls.map(call => Node { key: call.key(), parent: parent_of(call, by_call, begins) })
}

fn parent_of(call: Call, by_call: Map<Id, Choices>, begins: Begins) -> CallKey? {
  if call.attempt is not none { return CallKey { id: call.id } }

  id = try call.parent
  CallKey { id, attempt: by_call.get(id)?.choose(begins.get(call.key())) }
}

// A call may have thousands of tries and children. So `later` keeps just the tries that began
// before every higher one, which puts them in order of time as well as of number.
data Choices { lowest: Attempt, later: List<(Attempt, Moment)> = [] }

fn choices_by_call(calls: [Call], begins: Begins) -> Map<Id, Choices> {
  tries = calls.filter_map(call => call.attempt.map(attempt => (call.id, attempt)))
  var by_call = Map<Id, Choices>()
  for (id, attempt) in tries.sorted_by(((_, attempt)) => attempt) {
    edit choices = by_call.get_or_insert(id, Choices { lowest: attempt })
    if begins.get(CallKey { id, attempt }) is some(begin) { choices.add(attempt, begin) }
  }

  by_call
}

fn Choices.add(edit self, attempt: Attempt, begin: Moment) {
  while @later.last() is some((_, began)) and began >= begin { _ = @later.pop() }
  @later.push((attempt, begin))
}

fn Choices.choose(self, child_began: Moment?) -> Attempt {
  moment = child_began else return @lowest
  count = @later.partition_point(((_, began)) => began <= moment)
  if count == 0 { @lowest } else { @later[count - 1].0 }
}
