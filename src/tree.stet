// Nests calls under their parents, as rows in the order in which they're printed.
import ./calls { CallKey }
import ./entries { Attempt, Id }

// A call or a try, and the one that it goes under.
pub data Node { key: CallKey, parent: CallKey? }

pub type Subject =
  | call(Size)      // a position in the list of calls
  | missing_parent  // a gap: this identifier is named as a parent, but has no entries
  | looping_parent  // a gap: the call with this identifier descends from its own child

// `parent` is the position of the row that this one is shown under.
pub data Row { id: Id, attempt: Attempt?, subject: Subject, depth: Size = 0, parent: Size? = none }

pub fn Row.key(self) -> CallKey { CallKey { id: @id, attempt: @attempt } }

// For each call or try, the ones that go under it.
type Children = Map<CallKey, List<Size>>

// Every row after this one, up to `end`, is indented further.
spec fn encloses(rows: [Row], at: Int, end: Int) -> Bool {
  0 <= at < end <= rows.size and every later in at + 1..end { rows[later].depth > rows[at].depth }
}

// A reader who goes by the indentation sees each row under its `parent`.
pub spec fn is_nested(rows: [Row]) -> Bool {
  every at, row in rows {
    match row.parent {
      some(parent) => encloses(rows, parent, at) and row.depth == rows[parent].depth + 1
      none => row.depth == 0
    }
  }
}

pub spec fn is_under(rows: [Row], parent_row: Size?, recorded_parent: CallKey?) -> Bool {
  match parent_row {
    some(at) => at < rows.size and recorded_parent == rows[at].key()
    none => recorded_parent is none
  }
}

pub spec fn is_faithful(rows: [Row], calls: [Node]) -> Bool {
  every row in rows {
    match row.subject {
      :call(at) => at < calls.size
        and row.key() == calls[at].key
        and is_under(rows, row.parent, calls[at].parent)
      :missing_parent => (every call in calls { call.key != row.key() })
        and any call in calls { call.parent == row.key() }
      :looping_parent => true
    }
  }
}

// A call with this key is shown at `top`, or nested below it.
spec fn subtree_has(rows: [Row], top: Int, key: CallKey) -> Bool {
  any at in top..rows.size {
    encloses(rows, top, at + 1) and rows[at].subject is :call(_) and rows[at].key() == key
  }
}

// A call is only put under a gap that's marked as a loop if its parent is the call itself, or is
// shown below it. So the loop is real, the call is part of it, and it's cut in just one place.
// That's never between a call and its try.
pub spec fn cuts_only_loops(rows: [Row]) -> Bool {
  every at, row in rows {
    if row.parent is some(gap) and gap < rows.size and rows[gap].subject is :looping_parent {
      row.attempt is none and subtree_has(rows, at, rows[gap].key())
    }
  }
}

pub spec fn times_shown(rows: [Row], call: Int) -> Int {
  rows.count(row => row.subject is :call(at) and at == call)
}

pub proof fn shown_once(rows: [Row], call_count: Int) {
  require every call in 0..call_count { times_shown(rows, call) == 1 }
  claim every at, row in rows {
    every earlier in 0..at {
      if row.subject is :call(call) and call < call_count { rows[earlier].subject != row.subject }
    }
  }

  prove every at, row in rows {
    if row.subject is :call(call) and call < call_count {
      every earlier in 0..at { rows[earlier].subject != row.subject }
    }
  } by {
    if row.subject is :call(call) { not_shown_before(rows, at, call) }
  }
}

proof fn not_shown_before(rows: [Row], at: Int, call: Int) {
  require 0 <= at < rows.size, rows[at].subject is :call(shown) and shown == call
  claim if times_shown(rows, call) == 1 {
    every earlier in 0..at { rows[earlier].subject != rows[at].subject }
  }
}

spec fn lists_children(children: Children, calls: [Node]) -> Bool {
  every parent, positions in children {
    positions.size > 0 and every at in positions { at < calls.size and calls[at].parent == parent }
  }
}

spec fn lists_every_child(children: Children, calls: [Node]) -> Bool {
  every at, call in calls {
    if call.parent is some(parent) { children.get(parent) is some(listed) and listed.has(at) }
  }
}

// If a call is marked, so are its children.
spec fn is_inherited(marks: [Bool], calls: [Node]) -> Bool {
  marks.size == calls.size and every parent in 0..calls.size {
    every child in 0..calls.size {
      if marks[parent] and calls[child].parent == calls[parent].key { marks[child] }
    }
  }
}

// Calls that have the same parent keep their order.
pub fn nest(calls: [Node]) -> List<Row> {
  claim every at in 0..calls.size { times_shown(result, at) == 1 }
  claim is_faithful(result, calls) and is_nested(result)
  claim cuts_only_loops(result)

  children = children_by_parent(calls)
  positions = positions_by_key(calls)
  var outline = Outline { rows: [], is_shown: List.filled(calls.size, false) }

  for at, call in calls {
    if call.parent is none { outline.add_subtree(calls, children, at, none) }
  }

  for parent, orphans in children {
    if positions.has(parent) { continue }
    gap = outline.add_gap(calls, parent, :missing_parent)
    for orphan in orphans {
      invariant every row in outline.rows { row.subject is not :looping_parent }

      outline.add_subtree(calls, children, orphan, gap)
    }
  }

  // Whatever is left is in a loop of parents, or descends from one.
  for at in 0..calls.size {
    invariant outline.is_sound(calls) and every done in 0..at { outline.is_shown[done] }

    if not outline.is_shown[at] { outline.add_loop(calls, children, positions, at) }
  }

  outline.rows
}

fn children_by_parent(calls: [Node]) -> Children {
  claim lists_children(result, calls) and lists_every_child(result, calls)

  var children = Children()
  for at, call in calls {
    invariant lists_children(children, calls) and lists_every_child(children, calls[..at])

    if call.parent is some(parent) { children.get_or_insert(parent, []).push(at) }
  }

  children
}

spec fn locates_calls(positions: Map<CallKey, Size>, calls: [Node]) -> Bool {
  every key, at in positions { at < calls.size and calls[at].key == key }
}

fn positions_by_key(calls: [Node]) -> Map<CallKey, Size> {
  claim every call in calls { result.has(call.key) }
  claim locates_calls(result, calls)

  var positions = Map<CallKey, Size>()
  for at, call in calls { positions[call.key] = at }
  positions
}

// `below` is `above` or one of its descendants, since it has every mark that `above` passes down.
spec fn descends(calls: [Node], below: Int, above: Int) -> Bool {
  0 <= below < calls.size and 0 <= above < calls.size and every marks: List<Bool> {
    if is_inherited(marks, calls) and marks[above] { marks[below] }
  }
}

spec fn parent_of(calls: [Node], positions: Map<CallKey, Size>, at: Int) -> Size? {
  if 0 <= at < calls.size and calls[at].parent is some(key) { positions.get(key) } else { none }
}

fn ancestor_in_loop(calls: [Node], positions: Map<CallKey, Size>, from: Size) -> Size {
  proved require locates_calls(positions, calls) and from < calls.size
  claim descends(calls, from, result) and calls[result].key.attempt is none
  claim parent_of(calls, positions, result) is some(parent) and descends(calls, parent, result)

  var seen = Set<Size>(), at = from
  while seen.add(at) or calls[at].key.attempt is not none {
    // The walk only goes up, so a call that it reaches twice is above its own parent.
    invariant descends(calls, from, at)
    invariant every visited in seen {
      parent_of(calls, positions, visited) is some(parent) and descends(calls, parent, at)
    }

    parent = calls[at].parent else panic("a call with no parent is already shown")
    at = positions.get(parent) else panic("a call whose parent is missing is already shown")
  }

  at
}

type Outline { rows: List<Row>, is_shown: List<Bool> }

spec fn Outline.is_sound(self, calls: [Node]) -> Bool {
  @is_shown.size == calls.size
    and is_faithful(@rows, calls)
    and is_nested(@rows)
    and every at, is_shown in @is_shown { times_shown(@rows, at) == Int(is_shown) }
}

// Returns the position of the gap's row.
fn Outline.add_gap(edit self, calls: [Node], key: CallKey, subject: Subject) -> Size {
  proved require @is_sound(calls)
  proved require subject is :looping_parent
    or (subject is :missing_parent
      and (every call in calls { call.key != key })
      and any call in calls { call.parent == key })
  claim @is_sound(calls) and @is_shown == old @is_shown
  claim result == @rows.size - 1
    and @rows == old @rows + [Row { id: key.id, attempt: key.attempt, subject }]

  @rows.push(Row { id: key.id, attempt: key.attempt, subject })
  @rows.size - 1
}

// Adds the loop that this call descends from, and all that's below it.
fn Outline.add_loop(
  edit self,
  calls: [Node],
  children: Children,
  positions: Map<CallKey, Size>,
  from: Size,
) {
  proved require @is_sound(calls) and is_inherited(@is_shown, calls) and cuts_only_loops(@rows)
  proved require lists_children(children, calls) and lists_every_child(children, calls)
  proved require locates_calls(positions, calls) and from < calls.size and not @is_shown[from]
  claim @is_sound(calls) and is_inherited(@is_shown, calls) and cuts_only_loops(@rows)
  claim @is_shown[from] and every at, was_shown in old @is_shown {
    if was_shown { @is_shown[at] }
  }

  member = ancestor_in_loop(calls, positions, from)
  parent = calls[member].parent else panic("a call in a loop has a parent")
  spec above = parent_of(calls, positions, member) else 0
  prove not @is_shown[member] and not @is_shown[above]
  gap = @add_gap(calls, parent, :looping_parent)
  @add_subtree(calls, children, member, gap)
  prove @is_shown[above]
  prove subtree_has(@rows, gap + 1, parent)
}

// Returns the position of the call's row.
fn Outline.add_call(edit self, calls: [Node], at: Size, parent: Size?) -> Size {
  proved require @is_sound(calls) and at < calls.size and not @is_shown[at]
  proved require is_under(@rows, parent, calls[at].parent)
  proved require if parent is some(row) { encloses(@rows, row, @rows.size) }
  claim @is_sound(calls) and @is_shown == (old @is_shown).with_item_at(at, true)
  claim result == (old @rows).size and @rows.size == result + 1
  claim every before, row in old @rows { @rows[before] == row }
  claim @rows[result].key() == calls[at].key
  claim @rows[result].subject == :call(at) and @rows[result].parent == parent
  claim if parent is some(row) { @rows[result].depth == @rows[row].depth + 1 }

  depth = if parent is some(row) { @rows[row].depth + 1 } else { 0 }
  key = calls[at].key
  @rows.push(Row { id: key.id, attempt: key.attempt, subject: :call(at), depth, parent })
  @is_shown[at] = true
  @rows.size - 1
}

// A call that has yet to be added, and the row that it goes under.
data Pending { call: Size, parent: Size? }

spec fn Pending.fits(self, rows: [Row], calls: [Node]) -> Bool {
  @call < calls.size
    and is_under(rows, @parent, calls[@call].parent)
    and if @parent is some(row) { encloses(rows, row, rows.size) }
}

spec fn Pending.level(self) -> Int {
  if @parent is some(row) { row } else { -1 }
}

// The calls that come off the stack first go under the latest rows, and none goes above `floor`.
spec fn is_ready(stack: [Pending], rows: [Row], calls: [Node], floor: Int) -> Bool {
  every at, pending in stack {
    pending.fits(rows, calls)
      and pending.level() >= floor
      and every below in 0..at { stack[below].level() <= pending.level() }
  }
}

// `now` has the rows that `was` had, and any more are one call and the calls nested below it.
spec fn adds_one_subtree(was: [Row], now: [Row]) -> Bool {
  was.is_prefix_of(now) and every at in was.size..now.size {
    now[at].subject is :call(_)
      and (at == was.size
        or (now[at].depth > now[was.size].depth
          and now[at].parent is some(row)
          and row >= was.size))
  }
}

// Each child of a call that's shown, other than `busy`, is either shown or on the stack.
spec fn forgets_none(stack: [Pending], is_shown: [Bool], calls: [Node], busy: Int) -> Bool {
  is_shown.size == calls.size and every parent in 0..calls.size {
    every child in 0..calls.size {
      if is_shown[parent] and parent != busy and calls[child].parent == calls[parent].key {
        is_shown[child] or any pending in stack { pending.call == child }
      }
    }
  }
}

// This keeps its own stack, since a job that queues itself again can make a tree of any depth.
fn Outline.add_subtree(edit self, calls: [Node], children: Children, top: Size, parent: Size?) {
  proved require @is_sound(calls) and is_inherited(@is_shown, calls)
  proved require lists_children(children, calls) and lists_every_child(children, calls)
  proved require top < calls.size and is_under(@rows, parent, calls[top].parent)
  proved require if parent is some(row) { encloses(@rows, row, @rows.size) }
  claim @is_sound(calls) and is_inherited(@is_shown, calls) and @is_shown[top]
  claim every at, was_shown in old @is_shown {
    if was_shown { @is_shown[at] }
  }

  claim if parent is some(row) { encloses(@rows, row, @rows.size) }
  claim adds_one_subtree(old @rows, @rows)
  claim if @rows.get((old @rows).size) is some(first) { first.key() == calls[top].key }

  var stack: List<Pending> = [Pending { call: top, parent }]
  spec floor = stack[0].level()
  while not stack.is_empty() {
    invariant @is_sound(calls) and is_ready(stack, @rows, calls, floor)
    invariant forgets_none(stack, @is_shown, calls, -1)
    invariant if @rows.size == (old @rows).size {
      stack == [Pending { call: top, parent }] or (stack.is_empty() and @is_shown[top])
    } else {
      @is_shown[top] and every pending in stack { pending.level() >= (old @rows).size }
    }

    next = stack.remove(stack.size - 1)
    if @is_shown[next.call] { continue }
    row = @add_call(calls, next.call, next.parent)
    below = children.get(calls[next.call].key) else continue
    for at, child in reverse below {
      invariant is_ready(stack, @rows, calls, floor)
      invariant forgets_none(stack, @is_shown, calls, next.call)
      invariant every done in at..below.size {
        any pending in stack { pending.call == below[done] }
      }

      stack.push(Pending { call: child, parent: row })
    }
  }
}
