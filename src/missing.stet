// Lists the pieces that a story is known to lack.
import ./calls { Call }
import ./entries { Entry, Event, Id }
import ./lines { Line }
import ./nesting
import ./story { Story }
import ./tries

pub type Lack =
  | all_entries  // it's only known because another call names it as its parent
  | true_parent  // the recorded one can't be right, since it makes a loop
  | parent       // it's part of the request, but doesn't say where
  | start
  | finish
  | tries(Size)  // this many numbers below its highest have no entries

pub fn describe(lack: Lack) -> Text {
  match lack {
    :all_entries => "named as a parent, but has no entries"
    :true_parent => "named as a parent, but that makes a loop"
    :parent => "no parent recorded"
    :start => "start missing"
    :finish => "finish missing"
    :tries(count) => "{count.with_noun("try", "tries")} missing"
  }
}

pub data Piece { line: Size, lack: Lack }

// A call whose caller gave up may never have arrived, and then it has neither end. A split call's
// ends are looked for on its tries.
spec fn has_its_ends(line: Line) -> Bool {
  line.call is some(call)
    and (call.is_split()
      or ((call.start is none) == (call.finish is none)
        and (call.start is not none or call.caller_gave_up)))
}

spec fn oldest_ancestor(lines: [Line], at: Int) -> Int {
  decreases at

  if 0 <= at < lines.size and lines[at].row.parent is some(parent) and parent < at {
    oldest_ancestor(lines, parent)
  } else {
    at
  }
}

spec fn times_logged(call: Call, event: Event) -> Int {
  Int(call.found_reading(event) is not none)
    + call.other_readings.count(((other, _)) => other == event)
}

spec fn is_lacking(line: Line, is_top: Bool, lack: Lack) -> Bool {
  match lack {
    :all_entries => line.call is none and line.row.subject is not :looping_parent
    :true_parent => line.call is none and line.row.subject is :looping_parent
    :parent => line.call is some(call) and not call.is_try() and call.parent is none and not is_top
    :start => line.call is some(call) and lacks_one(call, :start, :finish)
    :finish => line.call is some(call) and lacks_one(call, :finish, :start)
    :tries(count) => count > 0 and line.call?.lost_tries() == count
  }
}

// A whole run was lost, or the event wasn't logged for the outermost run, or was logged less often
// than its partner.
spec fn lacks_one(call: Call, event: Event, partner: Event) -> Bool {
  if call.is_split() { return false }
  if call.has_lost_run() { return true }
  if call.caller_gave_up and call.start is none and call.finish is none { return false }
  call.found_reading(event) is none
    or call.outrun.has(event)
    or times_logged(call, event) < times_logged(call, partner)
}

pub spec fn is_missing(told: Story, at: Int, lack: Lack) -> Bool {
  0 <= at < told.lines.size
    and is_lacking(told.lines[at], at == oldest_ancestor(told.lines, told.root), lack)
}

pub spec fn lacks_nothing(told: Story) -> Bool {
  every at in 0..told.lines.size {
    every lack: Lack { not is_missing(told, at, lack) }
  }
}

spec fn has_event(entries: [Entry], id: Id, event: Event) -> Bool {
  any entry in entries { entry.id == id and entry.event == event }
}

spec fn has_failed_answer(entries: [Entry], id: Id) -> Bool {
  any entry in entries {
    entry.id == id and entry.event == :received and entry.error is not none
  }
}

// This goes by the entries alone. Each call has a start and a finish, or else has neither and was
// answered with an error. If it's split, it has every try. If it names any parent, one that it
// names was found.
pub spec fn is_complete(entries: [Entry]) -> Bool {
  every entry in entries {
    has_event(entries, entry.id, :start) == has_event(entries, entry.id, :finish)
      and (has_event(entries, entry.id, :start) or has_failed_answer(entries, entry.id))
      and (tries.skips_no_try(entries, entry.id) or not tries.is_split(entries, entry.id))
      and (entry.parent is none or has_found_parent(entries, entry.id))
  }
}

spec fn has_found_parent(entries: [Entry], id: Id) -> Bool {
  any naming in entries {
    naming.id == id and any parent in entries { naming.parent == parent.id }
  }
}

// The line is an unsplit call or a try, and the entry is one of its own.
spec fn is_line_of(line: Line, entry: Entry) -> Bool {
  line.call is some(call) and not call.is_split() and call.key().has(entry)
}

// Unless the entry belongs to a whole split call, a start and a finish or a failure go with it.
spec fn is_accompanied(entry: Entry, entries: [Entry]) -> Bool {
  (entry.attempt is none and tries.is_split(entries, entry.id))
    or (has_event(entries, entry.id, :start) and has_event(entries, entry.id, :finish))
    or (entry.event is :sent | :received and has_failed_answer(entries, entry.id))
}

// The entry belongs to some line, whose ends were read from the entries.
proof fn ends_are_logged(lines: [Line], entries: [Entry], entry: Entry) {
  require nesting.shows_each_call(lines, entries), every line in lines { has_its_ends(line) }
  require entries.has(entry)
  claim is_accompanied(entry, entries)

  if entry.attempt is not none or not tries.is_split(entries, entry.id) {
    prove any line in lines { is_line_of(line, entry) }
  }
}

// The entry's call is shown under some line, and with no gaps, that one has entries.
proof fn parent_is_logged(lines: [Line], entries: [Entry], entry: Entry) {
  require nesting.shows_each_call(lines, entries), every line in lines { line.call is not none }
  require entries.has(entry)
  claim entry.parent is none or has_found_parent(entries, entry.id)

  prove every line in lines {
    any logged in entries { logged.id == line.row.id }
  }

  prove any line in lines {
    line.call is some(call) and call.id == entry.id and not call.is_try()
  }
}

pub proof fn whole_story_is_complete(told: Story, entries: [Entry]) {
  require nesting.shows_each_call(told.lines, entries), lacks_nothing(told)
  claim is_complete(entries)

  prove every at, line in told.lines { has_its_ends(line) } by {
    prove not is_missing(told, at, :all_entries) and not is_missing(told, at, :true_parent)
    prove not is_missing(told, at, :start) and not is_missing(told, at, :finish)
  }

  prove every at, line in told.lines { line.call?.lost_tries() == 0 } by {
    prove not is_missing(told, at, :tries(line.call?.lost_tries() else 0))
  }

  prove every entry in entries { is_accompanied(entry, entries) } by {
    ends_are_logged(told.lines, entries, entry)
  }

  prove every entry in entries { entry.parent is none or has_found_parent(entries, entry.id) } by {
    parent_is_logged(told.lines, entries, entry)
  }
}

// A parent is missing just where the timeline has nothing above a call. The request, or its
// oldest ancestor, needs none.
pub proof fn only_loose_calls_lack_parents(told: Story, entries: [Entry]) {
  require nesting.shows_each_call(told.lines, entries)
  claim every at, line in told.lines {
    is_missing(told, at, :parent)
      == (line.call is not none
        and line.row.parent is none
        and at != oldest_ancestor(told.lines, told.root))
  }
}

pub fn pieces(told: Story) -> List<Piece> {
  claim every piece in result { is_missing(told, piece.line, piece.lack) }
  claim every at in 0..told.lines.size {
    every lack: Lack {
      if is_missing(told, at, lack) { result.has(Piece { line: at, lack }) }
    }
  }

  claim result.is_empty() == lacks_nothing(told)

  // A gap, or a call that lacks a start or a finish, never goes unmentioned.
  claim every at, line in told.lines {
    has_its_ends(line) or any piece in result { piece.line == at }
  }

  // The request, or its oldest ancestor, is the one call that needs no parent.
  var top = told.root
  while told.lines[top].row.parent is some(parent) {
    invariant oldest_ancestor(told.lines, top) == oldest_ancestor(told.lines, told.root)

    top = parent
  }

  var found = List<Piece>()
  for at, line in told.lines {
    found.append(lacks(line, at == top).map(lack => Piece { line: at, lack }))
  }

  found
}

fn lacks(line: Line, is_top: Bool) -> List<Lack> {
  claim has_its_ends(line) or result.size > 0
  claim every lack: Lack { result.has(lack) == is_lacking(line, is_top, lack) }

  call = line.call
    else return [if line.row.subject is :looping_parent { :true_parent } else { :all_entries }]

  var found = List<Lack>()
  if not call.is_try() and call.parent is none and not is_top { found.push(:parent) }
  if call.lost_tries() > 0 { found.push(:tries(call.lost_tries())) }
  if call.lacks(:start, :finish) { found.push(:start) }
  if call.lacks(:finish, :start) { found.push(:finish) }
  found
}
