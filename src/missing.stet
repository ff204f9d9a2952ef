// Lists the pieces that a story is known to lack.
import ./calls { Call }
import ./entries { Event }
import ./story { Line, Story }

pub type Lack =
  | all_entries  // it's only known because another call names it as its parent
  | true_parent  // the recorded one can't be right, since it makes a loop
  | parent       // it's part of the request, but doesn't say where
  | start
  | finish

pub table describe(lack: Lack) -> Str {
  :all_entries => "named as a parent, but has no entries"
  :true_parent => "named as a parent, but that makes a loop"
  :parent      => "no parent recorded"
  :start       => "start missing"
  :finish      => "finish missing"
}

pub data Piece { line: Size, lack: Lack }

spec fn has_both_ends(line: Line) -> Bool {
  line.call is some(call) and call.start is not none and call.finish is not none
}

pub fn pieces(told: Story) -> List<Piece> {
  claim every at, line in told.lines {
    has_both_ends(line) or any piece in result { piece.line == at }
  }

  // The request, or its oldest ancestor, is the one call that needs no parent.
  var top = told.root
  while told.lines[top].row.parent is some(parent) { top = parent }

  var found = List<Piece>()
  for at, line in told.lines {
    found.append(lacks(line, at == top).map(lack => Piece { line: at, lack }))
  }

  found
}

fn lacks(line: Line, is_top: Bool) -> List<Lack> {
  claim has_both_ends(line) or result.size > 0

  call = line.call
    else return [if line.row.subject is :looping_parent { :true_parent } else { :all_entries }]

  // A call that ran more than once should have as many finishes as starts.
  surplus = repeats(call, :start) - repeats(call, :finish)
  var found = List<Lack>()
  if call.parent is none and not is_top { found.push(:parent) }
  if call.start is none or surplus < 0 { found.push(:start) }
  if call.finish is none or surplus > 0 { found.push(:finish) }
  found
}

fn repeats(call: Call, event: Event) -> Int {
  call.other_readings.count(((other, _)) => other == event)
}
