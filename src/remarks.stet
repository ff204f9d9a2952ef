// What the timeline says below a call, about its clock readings and anything that's odd.
import time
import ./calls { Call }
import ./clocks { Clocks }
import ./entries { Event, Id, Reading }
import ./hiding { Hidden }
import ./lines { Line }
import ./story { Story }
import ./wording { milliseconds, safe, signed_milliseconds, title }

// Each of the call's readings that's adjusted has a remark, with that reading and its adjustment.
spec fn show_adjustments(found: [Text], call: Call, clocks: Clocks) -> Bool {
  every event: Event {
    if call.own_reading(event) is some(reading) and clocks.adjustment(reading.host) != 0s {
      found.has(clock_remark(event, reading, clocks.adjustment(reading.host)))
    }
  }
}

pub fn about(told: Story, at: Size) -> List<Text> {
  claim if told.lines[at].call is some(call) { show_adjustments(result, call, told.clocks) }

  // A call that names another request is never passed off as simply this one's.
  claim if told.lines[at].call is some(call) {
    every request in call.requests {
      request == told.request or result.has("logged as part of another request, {safe(request)}")
    }
  }

  // The readings of a call's other runs may be used too, so the same goes for them.
  claim if told.lines[at].call is some(call) {
    every (event, reading) in call.own_other_readings() {
      result.has(other_reading_remark(event, reading, told.clocks.adjustment(reading.host)))
    }
  }

  claim if told.lines[at].call is some(call) {
    every error in call.errors { result.has("error: {safe(error)}") }
  }

  call = told.lines[at].call else return []
  errors(call)
    + adjustments(call, told.clocks)
    + delays(call, told.clocks)
    + misfits(told, at, call)
    + disagreements(call, told.clocks)
    + other_requests(call, told.request)
}

pub fn errors(call: Call) -> List<Text> {
  claim every error in call.errors { result.has("error: {safe(error)}") }

  call.errors.map(error => "error: {safe(error)}")
}

fn other_requests(call: Call, mine: Id) -> List<Text> {
  claim every request in call.requests {
    request == mine or result.has("logged as part of another request, {safe(request)}")
  }

  call.requests
    .filter(request => request != mine)
    .map(request => "logged as part of another request, {safe(request)}")
}

fn adjustments(call: Call, clocks: Clocks) -> List<Text> {
  claim show_adjustments(result, call, clocks)

  call.own_readings().filter_map(((event, reading)) => {
    adjustment = clocks.adjustment(reading.host)
    if adjustment == 0s { return none }
    clock_remark(event, reading, adjustment)
  })
}

// The remarks on hidden calls' clocks that the report can't do without. There's one for each
// adjusted machine with no reading in the timeline, and for each end that a shown line borrows.
pub fn hidden_adjustments(told: Story, hidden: Hidden) -> List<Text> {
  var hosts = Set<Text>()
  for at, line in told.lines {
    if hidden.has(at) { continue }
    for (_, reading) in line.call?.own_readings() else [] { hosts.add(reading.host) }
  }

  var found = List<Text>(), ends = Set<(Size, Moment)>()
  for at, line in told.lines {
    if not hidden.has(at) { continue }
    holder = hidden.holders[at]
    for (event, reading) in line.call?.own_readings() else [] {
      adjustment = told.clocks.adjustment(reading.host)
      if adjustment == 0s { continue }
      moment = told.clocks.adjusted(reading)
      is_new_host = hosts.add(reading.host)
      is_new_end = borrows_end(told.lines[holder], moment) and ends.add((holder, moment))
      if is_new_host or is_new_end {
        found.push("{title(line)} is hidden: {adjusted_reading(event, reading, adjustment)}")
      }
    }
  }

  found
}

// The line begins or ends at this moment, which it may have from a try or another call below it.
fn borrows_end(line: Line, moment: Moment) -> Bool {
  span = line.span else return false
  is_split = line.call?.is_split() == true
  (moment == span.begin and (not line.has_begin or is_split))
    or (moment == span.end and (not line.has_end or is_split))
}

fn clock_remark(event: Event, reading: Reading, adjustment: Duration) -> Text {
  claim result
    == "clock: {event.name} read {time.format(reading.time)} on {safe(reading.host)}, adjusted by {signed_milliseconds(adjustment)} ms"

  "clock: {adjusted_reading(event, reading, adjustment)}"
}

fn adjusted_reading(event: Event, reading: Reading, adjustment: Duration) -> Text {
  "{original(event, reading)}, adjusted by {signed_milliseconds(adjustment)} ms"
}

fn original(event: Event, reading: Reading) -> Text {
  "{event.name} read {time.format(reading.time)} on {safe(reading.host)}"
}

// Time that the call spent away from its own machine. Each of these remarks has all of its
// conditions in its own function, and no call meets those of two.
fn delays(call: Call, clocks: Clocks) -> List<Text> {
  var found = List<Text>()
  if time_after_giving_up(call, clocks) is some(late) {
    found.push("it finished {milliseconds(late)} ms after its caller gave up")
  }

  if call.is_unanswered() { found.push("its caller logged no answer") }
  if queue_remark(call, clocks) is some(remark) { found.push(remark) }
  if time_in_transit(call, clocks) is some(transit) {
    found.push("{milliseconds(transit)} ms of this was in transit or in a queue")
  }

  found
}

// A split call has none, as a try that went on says so itself.
fn time_after_giving_up(call: Call, clocks: Clocks) -> Duration? {
  if not call.caller_gave_up or call.is_split() { return none }

  late = clocks.adjusted(try call.finish) - clocks.adjusted(try call.received)
  if late > 0s { late } else { none }
}

// How long a background job waited to start, or when it was queued if it has no start.
fn queue_remark(call: Call, clocks: Clocks) -> Text? {
  if not call.is_background() or is_from_a_try(call, :sent) { return none }

  sent = try call.sent
  start = clocks.time_of(call, :start) else return "it was queued: {original(:sent, sent)}"
  queued = start - clocks.adjusted(sent)
  limit = if call.is_split() and call.outrun.has(:start) { "at most " } else { "" }
  if queued > 0s { "it was queued for {limit}{milliseconds(queued)} ms" } else { none }
}

// The part of one round trip in which the call wasn't running. It takes all four readings.
fn time_in_transit(call: Call, clocks: Clocks) -> Duration? {
  if not is_one_round_trip(call) or may_have_gone_on(call, clocks) { return none }

  waited = clocks.adjusted(try call.received) - clocks.adjusted(try call.sent)
  ran = (try clocks.time_of(call, :finish)) - (try clocks.time_of(call, :start))
  if 0s <= ran < waited { waited - ran } else { none }
}

// No run went past its readings, and it's timed by a sending and an answer that are its own, and
// its only ones. The time between two sendings may be the caller's own pause.
fn is_one_round_trip(call: Call) -> Bool {
  call.outrun.is_empty()
    and not is_from_a_try(call, :sent)
    and not is_from_a_try(call, :received)
    and not call.own_other_readings().any(((event, _)) => event is :sent | :received)
}

// Its caller gave up, and it finished later, or has tries that may have.
fn may_have_gone_on(call: Call, clocks: Clocks) -> Bool {
  call.caller_gave_up and (call.is_split() or time_after_giving_up(call, clocks) is not none)
}

// The call is split and has this reading from one of its tries, so any remark is that try's.
fn is_from_a_try(call: Call, event: Event) -> Bool {
  call.form is :split(split) and split.reading_of(event) != call.found_reading(event)
}

// What's still out of order once the clocks have been adjusted.
fn misfits(told: Story, at: Size, call: Call) -> List<Text> {
  var found = List<Text>()
  for (second, later) in call.ordered_readings() {
    (first, earlier) = call.ordered_before(second) else continue
    (first_time, second_time) = (told.clocks.adjusted(earlier), told.clocks.adjusted(later))
    if second_time < first_time {
      difference = milliseconds(first_time - second_time)
      found.push("out of order: {second.name} is {difference} ms before {first.name}")
    }
  }

  span = told.lines[at].span else return found
  parent = told.lines[told.lines[at].row.parent else return found]

  // Which try a child is under is only a guess, so it's in order if it began within the whole call.
  recorded = if parent.call?.attempt() is none {
    parent
  } else {
    told.lines[parent.row.parent else panic("a try is under its call")]
  }

  if recorded.has_begin and recorded.span is some(outer) and span.begin < outer.begin {
    found.push(
      "out of order: it began {milliseconds(outer.begin - span.begin)} ms before its parent"
    )
  }

  if parent.has_end
      and parent.span is some(outer)
      and span.end > outer.end
      and not call.is_background() {
    found.push("it outlasted its parent by {milliseconds(span.end - outer.end)} ms")
  }

  found
}

fn disagreements(call: Call, clocks: Clocks) -> List<Text> {
  claim every (event, reading) in call.own_other_readings() {
    result.has(other_reading_remark(event, reading, clocks.adjustment(reading.host)))
  }

  call.other_parents.map(parent => "also logged: its parent is {safe(parent)}")
    + call.own_other_readings().map(((event, reading)) => {
      other_reading_remark(event, reading, clocks.adjustment(reading.host))
    })
}

fn other_reading_remark(event: Event, reading: Reading, adjustment: Duration) -> Text {
  claim if adjustment != 0s {
    result
      == "also logged: {event.name} read {time.format(reading.time)} on {safe(reading.host)}, adjusted by {signed_milliseconds(adjustment)} ms"
  }

  if adjustment == 0s { return "also logged: {original(event, reading)}" }
  "also logged: {adjusted_reading(event, reading, adjustment)}"
}
