// Splits a retried call into its tries, if its entries are numbered.
import ./calls { Call, Shifts, Split, shifted }
import ./entries { Attempt, Entry, Event }

// This is `calls.pair`, with each split call followed by its tries in order of number.
pub fn pair(entries: [Entry], shifts: Shifts = Shifts()) -> List<Call> {
  paired = calls.pair(entries, shifts)
  if not entries.any(is_from_retry) { return paired }

  by_id = entries.group_by(entry => entry.id)
  var found = List<Call>()
  for call in paired {
    own = by_id.get(call.id) else panic("a call has entries")
    found.append(with_tries(call, own, shifts))
  }

  found
}

fn is_from_retry(entry: Entry) -> Bool { entry.attempt is some(number) and number > 1 }

// `own` is all of the call's entries.
fn with_tries(call: Call, own: [Entry], shifts: Shifts) -> List<Call> {
  if not own.any(is_from_retry) { return [call] }

  numbers = numbers_in(own)
  skipped = count_skipped(numbers)
  unnumbered = own.filter(entry => entry.attempt is none)
  if unnumbered.any(entry => entry.event is :start | :finish) {
    // It isn't split, and each run with no number may be one of the tries that seem to be missing.
    return [Call { ..call, lost_tries: max(skipped - count_runs(unnumbered), 0) }]
  }

  by_number = own.group_by(entry => entry.attempt)
  var tries = numbers.map(number => {
    try_of(call, number, by_number.get(number) else panic("a try has entries"), shifts)
  })

  for at in reverse 1..tries.size {
    tries[at - 1].may_have_strays =
      tries[at].may_have_strays or numbers[at] > numbers[at - 1] + 1 or not has_beginning(tries[at])
  }

  [Call { ..whole_of(call, unnumbered, tries, shifts), lost_tries: skipped }] + tries
}

fn has_beginning(call: Call) -> Bool { call.bound(call.opening()) is not none }

fn numbers_in(own: [Entry]) -> List<Attempt> {
  Set.of(own.filter_map(entry => entry.attempt)).keys().sorted()
}

// How many numbers below the highest aren't among these, which are in rising order.
fn count_skipped(numbers: [Attempt]) -> Size { Int(numbers.last() else return 0) - numbers.size }

fn count_runs(entries: [Entry]) -> Size {
  readings = Set.of(entries.map(entry => (entry.event, entry.reading)))
  Event.all.map(event => readings.count(((logged, _)) => logged == event)).max()
    else panic("there are four events")
}

// Tags and other parents are left to the whole call, so that they're only remarked on once.
fn try_of(call: Call, attempt: Attempt, numbered: [Entry], shifts: Shifts) -> Call {
  Call {
    ..calls.pair(numbered, shifts)[0],
    attempt,
    name: call.name,
    parent: call.parent,
    is_job: call.is_background(),
    requests: [],
    other_parents: [],
  }
}

fn whole_of(call: Call, unnumbered: [Entry], tries: [Call], shifts: Shifts) -> Call {
  paired = calls.pair(unnumbered, shifts)
  rest = paired.first()
  bounds = rest?.bounds() else []
  split = Split {
    sent: rest?.bound(:sent),
    received: rest?.bound(:received),
    other_readings: (rest.map(it => it.readings() + it.other_readings) else []).filter(
      it => not bounds.has(it)
    ),
    may_have_hung: tries.any(
      it => was_left(it) and it.finish is none and not it.may_not_have_arrived()
    ),
  }

  Call {
    ..call,
    errors: rest?.errors else [],
    outrun: Event.all.filter(event => is_outrun(call, split, tries, event, shifts)),
    caller_gave_up: false,
    split,
  }
}

// Its caller may have moved on without waiting for it to finish.
fn was_left(call: Call) -> Bool { call.caller_gave_up or call.is_unanswered() }

// Whether a try that lacks this event may have gone past the whole call's reading for it.
fn is_outrun(call: Call, split: Split, tries: [Call], event: Event, shifts: Shifts) -> Bool {
  time = shifted(call.reading_of(event) else return false, shifts)
  (first, last) = (tries[0], tries[tries.size - 1])
  lacking = tries.filter(it => it.bound(event) is none)
  others = lacking
    .flat_map(it => it.readings())
    .map(((other, reading)) => (other, shifted(reading, shifts)))
  first_lacks_it = first.attempt != 1 or first.bound(event) is none
  match event {
    :sent => call.outrun.has(:sent)
      or (first_lacks_it and split.sent.map(it => shifted(it, shifts)) != time)

    // A caller may move on while a try is still queued, so a later try can be the first to start.
    :start => first_lacks_it
      or others.any(((_, other)) => other < time)
      or (was_left(first) and (last.attempt != tries.size or lacking.any(it => it.sent is none)))
    :finish => (last.bound(:finish) is none and last.bound(:received) is none)
      or others.any(((_, other)) => other > time)

    // A try that was sent before the last answer may just have lost a race with the one that gave
    // it.
    :received => call.outrun.has(:received)
      or others.any(((kind, other)) => kind == :sent and other >= time)
      or (last.sent is none
        and last.received is none
        and split.received.map(it => shifted(it, shifts)) != time)
  }
}
