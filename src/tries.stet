// Splits a retried call into its tries, if its entries are numbered.
import ./adjustments { Adjustments }
import ./calls { Call, Split, Try, UnloggedRun, Unsplit }
import ./entries { Attempt, Entry, Event, Id }
import ./runs

pub spec fn is_split(entries: [Entry], id: Id) -> Bool {
  (any entry in entries {
    entry.id == id and entry.attempt is some(number) and number > 1
  })
    and every entry in entries {
      if entry.id == id and entry.event is :start | :finish { entry.attempt is not none }
    }
}

// Each number below the call's highest has an entry.
pub spec fn skips_no_try(entries: [Entry], id: Id) -> Bool {
  every entry in entries {
    if entry.id == id and entry.attempt is some(number) and number > 1 {
      any before in entries {
        before.id == id and before.attempt is some(lower) and lower + 1 == number
      }
    }
  }
}

// The split call's last answer is an error with no number, and its highest try didn't finish with
// one.
spec fn is_given_up(call: Call, entries: [Entry]) -> Bool {
  call.received == call.own_reading(:received)
    and (any entry in entries {
      entry.id == call.id
        and entry.attempt is none
        and entry.event == :received
        and entry.reading == call.received
        and entry.error is not none
    })
    and every entry in entries {
      if entry.id == call.id and entry.event == :finish and entry.error is not none {
        any later in entries {
          later.id == call.id and (later.attempt else 0) > (entry.attempt else 0)
        }
      }
    }
}

// The call or try is as its entries say, and if it's split, it owns up to any try that's missing.
pub spec fn is_true_to(call: Call, entries: [Entry]) -> Bool {
  call.is_made_from(entries)
    and call.is_unsplit() == not is_split(entries, call.id)
    and if call.is_split() {
      (call.lost_tries() > 0 or skips_no_try(entries, call.id))
        and call.caller_gave_up == is_given_up(call, entries)
    }
}

// The entry's call is among these, and so is its try if that call is split.
pub spec fn account_for(found: [Call], entry: Entry, entries: [Entry]) -> Bool {
  (any call in found { call.id == entry.id and not call.is_try() })
    and if is_split(entries, entry.id) {
      any call in found { call.id == entry.id and call.attempt() == entry.attempt }
    }
}

pub spec fn are_paired(found: [Call], entries: [Entry]) -> Bool {
  (every entry in entries { account_for(found, entry, entries) })
    and found.all_distinct(call => call.key())
    and every call in found { is_true_to(call, entries) }
}

proof fn others_make_no_difference(parts: [Call], own: [Entry], entries: [Entry]) {
  require calls.is_one_calls(own, entries), are_paired(parts, own)
  claim every call in parts { call.id == own[0].id and is_true_to(call, entries) }
  claim every entry in entries { entry.id != own[0].id or account_for(parts, entry, entries) }

  prove is_split(entries, own[0].id) == is_split(own, own[0].id)
  prove skips_no_try(entries, own[0].id) == skips_no_try(own, own[0].id)
  prove every call in parts {
    if call.id == own[0].id { is_given_up(call, entries) == is_given_up(call, own) }
  }

  prove every call in parts { call.id == own[0].id and call.is_made_from(entries) } by {
    calls.only_own_entries_matter(call, own, entries)
  }
}

// This is `calls.pair`, with each split call followed by its tries in order of number.
pub fn pair(entries: [Entry], adjustments: Adjustments = Adjustments()) -> List<Call> {
  claim are_paired(result, entries)

  paired = calls.pair(entries, adjustments)
  if not entries.any(is_from_retry) { return paired }

  by_id = entries.group_by(entry => entry.id)
  var found = List<Call>()
  for at, call in paired {
    invariant every part in found {
      every later in at..paired.size { part.id != paired[later].id }
    }

    invariant every entry in entries {
      every done in 0..at {
        entry.id != paired[done].id or account_for(found, entry, entries)
      }
    }

    own = by_id.get(call.id) else panic("a call has entries")
    proof calls.only_own_entries_matter(call, own, entries)
    parts = with_tries(call, own, adjustments)
    proof others_make_no_difference(parts, own, entries)
    found.append(parts)
  }

  found
}

fn is_from_retry(entry: Entry) -> Bool { entry.attempt is some(number) and number > 1 }

// `own` is all of the call's entries.
fn with_tries(call: Call, own: [Entry], adjustments: Adjustments) -> List<Call> {
  proved require call.is_unsplit() and call.is_made_from(own)
  proved require every entry in own { entry.id == call.id }
  claim are_paired(result, own)

  if not own.any(is_from_retry) { return [call] }

  numbers = numbers_in(own)
  skipped = count_skipped(numbers)
  unnumbered = own.filter(entry => entry.attempt is none)
  if unnumbered.any(entry => entry.event is :start | :finish) {
    // It isn't split, and each run with no number may be one of the tries that seem to be missing.
    :unsplit(unsplit) = call.form else panic("it was paired as one call")
    lost_tries = max(skipped - fewest_runs_in(unnumbered), 0)
    return [Call { ..call, form: :unsplit(Unsplit { ..unsplit, lost_tries }) }]
  }

  proof all_numbers_skip_none(numbers, own, call.id)
  tries = tries_of(call, numbers, own, adjustments)
  [whole_of(call, own, tries, skipped, adjustments)] + tries
}

proof fn all_numbers_skip_none(numbers: [Attempt], own: [Entry], id: Id) {
  require are_numbers_of(numbers, own), every entry in own { entry.id == id }
  claim if every at, number in numbers { number == at + 1 } { skips_no_try(own, id) }
}

spec fn is_try(found: Call, id: Id, number: Attempt, own: [Entry]) -> Bool {
  found.id == id and found.attempt() == number and found.is_made_from(own)
}

fn tries_of(call: Call, numbers: [Attempt], own: [Entry], adjustments: Adjustments) -> List<Call> {
  proved require call.is_made_from(own) and every entry in own { entry.id == call.id }
  claim result.size == numbers.size
  claim every at, number in numbers { is_try(result[at], call.id, number, own) }

  by_number = own.group_by(entry => entry.attempt)
  var latest_first = List<Call>(), may_have_strays = false
  for at, number in reverse numbers {
    invariant latest_first.size == numbers.size - at and every done, found in latest_first {
      is_try(found, call.id, numbers[numbers.size - 1 - done], own)
    }

    numbered = by_number.get(number) else panic("a try has entries")
    found = try_of(call, number, numbered, may_have_strays, adjustments)

    // The children of a try that's lost, or has no known beginning, may go under any earlier one.
    if not has_beginning(found) or (at > 0 and number > numbers[at - 1] + 1) {
      may_have_strays = true
    }

    latest_first.push(found)
  }

  latest_first.reverse()
  latest_first
}

fn has_beginning(call: Call) -> Bool { call.exact_reading(call.opening()) is not none }

spec fn are_rising(numbers: [Attempt]) -> Bool {
  every later in 0..numbers.size {
    every earlier in 0..later { numbers[earlier] < numbers[later] }
  }
}

spec fn are_numbers_of(numbers: [Attempt], own: [Entry]) -> Bool {
  (every number in numbers {
    any entry in own { entry.attempt == number }
  })
    and every entry in own {
      if entry.attempt is some(number) { numbers.has(number) }
    }
}

fn numbers_in(own: [Entry]) -> List<Attempt> {
  claim are_rising(result) and are_numbers_of(result, own)

  Set.of(own.filter_map(entry => entry.attempt)).keys().sorted()
}

// How many numbers below the highest aren't among these.
fn count_skipped(numbers: [Attempt]) -> Size {
  proved require are_rising(numbers)
  claim if result == 0 {
    every at, number in numbers { number == at + 1 }
  }

  var skipped: Size = 0, previous = 0
  for number in numbers {
    skipped += number - previous - 1
    previous = number
  }

  skipped
}

// How many runs it takes to log all of these.
fn fewest_runs_in(entries: [Entry]) -> Size {
  readings = Set.of(entries.map(entry => (entry.event, entry.reading)))
  Event.all.map(event => readings.count(((logged, _)) => logged == event)).max()
    else panic("there are four events")
}

// Tags and other parents are left to the whole call, so that they're only remarked on once.
fn try_of(
  call: Call,
  attempt: Attempt,
  numbered: [Entry],
  may_have_strays: Bool,
  adjustments: Adjustments,
) -> Call {
  proved require every entry in numbered { entry.id == call.id and entry.attempt == attempt }
  claim result.id == call.id and result.attempt() == attempt and result.parent == call.parent
  claim not result.is_split() and result.is_read_from(result.key(), numbered)

  alone = calls.pair(numbered, adjustments)[0]
  Call {
    ..alone,
    form: :one_try(Try { attempt, awaited_finishes: alone.awaited_finishes(), may_have_strays }),
    name: call.name,
    parent: call.parent,
    is_job: call.is_background(),
    requests: [],
    other_parents: [],
  }
}

fn whole_of(
  call: Call,
  own: [Entry],
  tries: [Call],
  lost_tries: Size,
  adjustments: Adjustments,
) -> Call {
  proved require every entry in own { entry.id == call.id }
  proved require every entry in own {
    entry.attempt is not none or entry.event is :sent | :received
  }

  claim result.is_split() and result.lost_tries() == lost_tries
  claim result.caller_gave_up == is_given_up(result, own)
  claim result == Call {
    ..call,
    form: result.form,
    errors: result.errors,
    outrun: result.outrun,
    caller_gave_up: result.caller_gave_up,
    unlogged_run: result.unlogged_run,
  }

  paired = calls.pair(own.filter(entry => entry.attempt is none), adjustments)
  rest = paired.first()
  kept = rest?.ordered_readings() else []
  gave_up = rest?.caller_gave_up == true
    and rest?.received == call.received
    and not has_last_try_failed(own)
  split = Split {
    sent: rest?.exact_reading(:sent),
    received: rest?.exact_reading(:received),
    other_readings: (rest.map(it => it.all_readings()) else []).filter(it => not kept.has(it)),
    lost_tries,
  }

  // A sending with no number may have led to any of the runs, or to one that left no entries.
  unclaimed = own.filter(entry => entry.attempt is none or entry.event == :finish)
  may_finish_later = (gave_up and lost_tries > 0)
    or tries.any(it => may_end_unlogged(it, gave_up))
    or runs.tally(unclaimed).may_hide_a_finish()

  // Once its caller has given up, the call is over, whatever its tries go on to do.
  var outrun = Event.all.filter(event => is_outrun(call, split, tries, event, adjustments))
  if gave_up { outrun.retain(event => event != :received) }
  Call {
    ..call,
    form: :split(split),
    errors: rest?.errors else [],
    outrun,
    caller_gave_up: gave_up,
    unlogged_run: UnloggedRun { ..call.unlogged_run, may_finish_later },
  }
}

fn has_last_try_failed(own: [Entry]) -> Bool {
  highest = own.filter_map(entry => entry.attempt).max()
  own.any(entry => entry.attempt == highest and entry.event == :finish and entry.error is not none)
}

// The try wasn't waited for to its end, and nothing shows when that came, or whether it ran at all.
fn may_end_unlogged(call: Call, is_whole_given_up: Bool) -> Bool {
  if call.finish is not none { return call.unlogged_run.may_finish_later }
  was_left(call) or (is_whole_given_up and call.received is none)
}

// Its caller may have moved on without waiting for it to finish.
fn was_left(call: Call) -> Bool { call.caller_gave_up or call.is_unanswered() }

// Whether a try that lacks this event may have gone past the whole call's reading for it.
fn is_outrun(
  call: Call,
  split: Split,
  tries: [Call],
  event: Event,
  adjustments: Adjustments,
) -> Bool {
  time = adjustments.apply(call.found_reading(event) else return false)
  (first, last) = (tries[0], tries[tries.size - 1])
  lacking = tries.filter(it => it.exact_reading(event) is none)
  others = lacking
    .flat_map(it => it.found_readings())
    .map(((other, reading)) => (other, adjustments.apply(reading)))
  first_lacks_it = first.attempt() != 1 or first.exact_reading(event) is none
  match event {
    :sent => call.outrun.has(:sent)
      or (first_lacks_it and split.sent.map(it => adjustments.apply(it)) != time)

    // A caller may move on while a try is still queued, so a later try can be the first to start.
    :start => first_lacks_it
      or others.any(((_, other)) => other < time)
      or (was_left(first) and (last.attempt() != tries.size or lacking.any(it => it.sent is none)))
    :finish => (last.exact_reading(:finish) is none and last.exact_reading(:received) is none)
      or others.any(((_, other)) => other > time)

    // A try that was sent before the last answer may just be a hedge that lost.
    :received => call.outrun.has(:received)
      or others.any(((kind, other)) => kind == :sent and other >= time)
      or (last.sent is none
        and last.received is none
        and split.received.map(it => adjustments.apply(it)) != time)
  }
}
