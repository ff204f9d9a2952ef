// Settles the calls and the clocks together, as each depends on the other. Clocks are reconciled by
// each call's first and last readings, but which of a retried call's runs came first depends on the
// clocks. So this goes in passes, of which a request with no retries only needs 1 and 3.
//
// 1. Pair the entries by their times as they were read.
// 2. If a call was retried, pair them again by what the calls and tries that ran once show of the
//    clocks. Otherwise a run on a wrong clock could pass for its call's first or last.
// 3. Reconcile all of the clocks with the reference.
// 4. If one wrong clock explains all that's out of order, adjust it alone, and pair them again by
//    that. Pass 2 can't see a clock that only retried calls ran on, and then 3 may move right ones.
// 5. In a shared batch, the adjusted times may put another of the request's calls first. Repeat 3
//    and 4 with that one's clock as the reference.
import ./adjustments { Adjustments }
import ./calls { Call }
import ./clocks { Clocks }
import ./culprits
import ./entries { Entry, Id }
import ./nesting
import ./placing { Begins }
import ./roots
import ./tries

pub data Settled { calls: List<Call>, clocks: Clocks }

// The calls are as the entries say, and no clock is adjusted if they fit as they were read.
pub spec fn Settled.is_true_to(self, entries: [Entry]) -> Bool {
  tries.are_paired(@calls, entries)
    and if clocks.already_fit(@calls) { @clocks.adjustments.is_empty() }
}

pub fn settle(request: Id, entries: [Entry], shared_ancestors: Set<Id>) -> Settled {
  proved require not entries.is_empty()
  claim result.is_true_to(entries)

  var paired = tries.pair(entries)
  if paired.any(call => call.is_split() or not call.other_readings.is_empty()) {
    paired = put_runs_in_order(entries, paired, reference_host(request, paired, shared_ancestors))
  }

  reference = reference_host(request, paired, shared_ancestors)
  if shared_ancestors.is_empty() { return reconcile(entries, paired, reference) }

  first = reconcile(entries, paired, reference)
  rival = reference_host(request, first.calls, shared_ancestors, first.clocks.adjustments)
  if rival == reference { return first }

  // The other call only gives the reference if it's still the first by its own clock.
  second = reconcile(entries, paired, rival)
  is_still_first =
    reference_host(request, second.calls, shared_ancestors, second.clocks.adjustments) == rival
  if is_still_first { second } else { first }
}

// This is pass 2.
fn put_runs_in_order(entries: [Entry], as_read: [Call], reference: Str) -> List<Call> {
  claim tries.are_paired(result, entries)

  // A split call's first start and last finish aren't known yet, so they can't limit its children.
  split = Set.of(as_read.filter_map(call => if call.is_split() { call.id } else { none }))
  ran_once = as_read
    .filter(call => call.other_readings.is_empty() or call.is_split())
    .map(call => if call.parent is some(id) and split.has(id) {
      Call { ..call, parent: none }
    } else {
      call
    })

  tries.pair(entries, clocks.reconcile(ran_once, reference).adjustments)
}

// This is passes 3 and 4.
fn reconcile(entries: [Entry], take paired: List<Call>, reference: Str) -> Settled {
  proved require tries.are_paired(paired, entries)
  claim result.is_true_to(entries)

  reconciled = clocks.reconcile(paired, reference)
  if culprits.adjust_alone(paired, reconciled) is some(alone) {
    again = tries.pair(entries, just_short_of(alone.adjustments))

    // The new order mustn't hide what shows that clock to be wrong, or change what's missing.
    if alone.are_needed_by(again) and lost_ends(again) == lost_ends(paired) {
      return Settled { calls: again, clocks: alone }
    }
  }

  Settled { calls: paired, clocks: reconciled }
}

// An adjustment may bring two runs level. Stopping just short keeps the one that needed it
// outermost.
fn just_short_of(adjustments: Adjustments) -> Adjustments {
  var short = Adjustments()
  for host, adjustment in adjustments.by_host {
    short.set(host, adjustment - 1us * adjustment.micros().sign())
  }

  short
}

fn lost_ends(paired: [Call]) -> List<(Bool, Bool)> {
  paired.map(call => (call.lacks(:start, :finish), call.lacks(:finish, :start)))
}

// The machine of the call that stands for the request, or of the first call below its gap. If no
// clock has been adjusted yet, that goes by the times as they were read.
fn reference_host(
  request: Id,
  paired: [Call],
  shared_ancestors: Set<Id>,
  adjustments: Adjustments = Adjustments(),
) -> Text {
  proved require not paired.is_empty()

  in_order = paired.sorted_by(call => adjustments.apply(call.first_reading()))
  lines = nesting.nested_lines(in_order, Begins())
  root = roots.root_of(lines, request, shared_ancestors)
  call = lines[root..].first_where(line => line.call is not none)?.call
    else panic("a gap has a call below it")
  (call.start else call.finish else call.first_reading()).host
}
