// Allows for machines whose clocks disagree. Each machine gets one adjustment, which is worked out
// from events that must have happened in a certain order. The readings themselves never change.
import ./adjustments { Adjustments, Limits }
import ./calls { Call }
import ./entries { Event, Id, Reading }
import ./solver { Rules }

// What one machine's adjustment rests on.
pub data Basis {
  limits: Limits,
  // It would differ if calls were allowed to outlast their parents, as they do after a timeout.
  is_assumed: Bool,
}

// `reference` is the machine whose clock the others are adjusted to. Every machine has a basis.
pub type Clocks {
  pub readonly reference: Text,
  pub readonly adjustments: Adjustments,
  pub readonly bases: Map<Text, Basis>,
}

// A reading of the call at this position.
pub data Mark { call: Size, event: Event, reading: Reading }

// Whatever their clocks said, `inner` came no sooner than `outer` if that's a sending or a start,
// and otherwise no later.
pub data Order { outer: Mark, inner: Mark }

pub fn Order.is_opening(self) -> Bool { @outer.event is :sent | :start }

// How far its readings are the wrong way round. An order holds unless this is above zero.
pub fn Order.margin(self) -> Duration { @margin_between(@outer.reading.time, @inner.reading.time) }

// The same, if its two events had these times.
pub fn Order.margin_between(self, outer: Moment, inner: Moment) -> Duration {
  if @is_opening() { outer - inner } else { inner - outer }
}

// Its own readings are in the order sent, start, finish and received, as the clocks gave them. Only
// the runs that aren't spare have to finish before its answer.
spec fn is_in_order(call: Call) -> Bool {
  (every earlier: Event {
    every later: Event {
      if call.must_precede(earlier, later)
          and not (call.has_spare_runs() and earlier != :sent and later == :received)
          and call.own_reading(earlier) is some(first)
          and call.own_reading(later) is some(second) {
        first.time <= second.time
      }
    }
  })
    and if call.has_spare_runs() and not call.caller_gave_up and call.received is some(answer) {
      every finish in call.awaited_finishes() else [] { finish.time <= answer.time }
    }
}

spec fn begins_after(call: Call, beginning: Reading?) -> Bool {
  every event: Event {
    if call.own_reading(event) is some(reading) and beginning is some(began) {
      began.time <= reading.time
    }
  }
}

// Once its caller has given up, a call's start and finish may come at any time.
spec fn ends_before(call: Call, ending: Reading?) -> Bool {
  every event: Event {
    if (event == :received
          or not (call.caller_gave_up or call.has_spare_runs())
          or call.own_reading(:received) is none)
        and call.own_reading(event) is some(reading)
        and ending is some(ended) {
      reading.time <= ended.time
    }
  }
}

// A background job may end after its parent, and so may a call that was never answered.
spec fn may_outlast(call: Call) -> Bool {
  call.received is none and (call.is_job or call.sent is not none)
}

spec fn is_try_of(call: Call, whole: Call) -> Bool {
  call.is_try() and whole.id == call.id and not whole.is_try()
}

// A try with no answer of its own may go on once its caller has given up on the whole call.
spec fn is_left_running(call: Call, whole: Call) -> Bool {
  whole.caller_gave_up and call.received is none
}

// If the parent may have begun before the start that was found, its sending will do.
spec fn begins_within(call: Call, parent: Call) -> Bool {
  begins_after(call, parent.exact_reading(:start) else parent.exact_reading(:sent))
    or (parent.unlogged_run.may_start_sooner
      and parent.exact_reading(:sent) is not none
      and begins_after(call, parent.exact_reading(:sent)))
}

spec fn lies_within(call: Call, parent: Call, calls: [Call]) -> Bool {
  end = if parent.caller_gave_up { none } else { parent.exact_reading(:received) }
  begins_within(call, parent)
    and (may_outlast(call)
      or (call.is_try() and every whole in calls {
        if is_try_of(call, whole) { may_outlast(whole) or is_left_running(call, whole) }
      })
      or parent.unlogged_run.may_finish_later
      or ends_before(call, parent.exact_reading(:finish) else end))
}

spec fn lies_within_whole(call: Call, whole: Call) -> Bool {
  begin = if call.sent is none { whole.sent } else { whole.own_reading(:sent) }
  end = if call.received is none { whole.received } else { whole.own_reading(:received) }
  begins_after(call, begin)
    and (may_outlast(call) or is_left_running(call, whole) or ends_before(call, end))
}

// `above` is `below` or one of its ancestors, as it's in every line of parents that `below` is in.
spec fn descends(calls: [Call], below: Id, above: Id) -> Bool {
  every lineage: List<Id> {
    if lineage.has(below) and has_every_parent(lineage, calls) { lineage.has(above) }
  }
}

spec fn has_every_parent(lineage: [Id], calls: [Call]) -> Bool {
  every call in calls {
    if lineage.has(call.id) and call.parent is some(parent) { lineage.has(parent) }
  }
}

// Where a parent's beginning isn't known, the calls above it still come first.
pub spec fn already_fit(calls: [Call]) -> Bool {
  every call in calls {
    is_in_order(call) and every parent in calls {
      (if is_try_of(call, parent) { lies_within_whole(call, parent) })
        and if call.parent == parent.id and not parent.is_try() {
          lies_within(call, parent, calls)
            and if beginning_of(parent) is none {
              every above in calls {
                if not above.is_try() and descends(calls, parent.id, above.id) {
                  begins_after(call, above.exact_reading(:start) else above.exact_reading(:sent))
                }
              }
            }
        }
    }
  }
}

pub proof fn some_of_them_fit(all: [Call], part: [Call]) {
  require every call in part { all.has(call) }
  claim if already_fit(all) { already_fit(part) }

  prove every below in part {
    every above in part {
      if descends(part, below.id, above.id) { descends(all, below.id, above.id) }
    }
  }
}

spec fn already_hold(orders: [Order]) -> Bool {
  every order in orders { order.margin() <= 0s }
}

pub fn reconcile(calls: [Call], reference: Str) -> Clocks {
  claim if already_fit(calls) { result.adjustments.is_empty() }

  claim result.reference == reference and result.adjustment(result.reference) == 0s

  (certain, likely) = orders(calls)
  solve(calls, reference, certain, likely)
}

pub fn solve(calls: [Call], reference: Str, certain: [Order], likely: [Order]) -> Clocks {
  claim if already_hold(certain) and already_hold(likely) { result.adjustments.is_empty() }

  claim result.reference == reference and result.adjustment(result.reference) == 0s

  hosts = number_hosts(calls, reference)
  var rules = Rules(hosts.size)
  add_orders(edit rules, hosts, certain)
  without_assumptions = rules.solve()
  add_orders(edit rules, hosts, likely)
  solved = rules.solve()

  var chosen = Adjustments(), bases = Map<Text, Basis>()
  for host, number in hosts {
    choice = solved[number]
    chosen.set(host, choice.adjustment)
    bases[host] = Basis {
      limits: choice.limits,
      is_assumed: choice.adjustment != without_assumptions[number].adjustment,
    }
  }

  Clocks { reference, adjustments: chosen, bases }
}

pub fn Clocks.adjustment(self, host: Str) -> Duration { @adjustments.for_host(host) }

// Some call doesn't fit as it was read, by a reading that's adjusted.
pub fn Clocks.are_needed_by(self, calls: [Call]) -> Bool {
  claim if already_fit(calls) { not result }

  (certain, likely) = orders(calls)
  (certain + likely).any(order => {
    order.margin() > 0s
      and @adjustment(order.outer.reading.host) != @adjustment(order.inner.reading.host)
  })
}

// When the reading was taken, by the reference clock.
pub fn Clocks.adjusted(self, reading: Reading) -> Moment {
  claim result == @plus_adjustment(reading)

  if not @bases.has(reading.host) { panic("the reading is from a reconciled call") }
  @adjustments.apply(reading)
}

spec fn Clocks.plus_adjustment(self, reading: Reading) -> Moment {
  reading.time + @adjustment(reading.host)
}

// The moment is the call's reading plus its machine's adjustment. For a split call, it's the
// earliest such sending or start, or the latest finish or answer.
pub spec fn Clocks.is_time_of(self, call: Call, event: Event, moment: Moment) -> Bool {
  chosen = call.found_reading(event) else return false
  kept = @plus_adjustment(chosen)
  if not call.is_split() { return moment == kept }
  (moment == kept or any (other, reading) in call.other_readings {
    other == event and moment == @plus_adjustment(reading)
  })
    and is_outside(event, moment, kept)
    and every (other, reading) in call.other_readings {
      other != event or is_outside(event, moment, @plus_adjustment(reading))
    }
}

spec fn is_outside(event: Event, outer: Moment, inner: Moment) -> Bool {
  if event is :sent | :start { outer <= inner } else { outer >= inner }
}

// When the event happened, by the reference clock. A split call's readings were chosen before its
// tries' clocks were settled, so this chooses again.
pub fn Clocks.time_of(self, call: Call, event: Event) -> Moment? {
  claim if result is some(moment) {
    @is_time_of(call, event, moment)
  } else {
    call.found_reading(event) is none
  }

  var outermost = @adjusted(try call.found_reading(event))
  if not call.is_split() { return outermost }

  for (other, reading) in call.other_readings {
    if other != event { continue }
    moment = @adjusted(reading)
    outermost = if event is :sent | :start {
      min(outermost, moment)
    } else {
      max(outermost, moment)
    }
  }

  outermost
}

fn number_hosts(calls: [Call], reference: Str) -> Map<Text, Size> {
  claim result.get(reference) == 0

  var hosts = Map<Text, Size>()
  hosts[reference] = 0
  for call in calls {
    for (_, reading) in call.all_readings() {
      if not hosts.has(reading.host) { hosts[reading.host] = hosts.size }
    }
  }

  hosts
}

spec fn locates_calls(positions: Map<Id, Size>, calls: [Call]) -> Bool {
  every id, at in positions {
    at < calls.size and calls[at].id == id and not calls[at].is_try()
  }
}

// This leaves out tries, as a child need only fit the whole call.
fn positions_by_id(calls: [Call]) -> Map<Id, Size> {
  claim locates_calls(result, calls)

  var positions = Map<Id, Size>()
  for at, call in calls {
    if not call.is_try() { positions[call.id] = at }
  }

  positions
}

// Returns the orders that are certain, and those that hold unless a parent gave up waiting.
pub fn orders(calls: [Call]) -> (List<Order>, List<Order>) {
  claim if already_fit(calls) { already_hold(result.0) and already_hold(result.1) }

  positions = positions_by_id(calls)
  var certain = List<Order>(), likely = List<Order>()
  for at, call in calls {
    certain.append(own_orders(call, at))
    readings = call.own_readings()
    if readings.is_empty() { continue }

    (first, last) = (mark(at, readings[0]), mark(at, readings[readings.size - 1]))
    var ends_in_time = is_awaited_to_its_end(call)
    if call.is_try() {
      whole_at = positions.get(call.id) else panic("a try comes with its call")
      whole = calls[whole_at]
      ends_in_time = ends_in_time
        and is_awaited_to_its_end(whole)
        and (call.received is not none or not whole.caller_gave_up)
      if limit_on_try(whole, call, :sent) is some(sent) {
        certain.push(Order { outer: mark(whole_at, (:sent, sent)), inner: first })
      }

      if ends_in_time and limit_on_try(whole, call, :received) is some(received) {
        likely.push(Order { outer: mark(whole_at, (:received, received)), inner: last })
      }
    }

    // A try has its call's parent, so a split call fits that just if each of its parts does.
    parent_at = positions.get(call.parent else continue) else continue
    parent = calls[parent_at]
    if beginning_for(first.reading, parent) is some(began) {
      certain.push(Order { outer: mark(parent_at, began), inner: first })
    } else if beginning_above(calls, positions, parent) is some(above) {
      certain.push(Order { outer: above, inner: first })
    }

    if ends_in_time and ending_of(parent) is some(ended) {
      likely.push(Order { outer: mark(parent_at, ended), inner: last })
    }
  }

  (certain, likely)
}

fn mark(call: Size, logged: (Event, Reading)) -> Mark {
  Mark { call, event: logged.0, reading: logged.1 }
}

// The orders among the readings of this call, which is at this position.
fn own_orders(call: Call, at: Size) -> List<Order> {
  claim if is_in_order(call) { already_hold(result) }

  call.ordered_readings().filter_map(logged => {
    (earlier, later) = (mark(at, try call.awaited_before(logged.0)), mark(at, logged))
    if later.event == :received {
      Order { outer: later, inner: earlier }
    } else {
      Order { outer: earlier, inner: later }
    }
  })
}

// A call that was sent and never answered is what a timeout looks like.
fn is_awaited_to_its_end(call: Call) -> Bool {
  not call.is_background() and not call.is_unanswered()
}

// A try's own `sent` or `received` may be the call's outermost, so only one with no number limits
// it.
fn limit_on_try(whole: Call, call: Call, event: Event) -> Reading? {
  if call.found_reading(event) is none { return whole.exact_reading(event) }
  if whole.form is :split(split) { split.reading_of(event) } else { none }
}

fn beginning_of(call: Call) -> (Event, Reading)? {
  if call.exact_reading(:start) is some(start) {
    (:start, start)
  } else {
    (:sent, try call.exact_reading(:sent))
  }
}

// A child that began once the call was sent may be from a run that left no start. One that began
// even sooner is on a wrong clock, and nothing suggests such a run.
fn beginning_for(child: Reading, call: Call) -> (Event, Reading)? {
  if call.unlogged_run.may_start_sooner
      and call.exact_reading(:sent) is some(sent)
      and sent.time <= child.time {
    (:sent, sent)
  } else {
    beginning_of(call)
  }
}

fn ending_of(call: Call) -> (Event, Reading)? {
  if call.unlogged_run.may_finish_later { return none }
  if call.exact_reading(:finish) is some(finish) { return (:finish, finish) }
  if call.caller_gave_up { none } else { (:received, try call.exact_reading(:received)) }
}

// The beginning of the nearest of its ancestors that has one.
fn beginning_above(calls: [Call], positions: Map<Id, Size>, from: Call) -> Mark? {
  proved require locates_calls(positions, calls) and calls.has(from)
  claim if result is some(found) {
    found.call < calls.size
      and descends(calls, from.id, calls[found.call].id)
      and not calls[found.call].is_try()
      and beginning_of(calls[found.call]) == (found.event, found.reading)
  }

  var seen = Set<Size>(), at = try positions.get(try from.parent)
  while seen.add(at) {
    invariant at < calls.size and descends(calls, from.id, calls[at].id)

    if beginning_of(calls[at]) is some(began) { return mark(at, began) }
    at = try positions.get(try calls[at].parent)
  }

  none
}

// Where two orders contradict each other, the one that needs the smaller adjustment wins. The
// other is left broken, and the timeline points that out.
fn add_orders(edit rules: Rules, hosts: Map<Text, Size>, orders: [Order]) {
  claim if (old rules).need_no_adjustments() and already_hold(orders) {
    rules.need_no_adjustments()
  }

  for order in orders.sorted_by(order => order.margin()) {
    outer = hosts.get(order.outer.reading.host) else panic("every host is numbered")
    inner = hosts.get(order.inner.reading.host) else panic("every host is numbered")
    (low, high) = if order.is_opening() { (outer, inner) } else { (inner, outer) }
    rules.try_add(low, high, order.margin())
  }
}
