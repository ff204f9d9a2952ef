// Allows for machines whose clocks disagree. Each machine gets one adjustment, which is worked out
// from events that must have happened in a certain order. The readings themselves never change.
import ./calls { Call }
import ./entries { Event, Id, Reading }
import ./offsets { Offset, Rules }

pub data Adjustment {
  offset: Offset,
  // It would differ if calls were allowed to outlast their parents, as they do after a timeout.
  is_assumed: Bool,
}

// `reference` is the machine whose clock the others are adjusted to.
pub type Clocks { pub readonly reference: Text, pub readonly by_host: Map<Text, Adjustment> }

// `earlier` happened no later than `later`, whatever their clocks said.
data Order { earlier: Reading, later: Reading }

fn Order.margin(self) -> Duration { @earlier.time - @later.time }

// Its own readings are in the order sent, start, finish and received, as the clocks gave them.
spec fn is_in_order(call: Call) -> Bool {
  every earlier: Event {
    every later: Event {
      if call.must_precede(earlier, later)
          and call.reading_of(earlier) is some(first)
          and call.reading_of(later) is some(second) {
        first.time <= second.time
      }
    }
  }
}

spec fn begins_after(call: Call, above: Call) -> Bool {
  every event: Event {
    if call.reading_of(event) is some(reading) and (above.start else above.sent) is some(began) {
      began.time <= reading.time
    }
  }
}

// A background job may end after its parent, and so may a call that was never answered. Once a
// caller has given up, its `received` is no limit on the call or on that call's children.
spec fn lies_within(call: Call, parent: Call) -> Bool {
  may_outlast = call.received is none and (call.is_job or call.sent is not none)
  end = if parent.caller_gave_up { parent.finish } else { parent.finish else parent.received }
  begins_after(call, parent) and every event: Event {
    if not may_outlast
        and (event == :received or not call.caller_gave_up)
        and call.reading_of(event) is some(reading)
        and end is some(ended) {
      reading.time <= ended.time
    }
  }
}

// `above` is `below` or one of its ancestors, as it's in every line of parents that `below` is in.
spec fn descends(calls: [Call], below: Id, above: Id) -> Bool {
  every lineage: List<Id> {
    if lineage.has(below) and has_every_parent(lineage, calls) { lineage.has(above) }
  }
}

spec fn has_every_parent(lineage: [Id], calls: [Call]) -> Bool {
  every call in calls {
    if lineage.has(call.id) and call.parent is some(parent) { lineage.has(parent) }
  }
}

// Where a parent's beginning isn't known, the calls above it still come first.
pub spec fn already_fit(calls: [Call]) -> Bool {
  every call in calls {
    is_in_order(call) and every parent in calls {
      if call.parent == parent.id {
        lies_within(call, parent)
          and if beginning_of(parent) is none {
            every above in calls {
              if descends(calls, parent.id, above.id) { begins_after(call, above) }
            }
          }
      }
    }
  }
}

pub proof fn some_of_them_fit(all: [Call], part: [Call]) {
  require every call in part { all.has(call) }
  claim if already_fit(all) { already_fit(part) }

  prove every below in part {
    every above in part {
      if descends(part, below.id, above.id) { descends(all, below.id, above.id) }
    }
  }
}

spec fn already_hold(orders: [Order]) -> Bool {
  every order in orders { order.earlier.time <= order.later.time }
}

pub fn reconcile(calls: [Call], reference: Str) -> Clocks {
  claim if already_fit(calls) {
    every _, adjustment in result.by_host { adjustment.offset.chosen == 0s }
  }

  claim result.reference == reference and result.shift(result.reference) == 0s

  hosts = number_hosts(calls, reference)
  (certain, likely) = orders(calls)
  var rules = Rules(hosts.size)
  add_orders(edit rules, hosts, certain)
  without_assumptions = rules.solve()
  add_orders(edit rules, hosts, likely)
  solved = rules.solve()

  var by_host = Map<Text, Adjustment>()
  for host, number in hosts {
    offset = solved[number]
    by_host[host] = Adjustment {
      offset,
      is_assumed: offset.chosen != without_assumptions[number].chosen,
    }
  }

  Clocks { reference, by_host }
}

// How far this machine's readings are moved.
pub fn Clocks.shift(self, host: Text) -> Duration {
  if @by_host.get(host) is some(adjustment) { adjustment.offset.chosen } else { 0s }
}

pub fn Clocks.adjustment(self, reading: Reading) -> Duration {
  claim result == @shift(reading.host)

  adjustment = @by_host.get(reading.host) else panic("the reading is from a reconciled call")
  adjustment.offset.chosen
}

// When the reading was taken, by the reference clock.
pub fn Clocks.adjusted(self, reading: Reading) -> Moment { reading.time + @adjustment(reading) }

fn number_hosts(calls: [Call], reference: Str) -> Map<Text, Size> {
  claim result.get(reference) == 0

  var hosts = Map<Text, Size>()
  hosts[reference] = 0
  for call in calls {
    for (_, reading) in call.readings() {
      if not hosts.has(reading.host) { hosts[reading.host] = hosts.size }
    }
  }

  hosts
}

spec fn locates_calls(positions: Map<Id, Size>, calls: [Call]) -> Bool {
  every id, at in positions { at < calls.size and calls[at].id == id }
}

fn positions_by_id(calls: [Call]) -> Map<Id, Size> {
  claim locates_calls(result, calls)

  var positions = Map<Id, Size>()
  for at, call in calls { positions[call.id] = at }
  positions
}

// Returns the orders that are certain, and those that hold unless a parent gave up waiting.
fn orders(calls: [Call]) -> (List<Order>, List<Order>) {
  claim if already_fit(calls) { already_hold(result.0) and already_hold(result.1) }

  positions = positions_by_id(calls)
  var certain = List<Order>(), likely = List<Order>()
  for call in calls {
    for (event, later) in call.bounds() {
      if call.bound_before(event) is some((_, earlier)) { certain.push(Order { earlier, later }) }
    }

    readings = call.readings().map(((_, reading)) => reading)
    parent = calls[positions.get(call.parent else continue) else continue]
    if (beginning_of(parent) else beginning_above(calls, positions, parent)) is some(parent_began) {
      certain.push(Order { earlier: parent_began, later: readings[0] })
    }

    // A call that was sent and never answered is what a timeout looks like.
    if call.is_background() or call.is_unanswered() { continue }
    if ending_of(parent) is some(parent_ended) {
      likely.push(Order { earlier: readings[readings.size - 1], later: parent_ended })
    }
  }

  (certain, likely)
}

fn beginning_of(call: Call) -> Reading? { call.bound(:start) else call.bound(:sent) }

fn ending_of(call: Call) -> Reading? {
  call.bound(:finish) else if call.caller_gave_up { none } else { call.bound(:received) }
}

// The beginning of the nearest of its ancestors that has one.
fn beginning_above(calls: [Call], positions: Map<Id, Size>, from: Call) -> Reading? {
  proved require locates_calls(positions, calls) and calls.has(from)
  claim if result is not none {
    any above in calls {
      descends(calls, from.id, above.id) and beginning_of(above) == result
    }
  }

  var seen = Set<Size>(), at = try positions.get(try from.parent)
  while seen.add(at) {
    invariant at < calls.size and descends(calls, from.id, calls[at].id)

    if beginning_of(calls[at]) is some(began) { return began }
    at = try positions.get(try calls[at].parent)
  }

  none
}

// Where two orders contradict each other, the one that needs the smaller adjustment wins. The
// other is left broken, and the timeline points that out.
fn add_orders(edit rules: Rules, hosts: Map<Text, Size>, orders: [Order]) {
  claim if (old rules).need_no_offsets() and already_hold(orders) { rules.need_no_offsets() }

  for order in orders.sorted_by(order => order.margin()) {
    low = hosts.get(order.earlier.host) else panic("every host is numbered")
    high = hosts.get(order.later.host) else panic("every host is numbered")
    rules.try_add(low, high, order.margin())
  }
}
