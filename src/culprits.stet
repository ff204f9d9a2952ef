// Looks for one wrong clock that explains all that's out of order. `clocks` holds a retried call to
// the runs that seem to be its first and last, but a wrong clock can make the wrong ones seem so.
// Here every run has to fit, and a child may fit by any of them.
import ./adjustments { Adjustments, Limits }
import ./calls { Call }
import ./clocks { Clocks, Mark, Order }
import ./entries { Event, Reading }

// For an event that a call logged several times, each machine's outermost reading, with the
// outermost of all first. An order holds if it does with any of these as its `outer`.
type Rivals = Map<(Size, Event), Map<Text, Reading>>

// Returns clocks that adjust just one machine, as little as will do, if that one can't be right.
// Returns none if there's no such machine, or if `reconciled` is already as good.
pub fn adjust_alone(paired: [Call], reconciled: Clocks) -> Clocks? {
  if paired.all(call => call.other_readings.is_empty()) { return none }

  (certain, likely) = clocks.orders(paired)
  (all_certain, all_likely) = (for_every_run(certain, paired), for_every_run(likely, paired))
  (all, rivals) = (all_certain + all_likely, rivals_in(paired))
  (host, adjustment) = try only_cure(all, rivals, reconciled.reference)
  (cure, had) = (Adjustments.just(host, adjustment), reconciled.adjustments)
  if had == cure and all_hold(certain + likely, rivals, had) { return none }

  // It can be right, if everything fits once other clocks are moved.
  if had.for_host(host) == 0s and all_hold(with_outermost(all, rivals, had), rivals, had) {
    return none
  }

  // This moves other clocks instead, unless the reference shows that this one is wrong.
  alone = clocks.solve(
    paired,
    reconciled.reference,
    with_outermost(all_certain, rivals, cure),
    with_outermost(all_likely, rivals, cure),
  )
  if alone.adjustments == cure { alone } else { none }
}

fn is_of_a_run(event: Event) -> Bool { event is :start | :finish }

// A split call's tries have orders of their own. This adds those of an unsplit call's other runs.
fn for_every_run(orders: [Order], paired: [Call]) -> List<Order> {
  var all = copy orders
  for order in orders {
    call = paired[order.inner.call]
    if call.is_split() or call.other_readings.is_empty() { continue }
    for (event, reading) in held_alike(order, call) {
      all.push(Order { ..order, inner: Mark { ..order.inner, event, reading } })
    }
  }

  all
}

// The call's readings that this order's `outer` limits just as it does its `inner`.
fn held_alike(order: Order, call: Call) -> List<(Event, Reading)> {
  alike =
    call.all_readings().filter(((event, _)) => is_of_a_run(event) == is_of_a_run(order.inner.event))
  if order.outer.call != order.inner.call { return alike }

  // Nothing says which start goes with which finish, or which sending with which answer.
  if is_of_a_run(order.outer.event) == is_of_a_run(order.inner.event) { return [] }
  if order.is_opening() { return alike }
  if call.awaited_finishes() is some(awaited) { return awaited.map(finish => (:finish, finish)) }
  alike.filter(((event, _)) => event == :finish or not call.unlogged_run.may_finish_later)
}

fn rivals_in(paired: [Call]) -> Rivals {
  var rivals = Rivals()
  for at, call in paired {
    if call.other_readings.is_empty() { continue }

    for (event, reading) in call.all_readings()
        .sorted_by(((event, reading)) => outermost_first(event, reading.time)) {
      // A split call's own sending and answer limit its tries', so those are no rivals.
      if call.is_split() and not is_of_a_run(event) { continue }
      edit by_host = rivals.get_or_insert((at, event), Map())
      if not by_host.has(reading.host) { by_host[reading.host] = reading }
    }
  }

  rivals
}

fn outermost_first(event: Event, time: Moment) -> Int {
  if event is :sent | :start { time.micros() } else { -time.micros() }
}

fn outer_key(order: Order) -> (Size, Event) { (order.outer.call, order.outer.event) }

// Gives each order the rival that's outermost once the clocks have been adjusted.
fn with_outermost(orders: [Order], rivals: Rivals, adjustments: Adjustments) -> List<Order> {
  outermost = Map.of_pairs(rivals.map(((at, event), by_host) => {
    chosen = by_host.values().min_by(reading => outermost_first(event, adjustments.apply(reading)))
      else panic("rivals have a reading")
    ((at, event), chosen)
  }))

  orders.map(order => {
    reading = outermost.get(outer_key(order)) else return order
    Order { ..order, outer: Mark { ..order.outer, reading } }
  })
}

// No adjustment can mend an order whose readings are all from one clock, so those are left out.
fn all_hold(orders: [Order], rivals: Rivals, adjustments: Adjustments) -> Bool {
  orders.all(order => {
    (outer, inner) = (order.outer.reading, order.inner.reading)
    is_on_one_clock = outer.host == inner.host and (rivals.get(outer_key(order))?.size else 1) == 1
    is_on_one_clock
      or order.margin_between(adjustments.apply(outer), adjustments.apply(inner)) <= 0s
  })
}

// The order's margin, with this rival as its `outer`.
fn margin_by(order: Order, rival: Reading) -> Duration {
  order.margin_between(rival.time, order.inner.reading.time)
}

fn holds_by(order: Order, rival: Reading) -> Bool { margin_by(order, rival) <= 0s }

// For each machine, the limits on its adjustment if no other clock were adjusted.
type Room { by_host: Map<Text, Limits> = Map() }

// Limits the clock of the order's `inner`, so that the order holds by this rival.
fn Room.limit_inner(edit self, order: Order, rival: Reading) {
  margin = margin_by(order, rival)
  edit limits = @by_host.get_or_insert(order.inner.reading.host, Limits {})
  if order.is_opening() { limits.at_least(margin) } else { limits.at_most(-margin) }
}

// Or limits the rival's clock instead.
fn Room.limit_rival(edit self, order: Order, rival: Reading) {
  margin = margin_by(order, rival)
  edit limits = @by_host.get_or_insert(rival.host, Limits {})
  if order.is_opening() { limits.at_most(-margin) } else { limits.at_least(margin) }
}

// The clock whose adjustment would mend every broken order and break no other, and the least such
// adjustment. Returns none if no order is broken, or if there's no such clock, or more than one.
//
// There may be thousands of clocks, so this doesn't try each in turn. In one pass over the orders,
// it narrows down the suspects, and notes the limits that each clock would have if it were the one.
fn only_cure(orders: [Order], rivals: Rivals, reference: Text) -> (Text, Duration)? {
  var room = Room {}, suspects: List<Text>? = none  // There's no list until an order is broken.
  for order in orders {
    inner_host = order.inner.reading.host
    only = Map.of_pairs([(order.outer.reading.host, order.outer.reading)])
    outer = rivals.get(outer_key(order)) else only

    // No adjustment can break an order that holds on one clock, or mend one that has no other.
    if outer.get(inner_host) is some(own) and holds_by(order, own) { continue }
    others = first_two_besides(inner_host, outer)
    outermost = others.first() else continue

    // If the inner clock is the one that's adjusted, the outermost rival gives it the most room.
    room.limit_inner(order, outermost)

    if holds_by(order, outermost) {
      // Adjusting one clock moves just one rival, so that can only break the order if it holds by
      // no other. If it doesn't by the second it doesn't by any, which is why two are enough.
      if not others[1..].any(second => holds_by(order, second)) {
        room.limit_rival(order, outermost)
      }
    } else {
      // It's broken, so the wrong clock is one of those that it was read from. If that's a rival's,
      // it has to go far enough for the order to hold by that rival.
      var left = suspects.take() else Set.of([inner_host] + outer.keys()).keys()
      left.retain(host => host != reference and (host == inner_host or outer.has(host)))
      if left.is_empty() { return none }
      for host in left {
        if host != inner_host and outer.get(host) is some(rival) { room.limit_rival(order, rival) }
      }

      suspects = left
    }
  }

  cures = (try suspects).filter_map(host => (host, try room.by_host.get(host)?.nearest_to_zero()))
  if cures.size == 1 { cures[0] } else { none }
}

// The two outermost rivals that aren't on this machine.
fn first_two_besides(host: Text, by_host: Map<Text, Reading>) -> List<Reading> {
  var found = List<Reading>()
  for other, reading in by_host {
    if found.size == 2 { break }
    if other != host { found.push(reading) }
  }

  found
}
