// Finds an offset for each clock, given rules that one offset is at least so far above another.
// Clocks are numbered, and clock 0 is the reference, whose offset is zero.
import time

// No two clocks can be further apart than the first and last times that an entry can have. Keeping
// within this also keeps sums of offsets within a Duration's range.
const widest_difference = Duration.from_ms(time.max_millis - time.min_millis + 1)

// `edges[a][b]` is the least by which b's offset has to exceed a's. It may be negative.
type Edges = List<Map<Size, Duration>>

// `witness` is a set of offsets that meets every rule, which shows that they can all be met.
pub type Rules { edges: Edges, witness: List<Duration> }

// `least` and `most` are the limits that the rules put on this offset, if they put any.
pub data Offset { chosen: Duration, least: Duration?, most: Duration? }

// No rule asks for one offset to be above another, so offsets of zero meet them all.
spec fn are_met_by_zeros(edges: Edges) -> Bool {
  every margins in edges {
    every _, margin in margins { margin <= 0s }
  }
}

pub spec fn Rules.need_no_offsets(self) -> Bool { are_met_by_zeros(@edges) }

pub fn Rules.new(clock_count: Size) -> Rules {
  require clock_count >= 1
  claim result.need_no_offsets()

  Rules { edges: List.filled(clock_count, Map()), witness: List.filled(clock_count, 0s) }
}

// Adds the rule that `high`'s offset is at least `margin` above `low`'s. Returns false, and changes
// nothing, if that contradicts the rules so far.
pub fn Rules.try_add(edit self, low: Size, high: Size, margin: Duration) -> ignorable Bool {
  claim if (old self).need_no_offsets() and margin <= 0s { @need_no_offsets() }

  if low == high { return margin <= 0s }

  needed = @witness[low] + margin
  if @witness[high] < needed {
    raised = raise(@edges, [(high, needed)], low, clock => @witness[clock]) else return false
    if raised.any((_, offset) => offset > widest_difference) { return false }
    for clock, offset in raised { @witness[clock] = offset }
  }

  edit edge = @edges[low].get_or_insert(high, margin)
  edge = max(edge, margin)
  true
}

// Meets every rule. The clocks that the reference shows to be fast are set back as far as they have
// to be, and never push another one forward. The rest are set forward as far as they have to be.
pub fn Rules.solve(self) -> List<Offset> {
  claim if @need_no_offsets() {
    every offset in result { offset.chosen == 0s }
  }

  claim if result.first() is some(reference) { reference.chosen == 0s }

  backwards = reversed(@edges)
  least = lowest_from(@edges, [(0, 0s)])
  below_reference = lowest_from(backwards, [(0, 0s)])
  most = List.filled_by(@edges.size, clock => below_reference.get(clock).map(margin => -margin))

  not_fast =
    List.filled_by(@edges.size, clock => Size(clock)).filter(clock => (most[clock] else 0s) >= 0s)
  set_forward = lowest_from(@edges, not_fast.map(clock => (clock, 0s)))

  // The lowest offsets under the reversed rules are the highest ones, negated.
  set_back = lowest_from(
    backwards,
    not_fast.map(clock => (clock, -(set_forward.get(clock) else panic("it was given a start")))),
  )

  List.filled_by(@edges.size, clock => Offset {
    chosen: -(set_back.get(clock) else panic("the reference holds every fast clock back")),
    least: least.get(clock),
    most: most[clock],
  })
}

fn reversed(edges: Edges) -> Edges {
  claim if are_met_by_zeros(edges) { are_met_by_zeros(result) }

  var result: Edges = List.filled(edges.size, Map())
  for low, margins in edges {
    for high, margin in margins { result[high][low] = margin }
  }

  result
}

// Each clock that had a start has kept it or been raised, and `fixed` has kept it. Nothing is
// raised above zero unless a rule or a start is above zero.
spec fn is_raised_from(
  raised: Map<Size, Duration>,
  edges: Edges,
  starts: [(Size, Duration)],
  fixed: Size,
) -> Bool {
  (every (clock, _) in starts {
    raised.get(clock) is some(offset)
      and any (same, start) in starts { same == clock and start <= offset }
  })
    and (if raised.get(fixed) is some(offset) { starts.has((fixed, offset)) })
    and if are_met_by_zeros(edges) and every (_, start) in starts { start <= 0s } {
      every _, offset in raised { offset <= 0s }
    }
}

fn lowest_from(edges: Edges, starts: [(Size, Duration)]) -> Map<Size, Duration> {
  claim is_raised_from(result, edges, starts, 0)

  raise(edges, starts, 0, _ => none) else panic("the rules don't contradict each other")
}

// Gives the clocks in `starts` those offsets, and raises others from their `current` ones until the
// rules hold (Bellman-Ford). Returns the new offsets, or none if `fixed` would have to be raised.
fn raise(
  edges: Edges,
  starts: [(Size, Duration)],
  fixed: Size,
  current: fn(Size) -> Duration?,
) -> Map<Size, Duration>? {
  claim if result is some(offsets) { is_raised_from(offsets, edges, starts, fixed) }

  var raised = Map.of_pairs(starts)
  var changed = raised.keys()
  while not changed.is_empty() {
    invariant is_raised_from(raised, edges, starts, fixed)

    var next = Set<Size>()
    for low in changed {
      offset = raised.get(low) else panic("a changed clock has a new offset")
      for high, margin in edges[low] {
        if (raised.get(high) else current(high)) is some(had) and had >= offset + margin {
          continue
        }

        if high == fixed { return none }
        raised[high] = offset + margin
        next.add(high)
      }
    }

    changed = next.keys()
  }

  raised
}
