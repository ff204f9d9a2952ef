// Finds an adjustment for each clock, given rules that one's is at least so far above another's.
// Clocks are numbered, and clock 0 is the reference, whose adjustment is zero.
import time
import ./adjustments { Limits }

// No two clocks can be further apart than the first and last times that an entry can have. Keeping
// within this also keeps sums of adjustments within a Duration's range.
const widest_difference = Duration.from_ms(time.max_millis - time.min_millis + 1)

// `edges[a][b]` is the least by which b's adjustment has to exceed a's. It may be negative.
type Edges = List<Map<Size, Duration>>

// `witness` is a set of adjustments that meets every rule, which shows that they can all be met.
pub type Rules { edges: Edges, witness: List<Duration> }

// `limits` are those that the rules put on this adjustment.
pub data Choice { adjustment: Duration, limits: Limits }

// No rule asks for one adjustment to be above another, so adjustments of zero meet them all.
spec fn are_met_by_zeros(edges: Edges) -> Bool {
  every margins in edges {
    every _, margin in margins { margin <= 0s }
  }
}

pub spec fn Rules.need_no_adjustments(self) -> Bool { are_met_by_zeros(@edges) }

pub fn Rules.new(clock_count: Size) -> Rules {
  require clock_count >= 1
  claim result.need_no_adjustments()

  Rules { edges: List.filled(clock_count, Map()), witness: List.filled(clock_count, 0s) }
}

// Adds the rule that `high`'s adjustment is at least `margin` above `low`'s. Returns false, and
// changes nothing, if that contradicts the rules so far.
pub fn Rules.try_add(edit self, low: Size, high: Size, margin: Duration) -> ignorable Bool {
  claim if (old self).need_no_adjustments() and margin <= 0s { @need_no_adjustments() }

  if low == high { return margin <= 0s }

  needed = @witness[low] + margin
  if @witness[high] < needed {
    raised = raise(@edges, [(high, needed)], low, clock => @witness[clock]) else return false
    if raised.any((_, adjustment) => adjustment > widest_difference) { return false }
    for clock, adjustment in raised { @witness[clock] = adjustment }
  }

  edit edge = @edges[low].get_or_insert(high, margin)
  edge = max(edge, margin)
  true
}

// Meets every rule. The clocks that the reference shows to be fast are set back as far as they have
// to be, and never push another one forward. The rest are set forward as far as they have to be.
pub fn Rules.solve(self) -> List<Choice> {
  claim if @need_no_adjustments() {
    every choice in result { choice.adjustment == 0s }
  }

  claim if result.first() is some(reference) { reference.adjustment == 0s }

  backwards = reversed(@edges)
  least = lowest_from(@edges, [(0, 0s)])
  below_reference = lowest_from(backwards, [(0, 0s)])
  most = List.filled_by(@edges.size, clock => below_reference.get(clock).map(margin => -margin))

  not_fast =
    List.filled_by(@edges.size, clock => Size(clock)).filter(clock => (most[clock] else 0s) >= 0s)
  set_forward = lowest_from(@edges, not_fast.map(clock => (clock, 0s)))

  // The lowest adjustments under the reversed rules are the highest ones, negated.
  set_back = lowest_from(
    backwards,
    not_fast.map(clock => (clock, -(set_forward.get(clock) else panic("it was given a start")))),
  )

  List.filled_by(@edges.size, clock => Choice {
    adjustment: -(set_back.get(clock) else panic("the reference holds every fast clock back")),
    limits: Limits { least: least.get(clock), most: most[clock] },
  })
}

fn reversed(edges: Edges) -> Edges {
  claim if are_met_by_zeros(edges) { are_met_by_zeros(result) }

  var result: Edges = List.filled(edges.size, Map())
  for low, margins in edges {
    for high, margin in margins { result[high][low] = margin }
  }

  result
}

// Each clock that had a start has kept it or been raised, and `fixed` has kept it. Nothing is
// raised above zero unless a rule or a start is above zero.
spec fn is_raised_from(
  raised: Map<Size, Duration>,
  edges: Edges,
  starts: [(Size, Duration)],
  fixed: Size,
) -> Bool {
  (every (clock, _) in starts {
    raised.get(clock) is some(adjustment)
      and any (same, start) in starts { same == clock and start <= adjustment }
  })
    and (if raised.get(fixed) is some(adjustment) { starts.has((fixed, adjustment)) })
    and if are_met_by_zeros(edges) and every (_, start) in starts { start <= 0s } {
      every _, adjustment in raised { adjustment <= 0s }
    }
}

fn lowest_from(edges: Edges, starts: [(Size, Duration)]) -> Map<Size, Duration> {
  claim is_raised_from(result, edges, starts, 0)

  raise(edges, starts, 0, _ => none) else panic("the rules don't contradict each other")
}

// Gives the clocks in `starts` those adjustments, and raises others from their `current` ones until
// the rules hold (Bellman-Ford). Returns the new adjustments, or none if `fixed` would have to be
// raised.
fn raise(
  edges: Edges,
  starts: [(Size, Duration)],
  fixed: Size,
  current: fn(Size) -> Duration?,
) -> Map<Size, Duration>? {
  claim if result is some(adjustments) { is_raised_from(adjustments, edges, starts, fixed) }

  var raised = Map.of_pairs(starts)
  var changed = raised.keys()
  while not changed.is_empty() {
    invariant is_raised_from(raised, edges, starts, fixed)

    var next = Set<Size>()
    for low in changed {
      adjustment = raised.get(low) else panic("a changed clock has a new adjustment")
      for high, margin in edges[low] {
        if (raised.get(high) else current(high)) is some(had) and had >= adjustment + margin {
          continue
        }

        if high == fixed { return none }
        raised[high] = adjustment + margin
        next.add(high)
      }
    }

    changed = next.keys()
  }

  raised
}
