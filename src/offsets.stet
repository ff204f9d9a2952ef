// Finds an offset for each clock, given rules that one offset is at least so far above another.
// Clocks are numbered, and clock 0 is the reference, whose offset is zero.
import time

// No two clocks can be further apart than the first and last times that an entry can have. Keeping
// within this also keeps sums of offsets within a Duration's range.
const widest_difference = Duration.from_ms(time.max_millis - time.min_millis + 1)

// `edges[a][b]` is the least by which b's offset has to exceed a's. It may be negative.
type Edges = List<Map<Size, Duration>>

// `witness` is a set of offsets that meets every rule, which shows that they can all be met.
pub type Rules { edges: Edges, witness: List<Duration> }

// `least` and `most` are the limits that the rules put on this offset, if they put any.
pub data Offset { chosen: Duration, least: Duration?, most: Duration? }

pub fn Rules.new(clock_count: Size) -> Rules {
  require clock_count >= 1

  Rules { edges: List.filled(clock_count, Map()), witness: List.filled(clock_count, 0s) }
}

// Adds the rule that `high`'s offset is at least `margin` above `low`'s. Returns false, and changes
// nothing, if that contradicts the rules so far.
pub fn Rules.try_add(edit self, low: Size, high: Size, margin: Duration) -> ignorable Bool {
  if low == high { return margin <= 0s }

  needed = @witness[low] + margin
  if @witness[high] < needed {
    raised = raise(@edges, [(high, needed)], low, clock => @witness[clock]) else return false
    if raised.any((_, offset) => offset > widest_difference) { return false }
    for clock, offset in raised { @witness[clock] = offset }
  }

  edit edge = @edges[low].get_or_insert(high, margin)
  edge = max(edge, margin)
  true
}

// Meets every rule. A clock is only set back as far as the reference forces it to be, and then
// clocks are only set forward as far as they have to be.
pub fn Rules.solve(self) -> List<Offset> {
  least = lowest_from(@edges, [(0, 0s)])
  below_reference = lowest_from(reversed(@edges), [(0, 0s)])
  most = List.filled_by(@edges.size, clock => below_reference.get(clock).map(margin => -margin))

  set_back = List.filled_by(@edges.size, clock => (Size(clock), min(most[clock] else 0s, 0s)))
  chosen = lowest_from(@edges, set_back)
  List.filled_by(@edges.size, clock => Offset {
    chosen: chosen.get(clock) else panic("every clock was given a starting offset"),
    least: least.get(clock),
    most: most[clock],
  })
}

fn reversed(edges: Edges) -> Edges {
  var result: Edges = List.filled(edges.size, Map())
  for low, margins in edges {
    for high, margin in margins { result[high][low] = margin }
  }

  result
}

fn lowest_from(edges: Edges, starts: [(Size, Duration)]) -> Map<Size, Duration> {
  raise(edges, starts, 0, _ => none) else panic("the rules don't contradict each other")
}

// Gives the clocks in `starts` those offsets, and raises others from their `current` ones until the
// rules hold (Bellman-Ford). Returns the new offsets, or none if `fixed` would have to be raised.
fn raise(
  edges: Edges,
  starts: [(Size, Duration)],
  fixed: Size,
  current: fn(Size) -> Duration?,
) -> Map<Size, Duration>? {
  var raised = Map.of_pairs(starts)
  var changed = raised.keys()
  while not changed.is_empty() {
    var next = Set<Size>()
    for low in changed {
      offset = raised.get(low) else panic("a changed clock has a new offset")
      for high, margin in edges[low] {
        if (raised.get(high) else current(high)) is some(had) and had >= offset + margin {
          continue
        }

        if high == fixed { return none }
        raised[high] = offset + margin
        next.add(high)
      }
    }

    changed = next.keys()
  }

  raised
}
