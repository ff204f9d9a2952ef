// Counts a call's runs against its sendings, as nothing says which belongs to which.
import ./entries { Entry, Reading }

// A sending is `excused` if it was answered with an error that no run accounts for, so it may never
// have arrived, or its caller may have given up on it.
pub type Tally { sendings: Size, answers: Size, excused: Size, starts: Size, finishes: Size }

// `own` is one call's entries.
pub fn tally(own: [Entry]) -> Tally {
  Tally {
    sendings: most_logged(own.filter(entry => entry.event == :sent)),
    answers: most_logged(own.filter(entry => entry.event == :received)),
    excused: count_excuses(own),
    starts: count_readings(own.filter(entry => entry.event == :start)),
    finishes: count_readings(own.filter(entry => entry.event == :finish)),
  }
}

fn Tally.found(self) -> Size { max(@starts, @finishes) }

// A sending that isn't excused has neither a start nor a finish.
pub fn Tally.has_lost_run(self) -> Bool { @found() + @excused < @sendings }

// If no sending was logged, the answers still show what the caller may have given up on.
fn Tally.asked(self) -> Size {
  if @sendings > 0 { @sendings } else { @answers }
}

// A sending that was answered with an error may have run, and left no start.
pub fn Tally.may_hide_a_start(self) -> Bool { @excused > 0 and @starts < @asked() }

// Or no finish.
pub fn Tally.may_hide_a_finish(self) -> Bool { @excused > 0 and @finishes < @asked() }

// Its caller is guessed to have given up on the last runs with no error, as many as it has to
// spare. Returns the others' finishes, or none if no run is spare. `own` is in order of time.
pub fn Tally.awaited_finishes(self, own: [Entry]) -> List<Reading>? {
  excused = min(@excused, @asked())
  count = min(@found() - (@asked() - excused), excused)
  if count <= 0 { return none }

  finishes = own.filter(entry => entry.event == :finish)
  all = Set.of(finishes.map(entry => entry.reading)).keys()
  failed = Set.of(finishes.filter_map(entry => entry.error.map(_ => entry.reading)))
  spare = Set.of(all.filter(reading => not failed.has(reading)).last_items(count))
  if spare.is_empty() { none } else { all.filter(reading => not spare.has(reading)) }
}

fn count_readings(entries: [Entry]) -> Size {
  if entries.size < 2 { return entries.size }
  Set.of(entries.map(entry => entry.reading)).size
}

// A proxy may log a sending or an answer again, and so may a caller that logs the whole call as
// well as its tries. So this only counts one machine's, with numbers or without.
fn most_logged(entries: [Entry]) -> Size {
  if entries.size < 2 { return entries.size }

  Set.of(entries.map(entry => (entry.reading, entry.attempt)))
      .keys()
      .group_by(((reading, attempt)) => (reading.host, attempt is none))
      .map((_, logged) => logged.size)
      .max()
    else panic("there are entries")
}

// How many answers have an error, and don't pair off with a finish that has the same one.
fn count_excuses(own: [Entry]) -> Size {
  var count: Size = 0
  for _, failed in own.filter(entry => entry.error is not none).group_by(entry => entry.error) {
    answers = most_logged(failed.filter(entry => entry.event == :received))
    count += max(answers - count_readings(failed.filter(entry => entry.event == :finish)), 0)
  }

  count
}
