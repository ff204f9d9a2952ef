// An adjustment is what's added to one machine's readings, to give times by the reference clock.
import ./entries { Reading }

// Only the machines that are adjusted are listed, so two of these are equal if they do the same.
pub type Adjustments { pub readonly by_host: Map<Text, Duration> }
  claim every _, adjustment in @by_host { adjustment != 0s }

// These leave every clock as it was read.
pub fn Adjustments.new() -> Adjustments { Adjustments { by_host: Map() } }

pub fn Adjustments.just(host: Str, adjustment: Duration) -> Adjustments {
  var adjustments = Adjustments()
  adjustments.set(host, adjustment)
  adjustments
}

pub fn Adjustments.set(edit self, host: Str, adjustment: Duration) {
  if adjustment == 0s { _ = @by_host.swap_remove(host) } else { @by_host[host] = adjustment }
}

pub fn Adjustments.is_empty(self) -> Bool { @by_host.is_empty() }

pub fn Adjustments.for_host(self, host: Str) -> Duration { @by_host.get(host) else 0s }

pub fn Adjustments.apply(self, reading: Reading) -> Moment {
  reading.time + @for_host(reading.host)
}

// The least and the most that an adjustment can be. Either is none if nothing limits it that way.
pub data Limits { least: Duration? = none, most: Duration? = none }

pub fn Limits.at_least(edit self, least: Duration) { @least = max(@least else least, least) }

pub fn Limits.at_most(edit self, most: Duration) { @most = min(@most else most, most) }

// Returns none if the limits contradict each other.
pub fn Limits.nearest_to_zero(self) -> Duration? {
  if (@least, @most) is (some(least), some(most)) and least > most { return none }
  max(@least else 0s, 0s) + min(@most else 0s, 0s)
}
