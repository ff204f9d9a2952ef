// Works out how much of the wait was the cost of retrying.
import ./chain { Link }
import ./entries { Attempt, Id }
import ./story { Story }

// The line is a try, and a higher-numbered try of its call is on the chain.
spec fn is_superseded(told: Story, links: [Link], at: Int) -> Bool {
  0 <= at < told.lines.size
    and told.lines[at].call is some(call)
    and call.attempt is some(number)
    and any link in links {
      link.line < told.lines.size
        and told.lines[link.line].call is some(other)
        and other.id == call.id
        and other.attempt is some(higher)
        and higher > number
    }
}

// The line is such a try, or is below one.
spec fn is_wasted(told: Story, links: [Link], at: Int) -> Bool {
  decreases at

  is_superseded(told, links, at)
    or (0 <= at < told.lines.size
      and told.lines[at].row.parent is some(parent)
      and parent < at
      and is_wasted(told, links, parent))
}

// Adds up the shares of split calls, of tries that were superseded, and of all that's below those.
pub fn cost(told: Story, links: [Link]) -> Duration {
  wasted = mark_wasted(told, links)
  var total = 0s
  for link in links {
    if wasted[link.line] or told.lines[link.line].call?.split is not none { total += link.share }
  }

  total
}

fn mark_wasted(told: Story, links: [Link]) -> List<Bool> {
  claim result.size == told.lines.size
  claim every at, marked in result { marked == is_wasted(told, links, at) }

  highest = highest_tries(told, links)
  var wasted = List<Bool>()
  for line in told.lines {
    superseded = line.call is some(call)
      and call.attempt is some(number)
      and highest.get(call.id) is some(last)
      and number < last
    wasted.push(superseded or (line.row.parent is some(parent) and wasted[parent]))
  }

  wasted
}

// For each call, the highest of its tries that's on the chain.
fn highest_tries(told: Story, links: [Link]) -> Map<Id, Attempt> {
  var highest = Map<Id, Attempt>()
  for link in links {
    if told.lines[link.line].call is some(call) and call.attempt is some(number) {
      highest[call.id] = max(highest.get(call.id) else number, number)
    }
  }

  highest
}
