// Works out how much of the wait was the cost of retrying.
import ./chain { Link }
import ./entries { Attempt, Id }
import ./story { Story }

spec fn has_try_above(told: Story, links: [Link], id: Id, number: Int) -> Bool {
  any link in links {
    link.line < told.lines.size
      and told.lines[link.line].call is some(call)
      and call.id == id
      and call.attempt() is some(higher)
      and higher > number
  }
}

// The line is a try, and a higher-numbered try of its call is on the chain.
spec fn is_superseded(told: Story, links: [Link], at: Int) -> Bool {
  0 <= at < told.lines.size
    and told.lines[at].call is some(call)
    and call.attempt() is some(number)
    and has_try_above(told, links, call.id, number)
}

// The line is such a try, or is below one.
spec fn is_wasted(told: Story, links: [Link], at: Int) -> Bool {
  decreases at

  is_superseded(told, links, at)
    or (0 <= at < told.lines.size
      and told.lines[at].row.parent is some(parent)
      and parent < at
      and is_wasted(told, links, parent))
}

spec fn cost_of_link(told: Story, links: [Link], link: Link) -> Int {
  is_split = told.lines.get(link.line)?.call?.is_split() == true
  if is_split or is_wasted(told, links, link.line) { link.share.micros() } else { 0 }
}

spec fn wait_of(told: Story) -> Duration { told.lines[told.root].span?.length() else 0s }

// Adds up the shares of split calls, of tries that were superseded, and of all that's below those.
pub fn cost(told: Story, links: [Link]) -> Duration {
  proved require every link in links { link.share >= 0s }
  proved require links.sum(link => link.share.micros()) == wait_of(told).micros()

  // Each share counts once or not at all, however many retried calls it's below.
  claim result.micros() == links.sum(link => cost_of_link(told, links, link))
  claim 0s <= result <= wait_of(told)

  wasted = mark_wasted(told, links)
  var micros = 0
  for at, link in links {
    invariant micros == links[..at].sum(done => cost_of_link(told, links, done))
    invariant 0 <= micros <= links[..at].sum(done => done.share.micros())

    if wasted[link.line] or told.lines[link.line].call?.is_split() == true {
      micros += link.share.micros()
    }
  }

  1us * micros
}

fn mark_wasted(told: Story, links: [Link]) -> List<Bool> {
  claim result.size == told.lines.size
  claim every at, marked in result { marked == is_wasted(told, links, at) }

  highest = highest_tries(told, links)
  var wasted = List<Bool>()
  for at, line in told.lines {
    invariant wasted.size == at
      and every done in 0..at { wasted[done] == is_wasted(told, links, done) }

    superseded = line.call is some(call)
      and call.attempt() is some(number)
      and highest.get(call.id) is some(last)
      and number < last
    wasted.push(superseded or (line.row.parent is some(parent) and wasted[parent]))
  }

  wasted
}

spec fn are_highest(highest: Map<Id, Attempt>, told: Story, links: [Link]) -> Bool {
  every id: Id {
    every number: Int {
      has_try_above(told, links, id, number) == (highest.get(id) is some(last) and number < last)
    }
  }
}

// For each call, the highest of its tries that's on the chain.
fn highest_tries(told: Story, links: [Link]) -> Map<Id, Attempt> {
  claim are_highest(result, told, links)

  var highest = Map<Id, Attempt>()
  for at, link in links {
    invariant are_highest(highest, told, links[..at])

    if told.lines[link.line].call is some(call) and call.attempt() is some(number) {
      highest[call.id] = max(highest.get(call.id) else number, number)
    }
  }

  highest
}
