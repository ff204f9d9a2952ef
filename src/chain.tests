import ./entries { Entry }
import ./own_time
import ./samples { Drawn, as_job, logged, ran, request_with, story_of, unanswered }
import ./story

// The request runs from 0 to 1000, and everything is on one machine.
fn chain_of(entries: [Entry]) -> Text {
  told = request_with(entries)
  find(told).map(link => "{told.lines[link.line].row.id} {link.share.ms()}").join(", ")
}

fn call(id: Str, parent: Str, start: Int, finish: Int) -> List<Entry> {
  ran(id, parent, "web", start, finish)
}

test "calls in a series are all on the chain" {
  expect chain_of(call("a", "r", 10, 300) + call("b", "r", 310, 990) + call("c", "b", 400, 900))
    == "r 30, a 290, b 180, c 500"
}

test "of calls made together, only the last to finish is on the chain" {
  expect chain_of(call("a", "r", 10, 300) + call("b", "r", 10, 990)) == "r 20, b 980"
}

test "a long call that ran alongside a series isn't blamed" {
  expect chain_of(call("long", "r", 0, 990) + call("a", "r", 0, 499) + call("b", "r", 500, 1000))
    == "r 1, a 499, b 500"
}

test "a call that overlaps the next one gets the time up to that one's start" {
  expect chain_of(call("x", "r", 0, 10) + call("a", "r", 10, 600) + call("b", "r", 500, 1000))
    == "r 0, x 10, a 490, b 500"
}

test "a call that outlasted its parent is only blamed for the parent's wait" {
  expect chain_of(call("a", "r", 100, 5000) + call("b", "a", 2000, 4000)) == "r 100, a 900"
}

test "a background job is never on the chain" {
  expect chain_of(as_job(call("j", "r", 10, 990))) == "r 1000"
}

test "a job that's asked about by its own identifier heads its own chain" {
  entries = call("web", "", 0, 5) + as_job(call("r", "web", 10, 90)) + call("a", "r", 20, 70)
  told = story_of(entries)
  expect find(told).map(link => link.share) == [30ms, 50ms]
}

test "of calls that finish together, the one that began first is on the chain" {
  expect chain_of(call("a", "r", 500, 900) + call("b", "r", 100, 900)) == "r 200, b 800"
}

test "a call that had finished wins a tie with one that was still running" {
  expect chain_of(call("a", "r", 0, 400) + call("b", "r", 0, 600) + call("c", "r", 500, 1000))
    == "r 100, a 400, c 500"
}

test "a call that took no time is never on the chain" {
  expect chain_of(call("a", "r", 100, 900) + call("b", "r", 950, 950)) == "r 200, a 800"
}

test "the chain goes on through a call whose finish is missing" {
  expect chain_of([logged("a", "r", :start, "web", 100)] + call("b", "a", 150, 950))
    == "r 150, a 50, b 800"
}

test "a call is on the chain at most once, and only after a parent that waited for it" (
  drawn: List<Drawn>,
) {
  told = story.assemble("r", drawn.map(it => it.entry())) else return
  var seen = Set<Size>()
  for link in find(told) {
    line = told.lines[link.line]
    if link.line != told.root {
      expect line.row.parent is some(parent) and seen.has(parent)
      is_try_of_root = line.row.attempt is not none and line.row.parent == told.root
      expect line.call?.is_background() == false or is_try_of_root
    } else if own_time.of(told, link.line) is :exactly(own) {
      expect link.share >= own
    }

    expect seen.add(link.line)
  }
}

// ## Abandoned calls

test "an abandoned call isn't blamed if other calls ran from when it was sent to the end" {
  expect chain_of(unanswered("a", "r", 100, 5000) + call("b", "r", 100, 1000)) == "r 100, b 900"
}

test "the calls below an abandoned one are only blamed until it was given up" {
  slow = unanswered("a", "r", 100, 5000) + call("b", "a", 150, 4000)
  expect chain_of(slow + call("f", "r", 610, 990)) == "r 110, a 50, b 460, f 380"
}

test "an unanswered call that wasn't running when its parent ended isn't abandoned" {
  fallback = call("f", "r", 610, 990)
  expect chain_of(unanswered("a", "r", 100, 1000) + fallback) == "r 100, a 900"
  expect chain_of([logged("a", "r", :sent, "web", 100)] + fallback) == "r 620, f 380"
}

test "a call isn't given up before its last sending, even from a machine that logged nothing else" {
  resent = unanswered("a", "r", 100, 5000) + [logged("a", "r", :sent, "proxy", 700)]
  expect chain_of(resent + call("b", "r", 600, 650) + call("f", "r", 800, 990))
    == "r 110, a 700, f 190"
}

// The request runs from 2 to 12, so that calls often tie, touch, or lie outside it.
type Tick = Int where 0 <= it <= 14
type Sending = not_logged | answered | unanswered | resent | answered_and_resent

// It's first sent at `begin`, and sent again `pause` + 1 ms later if it's resent.
data Child { sending: Sending, is_job: Bool, begin: Tick, pause: Tick, length: Tick }

fn Child.last_sent(self) -> Int {
  if @sending is :resent | :answered_and_resent { @begin + @pause + 1 } else { @begin }
}

fn Child.end(self) -> Int { @last_sent() + @length }

fn Child.is_waited_for(self) -> Bool { not @is_job or @sending is :answered | :answered_and_resent }

fn Child.is_abandoned(self) -> Bool {
  @is_waited_for() and @sending is not :not_logged | :answered and @begin <= 12 < @end()
}

fn Child.entries(self, id: Str) -> List<Entry> {
  var entries = call(id, "r", @begin, @end())
  if @sending != :not_logged {
    for sent in [@begin, @last_sent()] { entries.push(logged(id, "r", :sent, "web", sent)) }
  }

  if @sending == :answered { entries.push(logged(id, "r", :received, "web", @end())) }
  if @sending == :answered_and_resent { entries.push(logged(id, "r", :received, "web", @begin)) }
  if @is_job { as_job(entries) } else { entries }
}

// README.md's rule, a millisecond at a time.
fn Child.end_for_chain(self, all: [Child]) -> Int {
  if not @is_abandoned() { return @end() }

  others = all.filter(other => other.is_waited_for() and not other.is_abandoned())
  var end = @last_sent(), longest = 1, stretch = 0
  for ms in @last_sent()..12 {
    stretch = if others.any(other => other.begin <= ms < other.end()) { 0 } else { stretch + 1 }
    if stretch >= longest {
      longest = stretch
      end = ms + 1
    }
  }

  end
}

fn turns_of(entries: [Entry]) -> List<(Text, Span, Duration)> {
  told = story_of(call("r", "", 2, 12) + entries)
  find(told).map(link => ("{told.lines[link.line].row.id}", link.span, link.share))
}

test "the chain is as if each abandoned call had ended when its parent is taken to have given up" (
  children: List<Child>,
) {
  var as_logged = List<Entry>(), as_if = List<Entry>()
  for at, child in children {
    as_logged += child.entries("c{at}")
    if child.is_waited_for() {
      as_if += call("c{at}", "r", child.begin, child.end_for_chain(children))
    }
  }

  expect turns_of(as_logged) == turns_of(as_if)
}
