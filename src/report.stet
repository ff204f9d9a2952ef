// Writes the whole report: the timeline, the chain, the clocks, and what's missing.
import ./chain { Link }
import ./clocks { Basis, Clocks }
import ./hiding { Hidden }
import ./lines { Line }
import ./missing { Lack }
import ./own_time
import ./remarks
import ./retries
import ./search { Findings }
import ./story { Story }
import ./timeline
import ./wording { milliseconds, safe, signed_milliseconds, title }

// Calls that took less than `least` may be hidden, but all of the figures still allow for them.
pub fn write(told: Story, findings: Findings, least: Duration, print: fn(Str)) {
  links = chain.find(told)
  hidden = hiding.choose(told, least)
  print(headline(told))
  cost = retries.cost(told, links)
  if cost > 0s { print("Retries cost {milliseconds(cost)} ms of that.") }
  print("")
  timeline.write(told, links, missing.pieces(told), hidden, print)
  write_chain(told, links, hidden, print)
  write_clocks(told.clocks, remarks.hidden_adjustments(told, hidden), print)
  write_left_out(findings, print)
  print("")
  for line in closing_lines(told, findings) { print(line) }
}

fn headline(told: Story) -> Text {
  root = told.lines[told.root]
  span = root.span else return "{title(root)} took an unknown time."
  "{title(root)} took {if root.is_exact() { "" } else { "at least " }}{milliseconds(span.length())} ms."
}

spec fn add_up_to(links: [Link], wait: Duration) -> Bool {
  (every link in links { link.share >= 0s })
    and links.sum(link => link.share.micros()) == wait.micros()
}

fn write_chain(told: Story, links: [Link], hidden: Hidden, print: fn(Str)) {
  proved require if told.lines[told.root].span is some(span) { add_up_to(links, span.length()) }

  wait = told.lines[told.root].span?.length() else return
  if wait == 0s { return }

  rows = chain_rows(links, hidden)
  width = rows.map(row => milliseconds(row.share).size).max() else panic("the root is a link")
  print("")
  print("The chain that determined the wait (* above), and each call's share in ms")
  for row in rows {
    percent = row.share.micros().mul_div(100, wait.micros(), :half_even)
      else panic("a share is part of the wait")
    figures = "{milliseconds(row.share).pad_start(width)}  {"{percent}%".pad_start(4)}"
    print("  {figures}  {chain_label(told, row.blamed)}")
  }
}

// A line of the story, or a count of those that are hidden.
type Blamed = line(Size) | short_calls(Size)

data ChainRow { share: Duration, blamed: Blamed }

fn chain_rows(links: [Link], hidden: Hidden) -> List<ChainRow> {
  proved require any wait: Duration { add_up_to(links, wait) }

  // The shares that are printed add up to the same wait, and a line that's shown keeps its own.
  claim result.sum(row => row.share.micros()) == links.sum(link => link.share.micros())
  claim every link in links {
    hidden.has(link.line) or result.has(ChainRow { share: link.share, blamed: :line(link.line) })
  }

  claim every row in result {
    if row.blamed is :line(at) { not hidden.has(at) }
  }

  var rows = List<ChainRow>(), short_calls: Size = 0, short_share = 0s
  for at, link in links {
    invariant rows.sum(row => row.share.micros()) + short_share.micros()
      == links[..at].sum(done => done.share.micros())
    invariant short_calls > 0 or short_share == 0s
    invariant short_share >= 0s and every row in rows { row.share >= 0s }

    if hidden.has(link.line) {
      short_calls += 1
      short_share += link.share
    } else {
      rows.push(ChainRow { share: link.share, blamed: :line(link.line) })
    }
  }

  if short_calls > 0 {
    rows.push(ChainRow { share: short_share, blamed: :short_calls(short_calls) })
  }

  rows
}

fn chain_label(told: Story, blamed: Blamed) -> Text {
  match blamed {
    :short_calls(count) => count.with_noun("short call")
    :line(at) => {
      line = told.lines[at]
      indent = "│ ".repeat(line.row.depth - told.lines[told.root].row.depth)
      notes = notes_on(line).map(note => " [{note}]").join("")
      "{indent}{title(line)}{notes}{caution(told, at)}"
    }
  }
}

fn notes_on(line: Line) -> List<Text> {
  call = line.call else return []
  var notes = List<Text>()
  if line.given_up is not none { notes.push("never answered, so its share is a guess") }
  if call.is_split() {
    notes.push("between tries")
  } else if not call.other_readings.is_empty() {
    notes.push("logged more than once, so this may include pauses")
  }

  notes + remarks.errors(call)
}

fn caution(told: Story, at: Size) -> Str {
  match own_time.of(told, at) {
    :exactly(_) => ""
    :at_most(_) => " [may include waiting for a call whose times aren't all known]"
    :unknown => " [its times aren't all known]"
  }
}

fn write_clocks(clocks: Clocks, hidden_readings: [Text], print: fn(Str)) {
  if clocks.adjustments.is_empty() { return }

  moved = clocks.adjustments.by_host.map((host, adjustment) => {
    basis = clocks.bases.get(host) else panic("every machine has a basis")
    "  {safe(host)} {describe(adjustment, basis)}"
  })

  print("")
  print("Clocks adjusted to agree with {safe(clocks.reference)}")
  for line in moved.sorted() { print(line) }
  for reading in hidden_readings { print("  {reading}") }
}

fn describe(adjustment: Duration, basis: Basis) -> Text {
  var text = "by {signed_milliseconds(adjustment)} ms"
  if (basis.limits.least, basis.limits.most) is (some(least), some(most)) and least < most {
    text += " ({signed_milliseconds(least)} to {signed_milliseconds(most)} would fit)"
  }

  if basis.is_assumed { text += ", assuming that calls ended before their parents" }
  text
}

fn write_left_out(findings: Findings, print: fn(Str)) {
  if findings.left_out.is_empty() { return }

  print("")
  print("Left out, as nothing shows that they're part of this request")
  for (parent, count) in findings.left_out {
    print("  {count.with_noun("other call", "other calls")} under {safe(parent)}")
  }

  print("  Time in those calls may be counted as their parent's own.")
}

// The last part of the report.
fn closing_lines(told: Story, findings: Findings) -> List<Text> {
  claim if missing.lacks_nothing(told)
      and findings.failures.is_empty()
      and findings.unreadable.is_empty()
      and findings.unfollowed == 0 {
    result == ["No piece is known to be missing."]
  } else {
    result.first() == "Missing" and not result.has("No piece is known to be missing.")
  }

  claim every at, line in told.lines {
    every lack: Lack {
      if missing.is_missing(told, at, lack) {
        result.has("  {title(line)}: {missing.describe(lack)}")
      }
    }
  }

  claim every doubt in findings.failures + findings.unreadable { result.has("  {safe(doubt)}") }
  claim if findings.unfollowed > 0 {
    result.has("  {safe(search.stopped_at_limit(findings.unfollowed))}")
  }

  pieces = missing.pieces(told)
  doubts = findings.doubts()
  if pieces.is_empty() and doubts.is_empty() { return ["No piece is known to be missing."] }

  var lines: List<Text> = ["Missing"]
  lines += pieces.map(piece => "  {title(told.lines[piece.line])}: {missing.describe(piece.lack)}")
  lines += doubts.map(doubt => "  {safe(doubt)}")
  if told.lines.any(line => line.call is none) or pieces.any(piece => piece.lack == :parent) {
    lines.push(
      "  Time in calls that are cut off from the request may be counted as another call's own."
    )
  }

  lines
}
