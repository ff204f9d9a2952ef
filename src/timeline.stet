// Draws the nested timeline: a line for each call or gap, with its figures and a bar.
import time
import ./chain { Link }
import ./hiding { Hidden }
import ./lines { Line }
import ./missing { Piece }
import ./own_time
import ./remarks
import ./spans { Span }
import ./story { Story }
import ./wording { milliseconds, safe, title }

const bar_cells = 20
const headings: List<Text> = ["start", "took", "own"]

pub fn write(told: Story, links: [Link], pieces: [Piece], hidden: Hidden, print: fn(Str)) {
  claim every at in 0..told.lines.size {
    if not hidden.has(at) and remarks.about(told, at) returns all {
      every remark in all {
        any write_remark(_, written, _) returned _ { written == remark }
      }
    }
  }

  window = window_of(told)
  on_chain = Set.of(links.map(link => link.line))
  lacking = pieces.group_by(piece => piece.line)
  figures = List.filled_by(told.lines.size, at => figures_of(told, at, window.begin))
  var widths = headings.map(heading => heading.size)
  for at, row in figures {
    if hidden.has(at) { continue }
    for column, figure in row { widths[column] = max(widths[column], figure.char_count()) }
  }

  print("Timeline, in ms from {time.format(window.begin)} on {safe(told.clocks.reference)}")
  print("  {aligned(headings, widths)}")
  for at, line in told.lines {
    if hidden.has(at) { continue }
    mark = if on_chain.has(at) { "*" } else { " " }
    columns = "{mark} {aligned(figures[at], widths)}  {bar(line, window)}  "
    indent = "│ ".repeat(line.row.depth)
    print("{columns}{indent}{label(line)}{lacks(lacking.get(at) else [])}")
    margin = "{" ".repeat(columns.char_count())}{indent}"
    for remark in remarks.about(told, at) { write_remark(margin, remark, print) }
    if hidden.counts[at] > 0 {
      write_remark(margin, "{hidden.counts[at].with_noun("short call")} hidden", print)
    }
  }
}

fn write_remark(margin: Str, remark: Str, print: fn(Str)) { print("{margin}│ - {remark}") }

// What the bars cover: the request, or all of the readings if it has no known length.
fn window_of(told: Story) -> Span {
  if told.lines[told.root].span is some(span) and span.length() > 0s { return span }

  readings = told.lines.flat_map(line => line.call?.found_readings() else [])
  moments = readings.map(((_, reading)) => told.clocks.adjusted(reading))
  (some(begin), some(end)) = (moments.min(), moments.max()) else panic("a story has a reading")
  Span { begin, end }
}

fn figures_of(told: Story, at: Size, origin: Moment) -> List<Text> {
  claim result.size == 3 and match own_time.of(told, at) {
    :exactly(own) => result[2] == milliseconds(own)
    :at_most(own) => result[2] == "≤{milliseconds(own)}"
    :unknown => result[2] == "?"
  }

  line = told.lines[at]
  span = line.span else return ["?", "?", "?"]
  [
    "{if line.has_begin { "" } else { "≤" }}{milliseconds(span.begin - origin)}",
    "{if line.is_exact() { "" } else { "≥" }}{milliseconds(span.length())}",
    match own_time.of(told, at) {
      :exactly(own) => milliseconds(own)
      :at_most(own) => "≤{milliseconds(own)}"
      :unknown => "?"
    },
  ]
}

fn aligned(figures: [Text], widths: [Int]) -> Text {
  List.filled_by(figures.size, column => figures[column].pad_start(widths[column])).join("  ")
}

// An arrow at either end shows that the call went on outside the window.
fn bar(line: Line, window: Span) -> Text {
  span = line.span else return "|{" ".repeat(bar_cells)}|"
  left = if span.begin < window.begin { "<" } else { "|" }
  right = if span.end > window.end { ">" } else { "|" }
  if span.end < window.begin or span.begin > window.end {
    return "{left}{" ".repeat(bar_cells)}{right}"
  }

  // However short the call was, it gets a cell.
  first = min(cell_of(span.begin, window), bar_cells - 1)
  end = max(cell_of(span.end, window), first + 1)
  fill = if line.call?.is_background() == true { "░" } else { "█" }
  "{left}{" ".repeat(first)}{fill.repeat(end - first)}{" ".repeat(bar_cells - end)}{right}"
}

// The boundary between cells that's nearest to this moment.
fn cell_of(moment: Moment, window: Span) -> Int {
  if moment <= window.begin { return 0 }
  if moment >= window.end { return bar_cells }
  (moment - window.begin).micros().mul_div(bar_cells, window.length().micros(), :half_even)
    else panic("the moment is inside the window")
}

fn label(line: Line) -> Text {
  call = line.call else return "[gap] {title(line)}"
  kind = if call.is_job and not call.is_try() { "job " } else { "" }
  if call.is_split() { return "{kind}{title(line)}" }

  reading = call.start else call.finish else return "{kind}{title(line)}"
  "{kind}{title(line)} on {safe(reading.host)}"
}

fn lacks(pieces: [Piece]) -> Text {
  if pieces.is_empty() { return "" }
  " [{pieces.map(piece => missing.describe(piece.lack)).join(", ")}]"
}
