// How numbers and names are written in the report.
import printf
import ./lines { Line }

// Nothing is rounded, so the figures in a report add up.
pub fn milliseconds(duration: Duration) -> Text {
  sign = if duration < 0s { "-" } else { "" }
  micros = duration.abs().micros()
  fraction = if micros % 1000 == 0 { "" } else { ".{(micros % 1000).zero_pad(3)}" }
  "{sign}{micros / 1000}{fraction}"
}

pub fn signed_milliseconds(duration: Duration) -> Text {
  if duration > 0s { "+{milliseconds(duration)}" } else { milliseconds(duration) }
}

// Text from a log mustn't be able to add a line to the report, or to control the terminal.
pub fn safe(text: Str) -> Text { printf.replace_control_chars(text) }

pub fn title(line: Line) -> Text {
  call = safe(if line.call?.name is some(name) { "{name} ({line.row.id})" } else { line.row.id })
  if line.call?.attempt() is some(number) { "try {number} of {call}" } else { call }
}

expect milliseconds(1.5s) == "1500" and milliseconds(-50us) == "-0.050"
expect signed_milliseconds(1001us) == "+1.001" and signed_milliseconds(0s) == "0"

test "a figure reads back as the duration that it was made from" (micros: i32) {
  duration = 1us * micros
  expect milliseconds(duration).to_float().map(ms => (ms * 1000.0).round()) == F64(micros)
  expect signed_milliseconds(duration).trim_prefix("+") == milliseconds(duration)
  expect signed_milliseconds(duration).starts_with("+") == (micros > 0)
}
