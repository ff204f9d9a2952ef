fn read_text(line: Str) -> Entry? { read(json.parse(line).root()) }

test "an entry keeps its microseconds, whatever its time zone" {
  line = `{"id":"j1","event":"start","time":"1970-01-01T01:00:01.000250+01:00","host":"w",`
    + `"parent":"r","request":"r","name":"email","kind":"job","level":"info"}`
  expect read_text(line) == Entry {
    id: "j1",
    event: :start,
    reading: Reading { time: Moment.epoch() + 1s + 250us, host: "w" },
    parent: "r",
    request: "r",
    name: "email",
    is_job: true,
  }
}

test "an empty or null field counts as left out" {
  line = `{"id":"r","event":"finish","time":"1970-01-01T00:00:00Z","host":"w",`
    + `"parent":"","request":null}`
  expect read_text(line)
    == Entry { id: "r", event: :finish, reading: Reading { time: Moment.epoch(), host: "w" } }
}

test "any optional field reads the same whether it's empty, null or left out" {
  required = `{"id":"r","event":"finish","time":"1970-01-01T00:00:00Z","host":"w"`
  (field, value) = (each("parent", "request", "name", "kind"), each(`""`, "null"))
  expect read_text(required + ",\"{field}\":{value}" + `}`) == read_text(required + `}`)
}

test "an empty kind is an ordinary call" {
  line = `{"id":"r","event":"finish","time":"1970-01-01T00:00:00Z","host":"w","kind":""}`
  expect read_text(line)?.is_job == false
}

test "an ordinary log line isn't an entry" {
  expect read_text(each(`{"message":"r is slow"}`, `{"id":"r","event":"cache miss"}`, `"r"`))
    is none
}

test "a damaged entry is refused" {
  line = each(
    `{"id":"r","event":"start","time":"yesterday","host":"w"}`,
    `{"id":"r","event":"start","time":"1970-01-01T00:00:00Z"}`,
    `{"id":"","event":"start","time":"1970-01-01T00:00:00Z","host":"w"}`,
    `{"id":"r","event":"start","time":"1970-01-01T00:00:00Z","host":"w","kind":"cron"}`,
  )
  expect read_text(line) fails json.Error { .. }
}

fn read_with(field: Str, value: Str, first_attempt: FirstAttempt = 1) -> Entry {
  required = `{"id":"r","event":"finish","time":"1970-01-01T00:00:00Z","host":"w"`
  read(json.parse(required + ",\"{field}\":{value}" + `}`).root(), first_attempt)
    else panic("it has an event")
}

test "an attempt is a whole number up to a million, and is one higher if logs count from 0" {
  number = each(1, 2, 1_000_000)
  expect read_with("attempt", "{number}{each("", ".0")}").attempt == number
  expect read_with("attempt", "{number - 1}", first_attempt: 0).attempt == number
}

test "an attempt that isn't a whole number in range is ignored" {
  value = each("-1", "1000001", "1.5", "9223372036854775807", "1e99", `"2"`, "true", "null", "[2]")
  expect read_with("attempt", value, each(0, 1)).attempt is none
  expect read_with("attempt", "0").attempt is none
  expect read_with("attempt", "1000000", first_attempt: 0).attempt is none
}

test "an error is a text that isn't empty, and any other is ignored" {
  expect read_with("error", `"deadlock"`).error == "deadlock"
  expect read_with("error", each(`""`, "null", "false", "500", `{"code":1}`, `["a"]`)).error is none
}
