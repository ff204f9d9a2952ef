fn read_text(line: Str) -> Entry? { read(json.parse(line).root()) }

test "an entry keeps its microseconds, whatever its time zone" {
  line = `{"id":"j1","event":"start","time":"1970-01-01T01:00:01.000250+01:00","host":"w",`
    + `"parent":"r","request":"r","name":"email","kind":"job","level":"info"}`
  expect read_text(line) == Entry {
    id: "j1",
    event: :start,
    reading: Reading { time: Moment.epoch() + 1s + 250us, host: "w" },
    parent: "r",
    request: "r",
    name: "email",
    is_job: true,
  }
}

test "an empty or null field counts as left out" {
  line = `{"id":"r","event":"finish","time":"1970-01-01T00:00:00Z","host":"w",`
    + `"parent":"","request":null}`
  expect read_text(line)
    == Entry { id: "r", event: :finish, reading: Reading { time: Moment.epoch(), host: "w" } }
}

test "any optional field reads the same whether it's empty, null or left out" {
  required = `{"id":"r","event":"finish","time":"1970-01-01T00:00:00Z","host":"w"`
  (field, value) = (each("parent", "request", "name", "kind"), each(`""`, "null"))
  expect read_text(required + ",\"{field}\":{value}" + `}`) == read_text(required + `}`)
}

test "an empty kind is an ordinary call" {
  line = `{"id":"r","event":"finish","time":"1970-01-01T00:00:00Z","host":"w","kind":""}`
  expect read_text(line)?.is_job == false
}

test "an ordinary log line isn't an entry" {
  expect read_text(each(`{"message":"r is slow"}`, `{"id":"r","event":"cache miss"}`, `"r"`))
    is none
}

test "a damaged entry is refused" {
  line = each(
    `{"id":"r","event":"start","time":"yesterday","host":"w"}`,
    `{"id":"r","event":"start","time":"1970-01-01T00:00:00Z"}`,
    `{"id":"","event":"start","time":"1970-01-01T00:00:00Z","host":"w"}`,
    `{"id":"r","event":"start","time":"1970-01-01T00:00:00Z","host":"w","kind":"cron"}`,
  )
  expect read_text(line) fails json.Error { .. }
}
