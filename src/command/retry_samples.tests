// Retried calls that several of these files use. Unless they say otherwise, r's call c is retried.
import ../entries { Attempt, Entry }
import ../samples { as_job, asked, failing, logged, numbered, ran, tried }

pub fn timed_out() -> List<Entry> {
  failing(:received, "timeout", asked("c", "r", "web", 100, 600))
}

pub fn run_with(error: Str, host: Str, start: Int, finish: Int) -> List<Entry> {
  failing(:finish, error, ran("c", "r", host, start, finish))
}

// What web logs of one sending of c. An `error` of "" stands for none.
pub fn sending(attempt: Attempt?, sent: Int, received: Int, error: Str = "") -> List<Entry> {
  entries = asked("c", "r", "web", sent, received).map(entry => Entry { ..entry, attempt })
  if error.is_empty() { entries } else { failing(:received, error, entries) }
}

pub fn first_and_second() -> (Attempt?, Attempt?) {
  if each(false, true) { (1, 2) } else { (none, none) }
}

pub fn backoff() -> List<Entry> {
  failing(:finish, "deadlock", tried(1, "a", 10, 210))
    + tried(2, "b", 2700, 2900)
    + ran("q1", "c", "db", 20, 200)
    + ran("q2", "c", "db", 2710, 2800)
}

pub const backoff_timeline: List<Text> = [
  "0 3000 110 r on web",
  "10 2890 2490 │ c",
  "10 200 20 │ │ try 1 of c on a",
  "│ │ │ - error: deadlock",
  "│ │ │ - 4 ms of this was in transit or in a queue",
  "20 180 180 │ │ │ q1 on db",
  "2700 200 110 │ │ try 2 of c on b",
  "│ │ │ - 4 ms of this was in transit or in a queue",
  "2710 90 90 │ │ │ q2 on db",
]

pub const backoff_chain: List<Text> = [
  "110 r",
  "2490 │ c [between tries]",
  "20 │ │ try 1 of c [error: deadlock]",
  "180 │ │ │ q1",
  "110 │ │ try 2 of c",
  "90 │ │ │ q2",
]

pub fn slow_try() -> List<Entry> { numbered(1, timed_out() + ran("c", "r", "a", 102, 5000)) }

pub fn refused_try() -> List<Entry> {
  numbered(2, failing(:received, "refused", asked("c", "r", "web", 650, 655)))
}

pub fn refused_then(run: [Entry]) -> List<Entry> {
  sending(none, 10, 15, "refused") + sending(none, 2700, 2900) + run
}

pub fn retried_job() -> List<Entry> {
  as_job([logged("j", "r", :sent, "web", 900)])
    + numbered(1, ran("j", "r", "w1", 1000, 1100))
    + numbered(2, ran("j", "r", "w2", 31_000, 31_200))
}

pub fn retried(id: Str) -> List<Entry> {
  numbered(1, failing(:finish, "boom", ran(id, "", "w1", 0, 500)))
    + numbered(2, ran(id, "", "w2", 900, 1200))
}

pub fn retried_request() -> List<Entry> { retried("r") + ran("q", "r", "db", 950, 1100) }
