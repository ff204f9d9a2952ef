import ./entries { Entry }
import ./samples { as_job, numbered, ran }

fn cost_of(entries: [Entry]) -> Duration {
  told = story.assemble("r", entries) else panic("there are entries")
  cost(told, chain.find(told))
}

fn run(attempt: Attempt, start: Int, finish: Int) -> List<Entry> {
  numbered(attempt, ran("c", "r", "web", start, finish))
}

test "a try only counts if a higher one is on the chain" {
  request = ran("r", "", "web", 0, 1000)
  expect cost_of(request + run(1, 100, 900) + run(2, 200, 300)) == 0s
  expect cost_of(request + run(1, 0, 50) + run(2, 100, 900) + run(3, 200, 300)) == 100ms
  expect cost_of(request + run(2, 0, 50) + run(1, 100, 900)) == 850ms
}

test "another call's tries make no difference" {
  other = numbered(7, ran("d", "r", "web", 950, 960))
  expect cost_of(ran("r", "", "web", 0, 1000) + run(1, 0, 50) + run(2, 60, 900) + other) == 60ms
}

test "a job that's asked about by its own identifier has the cost of its own retries" {
  job = numbered(1, ran("r", "", "w1", 0, 100)) + numbered(2, ran("r", "", "w2", 900, 950))
  expect cost_of(as_job(job)) == 900ms
}
