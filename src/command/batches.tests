// A request whose ancestor also ran other requests' calls.
import server/scenarios { Peers, run_command }
import ../entries { Entry }
import ../samples { ran, tagged }
import ./services { Logs, chain_heading, log, with_services }

with scenarios
with Peers = Logs {}

test "a batch that also ran another request's call is shown, but isn't reported as the wait" {
  is_batch_logged = each(true, false)
  with_services(() => {
    if is_batch_logged { log("jobs", ran("batch", "", "worker", 0, 60_000)) }
    log("app", tagged("r", ran("s", "batch", "api", 100, 600)))
    log(each("app", "jobs"), tagged("other", ran("o", "batch", "api", 700, 59_000)))
    run = run_command("r --wait 0s")
    expect run.stdout.starts_with(
      "s took 500 ms.\n\nTimeline, in ms from 2027-01-06T09:00:00.100Z on api\n"
    )
    expect run.stdout.contains("{chain_heading}\n  500  100%  s\n\n")
    expect run.stdout.contains("\n  1 other call under batch\n")
    expect run.stdout.contains(if is_batch_logged { "batch on worker" } else { "[gap] batch" })
    expect run.exit_code == if is_batch_logged { 0 } else { 1 }
  })
}

test "a parent whose other calls have no tag still stands for the request" {
  with_services(() => {
    log("jobs", ran("batch", "", "worker", 0, 60_000))
    log("app", tagged("r", ran("s", "batch", "api", 100, 600)))
    log("app", ran("o", "batch", "api", 700, 59_000))
    run = run_command("r --wait 0s")
    expect run.exit_code == 0 and run.stdout.starts_with("batch took 60000 ms.")
  })
}

type Tag = untagged | mine | anothers

// `parent` picks one of the earlier calls. An untagged call may have lost its entries.
data Planned { parent: u8, tag: Tag, is_lost: Bool }
type Plan = List<Planned> where it.size <= 8

fn Planned.entries(self, at: Int, parent: Int?) -> List<Entry> {
  call = ran("c{at}", parent.map(it => "c{it}") else "", "host{at}", at, 100 - at)
  match @tag {
    :untagged => if @is_lost { [] } else { call }
    :mine => tagged("R", call)
    :anothers => tagged("Q", call)
  }
}

fn lineage(parents: [Int?], at: Int) -> List<Int> {
  var found: List<Int> = [at]
  while parents[found[found.size - 1]] is some(parent) { found.push(parent) }
  found
}

test "the request's first call replaces an ancestor just when that's known to be shared" (
  around: Plan,
  parent_of_mine: u8,
  parent_of_theirs: u8,
) {
  var plan: List<Planned> = [Planned { parent: 0, tag: :untagged, is_lost: each(false, true) }]
  plan += around
  plan.push(Planned { parent: parent_of_mine, tag: :mine, is_lost: false })
  plan.push(Planned { parent: parent_of_theirs, tag: :anothers, is_lost: false })

  var calls = List<List<Entry>>(), parents = List<Int?>()
  for at, planned in plan {
    parent: Int? = if at == 0 { none } else { Int(planned.parent) % at }
    calls.push(planned.entries(at, parent))
    parents.push(if calls[at].is_empty() { none } else { parent })
  }

  all = List.filled_by(plan.size, at => at)
  mine = all.filter(at => lineage(parents, at).any(above => plan[above].tag == :mine))
  shown = mine.flat_map(at => lineage(parents, at))
  left_out = all.filter(at => not shown.has(at))
  shared = left_out
    .filter(at => plan[at].tag == :anothers and parents[at] is some(parent) and shown.has(parent))
    .flat_map(at => lineage(parents, at))

  with_services(() => {
    for at in shown { log("app", calls[at]) }
    alone = run_command("R --wait 0s").stdout.lines().map(line => "{line}")
    for at in left_out { log("jobs", calls[at]) }
    together = run_command("R --wait 0s").stdout.lines().map(line => "{line}")
    if shared.any(at => alone[0].starts_with("c{at} took")) {
      in_order = together[4..].filter_map(line => all.find_where(at => line.contains(" c{at} on ")))
      first = in_order.first_where(at => plan[at].tag == :mine) else panic("one is mine")
      expect together[0] == "c{first} took {100 - 2 * first} ms."
      expect together[2].ends_with(" on host{first}")
    } else {
      expect together[..3] == alone[..3]
    }
  })
}
