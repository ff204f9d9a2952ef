// Which calls the chain blames for the wait.
import server/scenarios { CommandResult, Peers, run_command }
import ../samples { ran, unanswered }
import ./services { Logs, chain_heading, log, nothing_missing, report_of, with_services }

with scenarios
with Peers = Logs {}

test "a hedged call that was abandoned doesn't take the blame for what came after it" {
  with_services(() => {
    log("app", ran("r", "", "web", 0, 1000) + unanswered("h1", "r", 100, 5000))
    log("app", ran("h2", "r", "api", 200, 300) + ran("pay", "r", "bank", 310, 990))
    stdout = """
      r took 1000 ms.

      Timeline, in ms from 2027-01-06T09:00:00.000Z on web
        start  took   own
      *     0  1000   100  |████████████████████|  r on web
      *   100  4900  4900  |  ██████████████████>  │ h1 on api
                                                   │ │ - its caller logged no answer
                                                   │ │ - it outlasted its parent by 4000 ms
      *   200   100   100  |    ██              |  │ h2 on api
      *   310   680   680  |      ██████████████|  │ pay on bank

      {chain_heading}
        120   12%  r
        100   10%  │ h1 [never answered, so its share is a guess]
        100   10%  │ h2
        680   68%  │ pay

      No piece is known to be missing.

      """
    expect run_command("r --wait 0s") == CommandResult { stdout }
  })
}

test "a call that timed out is blamed until its fallback began" {
  with_services(() => {
    log("app", ran("r", "", "web", 0, 1000) + unanswered("c", "r", 100, 5000))
    log("app", ran("f", "r", "db", 610, 990))
    expect run_command("r --wait 0s").stdout.split_text("\n\n").get(2) == """
      {chain_heading}
        110   11%  r
        510   51%  │ c [never answered, so its share is a guess]
        380   38%  │ f
      """
  })
}

test "a call that timed out is blamed to the end, if the only other call was early and short" {
  with_services(() => {
    log("app", ran("r", "", "web", 0, 1000) + unanswered("c", "r", 100, 5000))
    log("app", ran("f", "r", "db", 110, 150))
    expect run_command("r --wait 0s").stdout.split_text("\n\n").get(2) == """
      {chain_heading}
        100   10%  r
        900   90%  │ c [never answered, so its share is a guess]
      """
  })
}

test "a call's share of the chain can be larger than its own time" {
  children =
    ran("x", "r", "db", 0, 10) + ran("y", "r", "db", 0, 900) + ran("z", "r", "db", 400, 950)
  report = report_of(1000, children)
  expect report.exit_code == 0 and report.rest == [nothing_missing]
  expect report.timeline[0] == "0 1000 50 r on web"
  expect report.chain == ["440 r", "10 │ x", "550 │ z"]
}
