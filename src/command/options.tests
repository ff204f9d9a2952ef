// The command line and the settings.
import server/scenarios { CommandResult, Peers, run_command }
import ../main
import ./services { Logs, with_services }

with scenarios
with Peers = Logs {}

// No setting is given, so even options that are right end in a refusal.
fn is_refused(arguments: Str, message: Str) -> Bool {
  var run = CommandResult {}
  scenarios.run(main.main, autostart: false, () => { run = run_command(arguments) })
  run.exit_code == 2 and run.stdout == "" and run.stderr.contains(message)
}

test "a wrong option or operand is refused, with the reason" {
  (arguments, message) = each(
    ("", "too few arguments"),
    ("--wait 0s", "REQUEST"),
    ("r s", "too many arguments"),
    ("r --verbose", "unknown option"),
    ("r --wait 15", "length of time"),
    ("r --interval", "needs a value"),
    ("r --interval 0s", "more than 0s"),
    ("r --timeout 0s", "more than 0s"),
    ("r --timeout soon", "length of time"),
    ("r --limit", "needs a value"),
    ("r --limit 0s", "more than 0s"),
    ("r --limit soon", "length of time"),
    ("r --first-attempt", "needs a value"),
    ("r --first-attempt 2", "0 or 1"),
    ("r --first-attempt=-1", "0 or 1"),
    ("r --min", "needs a value"),
    ("r --min 10", "length of time"),
    ("r --min soon", "length of time"),
    ("r --min -1s", "length of time"),
    ("r --min=-1ms", "length of time"),
  )
  expect is_refused(arguments, message)
}

test "with options that are right, it's the missing setting that's refused" {
  arguments = each(
    "r --wait=0s --interval=250ms --timeout=1s",
    "r --wait 5m --limit 250ms",
    "r --first-attempt 0",
    "r --first-attempt=0 --wait 15s",
    "--first-attempt 1 r --wait 0s",
    "r --min 10ms",
    "--min=0s r --wait 0s",
  )
  expect is_refused(arguments, "APP_LOGS_URL")
}

test "a wrong command line or setting exits with 2, even if the services are there" {
  with_services(() => {
    expect run_command(
      each("", "''", "R --timeout 0s", "R --interval 0s", "R --wait=-1s", "JOB_LOGS_URL=nowhere R")
    ).exit_code == 2
  })
}
