// request-story REQUEST
//
// Searches two log services for a request, and prints its calls as a nested timeline.
import cli
import client
import io
import ./entries { FirstAttempt, Id }
import ./missing
import ./report
import ./search { Findings }
import ./service { Service }
import ./story { Story }
import ./trail
import ./wording { safe }

// Shows where one request's time went, and which pieces of its story are missing.
data Options {
  request: Id,                      // the request's identifier
  wait: NotNegative = 15s,          // keep asking for missing pieces for this long
  interval: Positive = 2s,          // pause for this long before asking again
  timeout: Positive = 20s,          // give up on one search after this long
  limit: Positive = 60s,            // stop a round of searches after this long
  first_attempt: FirstAttempt = 1,  // the number that the logs give a first try, 0 or 1
  min: NotNegative = 0s,            // hide the calls that took less than this
}

Options is cli.Cli { request as "REQUEST" }

type NotNegative = Duration where it >= 0s, "can't be negative"
type Positive = Duration where it > 0s, "must be more than 0s"

table Outcome    | exit_code: u8 {
  whole          | 0
  pieces_missing | 1
  bad_setting    | 2
  search_failed  | 3
  not_found      | 4
}

spec fn outcome_of(assembled: Story?, findings: Findings) -> Outcome {
  if not findings.failures.is_empty() { return :search_failed }
  told = assembled else return :not_found
  if missing.lacks_nothing(told) and findings.unreadable.is_empty() and findings.unfollowed == 0 {
    :whole
  } else {
    :pieces_missing
  }
}

fn tell(request: Id, findings: Findings, least: Duration) -> Outcome {
  claim if result == :whole {
    findings.failures.is_empty()
      and findings.unreadable.is_empty()
      and findings.unfollowed == 0
      and not findings.entries.is_empty()
      and missing.is_complete(findings.entries)
  }

  claim if story.assemble(request, findings.entries, findings.shared_ancestors) returns assembled {
    result == outcome_of(assembled, findings)
  }

  claim before report.write(written, _, _, _) {
    written.shared_ancestors == findings.shared_ancestors
  }

  doubts = findings.doubts()
  told = story.assemble(request, findings.entries, findings.shared_ancestors) else {
    for doubt in doubts { warn(doubt) }
    warn("no entries were found for {request}")
    return if findings.failures.is_empty() { :not_found } else { :search_failed }
  }

  report.write(told, findings, least, line => Console.print(line))
  if not findings.failures.is_empty() { return :search_failed }
  if not doubts.is_empty() or not missing.pieces(told).is_empty() { return :pieces_missing }
  proof missing.whole_story_is_complete(told, findings.entries)
  :whole
}

fn warn(message: Str) { io.print_error("request-story: {safe(message)}") }

fn connect(timeout: Duration, first_attempt: FirstAttempt) -> List<Service> {
  [service.app_logs(timeout, first_attempt), service.job_logs(timeout, first_attempt)]
}

pub fn main() -> u8 {
  // Once it has searched, it only exits with 0 if all that the search found makes a whole story.
  claim if result == 0 {
    after search.gather(_, _, _, _) returned _ { last tell returned :whole }
  }

  claim before tell(request, told_of, _) { trail.all_belong(told_of.entries, request) }
  claim before tell(_, told_of, _) {
    last search.gather returned found and identical(found, told_of)
  }

  options = cli.read<Options>("request-story") catch e { return cli.report(e) }
  services = connect(options.timeout, options.first_attempt) catch e {
    return io.report(Outcome.bad_setting.exit_code, "request-story: {e}")
  }

  // The report gives each failure once, so the client needn't log every attempt.
  with Http = client.new_pool(quiet: true) {
    patience = search.Patience {
      wait: options.wait,
      interval: options.interval,
      limit: options.limit,
    }

    findings = search.gather(services, options.request, patience, reason => {
      warn("asking again: {reason}")
    })

    tell(options.request, findings, options.min).exit_code
  }
}
