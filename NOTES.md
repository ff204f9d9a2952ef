# Notes

## Rules that must always hold
1. Every call that was found is shown once: under its recorded parent, or under a marked gap if that
   parent is missing. If that parent is split, it's under one of its tries. Every try that's found is
   shown once, under its call. `--min` may count one as hidden instead, by rule 7, but never the parent
   of a line that's shown.
2. Time in which child calls overlap is never subtracted twice from their parent's time.
3. Any clock adjustment is shown beside the original reading, and no clock is adjusted if every call
   already lies within its parent, with its own entries in order. If the parent's start is missing,
   that means that the call doesn't begin before any of its other ancestors. A split call's child need
   only fit the whole call. If a caller gave up, the start and finish may come after `received`. No clock
   is adjusted just because work went on after its caller gave up, on a call, a try, a whole split call
   or one run of an unsplit call.
   `--min` hides a call's readings with it, but never all of an adjusted clock's, or a shown line's end.
4. The chain of calls adds up to the total wait, and never blames a call for time when it wasn't
   running. No try is blamed for a pause in which none was running, and the cost of retries never
   counts a moment twice.
5. I'm never told that a story is whole when a piece is known to be missing, or a search failed or was
   cut short. A try that's known to be missing is such a piece. If every call and try logged all its
   entries, and they were all found, I'm never told that a piece is missing.
6. Another request's calls are never mixed into mine. A call is only shown if it's one of my request's
   calls, as defined below, or an ancestor of one. If it's tagged with another request, I'm told so.
   A batch that's known to be shared is never reported as my wait.
7. `--min` only changes what's printed. A call that isn't short is never hidden, and every call that's
   shown has the same figures as without it. The calls that are shown, and those counted as hidden, add
   up to all that would be shown without it.

## Other rules

### Which calls are shown, and where
- A request's calls are the one with its identifier, those tagged with it, and all that descend from
  those. One that's tagged with another request is treated like the rest, and has a remark that names
  that request. So asking about a sub-call puts that remark on each call that's tagged with its
  enclosing request. Ancestors are shown too. Their other children are only counted, and the report
  says that they aren't subtracted from their time.
- If no call has the request's identifier or names it as a parent, the earliest call with no parent
  stands for the request, or else the first gap. If that's shared, or another request's call is shown
  before the first that's tagged with this one, that first one stands for it instead. If none is
  tagged, the first line that isn't shared does. Any other call with no parent is shown at the top
  level, and marked.
- If a call's entries name several parents, the one on its earliest kind of event is used, and the
  others are noted. Only that one can be a missing piece, but all of them are shared if the call is. If
  parents form a loop, one call of the loop is shown under a gap that's marked as a loop.

### Searching
- Each round asks about every identifier again, with a `--limit` of its own. So if a later round is cut
  short, the identifiers still to follow include those that only an earlier round searched for. The
  last round begins once `--wait` has passed, so a run can take longer than that. A service that fails
  isn't asked again until the next round, and only the last round's failures are reported.
- An entry that can't be read is a missing piece, since it may be this request's, but isn't waited for.
  A `sent` or a `received` that wasn't logged is never one. An entry that's in both services counts once.
- Times are kept to the microsecond, and control characters are shown as U+FFFD. An `attempt` has to be
  in range once `--first-attempt` is allowed for, so with 0, 1000000 is ignored.

### Times
- A job is in the background, with all of its tries, unless some answer to it was `received`. A
  background job and its tries are timed from their starts, and are never abandoned.
- A call with no start or no finish is taken to last at least as long as the calls that it waited for,
  even unanswered ones, so a call with no known end abandons none. But a try isn't stretched over
  children that may be another try's, because that one is missing or has no known beginning. By rule 4,
  that time goes to the call.
- A call that was answered, sent again and then not answered can be abandoned. A call that took no time
  doesn't divide a stretch in which none was running. An abandoned call that stands for the request
  keeps its whole time on the chain, by rule 4, and still has the note that its share is a guess.

### Retried calls
- An identifier that's used twice names one call. If it isn't split, its other readings are reported, and
  the pauses between its runs are its own time. Its time is only a bound if its first run has no start or
  no `sent`, or its last has no finish or no answer. If it lacks a whole run, the starts and finishes
  that were found only give bounds too.
- Answers with the same error are counted as sendings are, on the machine that logged most, so a proxy's
  copy excuses no second sending. Errors that are worded differently add up. If no `sent` was logged, the
  answers stand in for the sendings in finding spare runs, but never make a piece missing. A try that
  was itself sent again can have spare runs, but never lacks a whole run.
- A call that isn't split can lack tries, beyond those that its runs with no number could be. If a
  split call's first try is missing, a `sent` with no number still gives its exact start. A background
  job is instead said to have been queued for `at most` so long.
- A name, a parent, a tag or a kind is the whole call's, whichever try logged it, and so are the remarks
  on those, and a parent that's missing. Remarks on a reading, and on each different error, are below
  its try, or below the call if it has no number.
- The last `received` and the last `finish` say whether a caller gave up, by the clocks as far as they're
  known. If a try's `received` ties with one that has no number, the latter is the last. The caller
  didn't give up if it sent the call again, but a numbered `sent` after a split call's deadline is just a
  try that went on. A try that was only `sent` lacks its start and finish, unless it has an error on a
  `received` of its own. A call with no `sent` that only started after its caller gave up has no times.
- A split call's child is only out of order if it began before the whole call, but it can be said to
  outlast its try. A child or a try with no start in the timeline is placed by its first reading.

### Clocks
- The reference clock is that of the call that stands for the request, or of the first call below its
  gap, going by the times as they were read. With a shared batch, it's chosen again by the adjusted
  times. If those put another of my calls first, that one stands for the request, and gives the
  reference too unless it wouldn't be first by its own clock.
- Each machine has one adjustment for the whole story, and times that it can't put in order are noted.
  A clock that can't be right, by the request's own, is moved far enough to leave the others alone.
- A call that seems to end after its parent is taken to be on a fast clock if setting that back makes it
  fit, and the report says that this was assumed. It's left alone if it was `sent` and never answered,
  if its caller gave up, or if its parent has no known end.
- Runs on different machines are put in order by what the calls and tries that ran once show of those
  clocks, or by the one adjustment that makes everything fit. That one isn't used if it would change
  which starts and finishes are missing.
- A retried call's child has to lie between the first start and the last finish of any run. Where a run
  or a try that lacks those may have gone further, the call's `sent` or `received` stands in. If a sending
  was answered with an error by the first start that was found, a child need only begin after the first
  `sent`, but one that reads earlier still is moved to that start. There's no limit on the end if a try or
  a sending timed out and may lack its finish. Nor is there if the caller gave up on the whole call, and a
  try is missing or has neither a finish nor an answer.
