# Notes

## Open questions about the spec
- **What if two machines log the same answer with an error?** Read to the letter, each would excuse a
  sending, and a proxy's logs would hide a lost run, against rule 5. So answers with the same error are
  counted as sendings are, on the machine that logged most. Errors that are worded differently add up.
- **May the children of a sending that left no logs be early too?** The ticket only lets them be late.
  But one that began between that sending and the next run's start moved a right clock as well, even if
  the caller had given up by then, against rule 3. So if an error came before the first start that was
  found, a child need only begin after the first `sent`. One that reads earlier still is moved as before,
  to the first start.
- **Which log services?** SPEC.md names none, so both are taken to answer one small search API,
  which README.md gives. Another product needs a change to src/service.stet, or an adapter.
- **What if recorded parents form a loop?** Those calls can't all be under their parents, so one of
  them is shown under a gap that's marked as a loop.
- **A fast clock, or a timeout?** With only starts and finishes, a call that seems to end after its
  parent could be either. It's taken to be a fast clock if setting that back makes the call fit, and
  the report says that this was assumed. A call that was `sent` and never answered is left alone,
  and so is one whose caller gave up.

## Rules that must always hold
1. Every call that was found is shown once: under its recorded parent, or under a marked gap if that
   parent is missing. If that parent is split, it's under one of its tries. Every try that's found is
   shown once, under its call. `--min` may count one as hidden instead, by rule 7, but never the parent
   of a line that's shown.
2. Time in which child calls overlap is never subtracted twice from their parent's time.
3. Any clock adjustment is shown beside the original reading, and no clock is adjusted if every call
   already lies within its parent, with its own entries in order. If the parent's start is missing,
   that means that the call doesn't begin before any of its other ancestors. A split call's child need
   only fit the whole call. If a caller gave up, the start and finish may come after `received`. No clock
   is adjusted just because work went on after its caller gave up, on a call, a try, a whole split call
   or one run of an unsplit call.
   `--min` hides a call's readings with it, but never all of an adjusted clock's, or a shown line's end.
4. The chain of calls adds up to the total wait, and never blames a call for time when it wasn't
   running. No try is blamed for a pause in which none was running, and the cost of retries never
   counts a moment twice.
5. I'm never told that a story is whole when a piece is known to be missing, or a search failed or was
   cut short. A try that's known to be missing is such a piece. If every call and try logged all its
   entries, and they were all found, I'm never told that a piece is missing.
6. Another request's calls are never mixed into mine. A call is only shown if it's one of my request's
   calls, as defined below, or an ancestor of one. If it's tagged with another request, I'm told so.
   A batch that's known to be shared is never reported as my wait.
7. `--min` only changes what's printed. A call that isn't short is never hidden, and every call that's
   shown has the same figures as without it. The calls that are shown, and those counted as hidden, add
   up to all that would be shown without it.

## Other rules
- A request's calls are the one with its identifier, those tagged with it, and all that descend from
  those. Their ancestors are shown too, but an ancestor's other children are only counted. They
  aren't subtracted from its time, and the report says so.
- A call that I started is mine even if it's tagged with another request. It's timed and blamed like
  any other, and a remark below it names the other request.
- Asking about a sub-call marks its enclosing request as another, on every call that's tagged with it.
- If no call has the request's identifier or names it as a parent, the earliest call with no parent
  stands for the request, or else the first gap. If that's shared, or another request's call is shown
  before the first that's tagged with this one, that first one stands for it instead. If none is
  tagged, the first line that isn't shared does. Any other call with no parent is shown at the top
  level, and marked.
- If a shared call's entries name several parents, all of them are shared.
- The reference clock is that of the call that stands for the request, or of the first call below its
  gap. It's chosen by the times as they were read, before any is adjusted. With a shared batch, it's
  chosen again by the adjusted times. If those put another of my calls first, that one stands for the
  request, and gives the reference too unless it wouldn't be first by its own clock.
- A story that looks whole is accepted once a further round adds nothing. So a call that's indexed
  later than that, and that nothing else mentions, isn't found. A longer `--interval` helps.
- The last round begins once `--wait` has passed, so a run can take longer than that. A service that
  fails isn't asked again until the next round, and only the last round's failures are reported.
- Each round has its own `--limit`, and asks about every identifier again. So if a later round is cut
  short, the identifiers still to follow include those that only an earlier round searched for.
- An entry that's in both services counts once. If a call's entries name several parents, the one on
  its earliest kind of event is used, and the others are noted. Only that one counts as a missing
  piece if it has no entries. A `sent` or a `received` that wasn't logged is never a missing piece.
- An entry that can't be read counts as a missing piece, since it may be this request's, but isn't
  waited for.
- A job whose answer was `received` isn't in the background, and counts as any other call does.
- A call's own time includes its time in transit, if its caller logged `sent` or `received`.
- A call with no start or no finish is taken to last at least as long as the calls that it waited for.
  That includes one that was never answered, so a call with no known end abandons none.
- A call that was answered, sent again and then not answered can be abandoned. One that finishes just
  as its parent does isn't. A call that took no time doesn't divide a stretch in which none was running.
- An abandoned call that stands for the request keeps its whole time on the chain, by rule 4, and has
  the note that its share is a guess.
- An identifier that's used twice names one call, from its first sending or start to its last answer or
  finish. If it isn't split, the other entries are reported, the pauses between runs count as its own
  time, and a spare run that outlives the retry's answer is noted as out of order.
- If a retried call's last run has no finish or no answer, its time is only a lower bound. The same
  goes for a first run with no start, or no `sent`. Runs on different machines are put in order by
  what the calls and tries that ran once show of those clocks, or by the one adjustment that makes
  everything fit. That one isn't used if it would change which starts and finishes are missing.
- An `attempt` has to be in range once `--first-attempt` is allowed for. So with 0, 1000000 is ignored.
- If a call lacks a whole run, the starts and finishes that were found only give bounds on its times.
  Its children still have to fit its `sent` and `received`. A try's runs aren't counted against its sendings.
- A try that was itself sent again can have spare runs, as an unsplit call can. If no `sent` was logged,
  the answers stand in for the sendings when spare runs are counted, but never make a piece missing.
- A call that isn't split can lack a try. Each run with no number may be one of the tries that seem to
  be missing, so only those beyond that are counted. Its figures don't change.
- A try never lacks a parent. If a split call does, that's one missing piece, of the call.
- A name, a parent, a tag or a kind is the whole call's, whichever try logged it, and so are the remarks
  on those. Remarks on a reading or an error are below its try, or below the call if it has no number.
- A background job's tries are timed from their starts, and are never abandoned. If any answer to a job
  was `received`, none of its tries is in the background.
- For clocks, a split call's child has to lie between the first start and the last finish of any try.
  Where a try that lacks those may have gone further, the call's `sent` or `received` stands in. There's no
  limit on the end if the caller gave up on the whole call, and a try is missing or has neither a finish
  nor an answer. Nor is there, split or not, if a try or a sending timed out and may lack just its finish.
- A split call's child is only out of order if it began before the whole call, but it can be said to
  outlast its try.
- A child or a try with no start in the timeline is placed by its first reading.
- A try with no known beginning or end isn't stretched over children that may be another try's, because
  that one is missing or has no known beginning. By rule 4, the time goes to the call instead.
- If the first try is missing, a `sent` with no number still gives a waited-for call its exact start.
  A background job is then said to have been queued for `at most` so long.
- Where an event was logged twice, the last `received` and the last `finish` say whether the caller
  gave up. It didn't if it sent the call again. A call with no `sent` that only started after its
  caller gave up has no times.
- A split call's last `received` goes by the clocks as far as they're known. If a try's has the same
  reading as the one with no number, that one counts as the last.
- A numbered `sent` after a split call's deadline is a try that went on, so the call still ends at the
  deadline. One with no number means that the caller didn't give up.
- A try that was only `sent` before the deadline passed lacks its start and finish, unless it has an
  error on a `received` of its own.
- Each machine has one adjustment for the whole story. Times that it can't put in order are noted.
- A clock that can't be right, by the request's own, is moved far enough to leave the others alone.
- If either of two clocks could be wrong, the one that's behind is set forward.
- A fast clock below a call with no finish is left alone, as that call may have hung. If the clock is
  really 5 s fast, the call is said to have taken at least 5 s too long.
- Short calls below a gap are counted on the gap. A hidden split call and each of its tries count as one each.
- A short call that's tagged with another request is hidden like any other, with the remark that says so.
- Times are kept to the microsecond. Control characters from a log are shown as U+FFFD.
