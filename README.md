# request-story

Give it the identifier of one slow request. It searches two log services, follows the calls and
background jobs that the request started, and asks again for entries that are indexed late. Then it
prints a nested timeline, the chain of calls that determined the wait, and what's missing.

## Running it

    stet build
    python3 demo/checkout.py tmp/main req-42 --wait 3s

That runs it against two stand-in services, and prints:

```text
POST /checkout (req-42) took 1250 ms.

Timeline, in ms from 2027-01-06T09:00:00.000Z on web-1
  start  took   own
*     0  1250    80  |████████████████████|  POST /checkout (req-42) on web-1
*    10    50    50  |█                   |  │ check session (c1) on auth-1
*    70   240   240  | ████               |  │ reserve stock (c2) on stock-1
     70   120   120  | ██                 |  │ quote tax (c3) on tax-1
*   320   880   130  |     ██████████████ |  │ charge card (c4) on pay-1
                                             │ │ - clock: start read 2027-01-06T09:00:02.823Z on pay-1, adjusted by -2498 ms
                                             │ │ - clock: finish read 2027-01-06T09:00:03.698Z on pay-1, adjusted by -2498 ms
                                             │ │ - 5 ms of this was in transit or in a queue
*   340   750   750  |     ████████████   |  │ │ score fraud (c5) on risk-1
   1900   700  ≤700  |                    >  │ job send receipt (j1) on worker-3
                                             │ │ - it was queued for 690 ms
   1950    ≥0     ?  |                    >  │ │ deliver mail (c8) on mail-1 [finish missing]
   ≤100  ≥180     ?  |  ██                |  [gap] c6 [named as a parent, but has no entries]
    100   180   180  |  ██                |  │ lock rows (c7) on db-1

The chain that determined the wait (* above), and each call's share in ms
   80    6%  POST /checkout (req-42)
   50    4%  │ check session (c1)
  240   19%  │ reserve stock (c2)
  130   10%  │ charge card (c4)
  750   60%  │ │ score fraud (c5)

Clocks adjusted to agree with web-1
  pay-1 by -2498 ms (-2503 to -2498 would fit)

Missing
  deliver mail (c8): finish missing
  c6: named as a parent, but has no entries
  Time in calls that are cut off from the request may be counted as another call's own.
```

For your own logs, set `APP_LOGS_URL` and `JOB_LOGS_URL`, and run `tmp/main REQUEST`. If they need
bearer tokens, set `APP_LOGS_TOKEN` and `JOB_LOGS_TOKEN`. Both services are searched for everything.

| Option | Default | |
|-|-|-|
| `--wait` | 15s | How long to keep asking for missing pieces. `0s` searches once |
| `--interval` | 2s | The pause before asking again |
| `--timeout` | 20s | The limit on one search, with its pages and retries |
| `--limit` | 60s | How long a round of searching may go on beginning new searches |
| `--first-attempt` | 1 | The `attempt` that your logs give a first try, 0 or 1. With 0, each is read as one higher |
| `--min` | 0s | Hide the calls that took less than this |

A round always makes its first search, and finishes those under way. If identifiers are still due at
`--limit`, that round is the last, whatever `--wait` says. All that was found is reported, and Missing
says how many identifiers were still to follow.

It exits with 0 if no piece is known to be missing, 1 if some are or the search stopped at `--limit`,
2 for a wrong option or setting, 3 if a service couldn't be searched (it still prints what it found),
and 4 if nothing was found. An error in the logs makes no difference to that.

## Reading the report

- If the identifier only tags calls, their untagged ancestor stands for the request, unless it's
  shared. An ancestor is shared if one entry both names it as the parent of a call that's left out,
  and tags that call with another request. All that's above it is shared too. The first call that's
  tagged with yours then stands for the request and gives the reference clock, so the headline and the
  chain cover only that first call. The batch is still shown. Left-out calls with no tag don't make a
  parent shared. NOTES.md has the one case where wrong clocks leave another machine as the reference.
- `took` is how long the caller waited, and `own` is the part of that in which no child was running.
  Background jobs (`░`) aren't subtracted, and are never blamed for another call's wait. If a call
  was never answered, `took` runs to its finish, though its caller may have given up sooner.
- `≥` and `≤` mark figures that are only bounds, because an entry is missing. They rest on the calls
  below, so one of those that timed out, or whose clock is wrong unnoticed, can make them false.
- The bars cover the request. `<` or `>` means that a call went on outside it.
- Times are by the clock of the machine that's named above the timeline, which is the request's own
  if that's known. Another machine's clock is adjusted only as far as is needed to put events in a
  possible order, so the true error may be larger. If either of two clocks could be the wrong one,
  the one that's behind is set forward.
- The chain works back from the end of the request, each time taking the call that ended nearest to
  the moment reached. A call that outlasted its parent counts as ending with it. Logs don't say what
  waited for what, so this is a judgement from the times.
- A call is abandoned if it isn't a background job, was `sent` and never answered, and was still
  running when its parent ended, by the timeline. Between its last `sent` and its parent's end, take
  the longest stretch in which none of the parent's other waited-for calls was running, abandoned ones
  aside, or the latest on a tie. For the chain, the call counts as ending where that stretch ends, or
  when it was last sent if there's none. Its line there says `never answered, so its share is a guess`,
  and the timeline keeps its whole time. A parent's own long work after a hedge still looks like waiting.

## Hiding short calls

With `--min 10ms`, a call, job or try is short if its `took` is exact and less than 10 ms, it has no
error, and its line isn't marked as missing anything. A line at the top level is never short, and nor is
the one that stands for the request.

- The timeline hides short calls, with their remarks. Each is counted on its nearest ancestor that's
  shown, in a last remark such as `400 short calls hidden`.
- A short call stays if a call below it is shown, so that each is still under its own parent.
- The chain leaves out the same calls. Those that were on it share its last line, `400 short calls`.
- The list of clocks still has every adjustment. It also gives a hidden reading, as in
  `q1 is hidden: start read …`, if an adjusted machine has none in the timeline, or if a line that's
  shown begins or ends at an adjusted one.
- The search, the headline, the cost of retries, the figures of the calls that are shown, the list under
  Missing and the exit code are as they'd be without the option.

## Retries and errors

- A call or job is split into tries if one of its entries has an `attempt` above 1, and all its starts
  and finishes have one. A `sent` or `received` with none belongs to the whole call. The call keeps its
  line, with no machine, and its tries come below it, as `try 2 of c`. Each is treated as a call that it
  waited for, so its `own` is the time outside them, and its chain line says `between tries`.
- Numbers below the highest that have no entries are a missing piece, as in `2 tries missing`, and the
  figures that they could change are bounds. Nothing shows a lost try above the highest that's found.
- A call or try that has two readings for one event, and isn't split, runs from the first to the last.
  Its chain line says `logged more than once, so this may include pauses`.
- Each different error is a remark below its try or call, and a note on that one's chain line.
- If a try or unsplit call has an error on its `received` and none on its `finish`, its caller gave up.
  It may then start and finish after `received`, and if it has neither, neither is missing.
- A caller gave up on a whole split call if its last `received` has an error and no number, and its
  highest try has no error on a `finish`. The call ends there, with no remark on transit. Its tries may
  start and finish later, and one that ends later has `it outlasted its parent by N ms`.
- `Retries cost N ms of that.` follows the headline, unless N is 0. It adds up these shares of the
  chain, each once: split calls, each try with a higher try of its call on the chain, and all that's
  below those tries.

Two things here are guesses:
- **Which try a child belongs to.** Logs only name the call. A child goes under the highest-numbered
  try that began no later than it did, by the timeline, or else under the lowest. That's wrong for what
  a timed-out or hedged try does once the next has begun, for a job that only starts after that, and for
  the children of a try that was lost. A child's clock need only fit the whole call, so an error that's
  smaller than that goes unnoticed, and can also put it under the wrong try. A wrong guess changes the
  tries' `own`, the chain and the cost. If the last try found has no finish, it's taken to last as long
  as its children, even those of a later try that left no entries.
- **That a call finished after its caller gave up.** Its `received` then puts no limit on its machine's
  clock, so a fast clock can look like a late finish. `it finished N ms after its caller gave up` may be
  partly or wholly that clock's error, unless another call pins the clock down. So may the time by which
  a try outlasted a call that was given up.

One limit: if a proxy logs a try's answer after the client's deadline, the call's last `received` has a
number, so its caller isn't taken to have given up. The proxy's clock and the try's may then be set back
though they're right, and the report says that this was assumed.

## What the log services must answer

`POST /search` with `{"ids": ["req-42", "c4"]}` returns at least the log lines whose `id`, `parent`
or `request` is one of those, as `{"entries": [...], "next": "CURSOR"}`. While there's a `next`, it's
sent back as `cursor` for another page. An entry looks like this:

    {"id": "c4", "event": "start", "time": "2027-01-06T09:00:02.823Z", "host": "pay-1",
     "parent": "req-42", "request": "req-42", "name": "charge card", "kind": "call"}

- `event` is `start` or `finish`. The caller's machine may also log `sent` and `received` with the
  same `id`, which makes clock adjustments much more exact. Other lines are ignored.
- `host` is the machine whose clock gave the `time`.
- The last four fields are optional, may be empty, and need only be on one of a call's entries.
  `kind` is `call` or `job`. `request` lets a call be found even if its parent's entries are lost.
- Any entry may also have `attempt`, a whole number from 1 to 1,000,000, and `error`, a text that isn't
  empty. Other values of those two are ignored.

## What's proved and what's tested

The numbers are those of the rules in NOTES.md. The proofs start from the entries once they've been
read, and are about runs that finish.

1. **Each call is shown once.** Proved: the story has exactly one call for each identifier, whose
   parent, kind and readings come from its own entries. It's nested under that parent, or under a
   gap with that parent's identifier. A gap is marked as missing only if that parent has no entries.
   A call is under a gap that's marked as a loop only if it's its own parent, or its parent is shown
   below it. A split call has exactly one try for each number, directly under it, with that number's
   readings, and a child may be under one of its parent's tries. Only tested: which try that is, the
   order of tries, which entry is used when several disagree, and drawing the tree. With `--min`, a call
   may be counted instead of shown, by rule 7.
2. **Overlaps count once.** Proved: the figure for `own` is exactly the time that's covered by none
   of the children that the call waited for, and has `≤` just when one of those lacks a time, or the
   call is split and lacks a try. Each logged end of a call is its reading plus its machine's
   adjustment. Only tested: estimating an end that wasn't logged, finding the first and last runs of a
   call that was retried, and whether those are only bounds.
3. **Adjustments are shown.** Proved: each adjusted reading gets a remark with that reading and the
   adjustment that was used, and the timeline goes through every remark on the calls that it shows. No
   clock is adjusted if the calls already fit, and the reference never is. A try with no answer of its
   own fits however late it ends, if its caller gave up on the whole call. Only tested: which machine is
   the reference, which clocks are moved and how far, which of a split call's answers is the last, which
   of its readings its children have to fit, that each is remarked on by it or by a try, and the list of
   clocks at the end, with its hidden readings.
4. **The chain adds up.** Proved: the shares add up to the request's time, and each is time in which
   its call was running. No call is on the chain twice, and each but the first was waited for by an
   earlier one, so it's no background job, other than a try of one that you asked about. A child that
   ran in its parent's part of the wait is on the chain, unless it finished in a part that went to a
   sibling. Just the abandoned calls count as ending early for that. Only tested: when those end and
   the note on them, which of two overlapping children is chosen, and the order of the chain's lines.
   The cost of retries is proved to be the sum given above, and no more than the wait. A try is only
   blamed for time between its ends. That an estimated end takes in no pause is only tested.
5. **Missing pieces are never hidden.** Proved: the closing lines name each gap, missing start,
   missing finish, count of missing tries and unrecorded parent as what it is, and each failure that's
   reported to them. A parent counts as unrecorded just for a call at the top level, other than the
   request or its oldest ancestor, and so never for a try. The closing lines say so if the search
   stopped at `--limit`. They say that nothing is missing just when there's none of those, and no
   unreadable entry was reported. Only then can a search end with exit code 0, and no split call then
   skips a number. A round of searching only has no failure if every page was read, and then it says
   that it stopped just when an identifier was still due. Only tested: the words for each kind of
   piece and for stopping, counting the identifiers left, how many tries are missing, whether any are
   from a call that isn't split, the other exit codes, recognizing and passing on an unreadable entry,
   matching the starts and finishes of a call that ran twice, that nothing is missing if every call
   and try logged all its entries, and that following identifiers finds all of a request's calls
   (against a plain model).
6. **Other requests are kept out.** Proved: every entry that's reported on is for one of the
   request's calls or an ancestor of one. A call that's tagged with another request gets a remark
   that says so. If the identifier only tags calls, then from the line that stands for the request
   down, one of those comes before any call that's tagged only with others. That line is the first
   of those calls, or else isn't listed as shared. The list has each ancestor under which another
   request's call was seen and left out, and all above those. Only tested: that it has no others, and
   is passed on by the search, and counting the calls that were left out.
7. **`--min` only hides short calls.** Proved: a call is chosen for hiding just if it's short and has no
   child that's shown. Each is counted once, on its nearest ancestor that's shown, and the lines that are
   shown and those counts add up to the whole story. On the chain, each call that's shown keeps its share,
   no hidden one has a line, and the shares still add up to the wait. The exit code depends only on what
   the search found. Only tested: that the timeline prints just the lines and counts that were chosen,
   the count on the chain's last line and that it comes last, and that the headline, the cost of retries,
   the timeline's figures and the list under Missing are as without the option.

The proofs stop at those figures, remarks and lines. Writing a number as text, laying out the report
and printing it are only tested. One test reads the printed report back, and works out its figures
again from the entries. Also only tested: reading JSON, collecting errors, the notes on the chain,
escaping text from logs, retrying a search, time limits and when to ask again.

Checked at run time, by a panic: that a span doesn't run backwards, that indexes and sums are in
range, and that the rules kept for the clocks can all be met. Nothing proves that it never panics.

The built program is run on requests of 50,000 calls, of 2,000 levels and of 10,000 tries. It has only
been tried against stand-in services.
