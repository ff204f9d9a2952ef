# request-story

request-story shows an engineer on call where one slow request's time went. Give it the request's
identifier. It searches two log services, follows the calls and background jobs that the request
started, and asks again for entries that are indexed late. It allows for machines whose clocks disagree.
Then it prints a nested timeline, the chain of calls that determined the wait, and what's missing.

If you're on call, read [Reading the report](#reading-the-report), and look through
[Guesses and limits](#guesses-and-limits) before you act on a figure that surprises you.

## Running it

These commands build it, and run it against two stand-in services. They need Stet and Python 3.

    stet build
    python3 demo/checkout.py tmp/main req-42 --wait 3s

For about three seconds, it says on standard error that it's asking again. Then it prints this report,
and exits with 1 because two pieces never turned up.

```text
POST /checkout (req-42) took 1250 ms.

Timeline, in ms from 2027-01-06T09:00:00.000Z on web-1
  start  took   own
*     0  1250    80  |████████████████████|  POST /checkout (req-42) on web-1
*    10    50    50  |█                   |  │ check session (c1) on auth-1
*    70   240   240  | ████               |  │ reserve stock (c2) on stock-1
     70   120   120  | ██                 |  │ quote tax (c3) on tax-1
*   320   880   130  |     ██████████████ |  │ charge card (c4) on pay-1
                                             │ │ - clock: start read 2027-01-06T09:00:02.823Z on pay-1, adjusted by -2498 ms
                                             │ │ - clock: finish read 2027-01-06T09:00:03.698Z on pay-1, adjusted by -2498 ms
                                             │ │ - 5 ms of this was in transit or in a queue
*   340   750   750  |     ████████████   |  │ │ score fraud (c5) on risk-1
   1900   700  ≤700  |                    >  │ job send receipt (j1) on worker-3
                                             │ │ - it was queued for 690 ms
   1950    ≥0     ?  |                    >  │ │ deliver mail (c8) on mail-1 [finish missing]
   ≤100  ≥180     ?  |  ██                |  [gap] c6 [named as a parent, but has no entries]
    100   180   180  |  ██                |  │ lock rows (c7) on db-1

The chain that determined the wait (* above), and each call's share in ms
   80    6%  POST /checkout (req-42)
   50    4%  │ check session (c1)
  240   19%  │ reserve stock (c2)
  130   10%  │ charge card (c4)
  750   60%  │ │ score fraud (c5)

Clocks adjusted to agree with web-1
  pay-1 by -2498 ms (-2503 to -2498 would fit)

Missing
  deliver mail (c8): finish missing
  c6: named as a parent, but has no entries
  Time in calls that are cut off from the request may be counted as another call's own.
```

For your own logs, set `APP_LOGS_URL` and `JOB_LOGS_URL`, and run `tmp/main REQUEST`. If the services
need bearer tokens, set `APP_LOGS_TOKEN` and `JOB_LOGS_TOKEN`. Both are searched for everything, by the
API under [What the log services must answer](#what-the-log-services-must-answer).

| Option | Default | What it sets |
|-|-|-|
| `--wait` | 15s | How long to keep asking for missing pieces. With `0s`, it searches once. |
| `--interval` | 2s | The pause before asking again. |
| `--timeout` | 20s | The limit on one search, with its pages and retries. |
| `--limit` | 60s | How long a round of searching may go on beginning new searches. |
| `--first-attempt` | 1 | The `attempt` that your logs give a first try, 0 or 1. With 0, each is read as one higher. |
| `--min` | 0s | Calls that took less than this are hidden. |

A round always makes its first search, and finishes those under way. If identifiers are still due at
`--limit`, that round is the last, whatever `--wait` says. All that was found is reported, and Missing
says how many identifiers were still to follow.

| Exit code | What it means |
|-|-|
| 0 | No piece is known to be missing. The request itself may still have failed. |
| 1 | Some pieces are missing, or the search stopped at `--limit`. |
| 2 | An option or a setting is wrong. |
| 3 | A service couldn't be searched. What was found is still printed. |
| 4 | Nothing was found. |

## Reading the report

**The headline** says how long the request took. If retries were part of that wait, a second line says
how much they cost.

**The timeline** has a line for each call, under its parent, or under a `[gap]` if that parent is missing.
Remarks below a line give its errors, its adjusted clock readings and anything that's odd.
- `took` is how long the caller waited. If a call was never answered, it runs to the call's finish,
  though its caller may have given up sooner.
- `own` is the part of that in which no child was running. It includes the call's time in transit, if
  its caller logged `sent` or `received`.
- `≥` and `≤` mark figures that are only bounds, because an entry is missing, and `?` one that's unknown.
- The bars cover the request. `<` or `>` means that a call went on outside it.
- A background job is drawn with `░`. It isn't subtracted from its parent, and is never blamed for
  another call's wait.
- A retried call whose entries are numbered has its tries below it, as in `try 2 of c`. The call's own
  time is then the time between them. Any other retried call has one line, which includes the pauses.

**The chain** divides the whole wait among the calls that determined it, so look there first. It works
back from the end of the request, each time taking the call that ended nearest to the moment reached. A
call that outlasted its parent counts as ending with it. Each error is a note on its call's line.

**The clocks** that were adjusted come next. Times are by the machine that's named above the timeline,
which is the request's own if that's known. Another machine's clock is adjusted only as far as is needed
to put events in a possible order, and the original reading is shown below its call.

**Missing** lists each start, finish, try or parent that's known to be lost, and each search that failed.

## Guesses and limits

Logs don't say what waited for what, or whose clock is right. These are the ways in which a report can
mislead you as a result, often with no warning in the report itself.

### The headline and the calls
- **The wrong call can stand for the request,** if the identifier only tags calls. A small job with no
  parent is chosen over a long call whose parent is lost, and the headline and the chain are then only
  that job's. In a shared batch, they cover only the first of your calls.
- **A shared ancestor can be reported as your wait,** such as a long session. It's only known to be shared
  if another request's call has its parent and its tag on the same entry. Be wary of the headline if the
  report lists calls that were left out.
- **A call with two parents is shown under one,** and a remark names the other. If another request sent
  it first, it's off your chain, and the call of yours that waited for it is blamed instead.
- **Two requests that use the same call identifier are merged,** as if the call had been retried. The
  other request's calls may then be on your chain, and a right clock may be moved to make them fit.

### The chain
- **A call's share can be far larger than its `own`.** Time in which only a child that's off the chain
  was running goes to the parent. If children run from 0 to 10, 0 to 900 and 400 to 950 of a request of
  1000 ms, its `own` is 50 but its share is 440, and the longest child is left off.
- **When a caller abandoned a call is a guess,** and that call's line on the chain says so. A parent's own
  long work after a hedge looks like waiting for it.
- **A hedge that lost can take the blame.** If it finishes before its parent does, or just as it does, it
  isn't abandoned. It may then get most of the chain, and the calls that were really waited for none.
- **Which try a child belongs to is a guess,** as logs only name the call. A child goes under the
  highest-numbered try that began no later than it did, by the timeline, or else under the lowest. That's
  wrong for what a timed-out or hedged try does once the next has begun, for a job that only starts after
  that, and for the children of a try that was lost. A wrong guess changes the tries' `own`, the chain
  and the cost of retries. If the last try found has no finish, it's taken to last as long as its
  children, even those of a later try that left no entries.

### Clocks that are wrong
- **A clock's true error may be larger than its adjustment.** One that leaves everything in a possible
  order goes unnoticed. A child need only fit the whole of a retried call, so a small error can also put
  it under the wrong try.
- **If either of two clocks could be the wrong one, the one that's behind is set forward.** But if a
  clock can't be right by the request's own, and adjusting it alone makes everything fit, only it is
  adjusted, and as little as will do.
- **A fast clock under a background job goes unnoticed,** as a job may start late. The machines that the
  job called are set forward to match it, which moves all of their other calls too.
- **A fast clock can look like work that went on after its caller gave up.** That's so for any error
  that only the caller logs, even a 503. `it finished N ms after its caller gave up` may be partly or
  wholly the clock's error, unless another call pins that clock down. So may the time by which a try
  outlasted a call that was given up, or a child outlasted a call with a try or a sending that may have
  run without leaving a start or a finish. The machines that the fast one called may be set forward.
- **A bound can be false.** It rests on the calls below, and one of those may have timed out, or be on a
  wrong clock. If a request's finish is lost and its child's clock is 5 s fast, the request is said to
  have taken at least 5 s more than it did.
- **With several wrong clocks, a retried call's runs may be put in the wrong order.** A right clock may
  then be moved to make a child fit, and the child may go under the wrong try. It helps to log `sent` and
  `received` for each numbered try.

### Clocks that are right, but are moved
- **A server that logs its own timeout** puts an error on its finish, so its caller isn't taken to have
  given up. If it finished after the caller's deadline, its clock is set back.
- **If only the servers number their tries,** nothing shows which one timed out. A try that outlasts the
  last answer has its clock set back, which the report says was assumed. It may then push the try that
  gave the answer off the chain, and make the cost of retries too low.
- **If a proxy logs a try's answer after the client's deadline,** the client isn't taken to have given
  up. The proxy's clock and the try's may be set back, which the report says was assumed.
- **Which run of an unnumbered call was given up on is a guess.** A run on a fast clock looks just like a
  late one. If it's taken for that, the run that was really late moves its own clock.

### What's missing or hidden
- **A late call that nothing else mentions can be missed.** A story that looks whole is accepted once a
  further round adds nothing. A longer `--interval` helps.
- **A call that timed out and has no start or finish is taken never to have arrived,** even if it has
  children. Nothing is then said to be missing.
- **A lost try or run may not show.** Nothing shows a try above the highest that's found. A run that timed
  out, or whose error the caller words differently, can pass for one that was lost.
- **Entries are told apart by their readings.** One that both services have, to different precisions,
  counts twice. Two runs that finish on one machine with the same reading count once. Either can get a
  call marked `finish missing` when nothing is.
- **`--min` can hide trouble.** It hides a quick job that spent a long time in its queue, and a quick call
  whose `error` isn't text, such as `{"message": "refused"}`.

## The rules in detail

NOTES.md has the rules that must always hold, and the finer points of these.

### Shared batches
If the identifier only tags calls, their untagged ancestor stands for the request, unless it's shared. An
ancestor is shared if one entry both names it as the parent of a call that's left out, and tags that call
with another request. All that's above it is shared too. The first call that's tagged with yours then
stands for the request and gives the reference clock. The batch is still shown.

### Abandoned calls
A call is abandoned if it isn't a background job, was `sent` and never answered, and was still running
when its parent ended, by the timeline. Between its last `sent` and its parent's end, take the longest
stretch in which none of the parent's other waited-for calls was running, abandoned ones aside, or the
latest on a tie. For the chain, the call counts as ending where that stretch ends, or when it was last
sent if there's none. Its line there says `never answered, so its share is a guess`, and the timeline
keeps its whole time.

### Retried calls
- A call or job is split into tries if one of its entries has an `attempt` above 1, and all its starts
  and finishes have one. A `sent` or `received` with none belongs to the whole call. The call keeps its
  line, with no machine. Each try is treated as a call that it waited for, so the call's chain line says
  `between tries`.
- Numbers below the highest that have no entries are a missing piece, as in `2 tries missing`. For a split
  call, the figures that they could change are bounds.
- A call or try that has two readings for one event, and isn't split, runs from the first to the last.
  Its chain line says `logged more than once, so this may include pauses`.
- A call or job that isn't split needs a start and a finish for each sending. The sendings are those of
  the machine that logged most, with numbers or without, whichever are more. Each answer with an error
  excuses one, unless it pairs off with a finish that has the same error. With too few, the call has
  `start missing` or `finish missing`, and if it lacks both, its children needn't fit the runs that were
  found.
- If such a call has more runs than it needs, its caller may have given up on the spare ones. There's at
  most one for each excused sending, and only a run with no error on its finish can be spare. If several
  qualify, the last to finish are taken. Those runs and their children may start and finish after the
  last answer, which moves no clock and is noted as `out of order`.
- If a try or unsplit call has an error on its `received` and none on its `finish`, its caller gave up.
  It may then start and finish after `received`, and if it has neither, that sending lacks nothing.
- A try or a sending that was answered with an error, and has no start or finish, may still have run.
  The call's children may then be late by any amount, which moves no clock.
- A caller gave up on a whole split call if its last `received` has an error and no number, and its
  highest try has no error on a `finish`. The call ends there, with no remark on transit. Its tries may
  start and finish later, and one that ends later has `it outlasted its parent by N ms`.
- A call or try with more than one `sent` of its own, or more than one `received`, has no remark on time
  in transit, as that may be its caller's pause.
- `Retries cost N ms of that.` follows the headline, unless N is 0. It adds up the chain's shares for
  split calls, for each try with a higher try of its call on the chain, and for all that's below those
  tries. No share counts twice.

### Hiding short calls
With `--min 10ms`, a call, job or try is short if its `took` is exact and less than 10 ms, it has no
error, and its line isn't marked as missing anything. A line at the top level is never short, and nor is
the one that stands for the request.

- The timeline hides short calls, with their remarks. Each is counted on its nearest ancestor that's
  shown, which may be a gap, in a last remark such as `400 short calls hidden`. A split call and its
  tries count as one each.
- A short call stays if a call below it is shown, so that each is still under its own parent.
- The chain leaves out the same calls. Those that were on it share its last line, `400 short calls`.
- The list of clocks still has every adjustment. It also gives a hidden reading, as in
  `q1 is hidden: start read …`, if an adjusted machine has none in the timeline, or if a line that's
  shown begins or ends at an adjusted one.
- The search, the headline, the cost of retries, the figures of the calls that are shown, the list under
  Missing and the exit code are as they'd be without the option.

## What the log services must answer

Both services have to answer one small search API. Another product needs an adapter, or a change to
src/service.stet.

`POST /search` with `{"ids": ["req-42", "c4"]}` returns at least the log lines whose `id`, `parent`
or `request` is one of those, as `{"entries": [...], "next": "CURSOR"}`. While there's a `next`, it's
sent back as `cursor` for another page. An entry looks like this:

    {"id": "c4", "event": "start", "time": "2027-01-06T09:00:02.823Z", "host": "pay-1",
     "parent": "req-42", "request": "req-42", "name": "charge card", "kind": "call"}

- `event` is `start` or `finish`. The caller's machine may also log `sent` and `received` with the
  same `id`, which makes clock adjustments much more exact. Other lines are ignored.
- `host` is the machine whose clock gave the `time`.
- The last four fields are optional, may be empty, and need only be on one of a call's entries.
  `kind` is `call` or `job`. `request` lets a call be found even if its parent's entries are lost.
- Any entry may also have `attempt`, a whole number from 1 to 1,000,000, and `error`, a text that isn't
  empty. Other values of those two are ignored.

## What's proved and what's tested

`stet prove --thorough` checks the proofs, and `stet test --thorough --scripts` runs the tests.

The numbers are those of the rules in NOTES.md. The proofs are about the calls that were found, and
about runs that finish. These jobs are only tested, and a slip in one could affect several rules:

- **Finding and reading entries:** that following identifiers finds all of a request's calls, reading
  JSON, collecting errors, retrying a search, time limits and when to ask again.
- **Choosing among entries:** which one is used when several disagree, and that the others are kept. For
  a retried call, that includes which readings are its first and last, and whether those are only bounds.
- **Getting the times right:** which clocks are moved and how far, and estimating an end that wasn't
  logged. The rules go by the times in the timeline, which may not be the true ones.
- **Printing:** the headline, the `start` and `took` columns, the wording, escaping text from logs, and
  the layout. One test reads the printed report back, and works out its figures again from the entries.

1. **Each call is shown once,** unless `--min` hides it.
   - Proved: each identifier has exactly one call, whose parent, kind and readings come from its own
     entries. It's under that parent, one of that parent's tries, or a gap with that parent's identifier.
     A gap is only marked as missing if that parent has no entries, and as a loop if there really is one.
     A split call has exactly one try for each number that was logged, directly under it.
   - Only tested: which try a child goes under, and the order of the tries.
2. **Overlaps count once.**
   - Proved: `own` is exactly the time that's covered by none of the children that the call waited for.
     It's `?` just when the call lacks a time. Otherwise it has `≤` just when one of those children does,
     or the call is split and lacks a try. Each logged end of a call is its reading plus its machine's
     adjustment.
3. **Adjustments are shown.**
   - Proved: each adjusted reading of a call or try that's shown gets a remark, with the original reading
     and the adjustment that was used. The reference clock is never adjusted. No clock is adjusted if every
     call in the story already fits its parent, with its own entries in order. A late end still fits for a
     background job, a call that was never answered, one whose caller gave up, as "Retried calls"
     defines that, a spare run, and the child of a call that's taken to have a run with no finish.
   - Only tested: which runs are spare, which calls may have run without leaving logs, which machine is the
     reference, that a split call's readings all get a remark on it or on a try, and the list of clocks at
     the end. If even one call doesn't fit, nothing proves that the clocks which are right are left alone.
     That one wrong clock is adjusted alone is tested against a plain model, on trees of retried calls that
     log no errors and lose no entries.
4. **The chain adds up.**
   - Proved: the shares add up to the request's time, and each lies between the ends of its call or try.
     No call is on the chain twice. Each but the first was waited for by an earlier one, so a background
     job and its tries are only on it if that job stands for the request. A child that ran in its parent's
     part of the wait is on the chain, unless it ended in a part that went to a sibling. Only an abandoned
     call counts as ending early. The cost of retries is the sum that's given above, and no more than the wait.
   - Only tested: when an abandoned call counts as ending, which of two overlapping children is chosen,
     that a try with an estimated end isn't blamed for a pause, and the chain's order and notes.
5. **Missing pieces are never hidden.**
   - Proved: the list under Missing has each gap, missing start or finish, count of missing tries and
     unrecorded parent. Only a call at the top level can lack a parent, and never the request or its oldest
     ancestor. The list also has each failure and unreadable entry that the search reports, and says if it
     stopped at `--limit`. The report says that nothing is missing just when there's none of those.
   - Proved: a search only ends with exit code 0 in that case. Its last round then read every page that it
     asked for and left no identifier still to follow, and no split call skips a number.
   - Only tested: the other exit codes, that the search reports each unreadable entry, the counts of tries
     missing and identifiers left, noticing a lost try, run, start or finish of a retried call that isn't
     split, and that nothing is said to be missing if every call and try logged all its entries.
6. **Other requests are kept out.**
   - Proved: every call in the story is one of the request's, or an ancestor of one. If it's tagged with
     another request, it gets a remark that says so, though `--min` may hide it with that remark.
   - Proved, for an identifier that only tags calls: the line that stands for the request is the first
     tagged call, or else isn't known to be shared. From that line down, one of your tagged calls comes
     before any that's tagged only with another request. The search knows that an ancestor is shared
     whenever it has seen an entry that shows it, as under "Shared batches".
   - Only tested: that the search takes no other ancestor to be shared, that it passes on what it knows,
     and counting the calls that were left out.
7. **`--min` only hides short calls.**
   - Proved: a call is chosen for hiding just if it's short and has no child that's shown. Each is counted
     once, on its nearest ancestor that's shown, so the lines and the counts add up to the whole story. On
     the chain, each call that's shown keeps its share, no hidden one has a line, and the shares still add
     up to the wait. Hiding makes no difference to whether the story is judged to be whole.
   - Only tested: that the timeline prints just the lines and counts that were chosen, the count and place
     of the chain's line for short calls, and that the headline, the cost of retries, the timeline's
     figures, the list under Missing and the exit code are as without the option.

Checked at run time, by a panic: that a span doesn't run backwards, that indexes and sums are in
range, and that the rules kept for the clocks can all be met. Nothing proves that it never panics.

The built program is run on requests of 50,000 calls, of 2,000 levels and of 10,000 tries or sendings.
It has only been tried against stand-in services. If each call logs `sent` and `received`, its time
grows with the square of the number of wrong clocks, to seconds for 10,000 and over a minute for 50,000.
