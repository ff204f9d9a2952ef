# Reviews

Bugs 1 to 5 below have since been fixed, and the owner has settled questions 1 to 14 as built.

## 2027-01-07, of 9bc15b8

Two bugs were found, and both move a clock that's right when a call was retried. Times are in ms,
the command is given `r --wait 0s`, and `r` runs on web. Web logs every `sent` and `received`.

### Bug 1: one wrong clock under a retried call moves a right one, and swaps the tries

**Input.** `r` runs from 0 to 1000. Nothing logs `sent` or `received`. Only a's clock is wrong, 5000 fast.
- Attempt 1 of `c`, a child of `r`, reads 5100 to 5300 on a, with the error `busy` on its finish.
- Attempt 2 runs on b from 500 to 900.
- `q`, a child of `c`, runs on db from 110 to 290.

**Right answer.** a is set back by at least 4990, and no other clock moves. `q` starts at 110, under
try 1, which comes before try 2. Retries cost about 400. NOTES.md says that "a clock that can't be right,
by the request's own, is moved far enough to leave the others alone". The program does so if `c` ran
only once, on a: it gives a -4990, and leaves db alone.

**What it did.** It exits with 0, and lists `a by -4300 ms` and `db by +390 ms`, with no assumption noted
for db. Try 1 is at 800, after try 2 began at 500, with no remark on that. `q` is at 500, under try 2,
`r`'s own time is 500 and not about 200, and it says `Retries cost 200 ms`. Every other call on db moves too.

A right clock is also moved in each of these:
- `c` has a `sent` at 95 and a `received` at 905, with no numbers. db gets +390, and retries cost 605.
- `c` has no `attempt` at all. db gets +390.
- `q` runs on web. b gets -390.
- The last try's clock is slow instead. Try 1 runs on a from 100 to 600, try 2 reads -4300 to -4100 on b,
  and `q` runs on db from 710 to 890. a gets +290, and `q` goes under try 1 and drops off the chain.

### Bug 2: a timed-out run moves a right clock, if the retried call isn't split

**Input.** All clocks are right, and `r` runs from 0 to 3000. The caller numbers its tries, but the
servers don't.
- Attempt 1 of `c`, a child of `r`, is sent at 100, and received at 600 with the error `timeout`. It
  waits in a queue, and runs on a from 2500 to 2600.
- Attempt 2 is sent at 600, runs on b from 605 to 695, and is received at 700.
- `d`, another child of `r`, runs on a from 2700 to 2900.

**Right answer.** No clock is adjusted, and `d` starts at 2700. NOTES.md says of a call that isn't split
that "a first run that outlives the retry's answer is noted as out of order". Its rule 3 says that no
clock is adjusted just because work went on after its caller gave up on a try. The program leaves the
clocks alone if the first run is from 105 to 900, or if the starts and finishes have numbers.

**What it did.** It exits with 0, and lists `a by -1900 ms (-2500 to -1900 would fit)`, with no assumption
noted and no remark that anything is out of order. `d` is shown at 800, which is 1900 too early.

### For the owner to decide

Each of these follows README.md or NOTES.md, but could mislead an engineer on call.
1. **A server that logs its own timeout.** `c` is sent at 100, received at 600 with the error `deadline`,
   and runs on db from 2000 to 2001 with `deadline exceeded` on its finish. db's right clock is set back
   by 1401, with no assumption noted. An earlier ticket asked for this, but servers that pass deadlines on
   log it routinely. Should the report at least say that it's assumed?
2. **Only the servers number their tries.** `c` is sent at 100, received at 600 with `timeout`, sent again
   at 600 and received at 700, all with no number. Try 1 runs on a from 400 to 900, and try 2 on b from
   605 to 695. a's right clock is set back by 200, which is noted as assumed. The try that gave the answer
   is off the chain, and retries cost 100 instead of about 500.
3. **A small job can stand for the request.** `r` only tags calls. A call of 5000 has lost its parent, and
   a later job of 20 names none. The headline is `j took 20 ms.`, and the chain has only that. It exits
   with 1, but nothing warns that the headline may not be the request's wait.
4. **A shared ancestor can be reported as the wait.** An untagged session of 600,000 has this request's
   call of 200 and another request's call, whose parent is on its start and whose tag is on its finish.
   The headline is `s took 600000 ms.`, and it exits with 0, though the other call is listed as left out.
5. **A call with two parents leaves this request's chain.** `r` and another request, `o`, both wait for
   `j`, and `o` sent it first. `j` is shown under `o`, and `r` is blamed for all of its 1000, though it
   waited 700 for `j`. Missing has `o: no parent recorded`, and it exits with 1.
6. **`--min 10ms` can hide trouble.** It hides a job that ran for 5 after a minute in its queue, and a
   quick call that failed with an `error` that's an object, such as `{"message": "refused"}`.
7. **A false lower bound.** `r` starts at 0 and its finish is lost, and a child at 100 to 200 is on a
   clock that's 5000 fast. The headline is `r took at least 5200 ms.`

### What else was tried, without finding a bug

- 13,500 generated requests with known true times: jobs, tries, timeouts, refusals, wrong clocks and
  lost entries. They were checked for panics, false missing pieces and moved clocks, and a third for the
  same figures and counts with `--min`. Ten of those that were flagged were read by hand, which
  led to bug 1.
- Odd entries: time zones, nanoseconds, the year 1, lone surrogates, control characters, huge numbers,
  an unknown `kind`, and lines that aren't objects.
- Odd services: 204, 302, 401, 429, a body that's cut short, HTML, endless pages and a URL with a path.
- Size: 20,000 gaps, lost finishes, unreadable calls or runs of one call take 2 s or less, and 2,000
  levels take 5 s. Time grows with the square of the number of wrong clocks, if each call logs `sent` and
  `received`: 4 s for 10,000 machines, and 74 s for 50,000. That seems too many to count as a bug.

## 2027-01-07, a second review, of 825e205

This looked where the first didn't: at runs that are lost whole, late indexing, the services and the
options. Three more bugs were found, all in retried calls. The code hasn't changed, so bugs 1 and 2 stand.
Times are in ms, the command is given `r --wait 0s`, `r` runs on web, and web logs every `sent` and
`received`. All clocks are right unless a case says otherwise.

### Bug 3: a story is called whole though the run that gave the answer is missing

**Input.** `r` runs from 0 to 1000. `c` is its child, and has no `attempt`.
- `c` is sent at 100, runs on a from 102 to 298, and is received at 300. Its finish and that answer have
  the error `busy`.
- It's sent again at 400, and received at 900 with no error. That run's start and finish aren't in the logs.

**Right answer.** `c` lacks a start and a finish, and the exit code is 1. Its last sending was answered
without an error, and the only run that was found had already been answered. Rule 5 says "I'm never told
that a story is whole when a piece is known to be missing". The program does say so if every entry has a
number, or if the first run is lost too.

**What it did.** It prints `No piece is known to be missing.`, exits with 0, and says that `604 ms of this
was in transit or in a queue`. It's the same if only the caller numbers its tries. It also goes wrong in these:
- The second run, on b from 402 to 898, is indexed 5 s late, and the options are the defaults. It stops
  after 2 s and exits with 0, without that run. If only the finish is late, it waits and finds it.
- The lost run's child `q` runs on db from 410 to 560, and `d`, a child of `r`, on db from 920 to 980. a's
  right clock is moved by +262, noted as assumed, and it still exits with 0.
- The second sending has no answer either. The figures are bounds, yet nothing is said to be missing.
- A background job fails, and is `sent` again but hasn't started. Nothing is said to be missing.

### Bug 4: a timed-out try's late work moves a right clock, if that try's start and finish are lost

**Input.** `r` runs from 0 to 3000, and `c` is its child.
- Attempt 1 is sent at 100, and received at 600 with the error `timeout`. It ran on a, whose logs are lost.
- Attempt 2 is sent at 650, runs on b from 652 to 898, and is received at 900.
- `q`, a child of `c` that attempt 1 made, runs on db from 1500 to 1600.
- `d`, a child of `r`, runs on db from 2700 to 2900.

**Right answer.** No clock is adjusted, `q` starts at 1500 and is off the chain, and `d` starts at 2700.
Rule 3 says that no clock is adjusted just because work went on after its caller gave up on a try. NOTES.md
also says that "if a try timed out and its finish is missing, there's no limit on the end". The program
leaves db alone if attempt 1's start is found, or if there was no retry.

**What it did.** It exits with 0, and lists `db by -702 ms`, noted as assumed. `q` is shown at 798, and the
chain blames it for 100 of try 2's time, though it hadn't begun. `d` is shown at 1998.

### Bug 5: a caller's backoff is reported as time in transit or in a queue

**Input.** `r` runs from 0 to 3000. `c` is its child, and has no `attempt`. It's sent at 10, and received at
15 with the error `refused`. It's sent again at 2700, runs on b from 2702 to 2898, and is received at 2900.

**Right answer.** At most 9 ms were in transit, or else there's no such remark. The entries show that nothing
had been sent and not answered from 15 to 2700. If every entry has a number, the remark says 4 ms, of try 2.

**What it did.** It says that `2694 ms of this was in transit or in a queue`, below `c on b`. That points
at the network or at b, for a pause that the caller chose. It's the same if only the caller numbers its
tries. If the first try runs and the second is refused, the pause is misreported too.

### For the owner to decide

Each of these follows README.md or NOTES.md, but could mislead. `r` runs from 0 to 1000.

8. **An error that only the caller logs lets a fast clock move a right one.** `c` is sent at 100, and
   received at 600 with the error `503`. It runs on a from 102 to 598, with no error on its finish, and a
   is 5000 fast. a logs `c`'s child `q` as sent at 110 and received at 590, and `q` runs on db from 112 to
   588. db is moved by +4998, with no assumption noted, and `q` drops off the chain. `c` is said to have
   `finished 4998 ms after its caller gave up`, and it exits with 0.
9. **So does a background job on a fast clock.** `j` is sent at 900, and runs from 1000 to 1200 on w, which
   is 300 fast. Its child runs on db from 1012 to 1188. db is moved by +288, with no assumption noted, and
   a query that `r` made on db at 100 is shown at 388. Should it say that either clock could be wrong?
10. **A hedge that lost takes the blame if it finishes just before the request.** `h1` is sent at 100, runs
    until 995 and is never answered. `h2` runs from 200 to 300, and `pay` from 310 to 990. `h1` isn't
    abandoned, so it gets 90% of the chain, with no note there, and `pay` is left off.
11. **A timed-out call that has children is still taken not to have arrived.** `c` is sent at 100, received
    at 600 with `timeout`, and has no start or finish. Its child shows that it ran, but the report says that
    no piece is known to be missing, and exits with 0.
12. **Two requests that use the same call identifier are merged.** `c1` runs under `r` on db from 100 to
    200, and under another request on db2 a minute later. db2 is set back by 59,200, `c1` took 900, and the
    other request's query is on `r`'s chain. The timeline has remarks on that, and it exits with 1.
13. **The chain can blame a call for far more than its `own`.** `r`'s children run from 0 to 10, from 0 to
    900 and from 400 to 950. `r`'s own time is 50, but its share is 440, and the longest child is left off.
14. **An entry that both services have, to different precisions, counts twice.** With a start at 100.4 in
    one and at 100 in the other, and one finish, the call is marked `finish missing`, and it exits with 1.

### What else was tried, without finding another bug

- 12,000 generated requests with right clocks, of which three quarters could lose one entry, one run or
  one machine's logs. Those that lost nothing had true times, no moved clock and nothing missing. The four
  smallest of each kind that was flagged were read, which led to bug 3.
- 1,500 of those with their entries shuffled, repeated, paged in threes and mixed with another request's.
  The report never changed. With one entry indexed late it changed in 13, and in each of those another
  entry of the same call was lost, so that the story looked whole without the late one.
- Services: gzip, a byte order mark, a page of 150 MB, an answer after 12 s, a hang, a 503 and then an
  answer, a long `Retry-After`, connections that close silently, an empty page with a `next`, a `next`
  that isn't text, repeated fields and nine forms of time. One `NaN` in a line fails the search, with 3.
- Tokens: two on one origin, an empty one, one with a line break, one that's echoed in an error, and a 307.
  None was printed, or sent to the wrong service. SIGINT and SIGTERM end it with no report.
- Each option that takes a time, from `1ns` to more than it accepts.
- Size: 20,000 calls on 1,000 machines whose clocks drift, jitter or contradict each other, 10,000 tries
  that each have a child, and 20,000 abandoned calls. Each took less than 5 s.
