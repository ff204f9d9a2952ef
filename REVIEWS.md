# Reviews

## 2027-01-07, of 9bc15b8

Two bugs were found, and both move a clock that's right when a call was retried. Times are in ms,
the command is given `r --wait 0s`, and `r` runs on web. Web logs every `sent` and `received`.

### Bug 1: one wrong clock under a retried call moves a right one, and swaps the tries

**Input.** `r` runs from 0 to 1000. Nothing logs `sent` or `received`. Only a's clock is wrong, 5000 fast.
- Attempt 1 of `c`, a child of `r`, reads 5100 to 5300 on a, with the error `busy` on its finish.
- Attempt 2 runs on b from 500 to 900.
- `q`, a child of `c`, runs on db from 110 to 290.

**Right answer.** a is set back by at least 4990, and no other clock moves. `q` starts at 110, under
try 1, which comes before try 2. Retries cost about 400. NOTES.md says that "a clock that can't be right,
by the request's own, is moved far enough to leave the others alone". The program does so if `c` ran
only once, on a: it gives a -4990, and leaves db alone.

**What it did.** It exits with 0, and lists `a by -4300 ms` and `db by +390 ms`, with no assumption noted
for db. Try 1 is at 800, after try 2 began at 500, with no remark on that. `q` is at 500, under try 2,
`r`'s own time is 500 and not about 200, and it says `Retries cost 200 ms`. Every other call on db moves too.

A right clock is also moved in each of these:
- `c` has a `sent` at 95 and a `received` at 905, with no numbers. db gets +390, and retries cost 605.
- `c` has no `attempt` at all. db gets +390.
- `q` runs on web. b gets -390.
- The last try's clock is slow instead. Try 1 runs on a from 100 to 600, try 2 reads -4300 to -4100 on b,
  and `q` runs on db from 710 to 890. a gets +290, and `q` goes under try 1 and drops off the chain.

### Bug 2: a timed-out run moves a right clock, if the retried call isn't split

**Input.** All clocks are right, and `r` runs from 0 to 3000. The caller numbers its tries, but the
servers don't.
- Attempt 1 of `c`, a child of `r`, is sent at 100, and received at 600 with the error `timeout`. It
  waits in a queue, and runs on a from 2500 to 2600.
- Attempt 2 is sent at 600, runs on b from 605 to 695, and is received at 700.
- `d`, another child of `r`, runs on a from 2700 to 2900.

**Right answer.** No clock is adjusted, and `d` starts at 2700. NOTES.md says of a call that isn't split
that "a first run that outlives the retry's answer is noted as out of order". Its rule 3 says that no
clock is adjusted just because work went on after its caller gave up on a try. The program leaves the
clocks alone if the first run is from 105 to 900, or if the starts and finishes have numbers.

**What it did.** It exits with 0, and lists `a by -1900 ms (-2500 to -1900 would fit)`, with no assumption
noted and no remark that anything is out of order. `d` is shown at 800, which is 1900 too early.

### For the owner to decide

Each of these follows README.md or NOTES.md, but could mislead an engineer on call.
1. **A server that logs its own timeout.** `c` is sent at 100, received at 600 with the error `deadline`,
   and runs on db from 2000 to 2001 with `deadline exceeded` on its finish. db's right clock is set back
   by 1401, with no assumption noted. An earlier ticket asked for this, but servers that pass deadlines on
   log it routinely. Should the report at least say that it's assumed?
2. **Only the servers number their tries.** `c` is sent at 100, received at 600 with `timeout`, sent again
   at 600 and received at 700, all with no number. Try 1 runs on a from 400 to 900, and try 2 on b from
   605 to 695. a's right clock is set back by 200, which is noted as assumed. The try that gave the answer
   is off the chain, and retries cost 100 instead of about 500.
3. **A small job can stand for the request.** `r` only tags calls. A call of 5000 has lost its parent, and
   a later job of 20 names none. The headline is `j took 20 ms.`, and the chain has only that. It exits
   with 1, but nothing warns that the headline may not be the request's wait.
4. **A shared ancestor can be reported as the wait.** An untagged session of 600,000 has this request's
   call of 200 and another request's call, whose parent is on its start and whose tag is on its finish.
   The headline is `s took 600000 ms.`, and it exits with 0, though the other call is listed as left out.
5. **A call with two parents leaves this request's chain.** `r` and another request, `o`, both wait for
   `j`, and `o` sent it first. `j` is shown under `o`, and `r` is blamed for all of its 1000, though it
   waited 700 for `j`. Missing has `o: no parent recorded`, and it exits with 1.
6. **`--min 10ms` can hide trouble.** It hides a job that ran for 5 after a minute in its queue, and a
   quick call that failed with an `error` that's an object, such as `{"message": "refused"}`.
7. **A false lower bound.** `r` starts at 0 and its finish is lost, and a child at 100 to 200 is on a
   clock that's 5000 fast. The headline is `r took at least 5200 ms.`

### What else was tried, without finding a bug

- 13,500 generated requests with known true times: jobs, tries, timeouts, refusals, wrong clocks and
  lost entries. They were checked for panics, false missing pieces and moved clocks, and a third for the
  same figures and counts with `--min`. Ten of those that were flagged were read by hand, which
  led to bug 1.
- Odd entries: time zones, nanoseconds, the year 1, lone surrogates, control characters, huge numbers,
  an unknown `kind`, and lines that aren't objects.
- Odd services: 204, 302, 401, 429, a body that's cut short, HTML, endless pages and a URL with a path.
- Size: 20,000 gaps, lost finishes, unreadable calls or runs of one call take 2 s or less, and 2,000
  levels take 5 s. Time grows with the square of the number of wrong clocks, if each call logs `sent` and
  `received`: 4 s for 10,000 machines, and 74 s for 50,000. That seems too many to count as a bug.
