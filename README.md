# request-story

Give it the identifier of one slow request. It searches two log services, follows the calls and
background jobs that the request started, and asks again for entries that are indexed late. Then it
prints a nested timeline, the chain of calls that determined the wait, and what's missing.

## Running it

    stet build
    python3 demo/checkout.py tmp/main req-42 --wait 3s

That runs it against two stand-in services, and prints:

```text
POST /checkout (req-42) took 1250 ms.

Timeline, in ms from 2027-01-06T09:00:00.000Z on web-1
  start  took   own
*     0  1250    80  |████████████████████|  POST /checkout (req-42) on web-1
*    10    50    50  |█                   |  │ check session (c1) on auth-1
*    70   240   240  | ████               |  │ reserve stock (c2) on stock-1
     70   120   120  | ██                 |  │ quote tax (c3) on tax-1
*   320   880   130  |     ██████████████ |  │ charge card (c4) on pay-1
                                             │ │ - clock: start read 2027-01-06T09:00:02.823Z on pay-1, adjusted by -2498 ms
                                             │ │ - clock: finish read 2027-01-06T09:00:03.698Z on pay-1, adjusted by -2498 ms
                                             │ │ - 5 ms of this was in transit or in a queue
*   340   750   750  |     ████████████   |  │ │ score fraud (c5) on risk-1
   1900   700  ≤700  |                    >  │ job send receipt (j1) on worker-3
                                             │ │ - it was queued for 690 ms
   1950    ≥0     ?  |                    >  │ │ deliver mail (c8) on mail-1 [finish missing]
   ≤100  ≥180     ?  |  ██                |  [gap] c6 [named as a parent, but has no entries]
    100   180   180  |  ██                |  │ lock rows (c7) on db-1

The chain that determined the wait (* above), and each call's share in ms
   80    6%  POST /checkout (req-42)
   50    4%  │ check session (c1)
  240   19%  │ reserve stock (c2)
  130   10%  │ charge card (c4)
  750   60%  │ │ score fraud (c5)

Clocks adjusted to agree with web-1
  pay-1 by -2498 ms (-2503 to -2498 would fit)

Missing
  deliver mail (c8): finish missing
  c6: named as a parent, but has no entries
  Time in calls that are cut off from the request may be counted as another call's own.
```

For your own logs, set `APP_LOGS_URL` and `JOB_LOGS_URL`, and run `tmp/main REQUEST`. If they need
bearer tokens, set `APP_LOGS_TOKEN` and `JOB_LOGS_TOKEN`. Both services are searched for everything.

| Option | Default | |
|-|-|-|
| `--wait` | 15s | How long to keep asking for missing pieces. `0s` searches once |
| `--interval` | 2s | The pause before asking again |
| `--timeout` | 20s | The limit on one search, with its pages and retries |

It exits with 0 if no piece is known to be missing, 1 if some are, 2 for a wrong option or setting,
3 if a service couldn't be searched (it still prints what it found), and 4 if nothing was found.

## Reading the report

- `took` is how long the caller waited, and `own` is the part of that in which no child was running.
  Background jobs (`░`) aren't subtracted, and are never on the chain.
- `≥` and `≤` mark figures that are only bounds, because an entry is missing.
- The bars cover the request. `<` or `>` means that a call went on outside it.
- Times are by the clock of the request's own machine. Another machine's clock is adjusted only as
  far as is needed to put events in a possible order, so the true error may be larger.
- The chain works back from the end of the request, each time taking the call that ended nearest to
  the moment reached. Logs don't say what waited for what, so this is a judgement from the times.

## What the log services must answer

`POST /search` with `{"ids": ["req-42", "c4"]}` returns at least the log lines whose `id`, `parent`
or `request` is one of those, as `{"entries": [...], "next": "CURSOR"}`. While there's a `next`, it's
sent back as `cursor` for another page. An entry looks like this:

    {"id": "c4", "event": "start", "time": "2027-01-06T09:00:02.823Z", "host": "pay-1",
     "parent": "req-42", "request": "req-42", "name": "charge card", "kind": "call"}

- `event` is `start` or `finish`. The caller's machine may also log `sent` and `received` with the
  same `id`, which makes clock adjustments much more exact. Other lines are ignored.
- `host` is the machine whose clock gave the `time`.
- The last four fields are optional, and need only be on one of a call's entries. `kind` is `call`
  or `job`. `request` lets a call be found even if its parent's entries are lost.

## What's proved and what's tested

Proved, for every input:
- In the tree, each call appears exactly once, nested under its recorded parent or under a gap that
  has that parent's identifier. A gap is marked as missing only if no call has that identifier. That
  a gap is marked as a loop only for a real loop is only tested, as is printing the tree.
- A call's own time is exactly the time that none of its children's spans covers, so an overlap is
  never subtracted twice. Working out those spans, and which children count, is only tested.
- The shares on the chain add up to the request's time, and none is negative or more than its call
  took. Choosing the calls on the chain is only tested.
- Every gap, and every call that lacks a start or a finish, is counted among the missing pieces.
  Printing them is only tested.

Only tested: pairing entries, adjusting clocks (against a plain solver), showing each adjustment
beside its reading, keeping other requests out, paging, asking again, failing services and exit
codes. The built program is run on requests of 50,000 calls, and of 2,000 levels. It has only been
tried against stand-in services.
