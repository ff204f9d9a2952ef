POST /checkout (req-42) took 1250 ms.

Timeline, in ms from 2027-01-06T09:00:00.000Z on web-1
  start  took   own
*     0  1250    80  |████████████████████|  POST /checkout (req-42) on web-1
*    10    50    50  |█                   |  │ check session (c1) on auth-1
*    70   240   240  | ████               |  │ reserve stock (c2) on stock-1
     70   120   120  | ██                 |  │ quote tax (c3) on tax-1
*   320   880   130  |     ██████████████ |  │ charge card (c4) on pay-1
                                             │ │ - clock: start read 2027-01-06T09:00:02.823Z on pay-1, adjusted by -2498 ms
                                             │ │ - clock: finish read 2027-01-06T09:00:03.698Z on pay-1, adjusted by -2498 ms
                                             │ │ - 5 ms of this was in transit or in a queue
*   340   750   750  |     ████████████   |  │ │ score fraud (c5) on risk-1
   1900   700  ≤700  |                    >  │ job send receipt (j1) on worker-3
                                             │ │ - it was queued for 690 ms
   1950    ≥0     ?  |                    >  │ │ deliver mail (c8) on mail-1 [finish missing]
   ≤100  ≥180     ?  |  ██                |  [gap] c6 [named as a parent, but has no entries]
    100   180   180  |  ██                |  │ lock rows (c7) on db-1

The chain that determined the wait (* above), and each call's share in ms
   80    6%  POST /checkout (req-42)
   50    4%  │ check session (c1)
  240   19%  │ reserve stock (c2)
  130   10%  │ charge card (c4)
  750   60%  │ │ score fraud (c5)

Clocks adjusted to agree with web-1
  pay-1 by -2498 ms (-2503 to -2498 would fit)

Missing
  deliver mail (c8): finish missing
  c6: named as a parent, but has no entries
  Time in calls that are cut off from the request may be counted as another call's own.
