# Notes

## Open questions about the spec
- **Which log services?** SPEC.md names none, so both are taken to answer one small search API,
  which README.md gives. Another product needs a change to src/service.stet, or an adapter.
- **Can an identifier be used twice,** as by a job that's retried? It's taken to name one call, which
  runs from its first start to its last finish. The other entries are reported.
- **What if recorded parents form a loop?** Those calls can't all be under their parents, so one of
  them is shown under a gap that's marked as a loop.
- **A fast clock, or a timeout?** With only starts and finishes, a call that seems to end after its
  parent could be either. It's taken to be a fast clock if setting that back makes the call fit, and
  the report says that this was assumed. A call that was `sent` and never answered is left alone.

## Rules that must always hold
1. Every call that was found is shown once: under its recorded parent, or under a marked gap if that
   parent is missing.
2. Time in which child calls overlap is never subtracted twice from their parent's time.
3. Any clock adjustment is shown beside the original reading, and no clock is adjusted if every call
   already lies within its parent, with its own entries in order.
4. The chain of calls adds up to the total wait, and never blames a call for time when it wasn't
   running.
5. I'm never told that a story is whole when a piece is known to be missing, or a search failed.
6. Another request's calls are never mixed into mine.
