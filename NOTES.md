# Notes

## Open questions about the spec
None.

## Rules that must always hold
These hold for a caller who keeps the rules in README.md's "Using it", apart from the chance of
about 1 in 2^64 that ids cancel.
1. If each task's bytes are read once, an order completes exactly once, at its last report, whatever
   run numbers are given and whatever order the reports arrive in. It takes both a zero checksum and
   as many tasks finished as were created.
2. If every reading has its own run number, an order completes only when its first task is done,
   however often tasks are delivered and whatever each run spawns. A task is done when one of its
   runs has been reported, and all of that run's children are done.
3. Each attempt ends once: it completes, times out or is abandoned, and is never heard of again.
   "Exactly once" holds for each attempt, and starting an order that has ended is a new attempt.
4. A repeated batch has no effect, and a new batch is never taken for a repeat.
5. Reports from an attempt that has ended never affect its retry, or any other order.
6. An open order times out when its deadline has passed, and never before.
7. An order takes a fixed few words, however many tasks it has.

## Other rules that a user would notice
- An order is still on time at its deadline exactly. One whose deadline is `distant_future()` never
  times out.
- An order only times out in a call of `expire`. If its last report is applied first, it completes,
  even after its deadline.
- A full tracker refuses a new order. It never grows, and never drops an open order to make room.
- A tracker's capacity is from 1 to 2^32 - 1, since slots are numbered in 32 bits.
- A worker has to be flushed before it has 2^32 updates pending, or `finish` panics.
- A tracker isn't saved. After a restart, its open orders have to be started again on a tracker with
  a new id. The old one's batches are then refused as `:unknown_worker`, and its tasks as
  `ForeignTask`.
- Any number in a worker's window may be skipped, even that of a batch that hasn't been made yet. A
  batch that was skipped is refused as `:repeated` if it turns up after all.
- A task that's refused as a `ForeignTask` is still used up, so it can't then be offered to another
  tracker's worker.
- No run number gives the ids that versions without run numbers gave. So a task that crashes under
  one of those, and runs again under this one, counts as a different run even with a fixed number.
