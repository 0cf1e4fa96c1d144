# Notes

## Open questions about the spec
None.

## Rules that must always hold
These hold for a caller who keeps the rules in README.md, apart from the chance of about 1 in 2^64
that ids cancel. A restore undoes all that the tracker did after the save, so in rules 1 to 6, an
ending or a batch that was undone doesn't count.
1. If each task's bytes are read once, an order completes exactly once, at its last report, whatever
   run numbers are given and whatever order the reports arrive in. It takes both a zero checksum and
   as many tasks finished as were created.
2. If every reading has its own run number, an order completes only when its first task is done,
   however often tasks are delivered and whatever each run spawns. A task is done when one of its
   runs has been reported, and all of that run's children are done.
3. Each attempt ends once: it completes, times out or is abandoned, and is never heard of again.
   "Exactly once" holds for each attempt, and starting an order that has ended is a new attempt.
4. A repeated batch has no effect, and a new batch is never taken for a repeat.
5. Reports from an attempt that has ended never affect its retry, or any other order.
6. An open order times out when its deadline has passed, and never before.
7. An order takes a fixed few words, however many tasks it has.
8. A tracker that's saved and restored, with nothing between, completes, times out and refuses
   exactly as if it had never stopped, apart from the clock's shift.
9. After any restore, each batch counts once however often it's resent, and a saved order whose
   reports all come from known workers completes at the last one.
10. With rising restart numbers, a lost attempt's reports never affect any order, and no worker id
    is issued twice, however much happened after the save and however often it's restored.
11. Bytes that aren't a whole, undamaged save are refused as such, whatever the restart number, and
    never cause a panic.
12. A save takes at most 64 bytes for each open order and each worker, and 256 more.
13. A tracker never has more open orders than its capacity, and refuses an order that isn't open as
    full exactly when it has that many.
14. A change of capacity that's refused changes nothing. One that's accepted keeps the tracker's id,
    restart number, open orders and workers, so the rules above hold across it.
15. Each lowering of the capacity gives its spare memory back once the orders that were open at it
    have ended, and at once if there were none. A later lowering can hold up a quarter of the
    earlier capacity, and no more. Giving memory back never loses or changes an open order.
16. For a caller who follows README.md's routine, an attempt whose ending was recorded never ends
    again or affects its retry, however often they restore. An order that should be open, but whose
    attempt was lost, is started afresh, and other saved orders keep their progress.
17. That routine works after a kill at any point. Once it has returned a tracker, a missing or
    damaged save or restart number is an error, and never gives an empty tracker.

## Other rules that a user would notice
- An order is still on time at its deadline exactly. One whose deadline is `distant_future()` never
  times out.
- An order only times out in a call of `expire`. If its last report is applied first, it completes,
  even after its deadline.
- A full tracker refuses a new order. It never grows by itself, and never drops an open order to
  make room.
- A tracker's capacity is from 1 to 2^32 - 1, since slots are numbered in 32 bits. A number outside
  that range is the caller's bug, in a change of capacity as in a new tracker, and not a refusal.
- A worker has to be flushed before it has 2^32 updates pending, or `finish` panics.
- After a restart with no save, the open orders have to be started again on a tracker with a new id.
  The old one's batches are then refused as `:unknown_worker`, and its tasks as `ForeignTask`.
- A deadline that a restore stops at the clock's far end is `distant_future()`. So that order never
  times out, even after a later restore to an earlier time.
- `expire` lists its orders in no particular order, and a restore or a change of capacity may change
  that order.
- Any number in a worker's window may be skipped, even that of a batch that hasn't been made yet. A
  batch that was skipped is refused as `:repeated` if it turns up after all.
- A task that's refused as a `ForeignTask` is still used up, so it can't then be offered to another
  tracker's worker.
- No run number gives the ids that versions without run numbers gave. So a task that crashes under
  one of those, and runs again under this one, counts as a different run even with a fixed number.
