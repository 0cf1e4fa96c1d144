# Notes

## Open questions about the spec
None.

## Rules that must always hold
These hold for a caller who keeps the rules in README.md, apart from the chance of about 1 in 2^64
that ids cancel. A restore undoes all that the tracker did after the save, so in rules 1 to 5, an
ending or a batch that was undone doesn't count.
1. If each task's bytes are read once, an order completes at its last report, whatever run numbers
   are given and whatever order the reports arrive in. It takes both a zero checksum and as many
   tasks finished as were created.
2. If every reading has its own run number, an order completes only when its first task is done,
   however often tasks are delivered and whatever each run spawns. A task is done when one of its
   runs has been reported, and all of that run's children are done.
3. Each attempt ends once: it completes, times out or is abandoned. Starting its order again is a
   new attempt. The reports of an attempt that has ended, or that a restore has lost, never affect
   its retry or any other order, however old the save is and however often it's restored.
4. Each batch counts once, however often it's resent, and a new batch is never taken for a repeat.
   No worker id is issued twice. All of this holds across any restore.
5. An open order times out when its deadline has passed, and never before.
6. An order takes a fixed few words, however many tasks it has. A save takes at most 64 bytes for
   each open order and each worker, and 256 more.
7. A tracker that's saved and restored, with nothing between, completes, times out and refuses
   exactly as if it had never stopped, apart from the clock's shift. Whatever came between, a saved
   order whose reports all come from known workers completes at the last one.
8. Bytes that aren't a whole, undamaged save are refused as such, whatever the restart number, and
   never cause a panic.
9. A tracker never has more open orders than its capacity, and refuses an order that isn't open as
   full exactly when it has that many. It never grows by itself, or drops an order to make room.
10. A change of capacity that's refused changes nothing. One that's accepted keeps the tracker's id,
    restart number, open orders and workers, and so does giving memory back.
11. Each lowering of the capacity gives its spare memory back once the orders that were open at it
    have ended, and at once if there were none. A later lowering can hold up a quarter of the
    earlier capacity, and no more.
12. For a caller who follows README.md's routine, an attempt whose ending was recorded never ends
    again or affects its retry, however often they restore. An order that should be open, but whose
    attempt was lost, is started afresh, and other saved orders keep their progress.
13. That routine works after a kill at any point. Once it has returned a tracker, a missing or
    damaged save or restart number is an error, and never gives an empty tracker.

## Other rules that a user would notice
- An order whose deadline is `distant_future()` never times out. That's also the deadline that a
  restore gives one that would fall beyond the clock's far end, and a later restore keeps it.
- An order only times out in a call of `expire`. If its last report is applied first, it completes,
  even after its deadline.
- `expire` lists its orders in no particular order, and a restore or a change of capacity may change
  that order.
- After a restart with no save, the open orders have to be started again on a tracker with a new id.
  The old one's batches are then refused as `:unknown_worker`, and its tasks as `ForeignTask`.
- A task that's refused as a `ForeignTask` is still used up, so it can't then be offered to another
  tracker's worker.
- Any number in a worker's window may be skipped, even that of a batch that hasn't been made yet. A
  batch that was skipped is refused as `:repeated` if it turns up after all.
- No run number gives the ids that versions without run numbers gave. So a task that crashes under
  one of those, and runs again under this one, counts as a different run even with a fixed number.
