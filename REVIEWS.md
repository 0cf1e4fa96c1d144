# Reviews

## 2027-01-08, at fa5d6cf
One small bug, about memory. No order was lost, or ended wrongly, for a caller who keeps README.md's
rules.

### Bug: a second lowering stops the first one's memory from coming back
Input, with times from the start:
1. Make a tracker with room for 5,000,000. Start orders 1 to 4,999,999 with a deadline of 1 s, and
   order 5,000,000 with 10 s. Expire at 2 s.
2. Set the capacity to 1,000,000.
3. Start orders 1 to 1,999 with a deadline of 3 s, and order 2,000 with an hour. Expire at 4 s.
4. Set the capacity to 1,000.
5. Expire at 11 s. That returns order 5,000,000, the only one that was open at step 2.

**The right answer:** the tracker now takes at most 48 MB, the room for a million. README.md says
that a lowering's memory comes back "when the orders that were open at the lowering have ended", and
that "orders that start after the lowering never hold it up". Without step 4, it does take 48 MB.

**What it did:** it took 240 MB, by `bytes.memory_size`, until order 2,000 ended an hour later. So
lowering further kept five times as much memory. Lowering in steps is a natural way to wind down
after a sale, since a capacity below the open orders is refused. README.md's promise does hold if
it's read as being about the latest lowering alone, but it doesn't say so.

### For the owner to decide
These look deliberate, but could hurt a user. Each was tried.
- **A capacity that the machine has no memory for ends the process.** With memory limited to 4 GB,
  `set_capacity(4_294_967_295)` stopped the program, and so lost all that wasn't saved.
- **A capacity of 0 panics, and isn't refused.** So `set_capacity(tracker.open_orders())` works
  until the day that the tracker is empty.
- **One open order can hold all of the spare memory.** Lowered from five million to 10, with only
  the last order open, the process still took over 240 MB. An order with no deadline can do that for
  good, and no call says which order it is.
- **Tasks and batches have no checksum, though saves do.** Of the 344 one-bit changes to a batch, 79
  were accepted and left its order open. One made the worker's next batch look like a repeat.
- **A restart number that's used twice can complete the wrong order.** A lost attempt's report for
  order 100 completed order 200, on which no work had been done.
- **A worker id that's used twice loses reports.** The second Worker's batch was refused as
  `:repeated`, which tells the caller that it has been counted.
- **A worker that's newer than the save loses its reports at a restore,** even for saved orders,
  which then stay open.
- **A task that's delivered and reported twice can leave its order open,** though all its work is
  done. With a fixed run number, a crashed run's child stood in for another, and its order completed
  early.

### What else was tried
- 3,000 random runs of 3,000 steps, beside a new model that counts each attempt's tasks. They had
  279,000 changes of capacity, 29,000 restores of recent and older saves, tasks and batches sent as
  bytes, late and repeated batches, retries, tied deadlines and removed workers. All agreed.
- 20 million orders with the largest ids and restart numbers, through one save and one batch. A
  million workers, and a chain of five million tasks. All were right, and took seconds.
- Order ids at five different spacings, which made no difference to the times. A change between one
  and two million took 22 to 55 ms.
- Deadlines, saves and restores at both ends of the clock. Each kind of bytes read as each other
  kind, and empty, doubled and shortened bytes. A save and a batch from the previous version.
- The process's real memory, over 250 changes of capacity. Nothing leaked, though the runtime kept
  up to about 60 MB of what was freed. In a timed run, it returned that after about 10 s.
- README.md's first example, in a new project by `stet add`, and the demo.

## 2027-01-08, at 2234f71
A second review of the same code, which looked where the one above didn't. That one's bug isn't
fixed. This one found a narrow bug about speed, and no answer that README.md or NOTES.md rules out.

### Bug: one way of dealing orders to workers takes minutes
Input:
1. Make a tracker with room for 2,000,000 and a random id, and 16 workers.
2. Start orders 1 to 2,000,000 in turn. Choose each one's worker by the top four bits of a hash of
   the order id, where the hash is SplitMix64's finalizer. That worker finishes the first task.
3. Flush each worker once, and apply its batch.

**The right answer:** every order completes, in about a second at most. README.md gives 30 ns to
finish a task, and sets no rule on how orders are dealt out. It took 0.4 s with the orders dealt in
turn, and 0.5 s with the same hash and the orders numbered from 2.

**What it did:** every order completed, but it took 235 s. A million orders took 49 s. Few users
would meet this, since it needs that hash's top bits, orders numbered from 1 as they start, and
large batches. Flushing at 10,000 pending took 5.4 s, and at 1,000 took 0.7 s.

### For the owner to decide
These look deliberate, but could hurt a user. Each was tried, and the worst come first.
- **An order that completed can time out after a restore, if `expire` runs before the resends.**
  Order 100 was saved with 2 s left, and then completed. Three seconds after a restore, `expire`
  returned it, and its resent batch did nothing. A shop that retries timeouts would do it all again.
  README.md warns of second endings, but its routine doesn't say to resend before expiring.
- **A restore brings back an abandoned attempt in place of its retry.** Order 100 was saved,
  abandoned and started again. After a restore `is_open` was true, so README.md's advice is not to
  start it. The retry's report was ignored, and the abandoned attempt's completed the order.
- **Falling back on an older save can hold up a worker's new orders too.** A worker's batches 0 to
  99 were applied and thrown away, and a save from before them was restored. Its batch for a new
  order was `:too_early`, and was accepted once the lost ones were skipped. README.md says there
  only that an order whose batch is gone times out.
- **A second run that spawns nothing completes the order.** Run 1 sent a ship task and crashed. Run
  2 didn't send it again, as a careful handler might not. The order completed with nothing shipped.
- **A queue that drops ids it has had also drops a task that's put back unfinished,** since the task
  keeps its id. README.md advises that queue for a fixed run number. The order timed out, with no
  crash.
- **A kill during README.md's `first_start` can leave tracker.restart without tracker.save.** It did
  in 14 of 100 kills in the first 30 ms. `restart` then fails every time, so that file doesn't show
  that the first start is over.
- **Skipping an idle worker's `oldest_missing` loses its next batch,** which is refused as
  `:repeated`. `workers()` doesn't tell a batch that's lost from one that isn't made yet.
- **Small changes of capacity cost as much as large ones.** With a million open, 1,000 raises by one
  took 11 s. With one order holding up the room for five million, going from 10 to 11 took 30 ms,
  though the comment on `set_capacity` says that its time goes by the larger of the two.
- **The previous version can't restore a save in which an order holds up spare memory.** It says
  `:not_a_save`, as if the save were damaged, which matters in a rollback. It did restore a save
  from after a raise.

### What else was tried
- README.md's routine in a real program, killed 242 times at random while it restored, resent,
  changed its capacity and saved. All 80,000 orders completed. That program passed `stet release`.
- 8.8 million tasks, with four tracker ids such as 0, and eleven kinds of patterned run number, such
  as a counter, the task's own id and SplitMix64's output. No two ids in an order were the same, and
  each order completed at its last report.
- Two million each of tasks, batches, worker ids and saves, with up to three changes, insertions or
  removals, and then used if they could be read. Also a million repeats of each byte inside a task
  or a batch, and saves of zeros. Nothing panicked, and no damaged save was accepted.
- Trackers and workers from the first, the previous and this version, in all nine pairs.
- This version's speed beside the previous one's, with no change of capacity. Any difference was
  within the noise of three runs.
- A million order ids spaced by each power of two up to 2^44, through a start, a save, a restore and
  an expiry. Each took 0.1 to 0.2 s.
- Four workers in a parallel loop, sharing a million orders' tasks. Each order completed once.
- Ten ways for a caller to copy a task, renumber a batch or read a private field. None compiled.
