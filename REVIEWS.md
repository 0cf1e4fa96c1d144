# Reviews

## 2027-01-08, at fa5d6cf
One small bug, about memory. No order was lost, or ended wrongly, for a caller who keeps README.md's
rules.

### Bug: a second lowering stops the first one's memory from coming back
Input, with times from the start:
1. Make a tracker with room for 5,000,000. Start orders 1 to 4,999,999 with a deadline of 1 s, and
   order 5,000,000 with 10 s. Expire at 2 s.
2. Set the capacity to 1,000,000.
3. Start orders 1 to 1,999 with a deadline of 3 s, and order 2,000 with an hour. Expire at 4 s.
4. Set the capacity to 1,000.
5. Expire at 11 s. That returns order 5,000,000, the only one that was open at step 2.

**The right answer:** the tracker now takes at most 48 MB, the room for a million. README.md says
that a lowering's memory comes back "when the orders that were open at the lowering have ended", and
that "orders that start after the lowering never hold it up". Without step 4, it does take 48 MB.

**What it did:** it took 240 MB, by `bytes.memory_size`, until order 2,000 ended an hour later. So
lowering further kept five times as much memory. Lowering in steps is a natural way to wind down
after a sale, since a capacity below the open orders is refused. README.md's promise does hold if
it's read as being about the latest lowering alone, but it doesn't say so.

### For the owner to decide
These look deliberate, but could hurt a user. Each was tried.
- **A capacity that the machine has no memory for ends the process.** With memory limited to 4 GB,
  `set_capacity(4_294_967_295)` stopped the program, and so lost all that wasn't saved.
- **A capacity of 0 panics, and isn't refused.** So `set_capacity(tracker.open_orders())` works
  until the day that the tracker is empty.
- **One open order can hold all of the spare memory.** Lowered from five million to 10, with only
  the last order open, the process still took over 240 MB. An order with no deadline can do that for
  good, and no call says which order it is.
- **Tasks and batches have no checksum, though saves do.** Of the 344 one-bit changes to a batch, 79
  were accepted and left its order open. One made the worker's next batch look like a repeat.
- **A restart number that's used twice can complete the wrong order.** A lost attempt's report for
  order 100 completed order 200, on which no work had been done.
- **A worker id that's used twice loses reports.** The second Worker's batch was refused as
  `:repeated`, which tells the caller that it has been counted.
- **A worker that's newer than the save loses its reports at a restore,** even for saved orders,
  which then stay open.
- **A task that's delivered and reported twice can leave its order open,** though all its work is
  done. With a fixed run number, a crashed run's child stood in for another, and its order completed
  early.

### What else was tried
- 3,000 random runs of 3,000 steps, beside a new model that counts each attempt's tasks. They had
  279,000 changes of capacity, 29,000 restores of recent and older saves, tasks and batches sent as
  bytes, late and repeated batches, retries, tied deadlines and removed workers. All agreed.
- 20 million orders with the largest ids and restart numbers, through one save and one batch. A
  million workers, and a chain of five million tasks. All were right, and took seconds.
- Order ids at five different spacings, which made no difference to the times. A change between one
  and two million took 22 to 55 ms.
- Deadlines, saves and restores at both ends of the clock. Each kind of bytes read as each other
  kind, and empty, doubled and shortened bytes. A save and a batch from the previous version.
- The process's real memory, over 250 changes of capacity. Nothing leaked, though the runtime kept
  up to about 60 MB of what was freed. In a timed run, it returned that after about 10 s.
- README.md's first example, in a new project by `stet add`, and the demo.
