# orderxor

A Stet package that follows an order's branching background tasks in one checksum word, and notices
when they've all finished, whatever order their reports arrive in.

Each task has a mixed 64-bit id. It's XORed into its order's checksum when the task is created and
again when it finishes, so finished work cancels out. An order is complete when its checksum is zero
and as many tasks have finished as were created. An order takes six words however many tasks it has,
so a million take 48 MB.

## Using it
Add it to your project with `stet add DIR shop/orderxor`, where DIR is this folder.

```stet
import shop/orderxor { Tracker, Worker }

fn main() {
  // Room for a million open orders, and a random id that tells this tracker from any other.
  var tracker = Tracker.new(1_000_000, u64(Random.below(Int.max_value())))
  var worker = Worker.new(tracker.add_worker())

  var checkout = tracker.start(1001, Clock.monotonic() + 30s)
  charge = checkout.spawn()
  ship = checkout.spawn()
  worker.finish(ship)  // Any order will do.
  worker.finish(checkout)
  worker.finish(charge)

  if worker.flush() is some(batch) {
    completed = tracker.apply(batch) catch :repeated { [] }
    for order in completed { Console.print("order {order} is complete") }
  }

  for order in tracker.expire(Clock.monotonic()) { Console.print("order {order} timed out") }
}
```

demo/main.stet is a longer program, with reversed and repeated batches, a timeout and a retry. Build
it with `stet build demo/main.stet -o tmp/demo`.

| Call | What it does |
|-|-|
| `tracker.start(order, deadline)` | Opens an attempt at an order, and returns its first task. Fails with `:already_open` or `:full`. |
| `task.spawn()` | Returns another task of the same order, which may finish before its parent. |
| `worker.finish(task)` | Records the task's end and its children. A task can't be copied, so this uses it up. |
| `worker.flush()` | Returns a batch with one update for each attempt, or none. `worker.pending()` counts those updates. |
| `tracker.apply(batch)` | Returns the orders that the batch completes. Fails with `:repeated`, `:too_early(missing)` or `:unknown_worker`. |
| `tracker.expire(now)` | Ends and returns the orders whose deadlines have passed. To retry one, start it again. |
| `tracker.abandon(order)` | Ends an attempt early. If it returns true, the order was still open, and can be retried. |
| `tracker.skip_batch(worker_id, sequence)` | Gives up on a batch that's lost for good. Its orders will time out. |
| `tracker.add_worker()`, `tracker.remove_worker(id)` | Issue an id for one Worker, and forget it. A worker that restarts needs a new id. |
| `tracker.workers()` | Lists the known workers in the order they were added, each with its `id` and its `oldest_missing` batch, the oldest that's neither applied nor skipped. |
| `tracker.save(now)` | Returns the tracker as bytes, and leaves it unchanged. |
| `Tracker.restore(save, now, restart_number)` | Returns a tracker that carries on from a save. Fails with `:not_a_save` or `:bad_restart_number`. |
| `tracker.is_open(order)`, `tracker.open_orders()` | Say which orders are open, and how many. |
| `tracker.capacity()`, `tracker.set_capacity(capacity)` | Say how many orders may be open, and change that. A change fails with `:below_open_orders`. |

The package has no ports, so the queues, threads and clock are yours. Workers share nothing with the
tracker or each other. To send a value to another process, use `task.into_bytes()`,
`batch.to_bytes()` or `worker.id.to_bytes()`, and its type's `from_bytes`. Reading a task also takes
a run number, as the next section explains.

- **Keep a batch until it's applied, or refused as `:repeated` or `:unknown_worker`.** Sending it
  again is always safe. `:too_early` means that it's 64 or more ahead of a missing batch from the
  same worker, and has to be offered again after that one. If you save the tracker, keep batches
  for longer, as "Saving and restoring" says.
- **Remove a worker only after its batches are applied, and skip only a batch that was sent.** The
  orders in a batch that's refused for either reason can only time out.
- **Never reuse an id.** A second Worker with the same id has its batches refused as `:repeated`,
  until it passes the first one's count. A new tracker with an earlier one's id accepts that one's
  batches, which can complete the wrong order.
- **Deliver tasks and batches undamaged.** Their bytes have no checksum, and `from_bytes` only
  refuses bytes of the wrong shape. One changed byte can renumber a batch, so that a good one is
  refused as `:repeated`.

## Reading a task from bytes
A queue may deliver a task again, as it does when a worker crashes. So each reading takes a run
number, which is any `u64`. **Draw it at random, afresh for each reading:**

```stet
import shop/orderxor { Task }

// Returns none if the bytes aren't a task.
fn receive(message: [u8]) -> Task? {
  run = Random.bytes(8).le64(0) else panic("there are 8 bytes")
  Task.from_bytes(message, run)
}
```

The number only affects the ids of the children that the task spawns from then on. The task keeps
its own id, order and attempt, and the children that it had already spawned.

**With a different number for each reading,** each run's children have ids of their own, whatever it
spawns. An order then completes only when its first task is done. A task is done when one of its
runs has been reported, and all of that run's children are done. Numbers as close as 0, 1 and 2 work
as well as random ones, but a worker's own counter won't do, since another worker or a restart would
repeat it. The cost is that the tracker never learns of a crashed run's children:
- If one of them is reported, the order may time out, though all of its work was done.
- The order may complete before one of them has finished.

**With a fixed number,** each run gives its nth child the same id. That's only safe if your tasks
always spawn the same children in the same order, and send the same ones as bytes. Have your queue
drop a child whose `task.id` it has had, and an order then survives a crash, with no stray children.
The cost is that **if two runs ever differ, the order may complete with work undone,** since one
run's child can stand in for a different child of the other.

With either choice, if two runs of one task are both reported, the order may time out.

## Changing the capacity
`tracker.set_capacity(capacity)` raises or lowers the capacity of a running tracker, and counts from
the next start. It takes any capacity that `Tracker.new` does, from 1 to 2^32 - 1. One that's below
the number of open orders is refused as `:below_open_orders`, and nothing changes. Open orders,
workers, tasks and batches all carry on as they were.

**Lowering gives the spare memory back,** so that the tracker again takes six words for each order
that it has room for:
- **With no orders open,** that happens at once.
- **Otherwise it happens when the orders that were open at the lowering have ended,** if not sooner.
  The `apply` or `expire` that ends the last of them does it. If that one is abandoned, it's the
  next `expire`, or the next `apply` that accepts its batch. Orders that start after the lowering
  never hold it up, so the tracker needn't ever be empty.
- **That goes for each lowering, whatever lowerings follow,** and across a save and restore. But
  while a later one still waits for its own orders, the tracker may keep up to a quarter more room
  than the earlier capacity. The latest lowering gives back all of its spare room.

The wait is because an order's tasks name its place in the tracker, so it can't be moved. The
lowering itself gives back the spare room above the last place that's in use. A single order can
hold up the rest for as long as it's open, so give your orders deadlines, or abandon one that's
stuck.

A change takes time in proportion to the tracker's room, and so does a call that gives memory back.
Those calls are few, since each frees a fifth of the room or more, or all that's spare. Each needs
more memory while it runs, since it builds new tables before it frees the old ones.

## Saving and restoring
Save the tracker every few seconds, and restore it after a deploy or a crash, while the workers and
queues keep running. A save can't know what came after it, so the routine also relies on your own
record of starts and endings. After a restore:
- **An attempt whose ending you've recorded stays ended,** whether it completed, timed out or was
  abandoned.
- **An order that should be open, but whose attempt was lost, is started afresh.** The lost
  attempt's reports are ignored, though its tasks may still run, so make those safe to repeat.
- **Other saved orders keep their progress.**

This is the whole routine:

```stet
import io
import shop/orderxor { Batch, KnownWorker, OrderId, Task, Tracker }
import xxh
import ./record  // Yours. `add` stores some events, and `events` lists them all, oldest first.

pub type Event = started(OrderId) | ended(OrderId) | saved(u64)

pub type DamagedRestartFile {}
pub type SaveNotInRecord {}

const save_path = "tracker.save"
const restart_path = "tracker.restart"

// 1. At every start, once any old tracker has stopped. Send on the tasks that it returns, which are
// the first ones of the orders that it started afresh.
pub fn open_tracker(time_limit: Duration) -> (Tracker, List<Task>) {
  events = record.events()
  var tracker = new_or_restored(events)
  afresh = start_lost(edit tracker, events, time_limit)
  (tracker, afresh)
}

// 2. Record each start, before its task goes anywhere.
pub fn start(edit tracker: Tracker, order: OrderId, time_limit: Duration) -> Task {
  task = tracker.start(order, Clock.monotonic() + time_limit)
  record.add([:started(order)])
  task
}

// 3. Record each order that `apply`, `expire` or `abandon` ends, before you act on it.
pub fn record_endings(orders: [OrderId]) {
  if not orders.is_empty() { record.add(orders.map(order => Event.ended(order))) }
}

// 4. Every few seconds, and last of all before a deploy. Start and end no orders meanwhile. The
// list only goes to the workers once the save is stored.
pub fn store(tracker: Tracker) -> List<KnownWorker> {
  at_save = tracker.workers()
  save = tracker.save(Clock.monotonic())

  // The mark comes first. A kill in between then leaves a spare mark, which does no harm. The other
  // way round, it would leave a save with no mark, which every start would refuse.
  record.add([mark_of(save)])
  io.save(save_path, save)
  at_save
}

// 5. A worker keeps each batch that it sends, even once it's applied, until a stored save has it.
pub fn discard(edit kept: List<Batch>, at_save: [KnownWorker]) {
  kept.retain(batch => {
    not at_save.any(known => known.id == batch.worker and batch.sequence < known.oldest_missing)
  })
}

// 6. The restored tracker's `workers()` go to the workers, which resend these, oldest first.
pub fn to_resend(kept: [Batch], restored: [KnownWorker]) -> List<Batch> {
  kept.filter(batch => {
    restored.any(known => known.id == batch.worker and batch.sequence >= known.oldest_missing)
  })
}

fn new_or_restored(events: [Event]) -> Tracker {
  has_marks = events.any(event => event is :saved(_))
  if not (io.exists(restart_path) or io.exists(save_path) or has_marks) { return first_start() }

  match RestartFile.load() {
    :unfinished_first_start => first_start()
    :number(last) => if has_marks { restart(last, events) } else { upgrade(last, events) }
    :earlier_form(_) if has_marks => fail DamagedRestartFile {}  // It's been cut short.
    :earlier_form(last) => upgrade(last, events)
  }
}

fn first_start() -> Tracker {
  RestartFile.unfinished_first_start.store()
  tracker = Tracker.new(1_000_000, u64(Random.below(Int.max_value())))
  _ = store(tracker)
  RestartFile.number(0).store()
  tracker
}

// The new restart number is stored before any order starts, so that no crash can lead to its reuse.
fn restart(last: Int, events: [Event]) -> Tracker {
  var (tracker, mark) = restore_after(last)
  saved_at = events.find(mark) else fail SaveNotInRecord {}
  RestartFile.number(last + 1).store()
  abandon_stale(edit tracker, events, saved_at)
  tracker
}

// A restart from an earlier routine's save, which has no mark and is taken to follow every event.
// Its mark comes after the number, since a file in the earlier form is refused once there's a mark.
fn upgrade(last: Int, events: [Event]) -> Tracker {
  var (tracker, mark) = restore_after(last)
  RestartFile.number(last + 1).store()
  record.add([mark])
  abandon_stale(edit tracker, events, saved_at: events.size)
  tracker
}

// Restores the stored save with the next restart number. Returns the tracker, and the save's mark.
fn restore_after(last: Int) -> (Tracker, Event) {
  save = io.read(save_path)
  (Tracker.restore(save, Clock.monotonic(), last + 1), mark_of(save))
}

// A saved attempt is stale if its order has ended, or has been started again since the save.
fn abandon_stale(edit tracker: Tracker, events: [Event], saved_at: Int) {
  for order, at in latest(events) {
    if events[at] is :ended(_) or at > saved_at { _ = tracker.abandon(order) }
  }
}

// Starts each order that should be open and isn't. The saved capacity may be too low for them.
fn start_lost(edit tracker: Tracker, events: [Event], time_limit: Duration) -> List<Task> {
  var lost = latest(events)
  lost.retain((order, at) => events[at] is :started(_) and not tracker.is_open(order))
  tracker.set_capacity(max(tracker.capacity(), tracker.open_orders() + lost.size))
  afresh = lost.map((order, _) => tracker.start(order, Clock.monotonic() + time_limit))
  record.add(afresh.map(task => Event.started(task.order)))
  afresh
}

// Where each order's latest event is.
fn latest(events: [Event]) -> Map<OrderId, Int> {
  var places = Map<OrderId, Int>()
  for at, event in events {
    if event is :started(order) | :ended(order) { places[order] = at }
  }

  places
}

fn mark_of(save: [u8]) -> Event { :saved(xxh.xxh64(save)) }

// All that the restart file may hold. Each number is that of the latest restart.
type RestartFile = unfinished_first_start | number(Int) | earlier_form(Int)

fn RestartFile.contents(self) -> Text {
  match self {
    :unfinished_first_start => "first start"
    :number(last) => "{last} {last}"  // It's written twice, so that damage to it shows.
    :earlier_form(last) => "{last}"   // Only an earlier routine wrote this.
  }
}

fn RestartFile.store(self) { io.save(restart_path, @contents()) }

fn RestartFile.load() -> RestartFile {
  text = io.read_text(restart_path)
  var forms: List<RestartFile> = [:unfinished_first_start]
  if text.cut(' ').0.to_int() is some(last) { forms.extend([:number(last), :earlier_form(last)]) }
  forms.first_where(form => form.contents() == text) else fail DamagedRestartFile {}
}
```

`open_tracker` tells for itself whether this is the first start, and works after a kill at any
point. Once it has returned a tracker, it fails if the save or the restart number is missing or
damaged, and changes nothing. It only makes a new tracker again if both files and the record's marks
are all gone.

### Your record
It's a list of events, which may be a table in your database. `record.add` only returns once they
would survive a crash. If it fails, stop the tracker, as if it had crashed. demo/record.stet is a
small one to try the routine with.

| Record | When | Keep it until |
|-|-|-|
| `:started(order)` | The routine's `start` does it, so use that for retries too. It has to return before you accept the order | You drop a later ending of that order. Drop every start before an ending along with it, or the order is started afresh. |
| `:ended(order)` | After `apply` or `expire` returns the order, or `abandon` returns true, before you act on that | It's before the mark of the oldest stored save that you might restore. |
| `:saved(hash)`, a save's *mark* | `store` does it, just before it stores the save | You'd no longer restore that save. |

Record each event before you next start or end that order, and before the next `store`. A save whose
mark you've dropped is refused as `SaveNotInRecord`, since the endings after it may be gone too.

**The limit is a crash between an ending and your recording it.** The routine then takes the order
to be open. If the attempt is in the save, it ends a second time, and perhaps in another way: one
that had completed can time out, if `expire` runs before its worker has resent. If it isn't in the
save, the order is started afresh. Either can lead to its work being done twice. So give the workers
time to resend before the first `expire`, and make a charge or a shipment safe to repeat.

An ending that is recorded is never reported again, even if the crash came before you acted on it.
So store what's left to do, such as a retry, in the same transaction.

A save from before you kept marks still restores, while the record has none. The routine can't tell
which attempt at an order such a save has, so change over at a deploy, with a save made last of all.
A record that's been lost has no marks either, so have `record.events` fail in that case.

### What a restore does
A save takes at most 64 bytes for each open order and each worker, and 256 more, whatever the
capacity. It has a checksum, and bytes that were cut short, added to or changed are refused as
`:not_a_save`. That stops damage and not forgery, so keep saves where only you can write.

The restored tracker has the saved id, capacity, open orders, progress and workers, and knows just
which batches had been applied or skipped. Its workers keep their ids, and can finish tasks from
before or after the restart. If open orders were holding up spare memory, they still do.

The new clock needn't have anything to do with the old one. Each order has the time left that it had
at the save, or is overdue by as much, so downtime doesn't count. One that never times out still
never does, and a deadline that would fall outside the clock's range stops at its end.

- **Give a higher restart number at every restore,** even of the same save or an older one, and
  stop the old tracker first. A number that isn't from 1 to 1,000,000, or is no higher than the
  saved tracker's, is refused as `:bad_restart_number`. But a save can't know of numbers that were
  used after it, and if one is used again, a lost attempt's reports can complete the wrong order.
- **To fall back on an older save, keep the batches and the record for it too.** Give `discard` the
  list from the oldest save that you might restore. An order whose batch is gone can only time out.
- **Between restarts, a tracker can start 2^42 attempts and add 2^42 workers,** and it panics beyond
  that. One that has never been restored has 2^62 of each.

`Tracker.restore` undoes all that the old tracker did after the save. The routine deals with the
first two of these, and the rest are up to you:
- **Attempts that have ended since are open again,** even in place of a retry.
- **Attempts that were started since are lost.** They never complete or time out, and their reports
  are ignored.
- **Workers that were added since are unknown.** A worker that isn't in the restored list needs a
  new id and a new Worker. Its old batches can be thrown away, and the saved orders in them can only
  time out. To avoid that, store a save before you give a new worker any tasks.
- **Workers that were removed since are known again.** So keep a removed worker's batches until a
  save from after its removal is stored.
- **Batches that were applied or skipped since are accepted again.** Skip a lost one again.
- **A capacity that was set since is forgotten.** Set it again, or store a save after the change.
  The routine only raises it as far as the orders that it starts afresh need.

## Speed
test/million.stet keeps a million orders open, and finishes their 7 million tasks in a random order.
Build it with `stet build test/million.stet -o tmp/million`. These are typical times on one core of
a shared Xeon, where some runs take twice as long.

| To | Takes |
|-|-|
| Start an order | 110 ns |
| Finish a task | 30 ns |
| Apply a task's report | 20 ns |
| Refuse a repeated batch | 9 ns |
| Time out an order | 220 ns |
| Find that no order has timed out | 200 ns |

test/restarting.stet saves a million open orders in about 70 ms and 27 MB, and restores them in
about 160 ms. With large order ids and a high restart number, each takes about 200 ms, and the save
41 MB.

test/resizing.stet changes the capacity between one million and two million, with a million orders
open, in about 40 ms.

With a random tracker id, any way of choosing workers from the order ids takes about as long as
dealing in turn. test/dealing.stet completes 500,000 orders on 16 workers in about 0.1 s, in turn or
by a hash.

## What's proved
An *attempt* is one start of an order, and a *report* is what a finished task leaves. A batch is
*seen* once it's been applied or skipped.

**Over a whole run.** core/proved.stet makes the real calls on a tracker and all of its tasks,
workers and batches. These hold after any number of them, with tasks sent on as bytes and read with
any run numbers, batches arriving in any order and any number of times, the capacity changed at any
point, and the tracker restored at any point from a save that it has just made:
- An order is never left open once all of its tasks have been reported, in batches that were
  applied.
- Each attempt ends once. An order has completed, timed out or been abandoned exactly as often as it
  was started, apart from the one attempt that may still be open.
- Applying a batch completes an order exactly when its attempt has no reports still to come, or
  those to come cancel out in both checksum and count. That they almost never cancel is only tested.
  No other attempt's reports come into it, not even the same order's.
- No batch counts twice, and one that hasn't been seen is never taken for a repeat.
- Once the orders that were open at a lowering have ended, an `expire` or an accepted batch leaves
  room for at most a quarter more than the highest capacity since that lowering. If that's still the
  capacity, it leaves no spare room.

That proof stops at what a caller has to get right. It supposes that a task's bytes are read once at
most, each worker id goes to one Worker, tasks and batches arrive undamaged, no two trackers share
an id, and only a batch that was really sent is skipped.

**For each call,** even if the caller gets those wrong:
- `start` is refused exactly when the order is open or the tracker is full. Otherwise it opens an
  attempt with a number that the tracker has never used, and changes no other order.
- A tracker never has more open orders than its capacity, and it's full exactly when it has that
  many.
- `set_capacity` is refused exactly when more orders are open than the new capacity, and then
  changes nothing. Otherwise the tracker has that capacity, and the same id, restart number, open
  orders, progress, deadlines, workers and seen batches. No other call changes the capacity.
- Only `set_capacity` adds room to a tracker, and an order always starts within the capacity. After
  an `expire`, or an `apply` or `set_capacity` that's accepted, no room is left beyond the capacity,
  unless an open order is still there. How many bytes the room takes is only tested.
- `expire` ends and returns just the orders whose deadlines are earlier than now, each once.
  `abandon` ends just the order that it's given. No call changes an open attempt's deadline.
- `apply` counts each report toward its own attempt, ignores those for attempts that have ended, and
  returns just the orders whose checksum and count both reach zero, each once.
- A batch is accepted or skipped exactly when it's unseen, from a known worker, and less than 64
  ahead of that worker's oldest missing batch. That marks it as seen, and no other. A refusal
  changes nothing and gives the right reason, and `:too_early` holds the oldest missing batch.
- A batch stays seen until its own worker is removed. No worker id is issued twice, and a worker
  that was removed stays removed.
- `workers` lists just the known workers, in the order they were added, each with its oldest batch
  that hasn't been seen.
- `spawn` gives a different id to each of the first 2^64 children that one run of a task spawns.
- Two readings of the same bytes give their nth child the same id exactly when they have the same
  run number. That other children of different runs differ rests on chance, and is only tested.
- A worker merges its reports into one update for each attempt, and loses none. A flush hands them
  all over, in a batch with the next number.
- Batches and worker ids read back from their bytes as they were. So does a task, with any run
  number, apart from the ids that it will give its next children.
- Starting or abandoning an order never allocates, which the compiler checks in this project's
  builds, but not in yours.

**For a restore,** which makes a new tracker, and so can undo what those calls did after the save:
- No bytes make it panic.
- A tracker's own save is never taken for a damaged one. It's refused, as `:bad_restart_number`,
  exactly when that number is over 1,000,000 or no higher than the saved tracker's.
- The restored tracker has the same id, capacity, open orders, progress, workers and seen batches.
  Each deadline moves by the clock's shift, as far as the clock's range allows, and an order that
  never times out still never does.
- So long as each restore has a higher restart number, no worker id is issued again, and an earlier
  attempt that isn't in the save stays ended: its reports never change any order.

**What can still stop your program.** Every loop ends, and no index or sum can fail. (`stet add`
mentions 3 loops that may not terminate, since it doesn't run the proofs that they end.) That leaves
these, which none of the rules above covers:
- **Running out of memory ends the process.** `Tracker.new`, `set_capacity` and `restore` don't
  refuse a capacity that's too large for the machine. A restore also needs any spare room that the
  saved orders hold up.
- **A number that's out of range panics in your call,** and isn't refused. That's a capacity outside
  1 to 2^32 - 1, as in `set_capacity(tracker.open_orders())` on an empty tracker, or a negative
  batch number.
- **The package has five calls of `panic`:** two for the limits on attempts and workers between
  restarts, two for counters that take 2^63 batches to run out, and one for a worker with 2^32
  updates pending.

## What's only tested
**That an order doesn't complete early rests on chance.** It would if its counts balanced while the
ids of its unreported tasks happened to cancel. The odds are about 1 in 2^64 for each update if the
ids are as good as random, and their mixing is only tested. They aren't cryptographic, so workers
have to be trusted.

The whole package also runs beside a plain model that lists every task (test/models/whole_package.tests), which
checks that each order completes at its last report and no sooner. It has late, repeated, early and
skipped batches, timeouts, retries, workers that come and go, changes of capacity, and up to 4,200
open orders.

**That a saved order completes at its last report after a crash is only tested,** since the proof
over a whole run has nothing between a save and its restore. The model goes on working after its
saves, restores any of them any number of times, and resends batches from before and after.

That a damaged save is refused is tested, with every shorter start of one, every extra byte and
every change of one byte. So is a save's size, with the numbers that take the most bytes.

**The routine for saving and restoring is only tested.** demo/routine.tests runs it beside a model
in which no ending is undone, through crashes that go back to any save that's kept. It also kills
starts and saves partway, and damages their files. test/routine.sh checks that it's the routine
above, and runs it on a real disk.

test/models/fresh_run_numbers.tests runs an order beside a model of which tasks are done. If each reading has its
own number, the order only completes when its first task is done, however often tasks are delivered
and whatever they spawn. If each task's bytes are read once, it completes at its last report and no
sooner.

test/models/fixed_run_number.tests checks that with a fixed number, tasks that run again in the same way
never complete an order early, and that it does complete if each id is finished once.

test/calls/memory.tests checks that an order takes six words, that each of a series of lowerings gives
its memory back, and that neither the tracker nor a worker grows with an order's tasks. Others cover
damaged bytes, an earlier version's bytes, a restart and a million orders. They also check that a
worker's searches stay short however orders are dealt out, that a task can't be read without a run
number, and that a task, a worker or a tracker can't be copied. The times above were measured by
hand. All that's checked is that a million orders save, restore, and have their capacity changed,
each in under a second, that 500,000 are dealt out and completed in under a second, and that 500,000
expiries after a lowering take under two.
