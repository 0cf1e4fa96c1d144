# orderxor

This Stet package tells you when all the background work for an order is done. A checkout may start
a charge and a shipment, and those may start more tasks, on any number of workers. Word of their
finishing comes late, twice or out of order, and sometimes never. The package says once for each
order that it has completed or timed out, and it needs only 48 MB for a million open orders.

## An example
A *tracker* starts an *attempt* at an order, and gives you its first *task*, which may spawn more. A
*worker* finishes tasks, and merges their *reports* into a *batch*. The tracker applies each batch,
and returns the orders that it completes. Save this as example.stet, beside this package's folder:

```stet
import shop/orderxor { Tracker, Worker }

fn main() {
  // Room for a thousand open orders, and a random id that tells this tracker from any other.
  var tracker = Tracker.new(1000, u64(Random.below(Int.max_value())))
  var worker = Worker.new(tracker.add_worker())
  now = Clock.monotonic()

  var checkout = tracker.start(1001, now + 30s)
  charge = checkout.spawn()
  ship = checkout.spawn()
  worker.finish(ship)  // Tasks may finish in any order.
  worker.finish(checkout)
  worker.finish(charge)
  _ = tracker.start(1002, now + 30s)  // This order's task is never finished.

  if worker.flush() is some(batch) {
    completed = tracker.apply(batch) catch :repeated { [] }
    for order in completed { Console.print("order {order} is complete") }
  }

  // A real service would call this every so often, with the time that it is then.
  for order in tracker.expire(now + 1m) { Console.print("order {order} timed out") }
}
```

These commands make a project, add the package from the folder orderxor, and run the example:

```sh
stet new myshop tool empty
cd myshop
stet add ../orderxor shop/orderxor
cp ../example.stet src/main.stet
stet run
```

The last one prints:

```text
order 1001 is complete
order 1002 timed out
```

For a longer example, with repeated batches and a retry, run `stet run demo/main.stet` here.

## What you can rely on
The tracker keeps no list of tasks. Each task has a 64-bit id, which is XORed into its order's
checksum when it's created and again when it finishes, so finished work cancels out. An order is
complete when its checksum is zero and as many tasks have finished as were created.

**These are proved,** for any number of calls, with batches arriving in any order and any number of
times, the capacity changed at any point, and the tracker restored from a save that it's just made:
- An order is never left open once all its tasks have been reported, in batches that were applied.
- Each attempt ends only once: it completes, times out or is abandoned.
- A batch completes an order exactly when its attempt has no reports still to come, or those to come
  cancel out in both checksum and count. No other attempt's reports come into it.
- No batch counts twice, and one that's neither applied nor skipped is never taken for a repeat.

The proof supposes that a task's bytes are read once at most, that no worker's or tracker's id is
reused, that tasks and batches arrive undamaged, and that only a batch that was sent is skipped.

**These are only tested:**
- **An order doesn't complete early.** It would if its counts balanced while the ids of its
  unreported tasks happened to cancel. The odds are about 1 in 2^64 for each update, if the ids are
  as good as random. They aren't cryptographic, so workers have to be trusted.
- Orders behave as "When a task runs again" says, if a task is delivered more than once.
- After a crash that loses work, a saved order completes at its last report.
- The routine for saving and restoring does what's said below, and a damaged save is refused.
- Memory and saves take the bytes that are given here.

## The calls
| Call | What it does |
|-|-|
| `tracker.start(order, deadline)` | Opens an attempt at an order, and returns its first task. Fails with `:already_open` or `:full`. |
| `task.spawn()` | Returns another task of the same order, which may finish before its parent. |
| `worker.finish(task)` | Records the task's end and its children. A task can't be copied, so this uses it up. |
| `worker.flush()` | Returns a batch with one update for each attempt, or none. `worker.pending()` counts those updates. |
| `tracker.apply(batch)` | Returns the orders that the batch completes. Fails with `:repeated`, `:too_early(missing)` or `:unknown_worker`. |
| `tracker.expire(now)` | Ends and returns the orders whose deadlines have passed. To retry one, start it again. |
| `tracker.abandon(order)` | Ends an attempt early. If it returns true, the order was still open, and can be retried. |
| `tracker.is_open(order)`, `tracker.open_orders()` | Say which orders are open, and how many. |
| `tracker.add_worker()`, `tracker.remove_worker(id)` | Issue an id for one Worker, and forget it. A worker that restarts needs a new id. |
| `tracker.workers()` | Lists the known workers, each with its `id` and its `oldest_missing` batch. |
| `tracker.skip_batch(worker_id, sequence)` | Gives up on a batch that's lost for good. Its orders will time out. |
| `tracker.capacity()`, `tracker.set_capacity(capacity)` | Say how many orders may be open, and change that. A change fails with `:below_open_orders`. |
| `tracker.save(now)` | Returns the tracker as bytes, and leaves it unchanged. |
| `Tracker.restore(save, now, restart_number)` | Returns a tracker that carries on from a save. Fails with `:not_a_save` or `:bad_restart_number`. |

The queues, threads and clock are yours, and workers share nothing with the tracker or each other.
To send a value to another process, use `task.into_bytes()`, `batch.to_bytes()` or
`worker.id.to_bytes()`, and its type's `from_bytes`. There are four rules to keep:
- **Keep a batch until it's applied, or refused as `:repeated` or `:unknown_worker`,** and longer if
  you save the tracker. Sending it again is always safe. `:too_early(missing)` means that it's 64 or
  more ahead of that batch from the same worker, and has to be offered again after that one.
- **Remove a worker only after its batches are applied, and skip only a batch that was sent.** The
  orders in a batch that's refused for either reason can only time out.
- **Never reuse an id.** A second Worker with the same id has its batches refused as `:repeated`,
  until it passes the first one's count. A new tracker with an earlier one's id accepts that one's
  batches, which can complete the wrong order.
- **Deliver tasks and batches undamaged.** Their bytes have no checksum, and `from_bytes` only
  refuses bytes of the wrong shape. One changed byte can renumber a batch, so that a good one is
  refused as `:repeated`.

These can stop your program:
- **Running out of memory ends the process.** `Tracker.new`, `set_capacity` and `restore` don't
  refuse a capacity that's too large for the machine.
- **A number that's out of range panics.** That's a negative batch number, or a capacity outside 1
  to 2^32 - 1, as in `set_capacity(tracker.open_orders())` on an empty tracker.
- **A counter that runs out panics.** Between restarts, a tracker can start 2^42 attempts and add
  2^42 workers, or 2^62 of each if it has never been restored. A worker has to be flushed before it
  has 2^32 updates pending, and has under 2^63 batches.

## When a task runs again
A queue may deliver a task again, as it does when a worker crashes. So `Task.from_bytes(bytes, run)`
takes a *run number*, which is any `u64`. It only affects the ids of the children that the task
spawns from then on. **Draw it at random, afresh for each reading,** as in
`Random.bytes(8).le64(0) else panic("there are 8 bytes")`. Any numbers that differ will do, but not
a worker's own counter, since another worker or a restart would repeat it.

**With a different number for each reading,** an order completes only when its first task is done. A
task is done when one of its runs has been reported, and all of that run's children are done. The
tracker never learns of a crashed run's children, so:
- **A rerun has to spawn all of its children again,** or the order can complete without them.
- The order may complete before one of the crashed run's children has finished.
- If one of those is reported, the order may time out, though all of its work was done.

**With a fixed number,** each run gives its nth child the same id. Have your queue drop a child
whose `task.id` it has had, and an order then survives a crash, with no stray children. But:
- **If two runs ever differ, the order may complete with work undone,** since one run's child can
  stand in for another. Each has to spawn the same children in the same order, and send the same
  ones as bytes.
- **A task that's put back unfinished keeps its id,** so such a queue drops that task too.

With either choice, if two runs of one task are both reported, the order may time out.

## Changing the capacity
`set_capacity` counts from the next start, and orders, workers, tasks and batches all carry on.
Lowering gives the spare memory back, down to 48 bytes for each order of the capacity. With none
open, that happens at once. An open order can't be moved, so otherwise only the room above the last
one comes back then:
- **The rest comes back when the orders that were open at the lowering have ended,** if not sooner.
  The `apply` or `expire` that ends the last of them does it, or the next to succeed if that one is
  abandoned. Orders that start later never hold it up.
- **That goes for each lowering, whatever lowerings follow,** and across a restore, which needs that
  room too. But while a later lowering waits for its own orders, the tracker may keep up to a
  quarter more room than the earlier capacity.
- **A single order can hold up all of that memory,** so give your orders deadlines, or abandon one
  that's stuck.

A change takes time in proportion to the room that the tracker holds, and so does a call that gives
memory back. Those calls are few, since each frees a fifth of the room or more, or all that's spare.
Each needs more memory while it runs, since it builds new tables before it frees the old ones.

## Saving and restoring
Save the tracker every few seconds, and restore it after a deploy or a crash, while the workers and
queues keep running. Copy [the routine](#the-routine) at the end of this page to do that. A save
can't know what came after it, so the routine also relies on your own record of starts and endings.
After a restore:
- **An attempt whose ending you've recorded stays ended.** It's never reported again, even if the
  crash came before you acted on it. So store what's left to do, such as a retry, in the same
  transaction.
- **An order that should be open, but whose attempt was lost, is started afresh.** The lost
  attempt's reports are ignored, though its tasks may still run, so make those safe to repeat.
- **Other saved orders keep their progress.**

The routine's `open_tracker` tells for itself whether this is the first start, and works after a
kill at any point. Once it has returned a tracker, it fails if the save or the restart file is
missing or damaged, and changes nothing. It only makes a new tracker again if both files and the
record's marks are all gone.

### Your record
It's a list of events, which may be a table in your database, and demo/record.stet is a small one to
try. `record.add` only returns once they would survive a crash. If it fails, stop the tracker, as if
it had crashed. Record each event before you next start or end that order, or call `store`.

| Record | When | Keep it until |
|-|-|-|
| `:started(order)` | The routine's `start` does it, so use that for retries too. It has to return before you accept the order. | You drop a later ending of that order. Drop every start before an ending along with it, or the order is started afresh. |
| `:ended(order)` | Call `record_endings` before you act on an ending. | It's before the mark of the oldest stored save that you might restore. |
| `:saved(hash)`, a save's *mark* | The routine's `store` does it. | You'd no longer restore that save. It's then refused as `SaveNotInRecord`, since the endings after it may be gone too. |

**The limit is a crash between an ending and your recording it.** The routine then takes the order
to be open, and starts it afresh if it isn't in the save. If it is, it ends a second time, and one
that had completed can time out. Either can lead to its work being done twice. So give the workers
time to resend before the first `expire`, and make a charge or a shipment safe to repeat.

### What a restore does
A save takes at most 64 bytes for each open order and each worker, and 256 more. Its checksum stops
damage and not forgery, so keep saves where only you can write. The new clock needn't match the old
one: each order has the time left that it had at the save, so downtime doesn't count.

**Stop the old tracker first, and give a higher restart number at every restore,** even of the same
save or an older one, as the routine does. It's from 1 to 1,000,000. A save can't know of numbers
that were used after it, and if one is used again, a lost attempt's reports can complete the wrong
order.

`Tracker.restore` undoes all that the old tracker did after the save. The routine deals with the
first of these, and the rest are up to you:
- **Attempts that have ended since are open again,** even in place of a retry. Those that were
  started since are lost, and never complete or time out.
- **Workers that were added since are unknown,** and each needs a new id and a new Worker. Their old
  batches can be thrown away, and the saved orders in them can only time out. To avoid that, store a
  save before you give a new worker any tasks.
- **Workers that were removed since are known again.** So keep a removed worker's batches until a
  save from after its removal is stored.
- **Batches that were applied or skipped since are accepted again.** Skip a lost one again.
- **A capacity that was set since is forgotten.** Set it again, or store a save after the change.
  The routine only raises it as far as the orders that it starts afresh need.

**To fall back on an older save, keep the batches and the record for it too.** Give `discard` the
list from the oldest save that you might restore. An order whose batch is gone can only time out,
and you have to skip a worker's discarded batches, or its new ones can be refused as `:too_early`.

### Upgrading and rolling back
- **Change over from the earlier routine at a deploy, with a save made last of all.** Its save has
  no mark, so the routine can't tell which attempts it has, and only takes it while the record has
  no marks. A record that's been lost has none either, so have `record.events` fail in that case.
- **If the earlier routine was killed in its first start,** remove tracker.restart by hand.
- **In a rollback,** the earlier routine can't read today's restart file. And a version that can't
  change its capacity refuses a save with an order beyond the capacity, as `:not_a_save`.

## Speed
These were measured by hand on one core of a shared Xeon, where some runs take twice as long. To
repeat one, build its script and run that, as in `stet build test/million.stet -o tmp/million`.

| Script | Typical times |
|-|-|
| test/million.stet | With a million orders open, it takes 110 ns to start one, 30 ns to finish a task, 20 ns to apply its report and 9 ns to refuse a repeated batch. It takes 220 ns to time out an order, and 200 ns to find that none has. |
| test/restarting.stet | A million orders save in 70 ms and 27 MB, and restore in 160 ms. With large ids and a high restart number, each takes 200 ms, and the save 41 MB. |
| test/resizing.stet | A change between one million and two million takes 40 ms, with a million open. |
| test/dealing.stet | 500,000 orders complete on 16 workers in 0.1 s, whether they're dealt in turn or by a hash, so long as the tracker's id is random. |

The last three only check that each job takes under a second, and test/lowering.stet that 500,000
expiries after a lowering take under two.

## What else is proved
These hold for each call, even if you break the rules above, though a restore can undo what was done
after the save. A batch is *seen* once it's been applied or skipped.
- Every loop ends, and no index or sum can fail. (`stet add` mentions 3 loops that may not
  terminate, since it doesn't run these proofs.)
- A tracker never has more open orders than its capacity, and it's full when it has that many.
- `start` is refused exactly when the order is open or the tracker is full. Otherwise it opens an
  attempt with a number that the tracker has never used, and changes no other order.
- `apply` counts each report toward its own attempt, ignores those for attempts that have ended, and
  returns just the orders whose checksum and count both reach zero, each once.
- `expire` ends and returns just the orders whose deadlines are earlier than now, each once.
  `abandon` ends just the order that it's given. Only a restore moves an open attempt's deadline.
- A batch is accepted or skipped exactly when it's unseen, from a known worker, and less than 64
  ahead of that worker's oldest unseen one. That marks it as seen, and no other, until its worker is
  removed. A refusal changes nothing and gives the right reason.
- `workers` lists just the known workers, in the order they were added, each with its oldest unseen
  batch. A tracker issues no worker id twice, and only a restore brings back one that was removed.
- A worker merges its reports into one update for each attempt, and loses none. A flush hands them
  all over, in a batch with the next number.
- The first 2^64 children of one run have different ids. Two readings of the same bytes give their
  nth child the same id exactly when they have the same run number. That other ids differ is chance.
- Batches, worker ids and tasks read back from their bytes as they were, apart from the ids that a
  task will give its next children.
- `set_capacity` is refused exactly when more orders are open than the new capacity, and then
  changes nothing. Otherwise it changes only the capacity and the room, which no other call raises.
- An order always starts within the capacity. After an `expire`, or an `apply` or `set_capacity`
  that's accepted, no room is left beyond the capacity unless an open order is there. The bound of a
  quarter after a lowering is proved too, on the same terms as the four main guarantees.
- No bytes make a restore panic. A tracker's own save is only refused as `:bad_restart_number`, and
  exactly when that number is over 1,000,000 or no higher than the saved tracker's.
- The restored tracker has the same id, capacity, open orders, progress, workers and seen batches.
  Each deadline moves by the clock's shift, as far as the clock's range allows, and an order that
  never times out still never does.
- So long as each restore has a higher restart number, no worker id is issued again, and the reports
  of an earlier attempt that isn't in the save never change any order.
- Starting or abandoning an order never allocates, which the compiler checks in this project's
  builds, but not in yours.

## Where things are
To check everything, run `stet prove --thorough`, and then `stet test --thorough --scripts`.

| Path | What's there |
|-|-|
| orderxor.stet | It names all that users can import. |
| core/ | This is the code, with each call's claims, and each module's own tests beside it. Start at tracker.stet, task.stet and worker.stet. The proofs about many calls are in proved.stet. |
| demo/ | It has the longer example and the routine. routine.tests runs the routine beside a model, kills it partway and damages its files. |
| test/calls/ | These tests use the public calls, with a file for each subject, such as timeouts, memory or an earlier version's bytes. |
| test/models/ | These run generated steps beside plain models: one of the whole package, through crashes too, and one for each way of choosing run numbers. |
| test/ | The scripts here check time and memory at full size, that misuses such as copying a task don't compile, and that this page's example and routine work. The helpers are shared by all the tests. |

## The routine
This is demo/routine.stet. You call its six numbered functions.

```stet
import io
import shop/orderxor { Batch, KnownWorker, OrderId, Task, Tracker }
import xxh
import ./record  // Yours. `add` stores some events, and `events` lists them all, oldest first.

pub type Event = started(OrderId) | ended(OrderId) | saved(u64)

pub type DamagedRestartFile {}
pub type SaveNotInRecord {}

const save_path = "tracker.save"
const restart_path = "tracker.restart"

// 1. At every start, once any old tracker has stopped. Send on the tasks that it returns, which are
// the first ones of the orders that it started afresh.
pub fn open_tracker(time_limit: Duration) -> (Tracker, List<Task>) {
  events = record.events()
  var tracker = new_or_restored(events)
  afresh = start_lost(edit tracker, events, time_limit)
  (tracker, afresh)
}

// 2. Record each start, before its task goes anywhere.
pub fn start(edit tracker: Tracker, order: OrderId, time_limit: Duration) -> Task {
  task = tracker.start(order, Clock.monotonic() + time_limit)
  record.add([:started(order)])
  task
}

// 3. Record each order that `apply`, `expire` or `abandon` ends, before you act on it.
pub fn record_endings(orders: [OrderId]) {
  if not orders.is_empty() { record.add(orders.map(order => Event.ended(order))) }
}

// 4. Every few seconds, and last of all before a deploy. Start and end no orders meanwhile. The
// list only goes to the workers once the save is stored.
pub fn store(tracker: Tracker) -> List<KnownWorker> {
  at_save = tracker.workers()
  save = tracker.save(Clock.monotonic())

  // The mark comes first. A kill in between then leaves a spare mark, which does no harm. The other
  // way round, it would leave a save with no mark, which every start would refuse.
  record.add([mark_of(save)])
  io.save(save_path, save)
  at_save
}

// 5. A worker keeps each batch that it sends, even once it's applied, until a stored save has it.
pub fn discard(edit kept: List<Batch>, at_save: [KnownWorker]) {
  kept.retain(batch => {
    not at_save.any(known => known.id == batch.worker and batch.sequence < known.oldest_missing)
  })
}

// 6. The restored tracker's `workers()` go to the workers, which resend these, oldest first.
pub fn to_resend(kept: [Batch], restored: [KnownWorker]) -> List<Batch> {
  kept.filter(batch => {
    restored.any(known => known.id == batch.worker and batch.sequence >= known.oldest_missing)
  })
}

fn new_or_restored(events: [Event]) -> Tracker {
  has_marks = events.any(event => event is :saved(_))
  if not (io.exists(restart_path) or io.exists(save_path) or has_marks) { return first_start() }

  match RestartFile.load() {
    :unfinished_first_start => first_start()
    :number(last) => if has_marks { restart(last, events) } else { upgrade(last, events) }
    :earlier_form(_) if has_marks => fail DamagedRestartFile {}  // It's been cut short.
    :earlier_form(last) => upgrade(last, events)
  }
}

fn first_start() -> Tracker {
  RestartFile.unfinished_first_start.store()
  tracker = Tracker.new(1_000_000, u64(Random.below(Int.max_value())))
  _ = store(tracker)
  RestartFile.number(0).store()
  tracker
}

// The new restart number is stored before any order starts, so that no crash can lead to its reuse.
fn restart(last: Int, events: [Event]) -> Tracker {
  var (tracker, mark) = restore_after(last)
  saved_at = events.find(mark) else fail SaveNotInRecord {}
  RestartFile.number(last + 1).store()
  abandon_stale(edit tracker, events, saved_at)
  tracker
}

// A restart from an earlier routine's save, which has no mark and is taken to follow every event.
// Its mark comes after the number, since a file in the earlier form is refused once there's a mark.
fn upgrade(last: Int, events: [Event]) -> Tracker {
  var (tracker, mark) = restore_after(last)
  RestartFile.number(last + 1).store()
  record.add([mark])
  abandon_stale(edit tracker, events, saved_at: events.size)
  tracker
}

// Restores the stored save with the next restart number. Returns the tracker, and the save's mark.
fn restore_after(last: Int) -> (Tracker, Event) {
  save = io.read(save_path)
  (Tracker.restore(save, Clock.monotonic(), last + 1), mark_of(save))
}

// A saved attempt is stale if its order has ended, or has been started again since the save.
fn abandon_stale(edit tracker: Tracker, events: [Event], saved_at: Int) {
  for order, at in latest(events) {
    if events[at] is :ended(_) or at > saved_at { _ = tracker.abandon(order) }
  }
}

// Starts each order that should be open and isn't. The saved capacity may be too low for them.
fn start_lost(edit tracker: Tracker, events: [Event], time_limit: Duration) -> List<Task> {
  var lost = latest(events)
  lost.retain((order, at) => events[at] is :started(_) and not tracker.is_open(order))
  tracker.set_capacity(max(tracker.capacity(), tracker.open_orders() + lost.size))
  afresh = lost.map((order, _) => tracker.start(order, Clock.monotonic() + time_limit))
  record.add(afresh.map(task => Event.started(task.order)))
  afresh
}

// Where each order's latest event is.
fn latest(events: [Event]) -> Map<OrderId, Int> {
  var places = Map<OrderId, Int>()
  for at, event in events {
    if event is :started(order) | :ended(order) { places[order] = at }
  }

  places
}

fn mark_of(save: [u8]) -> Event { :saved(xxh.xxh64(save)) }

// All that the restart file may hold. Each number is that of the latest restart.
type RestartFile = unfinished_first_start | number(Int) | earlier_form(Int)

fn RestartFile.contents(self) -> Text {
  match self {
    :unfinished_first_start => "first start"
    :number(last) => "{last} {last}"  // It's written twice, so that damage to it shows.
    :earlier_form(last) => "{last}"   // Only an earlier routine wrote this.
  }
}

fn RestartFile.store(self) { io.save(restart_path, @contents()) }

fn RestartFile.load() -> RestartFile {
  text = io.read_text(restart_path)
  var forms: List<RestartFile> = [:unfinished_first_start]
  if text.cut(' ').0.to_int() is some(last) { forms.extend([:number(last), :earlier_form(last)]) }
  forms.first_where(form => form.contents() == text) else fail DamagedRestartFile {}
}
```
