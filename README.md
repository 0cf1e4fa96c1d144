# orderxor

A Stet package that follows an order's branching background tasks in one checksum word, and notices
when they've all finished, whatever order their reports arrive in.

Each task has a mixed 64-bit id. It's XORed into its order's checksum when the task is created and
again when it finishes, so finished work cancels out. An order is complete when its checksum is zero
and as many tasks have finished as were created. An order takes six words however many tasks it has,
so a million take 48 MB.

## Using it
Add it to your project with `stet add DIR shop/orderxor`, where DIR is this folder.

```stet
import shop/orderxor { Tracker, Worker }

fn main() {
  // Room for a million open orders, and a random id that tells this tracker from any other.
  var tracker = Tracker.new(1_000_000, u64(Random.below(Int.max_value())))
  var worker = Worker.new(tracker.add_worker())

  var checkout = tracker.start(1001, Clock.monotonic() + 30s)
  charge = checkout.spawn()
  ship = checkout.spawn()
  worker.finish(ship)  // Any order will do.
  worker.finish(checkout)
  worker.finish(charge)

  if worker.flush() is some(batch) {
    completed = tracker.apply(batch) catch :repeated { [] }
    for order in completed { Console.print("order {order} is complete") }
  }

  for order in tracker.expire(Clock.monotonic()) { Console.print("order {order} timed out") }
}
```

demo/main.stet is a longer program, with reversed and repeated batches, a timeout and a retry. Build
it with `stet build demo/main.stet -o tmp/demo`.

| Call | What it does |
|-|-|
| `tracker.start(order, deadline)` | Opens an attempt at an order, and returns its first task. Fails with `:already_open` or `:full`. |
| `task.spawn()` | Returns another task of the same order, which may finish before its parent. |
| `worker.finish(task)` | Records the task's end and its children. A task can't be copied, so this uses it up. |
| `worker.flush()` | Returns a batch with one update for each attempt, or none. `worker.pending()` counts those updates. |
| `tracker.apply(batch)` | Returns the orders that the batch completes. Fails with `:repeated`, `:too_early(missing)` or `:unknown_worker`. |
| `tracker.expire(now)` | Ends and returns the orders whose deadlines have passed. To retry one, start it again. |
| `tracker.abandon(order)` | Ends an attempt early. If it returns true, the order was still open, and can be retried. |
| `tracker.skip_batch(worker_id, sequence)` | Gives up on a batch that's lost for good. Its orders will time out. |
| `tracker.add_worker()`, `tracker.remove_worker(id)` | Issue an id for one Worker, and forget it. A worker that restarts needs a new id. |
| `tracker.workers()` | Lists the known workers in the order they were added, each with its `id` and its `oldest_missing` batch, the oldest that's neither applied nor skipped. |
| `tracker.is_open(order)`, `tracker.open_orders()` | Say which orders are open, and how many. |

The package has no ports, so the queues, threads and clock are yours. Workers share nothing with the
tracker or each other. To send a value to another process, use `task.into_bytes()`,
`batch.to_bytes()` or `worker.id.to_bytes()`, and its type's `from_bytes`. Reading a task also takes
a run number, as the next section explains.

- **Keep a batch until it's applied, or refused as `:repeated` or `:unknown_worker`.** Sending it
  again is always safe. `:too_early` means that it's 64 or more ahead of a missing batch from the
  same worker, and has to be offered again after that one.
- **Remove a worker only after its batches are applied, and skip only a batch that was sent.** The
  orders in a batch that's refused for either reason can only time out.
- **Never reuse an id.** A second Worker with the same id has its batches refused as `:repeated`,
  until it passes the first one's count. A tracker with an earlier one's id accepts that one's
  batches, which can complete the wrong order.
- **Deliver tasks and batches undamaged.** Their bytes have no checksum, and `from_bytes` only
  refuses bytes of the wrong shape. One changed byte can renumber a batch, so that a good one is
  refused as `:repeated`.

## Reading a task from bytes
A queue may deliver a task again, as it does when a worker crashes. So each reading takes a run
number, which is any `u64`. **Draw it at random, afresh for each reading:**

```stet
import shop/orderxor { Task }

// Returns none if the bytes aren't a task.
fn receive(message: [u8]) -> Task? {
  run = Random.bytes(8).le64(0) else panic("there are 8 bytes")
  Task.from_bytes(message, run)
}
```

The number only affects the ids of the children that the task spawns from then on. The task keeps
its own id, order and attempt, and the children that it had already spawned.

**With a different number for each reading,** each run's children have ids of their own, whatever it
spawns. An order then completes only when its first task is done. A task is done when one of its
runs has been reported, and all of that run's children are done. Numbers as close as 0, 1 and 2 work
as well as random ones, but a worker's own counter won't do, since another worker or a restart would
repeat it. The cost is that the tracker never learns of a crashed run's children:
- If one of them is reported, the order may time out, though all of its work was done.
- The order may complete before one of them has finished.

**With a fixed number,** each run gives its nth child the same id. That's only safe if your tasks
always spawn the same children in the same order, and send the same ones as bytes. Have your queue
drop a child whose `task.id` it has had, and an order then survives a crash, with no stray children.
The cost is that **if two runs ever differ, the order may complete with work undone,** since one
run's child can stand in for a different child of the other.

With either choice, if two runs of one task are both reported, the order may time out.

## Speed
test/million.stet keeps a million orders open, and finishes their 7 million tasks in a random order.
Build it with `stet build test/million.stet -o tmp/million`. These are typical times on one core of
a shared Xeon, where some runs take twice as long.

| To | Takes |
|-|-|
| Start an order | 110 ns |
| Finish a task | 30 ns |
| Apply a task's report | 20 ns |
| Refuse a repeated batch | 9 ns |
| Time out an order | 220 ns |
| Find that no order has timed out | 200 ns |

## What's proved
**Over a whole run.** core/proved.stet makes the real calls on a tracker and all of its tasks,
workers and batches. These hold after any number of them, with tasks sent on as bytes and read with
any run numbers, and batches arriving in any order and any number of times:
- An order is never left open once all of its tasks have been reported, in batches that were
  applied.
- Each attempt ends once. An order has completed, timed out or been abandoned exactly as often as it
  was started, apart from the one attempt that may still be open.
- A batch completes an order exactly when that attempt's remaining reports add up to a zero checksum
  and a zero count. No other attempt's reports come into it, not even the same order's.
- No batch counts twice, and one that hasn't been applied or skipped is never taken for a repeat.

That proof stops at what a caller has to get right. It supposes that a task's bytes are read once at
most, each worker id goes to one Worker, tasks and batches arrive undamaged, no two trackers share
an id, and only a batch that was really sent is skipped.

**For each call,** whatever the caller does:
- `start` is refused exactly when the order is open or the tracker is full. Otherwise it opens an
  attempt with a serial number that the tracker has never used, and changes no other order.
- `expire` ends and returns just the orders whose deadlines are earlier than now, each once.
  `abandon` ends just the order that it's given. No call changes an open attempt's deadline.
- `apply` adds each update to its own attempt, ignores those for attempts that have ended, and
  returns just the orders whose checksum and count both reach zero, each once.
- A batch is accepted or skipped exactly when it's new, from a known worker and within that worker's
  window. That marks it as seen, and no other. A refusal changes nothing and gives the right reason,
  and `:too_early` holds the oldest missing batch.
- A batch stays seen until its own worker is removed. No worker id is issued twice, and a worker
  that was removed stays removed.
- `spawn` gives a different id to each of the first 2^64 children that one run of a task spawns.
- Two readings of the same bytes give their nth child the same id exactly when they have the same
  run number. That other children of different runs differ rests on chance, and is only tested.
- A worker adds each report to its own attempt's update, and has one update for each attempt. A
  flush hands them all over, under the next number.
- Batches and worker ids read back from their bytes as they were. So does a task, with any run
  number, apart from the ids that it will give its next children.
- A tracker's slots are fixed in number. Starting or abandoning an order never allocates, which the
  compiler checks in this project's builds, but not in yours.

Every loop ends, and no index or sum can fail. There are five calls of `panic`: four for counters
that take 2^63 calls or more to run out, and one for a worker with 2^32 updates pending. `stet add`
also mentions 3 loops that may not terminate, since it doesn't run the proofs that they end.

## What's only tested
**That an order doesn't complete early rests on chance.** It would if its counts balanced while the
ids of its unreported tasks happened to cancel. The odds are about 1 in 2^64 for each update if the
ids are as good as random, and their mixing is only tested. They aren't cryptographic, so workers
have to be trusted.

The whole package also runs beside a plain model that lists every task (tests/model.tests), which
checks that each order completes at its last report and no sooner. It has late, repeated, early and
skipped batches, timeouts, retries, workers that come and go, and up to 4,200 open orders.

tests/redelivery.tests runs an order beside a model of which tasks are done. If each reading has its
own number, the order only completes when its first task is done, however often tasks are delivered
and whatever they spawn. If each task's bytes are read once, it completes at its last report and no
sooner.

tests/running_again.tests checks that with a fixed number, tasks that run again in the same way
never complete an order early, and that it does complete if each id is finished once.

tests/memory.tests checks that an order takes six words, and that neither the tracker nor a worker
grows with an order's tasks. Other tests cover damaged bytes, an earlier version's bytes, a restart
and a million orders. They also check that a worker's searches stay short, that a task can't be read
without a run number, and that a task, a worker or a tracker can't be copied. The times above were
measured by hand, and nothing checks them.
