# orderxor

A Stet package that follows an order's branching background tasks in one checksum word, and notices
when they've all finished, whatever order their reports arrive in.

Each task has a mixed 64-bit id. It's XORed into its order's checksum when the task is created and
again when it finishes, so finished work cancels out. An order is complete when its checksum is zero
and as many tasks have finished as were created. An order takes six words however many tasks it has,
so a million take 48 MB.

## Using it
Add it to your project with `stet add DIR shop/orderxor`, where DIR is this folder.

```stet
import shop/orderxor { Tracker, Worker }

fn main() {
  // Room for a million open orders, and a random id that tells this tracker from any other.
  var tracker = Tracker.new(1_000_000, u64(Random.below(Int.max_value())))
  var worker = Worker.new(tracker.add_worker())

  var checkout = tracker.start(1001, Clock.monotonic() + 30s)
  charge = checkout.spawn()
  ship = checkout.spawn()
  worker.finish(ship)  // Any order will do.
  worker.finish(checkout)
  worker.finish(charge)

  if worker.flush() is some(batch) {
    completed = tracker.apply(batch) catch :repeated { [] }
    for order in completed { Console.print("order {order} is complete") }
  }

  for order in tracker.expire(Clock.monotonic()) { Console.print("order {order} timed out") }
}
```

demo/main.stet is a longer program, with reversed and repeated batches, a timeout and a retry. Build
it with `stet build demo/main.stet -o tmp/demo`.

| Call | What it does |
|-|-|
| `tracker.start(order, deadline)` | Opens an attempt at an order, and returns its first task. Fails with `:already_open` or `:full`. |
| `task.spawn()` | Returns another task of the same order, which may finish before its parent. |
| `worker.finish(task)` | Records the task's end and its children. A task can't be copied, so this uses it up. |
| `worker.flush()` | Returns a batch with one update for each attempt, or none. `worker.pending()` counts those updates. |
| `tracker.apply(batch)` | Returns the orders that the batch completes. Fails with `:repeated`, `:too_early(missing)` or `:unknown_worker`. |
| `tracker.expire(now)` | Ends and returns the orders whose deadlines have passed. To retry one, start it again. |
| `tracker.abandon(order)` | Ends an attempt early. If it returns true, the order was still open, and can be retried. |
| `tracker.skip_batch(worker_id, sequence)` | Gives up on a batch that's lost for good. Its orders will time out. |
| `tracker.add_worker()`, `tracker.remove_worker(id)` | Issue an id for one Worker, and forget it. A worker that restarts needs a new id. |
| `tracker.is_open(order)`, `tracker.open_orders()` | Say which orders are open, and how many. |

The package has no ports, so the queues, threads and clock are yours. Workers share nothing with the
tracker or each other. To send a value to another process, use `task.into_bytes()`,
`batch.to_bytes()` or `worker.id.to_bytes()`, and its type's `from_bytes`.

- **Keep a batch until it's applied or refused as `:repeated`.** Sending it again is always safe.
  `:too_early` means that it's 64 or more ahead of a missing batch from the same worker, and has to
  be offered again after that one.
- **Finish each task once.** If your queue delivers a task's bytes twice and both copies are
  finished, the order may time out instead of completing.

## Speed
test/million.stet keeps a million orders open, and finishes their 7 million tasks in a random order.
Build it with `stet build test/million.stet -o tmp/million`. These are typical times on one core of
a shared Xeon, where some runs take twice as long.

| To | Takes |
|-|-|
| Start an order | 110 ns |
| Finish a task | 30 ns |
| Apply a task's report | 20 ns |
| Refuse a repeated batch | 9 ns |
| Time out an order | 220 ns |
| Find that no order has timed out | 200 ns |

## What's proved
- A batch is accepted exactly when it's new, from a known worker and within that worker's window. A
  batch that's refused changes nothing. Accepting one marks that batch as seen, and no other. No call
  but adding or removing a worker unmarks one, and those two are only tested.
- A tracker never reuses a serial number, and a batch leaves an attempt's checksum and count
  alone unless it has an update with that attempt's number. That a worker keeps different attempts'
  reports apart is only tested.
- An update completes an attempt exactly when it brings both the checksum and the count to zero, and
  then empties its entry, which no later update can match. That the right order is then returned, and
  returned once, is only tested.
- Merging reports gives the same checksum and count in any order and any grouping.
- Starting an order never allocates.

## What's only tested
The whole package runs beside a plain model that lists every task (tests/model.tests), with late,
repeated and early batches, timeouts and retries. That checks that each attempt ends exactly once,
completes at its last report and no sooner, and times out only after its deadline. Other tests cover
the two hash tables, the deadlines, damaged bytes and a million orders. Indexes are checked at run
time. Memory was measured by hand.

One thing rests on chance. An order would complete early if its counts balanced while the ids of its
unreported tasks happened to cancel. The odds are about 1 in 2^64 for each update. The ids aren't
cryptographic, so workers have to be trusted.
