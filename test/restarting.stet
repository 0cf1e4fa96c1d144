// Saves and restores a million open orders, and checks that each then completes in the right batch.
// It prints how long the save and the restore took, and fails if either took a second.

import orderxor { Task, Tracker, Worker }
import random
import ./helpers { check_time, tracker_and_worker }

const order_count = 1_000_000
const batch_size = 1000

// Reports the tasks in batches. Each batch has to complete its own orders if these are the last
// tasks, and otherwise nothing.
fn report_all(edit tracker: Tracker, edit worker: Worker, take tasks: List<Task>, are_last: Bool) {
  var expected = List<u64>()
  for task in take tasks {
    if are_last { expected.push(task.order) }
    worker.finish(task)
    if worker.pending() == batch_size and worker.flush() is some(batch) {
      if tracker.apply(batch).sorted() != expected.sorted() {
        panic("a batch completed the wrong orders")
      }

      expected.clear()
    }
  }
}

fn main() {
  var (tracker, worker) = tracker_and_worker(order_count, 2027)
  deadline = Clock.monotonic() + 1h
  var firsts = List.filled_by(10, order => tracker.start(u64(order), deadline))
  if tracker.save(Clock.monotonic()).size > 960 { panic("ten orders took over 960 bytes") }

  for order in 10..order_count { firsts.push(tracker.start(u64(order), deadline)) }
  var children = List<Task>()
  for edit first in firsts { children.push(first.spawn()) }
  report_all(edit tracker, edit worker, firsts, are_last: false)

  var since = Clock.monotonic()
  save = tracker.save(since)
  check_time("saving {save.size.with_commas()} bytes", since)
  if save.size > 64 * (order_count + 1) + 256 { panic("the save is too large") }

  since = Clock.monotonic()
  tracker = Tracker.restore(save, since, 1)
  check_time("restoring", since)
  if tracker.open_orders() != order_count { panic("an order was lost") }

  var rng = random.new(1)
  rng.shuffle(edit children)
  report_all(edit tracker, edit worker, children, are_last: true)
  if tracker.open_orders() != 0 { panic("an order was left open") }
}
