// Takes a tracker from a million orders to two million and back, with a million open at each
// change. It prints how long each change took, and fails if one took a second.

import orderxor { Task, Tracker, Worker }
import ./helpers { check_time, far_off, size_of, tracker_and_worker }

const million = 1_000_000

fn set_capacity(edit tracker: Tracker, capacity: Int) {
  since = Clock.monotonic()
  tracker.set_capacity(capacity)
  check_time("changing to {capacity.with_commas()}", since)
}

// Starts a million orders, which have to fill the tracker.
fn fill(edit tracker: Tracker, first: Int) -> List<Task> {
  tasks = List.filled_by(million, offset => tracker.start(u64(first + offset), far_off))
  _ = tracker.start(u64.max_value(), far_off) catch :full { return tasks }
  panic("the tracker took an order beyond its capacity")
}

// Reports the tasks in one batch, which has to complete just their orders.
fn complete(edit tracker: Tracker, edit worker: Worker, take tasks: List<Task>) {
  expected = tasks.map(task => task.order)
  for task in take tasks { worker.finish(task) }
  batch = worker.flush() else panic("a task was finished")
  if tracker.apply(batch).sorted() != expected { panic("a batch completed the wrong orders") }
}

fn main() {
  var (tracker, worker) = tracker_and_worker(million, 2027)
  usual_size = size_of(tracker)
  before_sale = fill(edit tracker, 0)
  for capacity in [2 * million, million, 2 * million] { set_capacity(edit tracker, capacity) }

  // The orders that stay open are all in the room that's to be given back.
  var during_sale = fill(edit tracker, million)
  complete(edit tracker, edit worker, before_sale)
  set_capacity(edit tracker, million)

  last = during_sale.split_off(million - 1)
  complete(edit tracker, edit worker, during_sale)
  for order in 0..million - 1 { _ = tracker.start(u64(order), far_off) }

  since = Clock.monotonic()
  complete(edit tracker, edit worker, last)
  check_time("giving the memory back", since)
  if size_of(tracker) != usual_size { panic("the spare memory wasn't given back") }
  if tracker.open_orders() != million - 1 { panic("an order was lost") }
}
