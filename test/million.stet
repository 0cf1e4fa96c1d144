// Follows a million orders at once, checks how each one ends, and prints what each call costs.
//
// Each order has 7 tasks, in three generations. They finish in a random order, so hardly any merge
// and nearly every update misses the cache. One order in a hundred loses a task, and times out.

import orderxor { Batch, Task, Tracker, Worker }
import random

const order_count = 1_000_000
const batch_size = 1024

fn is_unlucky(order: u64) -> Bool { order % 100 == 0 }

fn print_cost(what: Str, count: Int, since: MonotonicTime) {
  nanoseconds = F64((Clock.monotonic() - since).micros()) * 1000.0 / F64(count)
  Console.print(
    "{what.pad_end(28)}{count.with_commas().pad_start(10)} x {nanoseconds.to_fixed(1)} ns"
  )
}

// Gives each task two children, and returns those.
fn next_generation(edit parents: List<Task>) -> List<Task> {
  var children = List<Task>()
  for edit parent in parents {
    children.push(parent.spawn())
    children.push(parent.spawn())
  }

  children
}

// Workers take turns, a batch at a time.
fn finish_all(edit workers: List<Worker>, take tasks: List<Task>) -> List<Batch> {
  var batches = List<Batch>()
  for task in take tasks {
    edit worker = workers[batches.size % workers.size]
    worker.finish(task)
    if worker.pending() == batch_size and worker.flush() is some(batch) { batches.push(batch) }
  }

  for edit worker in workers {
    if worker.flush() is some(batch) { batches.push(batch) }
  }

  batches
}

fn check_outcomes(completed: [u64], timed_out: [u64]) {
  if completed.any(is_unlucky) { panic("an order completed without one of its tasks") }
  if not timed_out.all(is_unlucky) { panic("an order with all of its reports timed out") }
  var ended = copy completed
  ended.extend(timed_out)
  if ended.sorted() != List.filled_by(order_count, order => u64(order)) {
    panic("an order didn't end exactly once")
  }
}

fn main() {
  var tracker = Tracker.new(order_count, 2027), rng = random.new(1)
  var workers = List.filled_by(4, _ => Worker.new(tracker.add_worker()))
  deadline = Clock.monotonic() + 1h

  var tasks = List<Task>()
  tasks.reserve(order_count)
  var since = Clock.monotonic()
  for order in 0..order_count { tasks.push(tracker.start(u64(order), deadline)) }
  print_cost("start an order", order_count, since)

  var children = next_generation(edit tasks)
  var grandchildren = next_generation(edit children)
  for position, task in take grandchildren {
    if not (is_unlucky(task.order) and position % 4 == 0) { tasks.push(task) }
  }

  tasks.append(children)
  rng.shuffle(edit tasks)
  task_count = tasks.size

  since = Clock.monotonic()
  batches = finish_all(edit workers, tasks)
  print_cost("finish a task", task_count, since)

  var completed = List<u64>()
  since = Clock.monotonic()
  for batch in batches { completed.append(tracker.apply(batch)) }
  print_cost("apply a task's report", task_count, since)

  since = Clock.monotonic()
  for batch in batches {
    _ = tracker.apply(batch) catch :repeated { continue }
    panic("a batch was applied twice")
  }

  print_cost("refuse a repeated batch", batches.size, since)

  since = Clock.monotonic()
  for tick in 0..10_000 {
    if not tracker.expire(deadline - 1ms * tick).is_empty() { panic("an order timed out early") }
  }

  print_cost("expire, with nothing due", 10_000, since)

  since = Clock.monotonic()
  timed_out = tracker.expire(deadline + 1s)
  print_cost("time out an order", timed_out.size, since)
  check_outcomes(completed, timed_out)
}
