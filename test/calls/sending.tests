// Tasks, batches and worker ids that travel as bytes, and are read once. See also reruns.tests.

import orderxor { Batch, Task, Tracker, Worker, WorkerId }
import ../helpers { arranged, at, far_off, received, report, tracker_and_worker }

test "an order completes with a worker that only gets and sends bytes" (order: u64, id: u64) {
  var tracker = Tracker.new(1, id)
  worker_id = WorkerId.from_bytes(tracker.add_worker().to_bytes()) else panic("it was an id")
  var worker = Worker.new(worker_id)

  // The parent is passed on between its two spawns, and has to remember the first.
  var parent = tracker.start(order, far_off)
  first = parent.spawn().into_bytes()
  parent = received(parent.into_bytes(), 1)
  second = parent.spawn().into_bytes()

  for position, message in [parent.into_bytes(), first, second] {
    task = received(message, 2)
    expect task.order == order
    batch = Batch.from_bytes(report(edit worker, task).to_bytes()) else panic("it was a batch")
    expect tracker.apply(batch).size == Int(position == 2)
    expect tracker.apply(batch) fails :repeated
  }
}

test "a task that's sent on twice completes at the last report, in each of the 24 arrival orders" {
  for arrangement in 0..24 {
    var (tracker, worker) = tracker_and_worker(1)
    var parent = tracker.start(100, at(30)), waiting = List<Task>()
    for run in [u64(5), 6, 5] {
      parent = received(parent.into_bytes(), run)
      waiting.push(parent.spawn())
    }

    expect Set.of(waiting.map(child => child.id)).size == 3
    waiting.push(parent)
    for position, task in take arranged(waiting, arrangement) {
      expect tracker.apply(report(edit worker, task)).size == Int(position == 3)
      expect tracker.is_open(100) == (position < 3)
    }
  }
}

test "bytes that are cut short, or are something else, are refused" {
  var (tracker, worker) = tracker_and_worker(2)
  task = tracker.start(100, far_off).into_bytes()
  batch = report(edit worker, tracker.start(200, far_off)).to_bytes()
  for size in 0..task.size { expect Task.from_bytes(task[..size], 1) is none }
  for size in 0..batch.size { expect Batch.from_bytes(batch[..size]) is none }
  expect Task.from_bytes(batch, 1) is none and Batch.from_bytes(task) is none
  expect WorkerId.from_bytes(task) is none
}

test "no change to one byte of a batch panics, or ends an order that it didn't report" {
  var (sender, worker) = tracker_and_worker()
  message = report(edit worker, sender.start(100, far_off)).to_bytes()
  for position in 0..message.size {
    for value in 0..256 {
      var damaged = copy message
      damaged[position] = u8(value)
      batch = Batch.from_bytes(damaged) else continue

      var (tracker, _) = tracker_and_worker()
      _ = tracker.start(100, far_off)
      _ = tracker.start(200, far_off)
      completed = tracker.apply(batch) catch _ { continue }
      expect completed.all(order => order == 100) and tracker.is_open(200)
    }
  }
}
