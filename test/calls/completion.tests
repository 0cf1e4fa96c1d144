import orderxor { Batch, Tracker, Worker }
import ../helpers { arranged, far_off, report, tracker_and_worker }

test "an order with one task completes when that's reported" {
  var (tracker, worker) = tracker_and_worker(1)
  task = tracker.start(100, far_off)
  expect task.order == 100 and tracker.is_open(100) and tracker.open_orders() == 1
  expect tracker.apply(report(edit worker, task)) == [100]
  expect not tracker.is_open(100) and tracker.open_orders() == 0
}

test "five tasks complete at the last report, in each of the 120 arrival orders" {
  for arrangement in 0..120 {
    var tracker = Tracker.new(1, 7)
    var ann = Worker.new(tracker.add_worker()), bo = Worker.new(tracker.add_worker())
    var checkout = tracker.start(100, far_off), ship = checkout.spawn()
    charge = checkout.spawn()
    pack = ship.spawn()
    label = ship.spawn()
    waiting: List<Batch> = [
      report(edit ann, checkout),
      report(edit bo, ship),
      report(edit ann, charge),
      report(edit bo, pack),
      report(edit ann, label),
    ]

    for position, batch in arranged(waiting, arrangement) {
      expect tracker.apply(batch).size == Int(position == 4)
      expect tracker.apply(batch) fails :repeated
      expect tracker.is_open(100) == (position < 4)
    }
  }
}

test "one batch can complete several orders, and leave another open" {
  var (tracker, worker) = tracker_and_worker()
  var unfinished = tracker.start(1, far_off)
  _ = unfinished.spawn()
  worker.finish(unfinished)
  worker.finish(tracker.start(2, far_off))
  expect tracker.apply(report(edit worker, tracker.start(3, far_off))) == [2, 3]
  expect tracker.is_open(1)
}

test "a start is refused if the order is open or there's no room" {
  var (tracker, worker) = tracker_and_worker(1)
  task = tracker.start(100, far_off)
  expect tracker.start(100, far_off) fails :already_open
  expect tracker.start(200, far_off) fails :full
  expect tracker.apply(report(edit worker, task)) == [100]
  expect tracker.start(200, far_off) succeeds
}

test "a batch that's too early counts when it's offered again" {
  var (tracker, worker) = tracker_and_worker(65)
  var batches = List<Batch>()
  for order in 0..65 {
    batches.push(report(edit worker, tracker.start(u64(order), far_off)))
  }

  expect tracker.apply(batches[64]) fails :too_early(0)
  expect tracker.apply(batches[63]) == [63]
  expect tracker.apply(batches[0]) == [0]
  expect tracker.apply(batches[64]) == [64]
}

test "a new tracker with no save gets none of an earlier one's batches or tasks" {
  var (before, old_worker) = tracker_and_worker(2)
  old_batch = report(edit old_worker, before.start(100, far_off))
  old_task = before.start(200, far_off)

  var (tracker, worker) = tracker_and_worker(2, 8)
  task = tracker.start(100, far_off)
  expect tracker.apply(old_batch) fails :unknown_worker
  expect worker.finish(old_task) fails orderxor.ForeignTask {}
  expect tracker.apply(report(edit worker, task)) == [100]
}
