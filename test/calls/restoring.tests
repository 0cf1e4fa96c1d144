// What a restored tracker keeps, and what it has lost.

import orderxor { Batch, KnownWorker, Tracker, Worker }
import ../helpers { at, far_off, received, report, tracker_and_worker }

fn known(worker: Worker, oldest_missing: Int) -> KnownWorker {
  KnownWorker { id: worker.id, oldest_missing }
}

test "a restored tracker has its orders, their progress and its capacity" {
  var (tracker, worker) = tracker_and_worker()
  var first = tracker.start(100, far_off)
  (a, b) = (first.spawn(), first.spawn())
  batches: List<Batch> = [report(edit worker, first), report(edit worker, a)]
  for batch in batches { expect tracker.apply(batch).is_empty() }

  tracker = Tracker.restore(tracker.save(at(0)), at(0), 1)
  expect tracker.is_open(100) and tracker.open_orders() == 1 and tracker.capacity() == 3
  expect tracker.start(100, far_off) fails :already_open
  for batch in batches { expect tracker.apply(batch) fails :repeated }
  expect tracker.apply(report(edit worker, b)) == [100]
  for order in 1..=3 { _ = tracker.start(u64(order), far_off) }
  expect tracker.start(4, far_off) fails :full
}

test "each order has the time left that it had at the save" {
  var (tracker, _) = tracker_and_worker()
  _ = tracker.start(100, at(30))
  _ = tracker.start(101, at(8))
  _ = tracker.start(102, far_off)
  save = tracker.save(at(10))

  tracker = Tracker.restore(save, at(500), 1)
  expect tracker.expire(at(498)).is_empty()
  expect tracker.expire(at(500)) == [101]
  expect tracker.expire(at(520)).is_empty()
  expect tracker.expire(at(520) + 1us) == [100]

  tracker = Tracker.restore(save, at(2), 2)
  expect tracker.expire(at(22)) == [101]
  expect tracker.expire(far_off) == [100]
}

test "a deadline that would fall before the clock's range stops at its start" {
  var (tracker, _) = tracker_and_worker()
  _ = tracker.start(100, at(0))
  tracker = Tracker.restore(tracker.save(each(at(10), far_off)), at(2), 1)
  expect tracker.expire(at(0)).is_empty()
  expect tracker.expire(at(0) + 1us) == [100]
}

test "a deadline that would fall after the clock's range stops at its end, and never passes" {
  var (tracker, _) = tracker_and_worker()
  _ = tracker.start(100, at(30) - 1us)
  _ = tracker.start(101, at(31))
  _ = tracker.start(102, far_off - 1us)
  tracker = Tracker.restore(tracker.save(at(0)), far_off - 30s, 1)
  expect tracker.expire(far_off) == [100]

  tracker = Tracker.restore(tracker.save(far_off), at(0), 2)
  expect tracker.expire(far_off).is_empty() and tracker.open_orders() == 2
}

test "a restored tracker has its workers, and knows just which batches had arrived" {
  var (tracker, w) = tracker_and_worker()
  var first = tracker.start(100, far_off)
  batches = List.filled_by(67, _ => report(edit w, first.spawn()))
  for sequence in [0, 2] { expect tracker.apply(batches[sequence]).is_empty() }
  tracker.skip_batch(w.id, 3)
  var x = Worker.new(tracker.add_worker()), y = Worker.new(tracker.add_worker())
  expect tracker.remove_worker(y.id)

  tracker = Tracker.restore(tracker.save(at(0)), at(0), 1)
  expect tracker.workers() == [known(w, 1), known(x, 0)]
  for sequence in [0, 2, 3] { expect tracker.apply(batches[sequence]) fails :repeated }
  expect tracker.apply(batches[65]) fails :too_early(1)
  expect tracker.apply(report(edit y, first)) fails :unknown_worker
  expect tracker.apply(batches[1]).is_empty()
  expect tracker.workers() == [known(w, 4), known(x, 0)]
  expect tracker.apply(batches[65]).is_empty()
}

test "an order that completed after the save is open again, and completes a second time" {
  var (tracker, worker) = tracker_and_worker()
  var first = tracker.start(100, far_off)
  a = first.spawn()
  before = report(edit worker, first)
  expect tracker.apply(before).is_empty()
  save = tracker.save(at(0))
  after = report(edit worker, a)
  expect tracker.apply(after) == [100]

  tracker = Tracker.restore(save, at(0), 1)
  expect tracker.is_open(100) and tracker.workers() == [known(worker, 1)]
  expect tracker.apply(before) fails :repeated
  expect tracker.apply(after) == [100]
  expect tracker.apply(after) fails :repeated
}

test "an attempt that started after the save is lost, and its reports are ignored" {
  var (tracker, worker) = tracker_and_worker()
  save = tracker.save(at(0))
  lost = tracker.start(100, far_off)
  lost_id = lost.id
  batch_0 = report(edit worker, lost)

  tracker = Tracker.restore(save, at(0), 1)
  expect not tracker.is_open(100)
  lost_next = tracker.start(200, far_off)
  expect lost_next.id != lost_id
  expect tracker.apply(batch_0).is_empty()
  batch_1 = report(edit worker, lost_next)

  tracker = Tracker.restore(save, at(0), 2)
  task = tracker.start(200, far_off)
  expect tracker.apply(batch_0).is_empty() and tracker.apply(batch_1).is_empty()
  expect tracker.apply(report(edit worker, task)) == [200]
}

test "a worker that was added after the save is unknown, and its id isn't issued again" {
  var (tracker, _) = tracker_and_worker()
  var first = tracker.start(100, at(30))
  a = first.spawn()
  save = tracker.save(at(10))
  var x = Worker.new(tracker.add_worker())
  batch = report(edit x, a)

  tracker = Tracker.restore(save, at(10), 1)
  var y = Worker.new(tracker.add_worker())
  expect y.id != x.id
  expect tracker.apply(batch) fails :unknown_worker
  expect tracker.apply(report(edit y, first)).is_empty()
  expect tracker.expire(at(31)) == [100]
}

test "a worker that was removed after the save is known again" {
  var (tracker, worker) = tracker_and_worker()
  task = tracker.start(100, far_off)
  save = tracker.save(at(0))
  expect tracker.remove_worker(worker.id)

  tracker = Tracker.restore(save, at(0), 1)
  expect tracker.apply(report(edit worker, task)) == [100]
}

test "old and new workers finish old and new tasks, which travel as bytes" {
  var (tracker, old_worker) = tracker_and_worker()
  old_task = tracker.start(100, far_off).into_bytes()

  tracker = Tracker.restore(tracker.save(at(0)), at(0), each(1, 1_000_000))
  var new_worker = Worker.new(tracker.add_worker())
  new_task = tracker.start(200, far_off).into_bytes()
  from_new = Batch.from_bytes(report(edit new_worker, received(old_task, 1)).to_bytes())
  from_old = Batch.from_bytes(report(edit old_worker, received(new_task, 2)).to_bytes())
  expect from_new is some(batch) and tracker.apply(batch) == [100]
  expect from_old is some(batch) and tracker.apply(batch) == [200]
}

test "after falling back on an older save, a worker is held up until its lost batches are skipped" {
  var (tracker, worker) = tracker_and_worker()
  save = tracker.save(at(0))
  for order in 1..=u64(100) {
    expect tracker.apply(report(edit worker, tracker.start(order, far_off))) == [order]
  }

  tracker = Tracker.restore(save, at(0), 1)
  batch = report(edit worker, tracker.start(500, far_off))
  expect tracker.apply(batch) fails :too_early(0)
  for sequence in 0..=35 { tracker.skip_batch(worker.id, sequence) }
  expect tracker.apply(batch) fails :too_early(36)
  tracker.skip_batch(worker.id, 36)
  expect tracker.apply(batch) == [500]
}

test "an order that was overdue at the save completes if it's reported before an expiry" {
  var (tracker, worker) = tracker_and_worker()
  task = tracker.start(100, at(5))
  _ = tracker.start(101, at(5))

  tracker = Tracker.restore(tracker.save(at(10)), at(500), 1)
  expect tracker.apply(report(edit worker, task)) == [100]
  expect tracker.expire(at(500)) == [101]
}
