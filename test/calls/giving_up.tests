// Abandoning an attempt, and skipping a batch.

import orderxor { Batch }
import ../helpers { at, far_off, report, tracker_and_worker }

test "an abandoned attempt's reports neither complete nor spoil its retry" {
  var (tracker, worker) = tracker_and_worker(1)
  var first = tracker.start(100, far_off)
  early = first.spawn()
  late = first.spawn()
  expect tracker.abandon(100) and not tracker.is_open(100)
  expect tracker.apply(report(edit worker, early)).is_empty()

  var second = tracker.start(100, far_off)
  child = second.spawn()
  expect tracker.apply(report(edit worker, first)).is_empty()

  // These two share a batch, an order and a slot, and still mustn't be merged.
  worker.finish(late)
  expect tracker.apply(report(edit worker, second)).is_empty()
  expect tracker.apply(report(edit worker, child)) == [100]
}

test "an order that has completed can't be abandoned" {
  var (tracker, worker) = tracker_and_worker(1)
  expect tracker.apply(report(edit worker, tracker.start(100, far_off))) == [100]
  expect not tracker.abandon(100)
}

test "skipping a lost batch lets later ones in, and doesn't complete its order" {
  var (tracker, worker) = tracker_and_worker(65)
  var batches = List<Batch>()
  for order in 0..65 {
    batches.push(report(edit worker, tracker.start(u64(order), far_off)))
  }

  expect tracker.apply(batches[64]) fails :too_early(0)
  tracker.skip_batch(worker.id, 0)
  expect tracker.apply(batches[64]) == [64]
  expect tracker.apply(batches[0]) fails :repeated
  expect tracker.is_open(0)
}

test "a batch that's skipped before it's made is refused as a repeat, and its order times out" {
  var (tracker, worker) = tracker_and_worker()
  tracker.skip_batch(worker.id, 0)
  (first, second) = (tracker.start(100, at(5)), tracker.start(101, at(5)))
  expect tracker.apply(report(edit worker, first)) fails :repeated
  expect tracker.apply(report(edit worker, second)) == [101]
  expect tracker.expire(at(6)) == [100]
}
