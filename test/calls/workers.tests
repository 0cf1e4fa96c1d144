// Adding, listing and removing workers.

import orderxor { Tracker }
import ../helpers { far_off, report, tracker_and_worker }

test "workers are listed in the order they were added, whichever is removed" {
  var tracker = Tracker.new(1, 7)
  expect tracker.workers().is_empty()

  var ids = List.filled_by(4, _ => tracker.add_worker())
  expect tracker.remove_worker(ids.remove(each(0..4)))
  ids.push(tracker.add_worker())
  expect tracker.workers().map(known => known.id) == ids
}

test "a removed worker's batches are refused, and its id isn't issued again" {
  var (tracker, worker) = tracker_and_worker(1)
  batch = report(edit worker, tracker.start(100, far_off))
  expect tracker.remove_worker(worker.id) and not tracker.remove_worker(worker.id)
  expect tracker.add_worker() != worker.id
  expect tracker.apply(batch) fails :unknown_worker
}

test "another tracker's worker can't be used to remove ours" {
  var tracker = Tracker.new(1, 7), other = Tracker.new(1, 8)
  ours = tracker.add_worker()
  expect not tracker.remove_worker(other.add_worker())
  expect tracker.remove_worker(ours)
}
