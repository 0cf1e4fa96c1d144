import orderxor { Tracker, Worker }
import ./helpers { at, far_off, report }

test "a save's size follows the open orders, and not the capacity or the orders that have ended" {
  var tracker = Tracker.new(1_000_000, 7)
  _ = tracker.add_worker()
  for order in 0..1000 { _ = tracker.start(u64(order), at(30)) }
  for order in 0..990 { expect tracker.abandon(u64(order)) }
  expect tracker.save(at(10)).size <= 960
}

test "a tracker carries on unchanged after a save" {
  var tracker = Tracker.new(3, 7), worker = Worker.new(tracker.add_worker())
  task = tracker.start(100, far_off)
  _ = tracker.start(101, at(5))
  expect tracker.save(at(10)) == tracker.save(at(10))
  expect tracker.apply(report(edit worker, task)) == [100]
  expect tracker.expire(at(5)).is_empty() and tracker.expire(at(6)) == [101]
}
