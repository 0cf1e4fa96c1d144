import orderxor { Tracker }
import ../helpers { at, far_off, report, tracker_and_worker }

test "an order times out once, just after its deadline" {
  var tracker = Tracker.new(2, 7)
  _ = tracker.start(100, at(9))
  _ = tracker.start(200, at(5))
  expect tracker.expire(at(5)).is_empty()
  expect tracker.expire(at(5) + 1us) == [200]
  expect tracker.expire(at(6)).is_empty()
  expect tracker.expire(far_off) == [100]
  expect tracker.open_orders() == 0
}

test "the earliest and latest deadlines are kept exactly" {
  var tracker = Tracker.new(3, 7)
  _ = tracker.start(100, far_off)
  _ = tracker.start(200, MonotonicTime.distant_past())
  expect tracker.expire(MonotonicTime.distant_past()).is_empty()
  expect tracker.expire(far_off) == [200]
}

test "an order that completed or was abandoned doesn't time out" {
  var (tracker, worker) = tracker_and_worker(2)
  _ = tracker.start(100, at(5))
  expect tracker.apply(report(edit worker, tracker.start(200, at(5)))) == [200]
  expect tracker.abandon(100)
  expect tracker.expire(far_off).is_empty()
}

test "a retry has its own deadline, and ignores the attempt that timed out" {
  var (tracker, worker) = tracker_and_worker(1)
  slow = tracker.start(100, at(5))
  expect tracker.expire(at(6)) == [100]
  retry = tracker.start(100, at(11))
  expect tracker.apply(report(edit worker, slow)).is_empty()
  expect tracker.expire(at(11)).is_empty()
  expect tracker.apply(report(edit worker, retry)) == [100]
}

test "a refused start leaves the open attempt's deadline alone" {
  var tracker = Tracker.new(2, 7)
  _ = tracker.start(100, at(5))
  expect tracker.start(100, at(50)) fails :already_open
  expect tracker.expire(at(6)) == [100]
}
