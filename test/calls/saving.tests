// A save's size, and which bytes and restart numbers a restore refuses.

import orderxor { Tracker }
import ../helpers { at, far_off, report, tracker_and_worker }

test "a save's size follows the open orders, and not the capacity or the orders that have ended" {
  var (tracker, _) = tracker_and_worker(1_000_000)
  for order in 0..1000 { _ = tracker.start(u64(order), at(30)) }
  for order in 0..990 { expect tracker.abandon(u64(order)) }
  expect tracker.save(at(10)).size <= 960
}

test "a tracker carries on unchanged after a save" {
  var (tracker, worker) = tracker_and_worker()
  task = tracker.start(100, far_off)
  _ = tracker.start(101, at(5))
  expect tracker.save(at(10)) == tracker.save(at(10))
  expect tracker.apply(report(edit worker, task)) == [100]
  expect tracker.expire(at(5)).is_empty() and tracker.expire(at(6)) == [101]
}

fn save_with_one_order() -> List<u8> {
  var (tracker, _) = tracker_and_worker()
  _ = tracker.start(100, at(30))
  tracker.save(at(10))
}

test "bytes that aren't a whole, undamaged save are refused as that, whatever the number" {
  (save, number) = (save_with_one_order(), each(1, 0))
  for size in 0..save.size {
    expect Tracker.restore(save[..size], at(0), number) fails :not_a_save
  }

  for value in 0..256 {
    expect Tracker.restore(save + [u8(value)], at(0), number) fails :not_a_save
    for position, byte in save {
      if byte == value { continue }
      var changed = copy save
      changed[position] = u8(value)
      expect Tracker.restore(changed, at(0), number) fails :not_a_save
    }
  }
}

test "a batch isn't a save, and nor are any bytes at random" (noise: List<u8>, number: Int) {
  var (tracker, worker) = tracker_and_worker()
  batch = report(edit worker, tracker.start(100, far_off))
  expect Tracker.restore(batch.to_bytes(), at(0), 1) fails :not_a_save
  expect Tracker.restore(noise, at(0), number) fails :not_a_save
}

test "a restart number has to be in range, and above the saved tracker's" {
  first = save_with_one_order()
  for number in [Int.min_value(), -1, 0, 1_000_001, Int.max_value()] {
    expect Tracker.restore(first, at(0), number) fails :bad_restart_number
  }

  second = Tracker.restore(first, at(0), 5).save(at(0))
  for number in [4, 5] {
    expect Tracker.restore(second, at(0), number) fails :bad_restart_number
  }

  for number in [6, 1_000_000] { expect Tracker.restore(second, at(0), number).is_open(100) }

  last = Tracker.restore(second, at(0), 1_000_000).save(at(0))
  expect Tracker.restore(last, at(0), each(1_000_000, 1_000_001)) fails :bad_restart_number
}
