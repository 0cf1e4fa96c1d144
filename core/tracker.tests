import sim
import tasks
import ./restarts
import /test/helpers { far_off }

// Starts some attempts and adds some workers, on a tracker that has one number left for each.
// Returns the last serial number and the last worker's number.
fn use_up(restart: Restart, attempts: Int, workers: Int) -> (u64, Int) {
  var tracker = Tracker.new(3, 7), serial: u64 = 0, number = 0
  tracker.restart = restart
  tracker.next_serial = u64(numbers_through(restart))
  tracker.next_worker = numbers_through(restart) - 1
  for order in 0..attempts { serial = tracker.start(u64(order), far_off).attempt.serial }
  for _ in 0..workers { number = tracker.add_worker().number }
  (serial, number)
}

test "a tracker panics rather than use a number that belongs to the next restart" {
  sim.allow_panics(2)
  restart = each(0, 1, 999_999)
  used = restarts.numbers_before(restart + 1)
  expect use_up(restart, 1, 1) == (u64(used), used - 1)
  expect tasks.isolated(() => use_up(restart, 2, 1)) fails tasks.StopReport { .. }
  expect tasks.isolated(() => use_up(restart, 1, 2)) fails tasks.StopReport { .. }
}
