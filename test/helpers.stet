// Helpers for both the scripts and the tests. Those that only tests use are in helpers.tests.

import bytes
import orderxor { Capacity, Tracker, TrackerId, Worker }

pub const far_off = MonotonicTime.distant_future()

pub fn at(seconds: Int) -> MonotonicTime { MonotonicTime.distant_past() + 1s * seconds }

pub fn tracker_and_worker(capacity: Capacity = 3, id: TrackerId = 7) -> (Tracker, Worker) {
  var tracker = Tracker.new(capacity, id)
  worker = Worker.new(tracker.add_worker())
  (tracker, worker)
}

pub fn size_of(tracker: Tracker) -> Int {
  bytes.memory_size(tracker) else panic("a tracker holds only numbers")
}

// Prints how long something took, and panics if that was a second or more.
pub fn check_time(what: Str, since: MonotonicTime) {
  taken = Clock.monotonic() - since
  Console.print("{what} took {taken.ms()} ms")
  if taken >= 1s { panic("that took a second or more") }
}
