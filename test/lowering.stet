// Winds large trackers down, and checks the memory that they give back and the time that it takes.

import orderxor { Tracker }
import ./helpers { at, size_of, tracker_and_worker }

const million = 1_000_000

fn check_size(tracker: Tracker, limit: Int) {
  size = size_of(tracker)
  Console.print("the tracker takes {size.with_commas()} bytes")
  if size >= limit { panic("the spare memory wasn't given back") }
}

fn lower_twice(restores: Bool) {
  var (tracker, worker) = tracker_and_worker(5 * million, 2027)
  for order in 1..5 * million { _ = tracker.start(u64(order), at(1)) }
  _ = tracker.start(5_000_000, at(10))
  _ = tracker.expire(at(2))
  tracker.set_capacity(million)

  for order in 1..2000 { _ = tracker.start(u64(order), at(3)) }
  last = tracker.start(2000, at(0) + 1h)
  _ = tracker.expire(at(4))
  tracker.set_capacity(1000)
  if restores { tracker = Tracker.restore(tracker.save(at(4)), at(4), 1) }

  if tracker.expire(at(11)) != [5_000_000] { panic("the wrong orders timed out") }
  check_size(tracker, 61 * million)

  worker.finish(last)
  batch = worker.flush() else panic("a task was finished")
  if tracker.apply(batch) != [2000] { panic("the last order didn't complete") }
  check_size(tracker, 60_000)
}

// Each expiry frees the highest slot, so giving memory back at every chance would take hours.
fn end_from_the_top() {
  var tracker = Tracker.new(million, 2027)
  for order in 0..million {
    _ = tracker.start(u64(order), at(0) + 1ms * (million - order))
  }

  for order in 0..million / 2 { _ = tracker.abandon(u64(order)) }
  tracker.set_capacity(million / 2)

  since = Clock.monotonic()
  for order in reverse million / 2..million {
    timed_out = tracker.expire(at(0) + 1ms * (million - order) + 1us)
    if timed_out != [u64(order)] { panic("the wrong orders timed out") }
    if Clock.monotonic() - since >= 2s { panic("the expiries took 2 seconds or more") }
  }

  Console.print("500,000 expiries took {(Clock.monotonic() - since).ms()} ms")
  check_size(tracker, 25 * million)
}

fn main() {
  for restores in [false, true] { lower_twice(restores) }
  end_from_the_top()
}
