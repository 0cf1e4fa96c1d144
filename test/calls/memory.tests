import bytes
import orderxor { Task, Tracker }
import random
import sim
import ../helpers { at, far_off, report, size_of, tracker_and_worker }

const word = 8

// An order also has up to 2 bits of the bounds on the deadlines, which it shares with its
// neighbors. The last 16 words are for a tiny tracker, since even a short list gets room for four
// items.
test "a tracker allocates six words for each order" {
  capacity = each(1, 64, 65, 4097, 1_000_000)
  allocated = sim.bytes_allocated(() => { _ = Tracker.new(capacity, 7) })
  expect 6 * word * capacity <= allocated <= 6 * word * capacity + capacity / 4 + 16 * word
}

test "a tracker doesn't grow with its orders' tasks, or with the attempts that have ended" {
  var (tracker, worker) = tracker_and_worker()
  empty = size_of(tracker)
  for round in 0..200 {
    var parent = tracker.start(u64(3 * round), far_off)
    _ = tracker.start(u64(3 * round + 1), far_off)
    _ = tracker.start(u64(3 * round + 2), at(round))
    for _ in 0..round {
      expect tracker.apply(report(edit worker, parent.spawn())).is_empty()
    }

    expect size_of(tracker) == empty

    expect tracker.apply(report(edit worker, parent)).size == 1
    expect tracker.abandon(u64(3 * round + 1))
    expect tracker.expire(far_off).size == 1
  }

  expect size_of(tracker) == empty
}

test "a worker doesn't grow with an order's tasks, and nor does its batch" {
  var (tracker, worker) = tracker_and_worker(1)
  var parent = tracker.start(100, far_off)
  small = report(edit worker, parent.spawn())
  worker.finish(parent.spawn())
  expect sim.bytes_allocated(() => for _ in 0..10_000 { worker.finish(parent.spawn()) }) == 0
  expect bytes.memory_size(report(edit worker, parent)) == bytes.memory_size(small)
}

test "a restored tracker takes no more room than the one that was saved" {
  var (tracker, _) = tracker_and_worker(each(100, 4097))
  for order in 0..100 { _ = tracker.start(u64(order), at(30)) }
  expect size_of(Tracker.restore(tracker.save(at(0)), at(0), 1)) <= size_of(tracker)
}

fn size_when_new(capacity: Int) -> Int { size_of(tracker_and_worker(capacity).0) }

test "with no orders open, a tracker at once takes what a new one of that capacity does" {
  (before, after) = each((1_000_000, 10), (10, 4097))
  var (tracker, _) = tracker_and_worker(before)
  tracker.set_capacity(after)
  expect size_of(tracker) == size_when_new(after)
}

type Ending = completes | times_out | is_abandoned

test "a tracker that's never empty gives its spare memory back when its earlier orders end" {
  var (tracker, worker) = tracker_and_worker(5000)
  for order in 0..4999 { _ = tracker.start(u64(order), at(1)) }
  last = tracker.start(4999, at(8))
  expect tracker.expire(at(2)).size == 4999
  tracker.set_capacity(10)

  // These outlast it, and don't hold anything up, though they start with so much room to spare.
  for order in 0..9 { _ = tracker.start(u64(order), far_off) }
  if each(false, true) { tracker = Tracker.restore(tracker.save(at(2)), at(2), 1) }

  match each(Ending.all) {
    :completes => expect tracker.apply(report(edit worker, last)) == [4999]
    :times_out => expect tracker.expire(at(9)) == [4999]
    :is_abandoned => expect tracker.abandon(4999) and tracker.expire(at(2)).is_empty()
  }

  expect tracker.open_orders() == 9 and size_of(tracker) == size_when_new(10)
}

test "lowering at once gives back the room above the most orders that were ever open" {
  var (tracker, _) = tracker_and_worker(1_000_000)
  for order in 0..100 { _ = tracker.start(u64(order), far_off) }
  for order in 0..99 { expect tracker.abandon(u64(order)) }
  tracker.set_capacity(10)
  expect size_of(tracker) == size_when_new(100)

  expect tracker.abandon(99)
  tracker.set_capacity(10)
  expect size_of(tracker) == size_when_new(10)
}

// A change of capacity, with the first order after it, and the highest capacity since.
data Change { next_order: u64, highest: Int }

test "each lowering's memory comes back with its own orders, whatever follows it" (seed: u64) {
  var rng = random.new(seed), changes = List<Change>()
  var (tracker, worker) = tracker_and_worker(200)
  var open = List<Task>(), next_order: u64 = 0  // The oldest is first, and times out first.
  for step in 1..=150 {
    match rng.below(10) {
      0..=1 => for _ in open.size..tracker.capacity() {
        open.push(tracker.start(next_order, at(Int(next_order))))
        next_order += 1
      }
      2..=4 => {
        lower = max(open.size, tracker.capacity() / 2)
        tracker.set_capacity(if lower < 5 { 200 } else { lower })
        for edit change in changes { change.highest = max(change.highest, tracker.capacity()) }
        changes.push(Change { next_order, highest: tracker.capacity() })
      }
      5 => tracker = Tracker.restore(tracker.save(at(0)), at(0), step)
      else => for _ in rng.below(4)..open.size {
        ending = Ending.all[rng.below(3)]
        task = open.remove(if ending == :times_out { 0 } else { rng.below(open.size) })
        order = task.order
        match ending {
          :completes => expect tracker.apply(report(edit worker, task)) == [order]
          :times_out => expect tracker.expire(at(Int(order) + 1)) == [order]
          :is_abandoned => expect tracker.abandon(order) and tracker.expire(at(0)).is_empty()
        }
      }
    }

    // Of the changes whose orders have all ended, the latest promises the most.
    oldest = open.first()?.order else next_order
    Change { highest, .. } = changes.last_where(change => change.next_order <= oldest) else continue
    spare = if tracker.capacity() < highest { highest / 4 } else { 0 }
    expect size_of(tracker) <= size_when_new(highest + spare)
  }
}

test "setting the capacity that a tracker already has allocates nothing" {
  var tracker = Tracker.new(1000, 7)
  _ = tracker.start(100, far_off)
  expect sim.bytes_allocated(() => tracker.set_capacity(1000)) == 0
}
