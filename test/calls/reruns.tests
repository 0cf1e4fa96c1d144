// A queue may deliver a task's bytes again, as it does when a worker crashes partway through.

import orderxor { Task, Tracker }
import random
import ../helpers { at, far_off, received, report, tracker_and_worker }

test "a crashed run's charge doesn't stand in for the next run's ship" {
  var (tracker, worker) = tracker_and_worker(1)
  message = tracker.start(100, at(30)).into_bytes()
  var crashed = received(message, 1), again = received(message, 2)
  first_charge = crashed.spawn()
  ship = again.spawn()
  second_charge = again.spawn()
  for task in take [first_charge, second_charge, again, ship] {
    expect tracker.apply(report(edit worker, task)).is_empty()
    expect tracker.is_open(100)
  }

  expect tracker.expire(at(31)) == [100]
}

test "none of 5,000 crashes completes an order with a job never done" {
  var rng = random.new(1)
  for crash in 0..5000 {
    var (tracker, worker) = tracker_and_worker(1, u64(crash))
    message = tracker.start(100, far_off).into_bytes()
    var jobs = ["charge", "pack", "ship"], spawned = List<(Str, Task)>()
    var crashed = received(message, u64(2 * crash)), again = received(message, u64(2 * crash + 1))
    rng.shuffle(edit jobs)
    for job in jobs[..1 + rng.below(3)] { spawned.push((job, crashed.spawn())) }
    rng.shuffle(edit jobs)
    for job in jobs { spawned.push((job, again.spawn())) }

    spawned.push(("checkout", again))
    rng.shuffle(edit spawned)
    var done = Set<Text>()
    for (job, task) in take spawned {
      done.add(job)
      expect tracker.apply(report(edit worker, task)).is_empty() or done.size == 4
    }
  }
}

test "an order completes without a crashed run's child, whose late report doesn't reach a retry" {
  var (tracker, worker) = tracker_and_worker(1)
  message = tracker.start(100, at(30)).into_bytes()
  var crashed = received(message, 1), again = received(message, 2)
  first_charge = crashed.spawn()
  ship = again.spawn()
  second_charge = again.spawn()
  expect tracker.apply(report(edit worker, again)).is_empty()
  expect tracker.apply(report(edit worker, second_charge)).is_empty() and tracker.is_open(100)
  expect tracker.apply(report(edit worker, ship)) == [100]

  retry = tracker.start(100, at(30))
  expect tracker.apply(report(edit worker, first_charge)).is_empty()
  expect tracker.apply(report(edit worker, retry)) == [100]
}

test "a rerun that spawns nothing completes its order without the crashed run's child" {
  var (tracker, worker) = tracker_and_worker()
  message = tracker.start(100, far_off).into_bytes()
  var crashed = received(message, 1)
  ship = crashed.spawn()
  expect tracker.apply(report(edit worker, received(message, 2))) == [100]
  expect tracker.apply(report(edit worker, ship)).is_empty()
}

test "with a fixed number, a crashed run's charge counts as the next run's" {
  var (tracker, worker) = tracker_and_worker(1)
  message = tracker.start(100, at(30)).into_bytes()
  var crashed = received(message, 7), again = received(message, 7)
  first_charge = crashed.spawn()
  expect again.spawn().id == first_charge.id
  ship = again.spawn()
  expect tracker.apply(report(edit worker, first_charge)).is_empty()
  expect tracker.apply(report(edit worker, again)).is_empty() and tracker.is_open(100)
  expect tracker.apply(report(edit worker, ship)) == [100]
}

test "runs keep their task's order and id, and give their children different ids" {
  var tracker = Tracker.new(1, 7), ids = Set<u64>()
  first = tracker.start(100, at(30))
  id = first.id
  message = first.into_bytes()
  for run in [0, 1, 2, u64.max_value()] {
    var task = received(message, run)
    expect task.order == 100 and task.id == id
    for _ in 0..1000 { ids.add(task.spawn().id) }
  }

  expect ids.size == 4000
}

test "a task that's run twice doesn't stand in for one that hasn't run" {
  var (tracker, worker) = tracker_and_worker(1)
  var parent = tracker.start(100, at(30))
  twice = parent.spawn().into_bytes()
  last = parent.spawn()
  for task in take [parent, received(twice, 1), received(twice, 2), last] {
    expect tracker.apply(report(edit worker, task)).is_empty()
    expect tracker.is_open(100)
  }

  expect tracker.expire(at(31)) == [100]
}

test "three reports of one task cancel its id, but the counts keep the order open" {
  var (tracker, worker) = tracker_and_worker(1)
  message = tracker.start(100, far_off).into_bytes()
  worker.finish(received(message, 1))
  worker.finish(received(message, 2))
  expect tracker.apply(report(edit worker, received(message, 3))).is_empty()
}
