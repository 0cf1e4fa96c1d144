// A queue may deliver a task's bytes again, as it does when a worker crashes partway through.

import orderxor { Task, Tracker, Worker }
import random
import ../helpers { at, far_off, received, report, tracker_and_worker }

const task_count = 7

// The first task is number 0, and they make a binary tree.
fn children_of(number: Int) -> List<Int> {
  [2 * number + 1, 2 * number + 2].filter(child => child < task_count)
}

data Message { number: Int, task: List<u8> }
type Ending = finishes | crashes_after_one_child | crashes_after_its_children

type Order {
  tracker: Tracker,
  worker: Worker,
  queue: Map<u64, Message> = Map(),  // By task id, so it drops a task that it has had before.
  reports: List<Int>,                // How often each task has been reported.
}

fn Order.new(tracker_id: u64) -> Order {
  var tracker = Tracker.new(1, tracker_id)
  worker = Worker.new(tracker.add_worker())
  first = tracker.start(100, far_off)
  var order = Order { tracker, worker, reports: List.filled(task_count, 0) }
  order.send(0, first)
  order
}

fn Order.send(edit self, number: Int, take task: Task) {
  id = task.id
  if not @queue.has(id) { @queue[id] = Message { number, task: task.into_bytes() } }
}

fn Order.run(edit self, message: Message, ending: Ending) {
  var task = received(message.task, 7)
  for child in children_of(message.number) {
    @send(child, task.spawn())
    if ending is :crashes_after_one_child { return }
  }

  if ending is not :finishes { return }
  _ = @tracker.apply(report(edit @worker, task))
  @reports[message.number] += 1
}

test "tasks that run again in the same way never complete an order early" (
  tracker_id: u64,
  runs: List<(u8, Ending)>,
) {
  var order = Order.new(tracker_id)
  for (pick, ending) in runs {
    order.run(order.queue.values()[Int(pick) % order.queue.size], ending)
    expect order.tracker.is_open(100) or not order.reports.has(0)
  }
}

test "an order survives crashes if each task id is finished once" (
  tracker_id: u64,
  runs: List<(u8, Ending)>,
) {
  var order = Order.new(tracker_id)
  for (pick, ending) in runs + List.filled(task_count, (u8(0), Ending.finishes)) {
    waiting = order.queue.values().filter(message => order.reports[message.number] == 0)
    expect order.tracker.is_open(100) == not waiting.is_empty()
    if not waiting.is_empty() { order.run(waiting[Int(pick) % waiting.size], ending) }
  }

  expect order.queue.size == task_count and not order.tracker.is_open(100)
}

test "a crashed run's charge doesn't stand in for the next run's ship" {
  var tracker = Tracker.new(1, 7), worker = Worker.new(tracker.add_worker())
  message = tracker.start(100, at(30)).into_bytes()
  var crashed = received(message, 1), again = received(message, 2)
  first_charge = crashed.spawn()
  ship = again.spawn()
  second_charge = again.spawn()
  for task in take [first_charge, second_charge, again, ship] {
    expect tracker.apply(report(edit worker, task)).is_empty()
    expect tracker.is_open(100)
  }

  expect tracker.expire(at(31)) == [100]
}

test "none of 5,000 crashes completes an order with a job never done" {
  var rng = random.new(1)
  for crash in 0..5000 {
    var tracker = Tracker.new(1, u64(crash)), worker = Worker.new(tracker.add_worker())
    message = tracker.start(100, far_off).into_bytes()
    var jobs = ["charge", "pack", "ship"], spawned = List<(Str, Task)>()
    var crashed = received(message, u64(2 * crash)), again = received(message, u64(2 * crash + 1))
    rng.shuffle(edit jobs)
    for job in jobs[..1 + rng.below(3)] { spawned.push((job, crashed.spawn())) }
    rng.shuffle(edit jobs)
    for job in jobs { spawned.push((job, again.spawn())) }

    spawned.push(("checkout", again))
    rng.shuffle(edit spawned)
    var done = Set<Text>()
    for (job, task) in take spawned {
      done.add(job)
      expect tracker.apply(report(edit worker, task)).is_empty() or done.size == 4
    }
  }
}

test "an order completes without a crashed run's child, whose late report doesn't reach a retry" {
  var tracker = Tracker.new(1, 7), worker = Worker.new(tracker.add_worker())
  message = tracker.start(100, at(30)).into_bytes()
  var crashed = received(message, 1), again = received(message, 2)
  first_charge = crashed.spawn()
  ship = again.spawn()
  second_charge = again.spawn()
  expect tracker.apply(report(edit worker, again)).is_empty()
  expect tracker.apply(report(edit worker, second_charge)).is_empty() and tracker.is_open(100)
  expect tracker.apply(report(edit worker, ship)) == [100]

  retry = tracker.start(100, at(30))
  expect tracker.apply(report(edit worker, first_charge)).is_empty()
  expect tracker.apply(report(edit worker, retry)) == [100]
}

test "a rerun that spawns nothing completes its order without the crashed run's child" {
  var (tracker, worker) = tracker_and_worker()
  message = tracker.start(100, far_off).into_bytes()
  var crashed = received(message, 1)
  ship = crashed.spawn()
  expect tracker.apply(report(edit worker, received(message, 2))) == [100]
  expect tracker.apply(report(edit worker, ship)).is_empty()
}

test "with a fixed number, a crashed run's charge counts as the next run's" {
  var tracker = Tracker.new(1, 7), worker = Worker.new(tracker.add_worker())
  message = tracker.start(100, at(30)).into_bytes()
  var crashed = received(message, 7), again = received(message, 7)
  first_charge = crashed.spawn()
  expect again.spawn().id == first_charge.id
  ship = again.spawn()
  expect tracker.apply(report(edit worker, first_charge)).is_empty()
  expect tracker.apply(report(edit worker, again)).is_empty() and tracker.is_open(100)
  expect tracker.apply(report(edit worker, ship)) == [100]
}

test "runs keep their task's order and id, and give their children different ids" {
  var tracker = Tracker.new(1, 7), ids = Set<u64>()
  first = tracker.start(100, at(30))
  id = first.id
  message = first.into_bytes()
  for run in [0, 1, 2, u64.max_value()] {
    var task = received(message, run)
    expect task.order == 100 and task.id == id
    for _ in 0..1000 { ids.add(task.spawn().id) }
  }

  expect ids.size == 4000
}

test "a task that's sent on twice completes at the last report, in each of the 24 arrival orders" {
  for arrangement in 0..24 {
    var tracker = Tracker.new(1, 7), worker = Worker.new(tracker.add_worker())
    var parent = tracker.start(100, at(30)), waiting = List<Task>()
    for run in [u64(5), 6, 5] {
      parent = received(parent.into_bytes(), run)
      waiting.push(parent.spawn())
    }

    expect Set.of(waiting.map(child => child.id)).size == 3
    waiting.push(parent)
    var digits = arrangement
    for left in reverse 1..=4 {
      task = waiting.remove(digits % left)
      digits /= left
      expect tracker.apply(report(edit worker, task)).size == Int(left == 1)
      expect tracker.is_open(100) == (left > 1)
    }
  }
}
