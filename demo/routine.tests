// routine.stet is README.md's routine for saving and restoring, as test/routine.sh checks.

import orderxor { OrderId, Task, Worker }
import system { FakeDisk }
import tasks

with Fs, Disk, FileInfo, FileControl = FakeDisk.new()

// A user who follows README.md, with one worker. Only the tracker is lost in a crash.
type Service {
  tracker: Tracker,
  worker: Worker,
  kept: List<Batch> = [],
  not_ended: Set<OrderId> = Set(),
}

fn Service.new() -> Service {
  var tracker = first_start()
  worker = Worker.new(tracker.add_worker())
  _ = store(tracker)
  Service { tracker, worker }
}

fn Service.start(edit self, order: OrderId, time_limit: Duration = 1h) -> Task {
  task = @tracker.start(order, Clock.monotonic() + time_limit)
  @not_ended.add(order)
  task
}

fn Service.record_endings(edit self, orders: [OrderId]) { @not_ended.remove_all(Set.of(orders)) }

fn Service.finish(edit self, take task: Task) {
  @worker.finish(task)
  @kept.push(@worker.flush() else panic("a task was finished"))
}

// Sends each batch that the tracker lacks, and returns the orders that complete.
fn Service.send(edit self) -> List<OrderId> {
  var completed = List<OrderId>()
  for batch in to_resend(@kept, @tracker.workers()) { completed.append(@tracker.apply(batch)) }
  @record_endings(completed)
  completed
}

fn Service.report(edit self, take task: Task) -> List<OrderId> {
  @finish(task)
  @send()
}

fn Service.expire_after(edit self, wait: Duration) -> List<OrderId> {
  _ = tasks.sleep(wait)
  timed_out = @tracker.expire(Clock.monotonic())
  @record_endings(timed_out)
  timed_out
}

fn Service.abandon(edit self, order: OrderId) {
  expect @tracker.abandon(order)
  @record_endings([order])
}

fn Service.save(edit self) { discard(edit @kept, store(@tracker)) }

// Returns the first task of each order that's started afresh.
fn Service.crash(edit self, time_limit: Duration = 1h) -> List<Task> {
  @tracker = restart()
  var afresh = List<Task>()
  for order in @not_ended.keys() {
    if not @tracker.is_open(order) { afresh.push(@start(order, time_limit)) }
  }

  afresh
}

fn only_task(take afresh: List<Task>, order: OrderId) -> Task {
  expect afresh.map(task => task.order) == [order]
  afresh.remove(0)
}

test "an order that completed after the save doesn't time out, or complete again" {
  var service = Service.new()
  task = service.start(100, 2s)
  _ = service.start(101, 2s)
  service.save()
  expect service.report(task) == [100]

  expect service.crash().is_empty()
  expect service.expire_after(3s) == [101]
  expect service.send().is_empty()
}

test "an attempt that was given up after the save doesn't stand in for its retry" {
  var service = Service.new(), stale = List<Task>()
  stale.push(service.start(100, 2s))
  service.save()
  if each(true, false) { service.abandon(100) } else { expect service.expire_after(3s) == [100] }

  var latest = service.start(100)
  for _ in 0..each(1, 2) {
    stale.push(replace(edit latest, only_task(service.crash(), 100)))
  }

  for task in take stale { expect service.report(task).is_empty() }
  expect service.report(latest) == [100]
}

test "a retry that's in the save keeps its progress" {
  var service = Service.new()
  _ = service.start(100)
  service.abandon(100)
  var retry = service.start(100)
  e = retry.spawn()
  expect service.report(retry).is_empty()
  service.save()

  expect service.crash().is_empty()
  expect service.report(e) == [100]
}
