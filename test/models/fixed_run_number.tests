// Runs one order beside a plain count of its reports, while its tasks crash and run again. Every
// reading has the same run number, and every run of a task spawns the same children.

import orderxor { Task, Tracker, Worker }
import ../helpers { far_off, received, report, tracker_and_worker }

const task_count = 7

// The first task is number 0, and they make a binary tree.
fn children_of(number: Int) -> List<Int> {
  [2 * number + 1, 2 * number + 2].filter(child => child < task_count)
}

data Message { number: Int, task: List<u8> }
type Ending = finishes | crashes_after_one_child | crashes_after_its_children

// An order whose tasks are those of `children_of`.
type FixedTree {
  tracker: Tracker,
  worker: Worker,
  queue: Map<u64, Message> = Map(),  // By task id, so it drops a task that it has had before.
  reports: List<Int>,                // How often each task has been reported.
}

fn FixedTree.new(tracker_id: u64) -> FixedTree {
  var (tracker, worker) = tracker_and_worker(1, tracker_id)
  first = tracker.start(100, far_off)
  var order = FixedTree { tracker, worker, reports: List.filled(task_count, 0) }
  order.send(0, first)
  order
}

fn FixedTree.send(edit self, number: Int, take task: Task) {
  id = task.id
  if not @queue.has(id) { @queue[id] = Message { number, task: task.into_bytes() } }
}

fn FixedTree.run(edit self, message: Message, ending: Ending) {
  var task = received(message.task, 7)
  for child in children_of(message.number) {
    @send(child, task.spawn())
    if ending is :crashes_after_one_child { return }
  }

  if ending is not :finishes { return }
  _ = @tracker.apply(report(edit @worker, task))
  @reports[message.number] += 1
}

test "tasks that run again in the same way never complete an order early" (
  tracker_id: u64,
  runs: List<(u8, Ending)>,
) {
  var order = FixedTree.new(tracker_id)
  for (pick, ending) in runs {
    order.run(order.queue.values()[Int(pick) % order.queue.size], ending)
    expect order.tracker.is_open(100) or not order.reports.has(0)
  }
}

test "an order survives crashes if each task id is finished once" (
  tracker_id: u64,
  runs: List<(u8, Ending)>,
) {
  var order = FixedTree.new(tracker_id)
  for (pick, ending) in runs + List.filled(task_count, (u8(0), Ending.finishes)) {
    waiting = order.queue.values().filter(message => order.reports[message.number] == 0)
    expect order.tracker.is_open(100) == not waiting.is_empty()
    if not waiting.is_empty() { order.run(waiting[Int(pick) % waiting.size], ending) }
  }

  expect order.queue.size == task_count and not order.tracker.is_open(100)
}
