// Runs one order beside a plain model of which tasks are done, while a queue delivers its tasks any
// number of times, and each run spawns what it likes. The model numbers tasks for itself.

import orderxor { Task, Tracker, Worker }
import random
import ../helpers { far_off, received, report, tracker_and_worker }

// The children include those that were spawned before the task was sent on.
data Run { task: Int, children: List<Int> = [] }
data Message { bytes: List<u8>, run: Run }
type Running { task: Task, run: Run }

// An order whose tasks spawn whenever a step says so.
type GrowingTree {
  tracker: Tracker,
  worker: Worker,
  running: List<Running>,
  queue: List<Message> = [],
  reported: List<Run> = [],
  task_count: Int = 1,  // The first task is number 0.
  completions: Int = 0,
}

// Each number picks one of the running tasks or messages that there are. A run that crashes is one
// that's never picked again.
type Step = spawn(u8) | send(u8) | deliver(u8) | report(u8)

fn GrowingTree.new(tracker_id: u64) -> GrowingTree {
  var (tracker, worker) = tracker_and_worker(1, tracker_id)
  first = Running { task: tracker.start(100, far_off), run: Run { task: 0 } }
  GrowingTree { tracker, worker, running: [first] }
}

// Returns the position of the message that was delivered, if one was. It stays on the queue.
fn GrowingTree.step(edit self, step: Step, run_number: u64) -> Int? {
  match step {
    :spawn(pick) => @spawn(try position_in(@running.size, pick))
    :send(pick) => @send(try position_in(@running.size, pick))
    :report(pick) => @report(try position_in(@running.size, pick))
    :deliver(pick) => {
      position = try position_in(@queue.size, pick)
      message = @queue[position]
      @running.push(Running { task: received(message.bytes, run_number), run: message.run })
      return position
    }
  }

  none
}

fn position_in(size: Int, pick: u8) -> Int? {
  if size > 0 { Int(pick) % size } else { none }
}

fn GrowingTree.spawn(edit self, parent: Int) {
  task = @running[parent].task.spawn()
  @running[parent].run.children.push(@task_count)
  @running.push(Running { task, run: Run { task: @task_count } })
  @task_count += 1
}

fn GrowingTree.send(edit self, position: Int) {
  Running { task, run } = @running.remove(position)
  @queue.push(Message { bytes: task.into_bytes(), run })
}

fn GrowingTree.report(edit self, position: Int) {
  Running { task, run } = @running.remove(position)
  @reported.push(run)
  @completions += @tracker.apply(report(edit @worker, task)).size
}

fn GrowingTree.is_done(self, task: Int) -> Bool {
  @reported.any(run => run.task == task and run.children.all(child => @is_done(child)))
}

// Each step has its own run number, since an odd stride only comes round after 2^64 of them.
fn run_with_repeats(tracker_id: u64, first_number: u64, stride: u64, steps: [Step]) -> GrowingTree {
  var order = GrowingTree.new(tracker_id)
  for at, step in steps {
    _ = order.step(step, first_number +% u64(at) *% (stride | 1))
    expect order.completions == Int(not order.tracker.is_open(100))
    expect order.tracker.is_open(100) or order.is_done(0)
  }

  order
}

test "an order only completes when its first task is done" (
  tracker_id: u64,
  first_number: u64,
  stride: u64,
  steps: List<Step>,
) {
  _ = run_with_repeats(tracker_id, first_number, stride, steps)
}

fn any_step(edit rng: random.Rng) -> Step {
  pick = u8(rng.below(256))
  match rng.below(10) {
    0..=1 => :spawn(pick)
    2..=3 => :send(pick)
    4..=5 => :deliver(pick)
    else => :report(pick)
  }
}

// Each begins with two runs of its first task, which both spawn.
test "of a thousand orders whose tasks run again, none completes before it's done" (
  seed: u64,
  first_number: u64,
  stride: u64,
) {
  var rng = random.new(seed), completed = 0
  for _ in 0..1000 {
    var steps: List<Step> = [:send(0), :deliver(0), :deliver(0), :spawn(0), :spawn(1)]
    for _ in 0..rng.below(40) { steps.push(any_step(edit rng)) }
    completed += run_with_repeats(seed, first_number, stride, steps).completions
  }

  expect completed > 0
}

fn GrowingTree.step_without_repeats(edit self, step: Step, run_number: u64) {
  if @step(step, run_number) is some(delivered) { _ = @queue.remove(delivered) }
  is_all_reported = @reported.size == @task_count
  expect @completions == Int(is_all_reported) and @tracker.is_open(100) == not is_all_reported
}

test "an order whose messages are each read once completes at its last report" (
  tracker_id: u64,
  steps: List<(Step, u64)>,
) {
  var order = GrowingTree.new(tracker_id)
  for (step, run_number) in steps { order.step_without_repeats(step, run_number) }
  while not order.queue.is_empty() { order.step_without_repeats(:deliver(0), 0) }
  while not order.running.is_empty() { order.step_without_repeats(:report(0), 0) }
  expect order.completions == 1
}

// A caller may well use a constant, a counter or the task's own id as its number.
test "a large order completes at its last report, however its run numbers are related" (seed: u64) {
  var rng = random.new(seed), order = GrowingTree.new(seed)
  for _ in 0..40 { order.spawn(0) }
  for _ in 0..300 {
    order.step_without_repeats(:spawn(u8(rng.below(256))), 0)
    position = rng.below(order.running.size)
    id = order.running[position].task.id
    order.send(position)
    numbers: List<u64> = [0, 1, 2, u64.max_value(), seed, id, ~id, 0 -% id]
    order.step_without_repeats(:deliver(0), numbers[rng.below(numbers.size)])
  }

  expect Set.of(order.running.map(running => running.task.id)).size == order.task_count
  rng.shuffle(edit order.running)
  while not order.running.is_empty() { order.step_without_repeats(:report(0), 0) }
  expect order.completions == 1
}
