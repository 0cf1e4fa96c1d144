// Runs the package beside a plain model, which has no checksums, slots or windows. It lists every
// unreported task and every batch that has arrived, and numbers tasks and batches for itself.

import orderxor { Batch, Task, Tracker, Worker }
import random
import ./helpers { at }

const capacity = 4
const order_count = 6
const worker_count = 2

data OpenOrder { deadline: Int, unreported: Set<Int> }
data Sent { batch: Batch, worker: Int, number: Int, tasks: List<Int> }
type Running { task: Task, number: Int, first_of_attempt: Int }
type Desk { worker: Worker, finished: List<Int> = [], sent: Int = 0, arrived: Set<Int> = Set() }

type World {
  tracker: Tracker,
  desks: List<Desk>,
  running: List<Running> = [],
  sent: List<Sent> = [],
  open: Map<u64, OpenOrder> = Map(),
  current_attempts: Map<u64, Int> = Map(),  // The first task of each order's latest attempt.
  task_count: Int = 0,
  now: Int = 0,
}

// Each number picks one of the orders, tasks, workers or batches that there are.
type Step =
  | start(u8, u8)
  | spawn(u8)
  | finish(u8, u8)
  | flush(u8)
  | deliver(u16)
  | abandon(u8)
  | tick

fn World.new(id: u64) -> World {
  var tracker = Tracker.new(capacity, id), desks = List<Desk>()
  for _ in 0..worker_count {
    desks.push(Desk { worker: Worker.new(tracker.add_worker()) })
  }

  World { tracker, desks }
}

fn World.step(edit self, step: Step) {
  match step {
    :start(order, time) => @start(u64(order % order_count), @now + Int(time) % 8)
    :spawn(task) => if @running.size > 0 { @spawn(Int(task) % @running.size) }
    :finish(task, worker) => if @running.size > 0 {
      @finish(Int(task) % @running.size, Int(worker) % worker_count)
    }
    :flush(worker) => @flush(Int(worker) % worker_count)
    :deliver(batch) => if @sent.size > 0 { @deliver(@sent.size - 1 - Int(batch) % @sent.size) }
    :abandon(pick) => {
      order = u64(pick % order_count)
      expect @tracker.abandon(order) == (@open.swap_remove(order) is not none)
    }
    :tick => {
      @now += 1
      now = @now
      late = @end_orders(order => order.deadline < now)
      expect @tracker.expire(at(@now)).sorted() == late
    }
  }

  expect @tracker.open_orders() == @open.size
  for order in 0..order_count { expect @tracker.is_open(u64(order)) == @open.has(u64(order)) }
}

fn World.start(edit self, order: u64, deadline: Int) {
  if @open.has(order) {
    expect @tracker.start(order, at(deadline)) fails :already_open
  } else if @open.size == capacity {
    expect @tracker.start(order, at(deadline)) fails :full
  } else {
    @task_count += 1
    number = @task_count
    @running.push(Running {
      task: @tracker.start(order, at(deadline)),
      number,
      first_of_attempt: number,
    })

    @open[order] = OpenOrder { deadline, unreported: Set.of([number]) }
    @current_attempts[order] = number
  }
}

fn World.spawn(edit self, parent: Int) {
  @task_count += 1
  task = @running[parent].task.spawn()
  first_of_attempt = @running[parent].first_of_attempt
  if @current_attempts.get(task.order) == first_of_attempt
      and edit @open.get(task.order) is some(order) {
    order.unreported.add(@task_count)
  }

  @running.push(Running { task, number: @task_count, first_of_attempt })
}

fn World.finish(edit self, position: Int, worker: Int) {
  Running { task, number, .. } = @running.remove(position)
  @desks[worker].worker.finish(task)
  @desks[worker].finished.push(number)
}

fn World.flush(edit self, worker: Int) {
  edit desk = @desks[worker]
  flushed = desk.worker.flush()
  expect (flushed is none) == desk.finished.is_empty()
  batch = flushed else return
  @sent.push(Sent { batch, worker, number: desk.sent, tasks: replace(edit desk.finished, []) })
  desk.sent += 1
}

fn World.deliver(edit self, position: Int) {
  sent = copy @sent[position]
  var missing = 0
  while @desks[sent.worker].arrived.has(missing) { missing += 1 }

  if @desks[sent.worker].arrived.has(sent.number) {
    expect @tracker.apply(sent.batch) fails :repeated
  } else if sent.number >= missing + 64 {
    expect @tracker.apply(sent.batch) fails :too_early(_)
  } else {
    @desks[sent.worker].arrived.add(sent.number)
    for _, edit order in @open { order.unreported.retain(task => not sent.tasks.has(task)) }
    complete = @end_orders(order => order.unreported.is_empty())
    expect @tracker.apply(sent.batch).sorted() == complete
  }
}

fn World.end_orders(edit self, has_ended: fn(OpenOrder) -> Bool) -> List<u64> {
  ended = @open.filter_map((id, order) => if has_ended(order) { some(id) } else { none })
  @open.retain((id, _) => not ended.has(id))
  ended.sorted()
}

// Reports every task, and delivers every batch: newest first, and then again from the oldest.
fn World.drain(edit self) {
  while @running.size > 0 { @finish(0, @running.size % worker_count) }
  for worker in 0..worker_count { @flush(worker) }
  for position in reverse 0..@sent.size { @deliver(position) }
  for position in 0..@sent.size { @deliver(position) }
  expect @tracker.open_orders() == 0
}

test "the package agrees with a plain model" (id: u64, steps: List<Step>) {
  var world = World.new(id)
  for step in steps { world.step(step) }
  world.drain()
}

// Generated lists are too short to reuse slots often, or to fill a worker's window.
test "the package agrees with a plain model over a long run" (seed: u64) {
  var rng = random.new(seed), world = World.new(seed)
  for _ in 0..3000 {
    pick = u8(rng.below(256))
    other = u8(rng.below(256))
    world.step(match rng.below(100) {
      0..=9 => :start(pick, other)
      10..=21 => :spawn(pick)
      22..=44 => :finish(pick, other)
      45..=61 => :flush(pick)
      62..=89 => :deliver(pick % 4)
      90..=96 => :deliver(u16(rng.below(1 << 16)))
      97 => :abandon(pick)
      else => :tick
    })
  }

  world.drain()
}
