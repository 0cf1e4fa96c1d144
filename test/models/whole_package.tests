// Runs the package beside a plain model, which has no checksums, slots or windows. It lists every
// unreported task and every batch that has arrived, and numbers tasks and batches for itself.

import orderxor { Batch, BatchRefusal, KnownWorker, Task, Tracker, Worker }
import random
import ../helpers { at, far_off }

data OpenOrder { first_task: Int, deadline: Int, unreported: Set<Int> }
data Sent { batch: Batch, worker: Int, number: Int, tasks: Set<Int> }
type Running { task: Task, number: Int, first_of_attempt: Int }

type Desk {
  worker: Worker,
  finished: Set<Int> = Set(),
  attempts: Set<Int> = Set(),  // Those that the finished tasks belong to.
  sent: Int = 0,
  heard: Heard = Heard {},
}

// What the tracker should know of a worker.
data Heard {
  arrived: Set<Int> = Set(),  // The batches that were applied or skipped.
  skipped: Set<Int> = Set(),
  is_known: Bool = true,
}

// A save, and all that the model takes it to hold.
data Saved {
  bytes: List<u8>,
  now: Int,
  capacity: Int,
  open: Map<u64, OpenOrder>,
  heard: List<Heard>,
}

type World {
  capacity: Int,
  order_count: Int,
  tracker: Tracker,
  desks: List<Desk> = [],
  running: List<Running> = [],
  sent: List<Sent> = [],
  open: Map<u64, OpenOrder> = Map(),
  saves: List<Saved> = [],
  restart: Int = 0,
  task_count: Int = 0,
  now: Int = 0,
}

// Each number picks one of the orders, tasks, workers, batches or saves that there are.
type Step =
  | start(u8, u8)
  | spawn(u8)
  | finish(u8, u8)
  | flush(u8)
  | deliver(u16)
  | abandon(u8)
  | tick
  | skip(u8, u8)
  | add_worker
  | remove_worker(u8)
  | save
  | restore(u8, u8)
  | set_capacity(u8)

// It begins with two workers, and has two more orders than there's room for.
fn World.new(id: u64, capacity: Int) -> World {
  var world = World { capacity, order_count: capacity + 2, tracker: Tracker.new(capacity, id) }
  for _ in 0..2 { world.add_worker() }
  world
}

fn World.step(edit self, step: Step) {
  match step {
    :start(order, time) => @start(u64(Int(order) % @order_count), @now + Int(time) % 8)
    :spawn(task) => if @running.size > 0 { @spawn(Int(task) % @running.size) }
    :finish(task, worker) => if @running.size > 0 {
      @finish(Int(task) % @running.size, Int(worker) % @desks.size)
    }
    :flush(worker) => @flush(Int(worker) % @desks.size)
    :deliver(batch) => if @sent.size > 0 { @deliver(@sent.size - 1 - Int(batch) % @sent.size) }
    :abandon(order) => @abandon(u64(Int(order) % @order_count))
    :tick => @tick()
    :skip(pick, offset) => {
      // From just behind the worker's window to just beyond it, whether or not it has been sent.
      worker = Int(pick) % @desks.size
      @skip(worker, max(0, @desks[worker].oldest_missing() - 2 + Int(offset) % 68))
    }
    :add_worker => @add_worker()
    :remove_worker(worker) => @remove_worker(Int(worker) % @desks.size)
    :save => @save()
    :restore(save, time) => if @saves.size > 0 {
      @restore(@saves.size - 1 - Int(save) % @saves.size, time)
    }
    :set_capacity(room) => @set_capacity(Int(room) % @order_count + 1)
  }

  @compare_open_orders()
  @compare_workers()
}

fn World.compare_workers(self) {
  var expected = List<KnownWorker>()
  for desk in @desks {
    if desk.heard.is_known {
      expected.push(KnownWorker { id: desk.worker.id, oldest_missing: desk.oldest_missing() })
    }
  }

  expect @tracker.workers() == expected
}

fn World.compare_open_orders(self) {
  expect @tracker.open_orders() == @open.size and @tracker.capacity() == @capacity
  for order in 0..@order_count { expect @tracker.is_open(u64(order)) == @open.has(u64(order)) }
}

fn World.start(edit self, order: u64, deadline: Int) {
  if @open.has(order) {
    expect @tracker.start(order, at(deadline)) fails :already_open
  } else if @open.size == @capacity {
    expect @tracker.start(order, at(deadline)) fails :full
  } else {
    @task_count += 1
    number = @task_count
    @running.push(Running {
      task: @tracker.start(order, at(deadline)),
      number,
      first_of_attempt: number,
    })

    @open[order] = OpenOrder { first_task: number, deadline, unreported: Set.of([number]) }
  }
}

fn World.spawn(edit self, parent: Int) {
  @task_count += 1
  task = @running[parent].task.spawn()
  first_of_attempt = @running[parent].first_of_attempt
  child = Running { task, number: @task_count, first_of_attempt }

  // The attempt waits for the child even if it's restored from an earlier save.
  await_report(edit @open, child)
  for edit saved in @saves { await_report(edit saved.open, child) }
  @running.push(child)
}

fn await_report(edit open: Map<u64, OpenOrder>, child: Running) {
  edit order = open.get(child.task.order) else return
  if order.first_task == child.first_of_attempt { order.unreported.add(child.number) }
}

fn World.finish(edit self, position: Int, worker: Int) {
  Running { task, number, first_of_attempt } = @running.remove(position)
  edit desk = @desks[worker]
  desk.worker.finish(task)
  desk.finished.add(number)
  desk.attempts.add(first_of_attempt)
  expect desk.worker.pending() == desk.attempts.size
}

fn World.flush(edit self, worker: Int) {
  edit desk = @desks[worker]
  flushed = desk.worker.flush()
  expect (flushed is none) == desk.finished.is_empty()
  batch = flushed else return
  @sent.push(Sent { batch, worker, number: desk.sent, tasks: replace(edit desk.finished, Set()) })
  desk.attempts = Set()
  desk.sent += 1
}

fn Desk.oldest_missing(self) -> Int {
  var missing = 0
  while @heard.arrived.has(missing) { missing += 1 }
  missing
}

fn Desk.refusal(self, number: Int) -> BatchRefusal? {
  if not @heard.is_known { return :unknown_worker }
  if @heard.arrived.has(number) { return :repeated }
  missing = @oldest_missing()
  if number >= missing + 64 { :too_early(missing) } else { none }
}

fn World.deliver(edit self, position: Int) {
  sent = copy @sent[position]
  expected = @desks[sent.worker].refusal(sent.number)
  completed = @tracker.apply(sent.batch) catch refusal {
    expect refusal == expected
    return
  }

  expect expected is none
  @desks[sent.worker].heard.arrived.add(sent.number)
  for _, edit order in @open { order.unreported.retain(task => not sent.tasks.has(task)) }
  expect completed.sorted() == @end_orders(order => order.unreported.is_empty())
}

fn World.skip(edit self, worker: Int, number: Int) {
  edit desk = @desks[worker]
  expected = desk.refusal(number)
  @tracker.skip_batch(desk.worker.id, number) catch refusal {
    expect refusal == expected
    return
  }

  expect expected is none
  desk.heard.arrived.add(number)
  desk.heard.skipped.add(number)
}

fn World.add_worker(edit self) {
  id = @tracker.add_worker()
  expect @desks.all(desk => desk.worker.id != id)
  @desks.push(Desk { worker: Worker.new(id) })
}

// The worker isn't told, and goes on finishing tasks and sending batches.
fn World.remove_worker(edit self, worker: Int) {
  edit desk = @desks[worker]
  expect @tracker.remove_worker(desk.worker.id) == desk.heard.is_known
  desk.heard.is_known = false
}

fn World.save(edit self) {
  bytes = @tracker.save(at(@now))
  expect bytes.size <= 64 * (@open.size + @desks.count(desk => desk.heard.is_known)) + 256
  @saves.push(Saved {
    bytes,
    now: @now,
    capacity: @capacity,
    open: @open,
    heard: @desks.map(desk => desk.heard),
  })
}

// Only the tracker goes back. The workers, tasks and batches carry on, whenever they were made.
fn World.restore(edit self, position: Int, now: Int) {
  saved = copy @saves[position]
  @restart += 1
  @now = now
  @tracker = Tracker.restore(saved.bytes, at(now), @restart)
  @capacity = saved.capacity
  @open = saved.open
  for _, edit order in @open { order.deadline = max(0, now + order.deadline - saved.now) }
  for worker, edit desk in @desks {
    desk.heard = saved.heard.get(worker) else Heard { is_known: false }
  }
}

fn World.set_capacity(edit self, capacity: Int) {
  if capacity < @open.size {
    expect @tracker.set_capacity(capacity) fails :below_open_orders
  } else {
    @tracker.set_capacity(capacity)
    @capacity = capacity
  }
}

fn World.abandon(edit self, order: u64) {
  expect @tracker.abandon(order) == (@open.swap_remove(order) is not none)
}

fn World.tick(edit self) {
  @now += 1
  now = @now
  expect @tracker.expire(at(now)).sorted() == @end_orders(order => order.deadline < now)
}

fn World.end_orders(edit self, has_ended: fn(OpenOrder) -> Bool) -> List<u64> {
  ended = @open.filter_map((id, order) => if has_ended(order) { some(id) } else { none })
  @open.retain((_, order) => not has_ended(order))
  ended.sorted()
}

// Reports every task, and delivers every batch: newest first, and then again from the oldest. An
// order can only be left open if one of its reports was given up on, and then it times out.
fn World.drain(edit self) {
  while @running.size > 0 { @finish(@running.size - 1, @running.size % @desks.size) }
  for worker in 0..@desks.size { @flush(worker) }
  for position in reverse 0..@sent.size { @deliver(position) }
  for position in 0..@sent.size { @deliver(position) }
  @compare_open_orders()

  var given_up = Set<Int>()
  for sent in @sent {
    heard = @desks[sent.worker].heard
    if not heard.is_known or heard.skipped.has(sent.number) { given_up.add_all(sent.tasks) }
  }

  expect @open.all((_, order) => order.unreported.has_any(given_up))
  expect @tracker.expire(far_off).sorted() == @end_orders(_ => true)
  expect @tracker.open_orders() == 0
}

test "the package agrees with a plain model" (id: u64, room: u8, steps: List<Step>) {
  var world = World.new(id, Int(room) % 6 + 1)
  for step in steps { world.step(step) }
  world.drain()
}

fn ordinary_step(edit rng: random.Rng) -> Step {
  pick = u8(rng.below(256))
  other = u8(rng.below(256))
  match rng.below(100) {
    0..=9 => :start(pick, other)
    10..=21 => :spawn(pick)
    22..=44 => :finish(pick, other)
    45..=61 => :flush(pick)
    62..=89 => :deliver(pick % 4)
    90..=96 => :deliver(u16(rng.below(1 << 16)))
    97 => :abandon(pick)
    else => :tick
  }
}

// Generated lists are too short to reuse slots often, or to fill a worker's window.
test "the package agrees with a plain model over a long run" (seed: u64) {
  var rng = random.new(seed), world = World.new(seed, 4)
  for _ in 0..3000 { world.step(ordinary_step(edit rng)) }
  world.drain()
}

test "the package agrees with a plain model as workers come and go" (seed: u64) {
  var rng = random.new(seed), world = World.new(seed, 9)
  for _ in 0..2000 {
    pick = u8(rng.below(256))
    world.step(match rng.below(400) {
      0..=1 => :add_worker
      2 => :remove_worker(pick)
      3..=10 => :skip(pick, u8(rng.below(256)))
      else => ordinary_step(edit rng)
    })
  }

  world.drain()
}

test "the package agrees with a plain model through restarts and crashes" (seed: u64) {
  var rng = random.new(seed), world = World.new(seed, 6)
  for _ in 0..1500 {
    (pick, time) = (u8(rng.below(256)), u8(rng.below(256)))
    match rng.below(400) {
      0..=1 => world.step(:add_worker)
      2 => world.step(:remove_worker(pick))
      3..=5 => world.step(:skip(pick, time))
      6..=13 => world.step(:save)
      14..=17 => for step in [Step.save, :restore(0, time)] { world.step(step) }  // Nothing's lost.
      18..=21 => world.step(:restore(0, time))
      22..=23 => world.step(:restore(pick, time))
      24..=27 => for position in 0..world.sent.size { world.deliver(position) }
      else => world.step(ordinary_step(edit rng))
    }
  }

  world.drain()
}

test "the package agrees with a plain model as its capacity changes" (seed: u64) {
  var rng = random.new(seed), world = World.new(seed, 12)
  for _ in 0..1500 {
    (pick, time) = (u8(rng.below(256)), u8(rng.below(256)))
    match rng.below(200) {
      0..=3 => world.step(:set_capacity(pick))
      4..=7 => world.set_capacity(max(1, world.open.size))  // As low as it can go.
      8..=9 => for order in 0..world.order_count { world.step(:start(u8(order), time)) }
      10..=13 => world.step(:save)
      14..=15 => world.step(:restore(pick % 3, time))
      else => world.step(ordinary_step(edit rng))
    }
  }

  world.drain()
}

test "the package agrees with a plain model on which batch is missing" {
  lost = each(0, 1, 63, 64, 70)
  var world = World.new(7, 140)
  for number in 0..lost + 70 {
    world.start(u64(number), 0)
    world.finish(0, 0)
    world.flush(0)
    if number != lost { world.deliver(number) }
  }

  expect world.desks[0].refusal(lost + 64) == :too_early(lost)
  if each(true, false) { world.skip(0, lost) }
  world.drain()
}

// The slots span two groups of deadlines. Each call ends up to hundreds of orders, far more than
// the tracker prefetches, and the next round reuses their slots in a scrambled order.
test "the package agrees with a plain model with thousands of orders" {
  (seed, crashes, resizes) = (each(1, 2, 3), each(false, true), each(false, true))
  var rng = random.new(seed), world = World.new(u64(seed), 4200)
  for _ in 0..5 {
    for order in 0..world.order_count { world.start(u64(order), world.now + rng.below(4)) }
    for _ in 0..1000 { world.spawn(rng.below(world.running.size)) }
    for _ in 0..50 { world.abandon(u64(rng.below(world.order_count))) }

    for round in 0..4 {
      if crashes and round == 1 { world.step(:save) }
      if crashes and round == 3 { world.step(:restore(0, u8(rng.below(256)))) }
      worker = rng.below(2)
      for _ in 0..world.running.size / 5 { world.finish(rng.below(world.running.size), worker) }
      world.flush(worker)
      world.step(:deliver(u16(rng.below(2))))
    }

    world.step(:tick)
    if resizes { world.set_capacity(world.open.size + 1 + rng.below(500)) }
  }

  world.drain()
}
