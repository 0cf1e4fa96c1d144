// routine.stet is README.md's routine for saving and restoring, as test/routine.sh checks.

import orderxor { Worker }
import random
import system { FakeDisk }
import tasks

with Fs, Disk, FileInfo, FileControl = FakeDisk.new()

// A user who follows README.md, with one worker. Only the tracker is lost in a crash.
type Service { tracker: Tracker, worker: Worker, kept: List<Batch> = [] }

fn Service.new() -> Service {
  var (tracker, _) = open_tracker(1h)
  worker = Worker.new(tracker.add_worker())
  _ = store(tracker)
  Service { tracker, worker }
}

fn Service.start(edit self, order: OrderId, time_limit: Duration = 1h) -> Task {
  start(edit @tracker, order, time_limit)
}

fn Service.finish(edit self, take task: Task) {
  @worker.finish(task)
  @kept.push(@worker.flush() else panic("a task was finished"))
}

// Sends each batch that the tracker lacks, and returns the orders that complete.
fn Service.send(edit self) -> List<OrderId> {
  var completed = List<OrderId>()
  for batch in to_resend(@kept, @tracker.workers()) { completed.append(@tracker.apply(batch)) }
  record_endings(completed)
  completed
}

fn Service.report(edit self, take task: Task) -> List<OrderId> {
  @finish(task)
  @send()
}

fn Service.expire_after(edit self, wait: Duration) -> List<OrderId> {
  _ = tasks.sleep(wait)
  timed_out = @tracker.expire(Clock.monotonic())
  record_endings(timed_out)
  timed_out
}

fn Service.abandon(edit self, order: OrderId) {
  expect @tracker.abandon(order)
  record_endings([order])
}

// Saves, and throws away all that README.md says only an older save would need.
fn Service.save(edit self) {
  discard(edit @kept, store(@tracker))
  events = record.events()
  var needed = List<Event>()
  for event in events {
    match event {
      :started(_) => needed.push(event)
      :ended(order) => needed.retain(earlier => earlier != :started(order))
      :saved(_) => {}
    }
  }

  record.rewrite(needed + events.last_items(1))
}

// Returns the first task of each order that's started afresh.
fn Service.crash(edit self, time_limit: Duration = 1h) -> List<Task> {
  (tracker, afresh) = open_tracker(time_limit)
  @tracker = tracker
  afresh
}

fn only_task(take afresh: List<Task>, order: OrderId) -> Task {
  expect afresh.map(task => task.order) == [order]
  afresh.remove(0)
}

test "an order that completed after the save doesn't time out, or complete again" {
  var service = Service.new()
  task = service.start(100, 2s)
  _ = service.start(101, 2s)
  service.save()
  expect service.report(task) == [100]

  expect service.crash().is_empty()
  expect service.expire_after(3s) == [101]
  expect service.send().is_empty()
}

test "an attempt that was given up after the save doesn't stand in for its retry" {
  var service = Service.new(), stale = List<Task>()
  stale.push(service.start(100, 2s))
  service.save()
  if each(true, false) { service.abandon(100) } else { expect service.expire_after(3s) == [100] }

  var latest = service.start(100)
  for _ in 0..each(1, 2) {
    stale.push(replace(edit latest, only_task(service.crash(), 100)))
  }

  for task in take stale { expect service.report(task).is_empty() }
  expect service.report(latest) == [100]
}

test "a retry that's in the save keeps its progress" {
  var service = Service.new()
  _ = service.start(100)
  service.abandon(100)
  var retry = service.start(100)
  e = retry.spawn()
  expect service.report(retry).is_empty()
  service.save()

  expect service.crash().is_empty()
  expect service.report(e) == [100]
}

test "an ending that wasn't recorded is undone, as README.md warns" {
  var service = Service.new()
  _ = service.start(100, 2s)
  service.save()
  _ = service.start(101, 2s)
  expect service.tracker.abandon(100) and service.tracker.abandon(101)

  _ = only_task(service.crash(), 101)
  expect service.expire_after(3s) == [100]
}

test "a save that's older than what's left of the record is refused" {
  var service = Service.new()
  _ = service.start(100)
  service.save()
  older = io.read("tracker.save")
  service.abandon(100)
  service.save()

  io.save("tracker.save", older)
  expect service.crash() fails SaveNotInRecord {}
}

test "a save from before the record had marks keeps its orders, apart from those that have ended" {
  var tracker = Tracker.new(9, 7)
  worker = Worker.new(tracker.add_worker())
  for order in 100..104 { _ = tracker.start(u64(order), Clock.monotonic() + 2s) }
  save = tracker.save(Clock.monotonic())
  io.save("tracker.save", save)
  io.save("tracker.restart", "0")
  record.add([:started(101), :started(102), :ended(102)])

  interrupt(each(0..=many_changes), each(false, true), can_open)
  var service = Service { tracker, worker }
  expect service.crash().is_empty()
  service.abandon(103)
  _ = service.start(103)

  io.save("tracker.save", save)
  _ = only_task(service.crash(), 103)
  expect service.expire_after(3s).sorted() == [100, 101]
}

test "the saved capacity is raised just as far as the lost orders need" {
  var service = Service.new()
  service.tracker.set_capacity(1)
  _ = service.start(1)
  service.save()
  service.tracker.set_capacity(10)
  for order in 2..=u64(3) { _ = service.start(order) }

  expect service.crash().map(task => task.order) == [2, 3]
  for order in 1..=u64(3) { expect service.tracker.is_open(order) }
  expect service.tracker.capacity() == 3
  expect service.start(4) fails :full
}

test "an earlier routine's restart file is only read while the record has no marks" {
  var earlier = Tracker.new(3, 7)
  _ = start(edit earlier, 1, 1h)
  io.save("tracker.save", earlier.save(Clock.monotonic()))
  io.save("tracker.restart", "4")

  (tracker, afresh) = open_tracker(1h)
  expect tracker.is_open(1) and afresh.is_empty()
  expect io.read_text("tracker.restart") == "5 5"

  io.save("tracker.restart", "5")
  before = copy Fs.files
  expect open_tracker(1h) fails DamagedRestartFile {}
  expect Fs.files == before
}

test "an earlier routine's unfinished first start fails until its restart file is removed" {
  io.save("tracker.restart", "0")
  before = copy Fs.files
  expect open_tracker(1h) fails io.Error { path: "tracker.save", reason: :missing, .. }
  expect Fs.files == before

  io.remove("tracker.restart")
  (tracker, afresh) = open_tracker(1h)
  expect tracker.open_orders() == 0 and afresh.is_empty()
  expect io.read_text("tracker.restart") == "0 0"
}

// More than any one call of the routine makes to the disk.
const many_changes = 40

// Stops `work` after this many changes to the disk, by a kill or a power cut.
fn interrupt(changes: Int, cuts_power: Bool, work: fn() -> Bool) {
  Disk.power_loss_after = changes
  expect work() or changes < many_changes
  Disk.power_loss_after = -1
  if cuts_power { Disk.restart(0) } else { Disk.kill_process() }
}

fn can_open() -> Bool {
  _ = open_tracker(1h) catch _ { return false }
  true
}

test "a first start that's killed at any point is made again, and only then" {
  set_time_limit(120s)
  interrupt(each(0..=many_changes), each(false, true), can_open)
  var (tracker, afresh) = open_tracker(1h)
  expect tracker.open_orders() == 0 and afresh.is_empty()
  _ = start(edit tracker, 100, 1h)
  _ = store(tracker)
  expect open_tracker(1h).0.is_open(100)

  save = io.read("tracker.save")
  if each(true, false) {
    io.remove("tracker.save")
    expect not can_open()
  } else {
    io.remove("tracker.restart")
    expect not can_open() and io.read("tracker.save") == save
  }
}

data Interruption { changes: u8, cuts_power: Bool }

fn Interruption.stop(self, work: fn() -> Bool) {
  interrupt(Int(@changes) % many_changes, @cuts_power, work)
}

test "starts and saves can be killed one after another, at any points" (
  at_first: [Interruption; 3],
  at_save: Interruption,
  later: [Interruption; 3],
) {
  for interruption in at_first { interruption.stop(can_open) }
  var (tracker, _) = open_tracker(1h)
  for order in 100..103 { _ = start(edit tracker, u64(order), 1m) }
  _ = store(tracker)
  expect tracker.abandon(100) and tracker.abandon(101)
  record_endings([100, 101])
  _ = start(edit tracker, 101, 1h)

  at_save.stop(() => (store(tracker).is_empty()) catch _ { false })
  for interruption in later { interruption.stop(can_open) }
  tracker = open_tracker(1h).0
  expect tracker.expire(Clock.monotonic() + 2m) == [102]
  expect tracker.open_orders() == 1 and tracker.is_open(101)
}

type Damage = removed | emptied | cut_short | changed

fn damage(file: Path, how: Damage) {
  contents = io.read(file)
  match how {
    :removed => io.remove(file)
    :emptied => io.save(file, "")
    :cut_short => io.save(file, contents[..contents.size - 1])
    :changed => io.save(file, [contents[0] ^ 1] + contents[1..])
  }
}

test "once a tracker has been handed over, a missing or damaged file fails every start" {
  for _ in 0..each(1, 2, 12) { expect can_open() }
  (harms_save, harms_number) = each((true, false), (false, true), (true, true))
  if harms_save { damage("tracker.save", each(Damage.all)) }
  if harms_number { damage("tracker.restart", each(Damage.all)) }

  before = copy Fs.files
  expect not can_open() and not can_open()
  expect Fs.files == before
}

// A plain model of what the user should see. It numbers the attempts for itself, and never takes an
// ending back.
type World {
  service: Service,
  open: Map<OrderId, Attempt> = Map(),
  running: List<Running> = [],
  saves: List<Saved> = [],  // Those that might be restored.
  attempt_count: Int = 0,
}

data Attempt { number: Int, ticks_left: Int }
type Running { task: Task, attempt: Int }
data Saved { bytes: List<u8>, open: Map<OrderId, Attempt> }

// Each number picks one of the orders, tasks or saves that there are.
type Step =
  | start(u8)
  | spawn(u8)
  | finish(u8)
  | send
  | abandon(u8)
  | tick
  | save
  | save_and_keep_older
  | crash(u8)

const order_count = 4
const tick = 1h
const ticks_allowed = 2
const time_allowed = tick * ticks_allowed + tick / 2

fn World.new() -> World {
  var world = World { service: Service.new() }
  world.step(:save)
  world
}

fn World.step(edit self, step: Step) {
  match step {
    :start(pick) => @start(u64(pick % order_count))
    :spawn(pick) => if @running.size > 0 {
      edit parent = @running[Int(pick) % @running.size]
      child = Running { task: parent.task.spawn(), attempt: parent.attempt }
      @running.push(child)
    }
    :finish(pick) => if @running.size > 0 {
      @service.finish(@running.remove(Int(pick) % @running.size).task)
    }
    :send => {
      busy = @running.map(running => running.attempt)
      expect @service.send().sorted() == @end_orders(attempt => not busy.has(attempt.number))
    }
    :abandon(pick) => {
      order = u64(pick % order_count)
      if @open.swap_remove(order) is not none { @service.abandon(order) }
    }
    :tick => {
      for _, edit attempt in @open { attempt.ticks_left -= 1 }
      expect @service.expire_after(tick).sorted() == @end_orders(attempt => attempt.ticks_left < 0)
    }
    :save => {
      @service.tracker.set_capacity(max(1, @open.size))
      @service.save()
      @saves = [@latest_save()]
    }
    :save_and_keep_older => {
      _ = store(@service.tracker)
      @saves.push(@latest_save())
    }
    :crash(pick) => @crash(@saves[Int(pick) % @saves.size])
  }

  expect @service.tracker.open_orders() == @open.size
  expect @open.all((order, _) => @service.tracker.is_open(order))
}

// The capacity is kept tight, so that a save often has too little room for the lost orders.
fn World.start(edit self, order: OrderId) {
  if @open.has(order) { return }
  @service.tracker.set_capacity(@open.size + 1)
  task = @service.start(order, time_allowed)
  @begin(task)
}

fn World.begin(edit self, take first: Task) {
  @attempt_count += 1
  @open[first.order] = Attempt { number: @attempt_count, ticks_left: ticks_allowed }
  @running.push(Running { task: first, attempt: @attempt_count })
}

fn World.end_orders(edit self, has_ended: fn(Attempt) -> Bool) -> List<OrderId> {
  ended = @open.filter_map((order, attempt) => if has_ended(attempt) { some(order) } else { none })
  @open.retain((_, attempt) => not has_ended(attempt))
  ended.sorted()
}

fn World.latest_save(self) -> Saved { Saved { bytes: io.read("tracker.save"), open: @open } }

// An open attempt carries on if that very attempt is in the save. Otherwise it's started afresh.
fn World.crash(edit self, saved: Saved) {
  var lost = List<OrderId>()
  for order, edit attempt in @open {
    if saved.open.get(order) is some(then) and then.number == attempt.number {
      attempt = then
    } else {
      lost.push(order)
    }
  }

  io.save("tracker.save", saved.bytes)
  afresh = @service.crash(time_allowed)
  expect afresh.map(task => task.order).sorted() == lost.sorted()
  for task in take afresh { @begin(task) }
}

test "the routine agrees with a model in which no ending is undone" (steps: List<Step>) {
  var world = World.new()
  for step in steps { world.step(step) }
}

test "the routine agrees with that model over a long run" (seed: u64) {
  var rng = random.new(seed), world = World.new()
  for _ in 0..150 {
    pick = u8(rng.below(256))
    world.step(match rng.below(20) {
      0..=3 => :start(pick)
      4..=5 => :spawn(pick)
      6..=10 => :finish(pick)
      11..=12 => :send
      13 => :abandon(pick)
      14 => :tick
      15 => :save
      16..=17 => :save_and_keep_older
      else => :crash(pick)
    })
  }
}
