import io
import orderxor { Batch, KnownWorker, OrderId, Task, Tracker }
import xxh
import ./record  // Yours. `add` stores some events, and `events` lists them all, oldest first.

pub type Event = started(OrderId) | ended(OrderId) | saved(u64)

pub type DamagedRestartFile {}
pub type SaveNotInRecord {}

const unfinished = "first start"  // In place of a restart number, until that start is over.

// 1. At every start, once any old tracker has stopped. Send on the tasks that it returns, which are
// the first ones of the orders that it started afresh.
pub fn open_tracker(time_limit: Duration) -> (Tracker, List<Task>) {
  events = record.events()
  var tracker = if is_first_start(events) { first_start() } else { restart(events) }
  afresh = start_lost(edit tracker, events, time_limit)
  (tracker, afresh)
}

// 2. Record each start, before its task goes anywhere.
pub fn start(edit tracker: Tracker, order: OrderId, time_limit: Duration) -> Task {
  task = tracker.start(order, Clock.monotonic() + time_limit)
  record.add([:started(order)])
  task
}

// 3. Record each order that `apply`, `expire` or `abandon` ends, before you act on it.
pub fn record_endings(orders: [OrderId]) {
  if not orders.is_empty() { record.add(orders.map(order => Event.ended(order))) }
}

// 4. Every few seconds, and last of all before a deploy. Start and end no orders meanwhile. The
// list only goes to the workers once the save is stored.
pub fn store(tracker: Tracker) -> List<KnownWorker> {
  at_save = tracker.workers()
  save = tracker.save(Clock.monotonic())
  record.add([mark_of(save)])
  io.save("tracker.save", save)
  at_save
}

// 5. A worker keeps each batch that it sends, even once it's applied, until a stored save has it.
pub fn discard(edit kept: List<Batch>, at_save: [KnownWorker]) {
  kept.retain(batch => {
    not at_save.any(known => known.id == batch.worker and batch.sequence < known.oldest_missing)
  })
}

// 6. The restored tracker's `workers()` go to the workers, which resend these, oldest first.
pub fn to_resend(kept: [Batch], restored: [KnownWorker]) -> List<Batch> {
  kept.filter(batch => {
    restored.any(known => known.id == batch.worker and batch.sequence >= known.oldest_missing)
  })
}

fn is_first_start(events: [Event]) -> Bool {
  if io.exists("tracker.restart") { return io.read_text("tracker.restart") == unfinished }
  not io.exists("tracker.save") and not has_marks(events)
}

fn first_start() -> Tracker {
  io.save("tracker.restart", unfinished)
  tracker = Tracker.new(1_000_000, u64(Random.below(Int.max_value())))
  _ = store(tracker)
  io.save("tracker.restart", twice(0))
  tracker
}

// The new restart number is stored before any order starts, so that no crash can lead to its reuse.
fn restart(events: [Event]) -> Tracker {
  is_upgrade = not has_marks(events)  // An earlier routine stored the number once, and no mark.
  text = io.read_text("tracker.restart")
  last = text.cut(' ').0.to_int() else fail DamagedRestartFile {}
  if text != twice(last) and not (is_upgrade and text == "{last}") { fail DamagedRestartFile {} }

  save = io.read("tracker.save")
  var tracker = Tracker.restore(save, Clock.monotonic(), last + 1)
  mark = mark_of(save)
  saved_at = if is_upgrade { events.size } else { events.find(mark) else fail SaveNotInRecord {} }
  io.save("tracker.restart", twice(last + 1))
  if is_upgrade { record.add([mark]) }

  // A saved attempt is stale if its order has ended, or has been started again since the save.
  for order, at in latest(events) {
    if events[at] is :ended(_) or at > saved_at { _ = tracker.abandon(order) }
  }

  tracker
}

// Starts each order that should be open and isn't. The saved capacity may be too low for them.
fn start_lost(edit tracker: Tracker, events: [Event], time_limit: Duration) -> List<Task> {
  var lost = latest(events)
  lost.retain((order, at) => events[at] is :started(_) and not tracker.is_open(order))
  tracker.set_capacity(max(tracker.capacity(), tracker.open_orders() + lost.size))
  afresh = lost.map((order, _) => tracker.start(order, Clock.monotonic() + time_limit))
  record.add(afresh.map(task => Event.started(task.order)))
  afresh
}

// Where each order's latest event is.
fn latest(events: [Event]) -> Map<OrderId, Int> {
  var places = Map<OrderId, Int>()
  for at, event in events {
    if event is :started(order) | :ended(order) { places[order] = at }
  }

  places
}

fn mark_of(save: [u8]) -> Event { :saved(xxh.xxh64(save)) }

fn has_marks(events: [Event]) -> Bool { events.any(event => event is :saved(_)) }

// A restart number is written twice, so that damage to it shows.
fn twice(number: Int) -> Text { "{number} {number}" }
