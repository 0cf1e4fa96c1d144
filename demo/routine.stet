import io
import orderxor { Batch, KnownWorker, OrderId, Task, Tracker }
import xxh
import ./record  // Yours. `add` stores some events, and `events` lists them all, oldest first.

pub type Event = started(OrderId) | ended(OrderId) | saved(u64)

pub type DamagedRestartFile {}
pub type SaveNotInRecord {}

const save_path = "tracker.save"
const restart_path = "tracker.restart"

// 1. At every start, once any old tracker has stopped. Send on the tasks that it returns, which are
// the first ones of the orders that it started afresh.
pub fn open_tracker(time_limit: Duration) -> (Tracker, List<Task>) {
  events = record.events()
  var tracker = new_or_restored(events)
  afresh = start_lost(edit tracker, events, time_limit)
  (tracker, afresh)
}

// 2. Record each start, before its task goes anywhere.
pub fn start(edit tracker: Tracker, order: OrderId, time_limit: Duration) -> Task {
  task = tracker.start(order, Clock.monotonic() + time_limit)
  record.add([:started(order)])
  task
}

// 3. Record each order that `apply`, `expire` or `abandon` ends, before you act on it.
pub fn record_endings(orders: [OrderId]) {
  if not orders.is_empty() { record.add(orders.map(order => Event.ended(order))) }
}

// 4. Every few seconds, and last of all before a deploy. Start and end no orders meanwhile. The
// list only goes to the workers once the save is stored.
pub fn store(tracker: Tracker) -> List<KnownWorker> {
  at_save = tracker.workers()
  save = tracker.save(Clock.monotonic())

  // The mark comes first. A kill in between then leaves a spare mark, which does no harm. The other
  // way round, it would leave a save with no mark, which every start would refuse.
  record.add([mark_of(save)])
  io.save(save_path, save)
  at_save
}

// 5. A worker keeps each batch that it sends, even once it's applied, until a stored save has it.
pub fn discard(edit kept: List<Batch>, at_save: [KnownWorker]) {
  kept.retain(batch => {
    not at_save.any(known => known.id == batch.worker and batch.sequence < known.oldest_missing)
  })
}

// 6. The restored tracker's `workers()` go to the workers, which resend these, oldest first.
pub fn to_resend(kept: [Batch], restored: [KnownWorker]) -> List<Batch> {
  kept.filter(batch => {
    restored.any(known => known.id == batch.worker and batch.sequence >= known.oldest_missing)
  })
}

fn new_or_restored(events: [Event]) -> Tracker {
  has_marks = events.any(event => event is :saved(_))
  if not (io.exists(restart_path) or io.exists(save_path) or has_marks) { return first_start() }

  match RestartFile.load() {
    :unfinished_first_start => first_start()
    :number(last) => if has_marks { restart(last, events) } else { upgrade(last, events) }
    :earlier_form(_) if has_marks => fail DamagedRestartFile {}  // It's been cut short.
    :earlier_form(last) => upgrade(last, events)
  }
}

fn first_start() -> Tracker {
  RestartFile.unfinished_first_start.store()
  tracker = Tracker.new(1_000_000, u64(Random.below(Int.max_value())))
  _ = store(tracker)
  RestartFile.number(0).store()
  tracker
}

// The new restart number is stored before any order starts, so that no crash can lead to its reuse.
fn restart(last: Int, events: [Event]) -> Tracker {
  var (tracker, mark) = restore_after(last)
  saved_at = events.find(mark) else fail SaveNotInRecord {}
  RestartFile.number(last + 1).store()
  abandon_stale(edit tracker, events, saved_at)
  tracker
}

// A restart from an earlier routine's save, which has no mark and is taken to follow every event.
// Its mark comes after the number, since a file in the earlier form is refused once there's a mark.
fn upgrade(last: Int, events: [Event]) -> Tracker {
  var (tracker, mark) = restore_after(last)
  RestartFile.number(last + 1).store()
  record.add([mark])
  abandon_stale(edit tracker, events, saved_at: events.size)
  tracker
}

// Restores the stored save with the next restart number. Returns the tracker, and the save's mark.
fn restore_after(last: Int) -> (Tracker, Event) {
  save = io.read(save_path)
  (Tracker.restore(save, Clock.monotonic(), last + 1), mark_of(save))
}

// A saved attempt is stale if its order has ended, or has been started again since the save.
fn abandon_stale(edit tracker: Tracker, events: [Event], saved_at: Int) {
  for order, at in latest(events) {
    if events[at] is :ended(_) or at > saved_at { _ = tracker.abandon(order) }
  }
}

// Starts each order that should be open and isn't. The saved capacity may be too low for them.
fn start_lost(edit tracker: Tracker, events: [Event], time_limit: Duration) -> List<Task> {
  var lost = latest(events)
  lost.retain((order, at) => events[at] is :started(_) and not tracker.is_open(order))
  tracker.set_capacity(max(tracker.capacity(), tracker.open_orders() + lost.size))
  afresh = lost.map((order, _) => tracker.start(order, Clock.monotonic() + time_limit))
  record.add(afresh.map(task => Event.started(task.order)))
  afresh
}

// Where each order's latest event is.
fn latest(events: [Event]) -> Map<OrderId, Int> {
  var places = Map<OrderId, Int>()
  for at, event in events {
    if event is :started(order) | :ended(order) { places[order] = at }
  }

  places
}

fn mark_of(save: [u8]) -> Event { :saved(xxh.xxh64(save)) }

// All that the restart file may hold. Each number is that of the latest restart.
type RestartFile = unfinished_first_start | number(Int) | earlier_form(Int)

fn RestartFile.contents(self) -> Text {
  match self {
    :unfinished_first_start => "first start"
    :number(last) => "{last} {last}"  // It's written twice, so that damage to it shows.
    :earlier_form(last) => "{last}"   // Only an earlier routine wrote this.
  }
}

fn RestartFile.store(self) { io.save(restart_path, @contents()) }

fn RestartFile.load() -> RestartFile {
  text = io.read_text(restart_path)
  var forms: List<RestartFile> = [:unfinished_first_start]
  if text.cut(' ').0.to_int() is some(last) { forms.extend([:number(last), :earlier_form(last)]) }
  forms.first_where(form => form.contents() == text) else fail DamagedRestartFile {}
}
