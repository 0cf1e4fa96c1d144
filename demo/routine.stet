import io
import orderxor { Batch, KnownWorker, Tracker }

pub type DamagedRestartFile {}

// 1. Only the very first start makes a new tracker. Its restart number is 0.
pub fn first_start() -> Tracker {
  io.save("tracker.restart", "0")
  tracker = Tracker.new(1_000_000, u64(Random.below(Int.max_value())))
  _ = store(tracker)
  tracker
}

// 2. Every few seconds, and last of all before a deploy. List the workers and save, with no other
// call between. The list only goes to the workers once the save is stored.
pub fn store(tracker: Tracker) -> List<KnownWorker> {
  at_save = tracker.workers()
  io.save("tracker.save", tracker.save(Clock.monotonic()))
  at_save
}

// 3. A worker keeps each batch that it sends, even once it's applied, until a stored save has it.
pub fn discard(edit kept: List<Batch>, at_save: [KnownWorker]) {
  kept.retain(batch => {
    not at_save.any(known => known.id == batch.worker and batch.sequence < known.oldest_missing)
  })
}

// 4. At every later start, once the old tracker has stopped. The new restart number is stored
// before it's used, so that no crash can lead to using it twice.
pub fn restart() -> Tracker {
  last = io.read_text("tracker.restart").to_int() else fail DamagedRestartFile {}
  io.save("tracker.restart", "{last + 1}")
  Tracker.restore(io.read("tracker.save"), Clock.monotonic(), last + 1)
}

// 5. The restored tracker's `workers()` go to the workers, which resend these, oldest first.
pub fn to_resend(kept: [Batch], restored: [KnownWorker]) -> List<Batch> {
  kept.filter(batch => {
    restored.any(known => known.id == batch.worker and batch.sequence >= known.oldest_missing)
  })
}
