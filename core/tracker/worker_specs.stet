// The spec functions that the tracker's claims use for its workers, and the batches that it's seen.

part of tracker

spec fn Tracker.window_of(self, worker: WorkerId) -> Window? {
  if worker.tracker == @id { @windows.get(worker.number) } else { none }
}

internal spec fn Tracker.has_issued(self, worker: WorkerId) -> Bool {
  worker.tracker == @id and worker.number < @next_worker
}

// Whether a worker has been added, and hasn't been removed.
internal spec fn Tracker.knows(self, worker: WorkerId) -> Bool { @window_of(worker) is not none }

internal spec fn Tracker.has_seen(self, worker: WorkerId, sequence: Sequence) -> Bool {
  @window_of(worker) is some(seen) and seen.has(sequence)
}

// Whether a batch is new, is from a known worker, and is within that worker's window.
spec fn Tracker.awaits(self, worker: WorkerId, sequence: Sequence) -> Bool {
  @window_of(worker) is some(seen)
    and not seen.has(sequence)
    and sequence - seen.oldest_missing < 64
}

// Whether this is the right reason to refuse a batch.
spec fn Tracker.explains(
  self,
  refusal: BatchRefusal,
  worker: WorkerId,
  sequence: Sequence,
) -> Bool {
  match refusal {
    :unknown_worker => not @knows(worker)
    :repeated => @has_seen(worker, sequence)
    :too_early(missing) => @knows(worker)
      and sequence >= missing + 64
      and not @has_seen(worker, sequence)
      and @is_oldest_missing(worker, missing)
  }
}

spec fn Tracker.is_oldest_missing(self, worker: WorkerId, missing: Sequence) -> Bool {
  not @has_seen(worker, missing) and every earlier in 0..missing { @has_seen(worker, earlier) }
}

// This one batch has been marked as seen, and no other.
spec fn Tracker.has_admitted(self, before: Tracker, sender: WorkerId, number: Sequence) -> Bool {
  every worker: WorkerId {
    @knows(worker) == before.knows(worker) and every sequence: Sequence {
      @has_seen(worker, sequence)
        == (before.has_seen(worker, sequence) or worker == sender and sequence == number)
    }
  }
}
