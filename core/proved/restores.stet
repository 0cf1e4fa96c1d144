// Proofs about a save and its restore, with nothing between them and with any work between them.

part of proved

// A tracker's own save is only refused for its restart number, and restoring it loses nothing.
pub fn restored_with_nothing_lost(
  tracker: Tracker,
  then: MonotonicTime,
  now: MonotonicTime,
  number: Int,
) -> Tracker fails RestoreRefusal {
  claim if tracker.restart < number <= 1_000_000 { succeeds } else { fails :bad_restart_number }
  claim if succeeds {
    result.carries_on_from(tracker, then, now) and result.is_ahead_of(tracker)
  }

  Tracker.restore(tracker.save(then), now, number)
}

// `crashed` is any tracker with a lower restart number, whatever it did. Each of its attempts is in
// the save or is retired for good, and its workers' ids count as issued, so none is issued again.
pub fn restored_after_losing_work(
  saved: Tracker,
  crashed: Tracker,
  then: MonotonicTime,
  now: MonotonicTime,
  number: Int,
) -> Tracker fails RestoreRefusal {
  require crashed.id == saved.id and crashed.restart < number
  claim if succeeds {
    every serial: Serial {
      serial >= crashed.next_serial or saved.has_open(serial) or result.has_retired(serial)
    }
  }

  claim if succeeds {
    every worker: WorkerId {
      if crashed.has_issued(worker) { result.has_issued(worker) }
    }
  }

  Tracker.restore(saved.save(then), now, number)
}
