import orderxor { Batch, RunNumber, Task, Tracker, Worker }

pub const far_off = MonotonicTime.distant_future()

pub fn at(seconds: Int) -> MonotonicTime { MonotonicTime.distant_past() + 1s * seconds }

pub fn tracker_and_worker() -> (Tracker, Worker) {
  var tracker = Tracker.new(3, 7)
  worker = Worker.new(tracker.add_worker())
  (tracker, worker)
}

// Finishes a task, and returns a batch that reports it.
pub fn report(edit worker: Worker, take task: Task) -> Batch {
  worker.finish(task)
  worker.flush() else panic("a task was finished")
}

pub fn received(message: [u8], run: RunNumber) -> Task {
  Task.from_bytes(message, run) else panic("it was a task")
}
