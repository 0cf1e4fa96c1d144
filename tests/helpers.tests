import orderxor { Batch, Task, Worker }

pub const far_off = MonotonicTime.distant_future()

pub fn at(seconds: Int) -> MonotonicTime { MonotonicTime.distant_past() + 1s * seconds }

// Finishes a task, and returns a batch that reports it.
pub fn report(edit worker: Worker, take task: Task) -> Batch {
  worker.finish(task)
  worker.flush() else panic("a task was finished")
}

// The package can't be told which run this is yet.
pub fn received(message: [u8], _run: u64) -> Task {
  Task.from_bytes(message) else panic("it was a task")
}
