import orderxor { Batch, RunNumber, Task }

// Finishes a task, and returns a batch that reports it.
pub fn report(edit worker: Worker, take task: Task) -> Batch {
  worker.finish(task)
  worker.flush() else panic("a task was finished")
}

pub fn received(message: [u8], run: RunNumber) -> Task {
  Task.from_bytes(message, run) else panic("it was a task")
}
