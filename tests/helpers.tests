import orderxor { Batch, Task, Worker }

// Finishes a task, and returns a batch that reports it.
pub fn report(edit worker: Worker, take task: Task) -> Batch {
  worker.finish(task)
  worker.flush() else panic("a task was finished")
}
