// Three orders go through two workers, over a network that reverses and repeats their batches. The
// first attempt at order 1003 stalls, times out, and is retried.

import orderxor { Batch, OrderId, Task, Tracker, Worker }

const time_limit = 30s
const stalled_order: OrderId = 1003

type Kind = checkout | charge | ship | pack | print_label
type Job { kind: Kind, task: Task }

fn follow_ups(kind: Kind) -> List<Kind> {
  match kind {
    :checkout => [:charge, :ship]
    :ship => [:pack, :print_label]
    :charge | :pack | :print_label => []
  }
}

// Runs a job, and returns the ones that it starts.
fn run(edit worker: Worker, take job: Job) -> List<Job> {
  var task = take job.task, started = List<Job>()
  for kind in follow_ups(job.kind) { started.push(Job { kind, task: task.spawn() }) }
  worker.finish(task)
  started
}

// Runs these jobs and all that they lead to, with a batch for each generation. The workers take
// turns.
fn run_all(edit workers: List<Worker>, take first_jobs: List<Job>) -> List<Batch> {
  var jobs = first_jobs, batches = List<Batch>()
  while not jobs.is_empty() {
    edit worker = workers[batches.size % workers.size]
    for job in take replace(edit jobs, []) { jobs.append(run(edit worker, job)) }
    if worker.flush() is some(batch) { batches.push(batch) }
  }

  batches
}

fn deliver(edit tracker: Tracker, batches: [Batch]) {
  for batch in reverse batches {
    for _ in 0..2 {
      // So few batches can't be :too_early. If one were, we'd keep it and offer it again later.
      completed = tracker.apply(batch) catch :repeated { continue }
      for order in completed { Console.print("order {order} is complete") }
    }
  }
}

fn checkout(edit tracker: Tracker, order: OrderId, now: MonotonicTime) -> Job {
  Job { kind: :checkout, task: tracker.start(order, now + time_limit) }
}

fn main() {
  var tracker = Tracker.new(1000, u64(Random.below(Int.max_value())))
  var workers = List.filled_by(2, _ => Worker.new(tracker.add_worker()))
  now = Clock.monotonic()

  stalled = checkout(edit tracker, stalled_order, now)
  jobs: List<Job> = [checkout(edit tracker, 1001, now), checkout(edit tracker, 1002, now)]
  deliver(edit tracker, run_all(edit workers, jobs))

  // The tracker never reads the clock, so we can just tell it that a minute has passed.
  later = now + 1m
  var retries = List<Job>()
  for order in tracker.expire(later) {
    Console.print("order {order} timed out, so it's being retried")
    retries.push(checkout(edit tracker, order, later))
  }

  deliver(edit tracker, run_all(edit workers, [stalled]))
  if tracker.is_open(stalled_order) {
    Console.print("the stalled attempt has finished after all, and the retry is still open")
  }

  deliver(edit tracker, run_all(edit workers, retries))
}
