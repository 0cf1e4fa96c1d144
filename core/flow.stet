// Follows each report from its task, to a worker, to a batch, for the proofs in proved.stet.
//
// Each lemma says what one event does to the total that an attempt is still owed.

import ./tally { Tally, total, total_gains }
import ./task { Attempt, Task, total_for }
import ./worker { Batch, Worker }

pub type Fate = on_its_way | applied | skipped

// A batch is kept for good, so that it can be delivered again at any time.
pub data Sent { batch: Batch, sender: Size, fate: Fate }

// The total of an attempt's reports that haven't been applied, wherever they are.
pub spec fn owed(tasks: [Task?], workers: [Worker], sent: [Sent], attempt: Attempt) -> Tally {
  opaque

  total(in_tasks(tasks, attempt))
    .merged(total(in_workers(workers, attempt)))
    .merged(total(in_batches(sent, attempt)))
}

// Whether an attempt has a task that hasn't finished, or a report that hasn't been applied.
pub spec fn is_awaited(tasks: [Task?], workers: [Worker], sent: [Sent], attempt: Attempt) -> Bool {
  (any held in tasks { held is some(task) and task.attempt == attempt })
    or (any worker in workers {
      any update in worker.updates { update.attempt == attempt }
    })
    or any each in sent {
      each.fate != :applied and any update in each.batch.updates { update.attempt == attempt }
    }
}

spec fn in_tasks(tasks: [Task?], attempt: Attempt) -> [Tally] {
  tasks.map(held => in_task(held, attempt))
}

spec fn in_task(held: Task?, attempt: Attempt) -> Tally {
  if held is some(task) { task.owed().share_of(attempt) } else { tally.zero }
}

spec fn in_workers(workers: [Worker], attempt: Attempt) -> [Tally] {
  workers.map(worker => total_for(worker.updates, attempt))
}

spec fn in_batches(sent: [Sent], attempt: Attempt) -> [Tally] {
  sent.map(each => in_batch(each, attempt))
}

spec fn in_batch(sent: Sent, attempt: Attempt) -> Tally {
  if sent.fate == :applied { tally.zero } else { total_for(sent.batch.updates, attempt) }
}

pub proof fn only_reports_are_owed(
  tasks: [Task?],
  workers: [Worker],
  sent: [Sent],
  attempt: Attempt,
) {
  require not is_awaited(tasks, workers, sent, attempt)
  claim owed(tasks, workers, sent, attempt) == tally.zero
}

pub proof fn adding_a_task(
  tasks: [Task?],
  workers: [Worker],
  sent: [Sent],
  new: Task,
  attempt: Attempt,
) {
  claim owed(tasks + [some(new)], workers, sent, attempt)
    == owed(tasks, workers, sent, attempt).merged(new.owed().share_of(attempt))

  prove in_tasks(tasks + [some(new)], attempt)[..tasks.size] == in_tasks(tasks, attempt)
  prove total(in_tasks(tasks + [some(new)], attempt))
    == total(in_tasks(tasks, attempt)).merged(in_task(new, attempt))
}

pub proof fn adding_a_worker(
  tasks: [Task?],
  workers: [Worker],
  sent: [Sent],
  new: Worker,
  attempt: Attempt,
) {
  require new.updates.is_empty()
  claim owed(tasks, workers + [new], sent, attempt) == owed(tasks, workers, sent, attempt)

  prove in_workers(workers + [new], attempt)[..workers.size] == in_workers(workers, attempt)
}

pub proof fn adding_a_batch(
  tasks: [Task?],
  workers: [Worker],
  sent: [Sent],
  new: Sent,
  attempt: Attempt,
) {
  claim owed(tasks, workers, sent + [new], attempt)
    == owed(tasks, workers, sent, attempt).merged(in_batch(new, attempt))

  prove in_batches(sent + [new], attempt)[..sent.size] == in_batches(sent, attempt)
  prove total(in_batches(sent + [new], attempt))
    == total(in_batches(sent, attempt)).merged(in_batch(new, attempt))
}

pub proof fn a_task_gains(
  less: [Task?],
  more: [Task?],
  workers: [Worker],
  sent: [Sent],
  at: Int,
  gain: Tally,
  attempt: Attempt,
) {
  require 0 <= at < less.size == more.size and identical(more, less.with_item_at(at, more[at]))
  require in_task(more[at], attempt) == in_task(less[at], attempt).merged(gain)
  claim owed(more, workers, sent, attempt) == owed(less, workers, sent, attempt).merged(gain)

  total_gains(in_tasks(less, attempt), in_tasks(more, attempt), at, gain)
}

pub proof fn a_worker_gains(
  tasks: [Task?],
  less: [Worker],
  more: [Worker],
  sent: [Sent],
  at: Int,
  gain: Tally,
  attempt: Attempt,
) {
  require 0 <= at < less.size == more.size and identical(more, less.with_item_at(at, more[at]))
  require total_for(more[at].updates, attempt) == total_for(less[at].updates, attempt).merged(gain)
  claim owed(tasks, more, sent, attempt) == owed(tasks, less, sent, attempt).merged(gain)

  total_gains(in_workers(less, attempt), in_workers(more, attempt), at, gain)
}

pub proof fn a_batch_gains(
  tasks: [Task?],
  workers: [Worker],
  less: [Sent],
  more: [Sent],
  at: Int,
  gain: Tally,
  attempt: Attempt,
) {
  require 0 <= at < less.size == more.size and identical(more, less.with_item_at(at, more[at]))
  require in_batch(more[at], attempt) == in_batch(less[at], attempt).merged(gain)
  claim owed(tasks, workers, more, attempt) == owed(tasks, workers, less, attempt).merged(gain)

  total_gains(in_batches(less, attempt), in_batches(more, attempt), at, gain)
}
