// This file is only here for its proofs, and the package's users can't import it.
//
// The spec's promises are about many calls. So a Shop holds a real tracker with all of its tasks,
// workers and batches, and has a method for each thing that can happen to them. A claim on Shop
// then holds after any number of those, in any order.

import ./directory { Capacity }
import ./task { OrderId, Task, TrackerId }
import ./tracker { BatchRefusal, StartRefusal, Tracker }
import ./window { Sequence }
import ./worker { Batch, Worker }

type Fate = on_its_way | applied | skipped

// A batch is kept for good, so that it can be delivered again at any time.
data Sent { batch: Batch, sender: Size, fate: Fate }

pub type Shop {
  tracker: Tracker,
  tasks: List<Task?> = [],  // One that has finished is none.
  workers: List<Worker> = [],
  sent: List<Sent> = [],
  started: List<OrderId> = [],  // An order is listed once for each attempt.
  ended: List<OrderId> = [],    // And here, each time that it completes, times out or is abandoned.
}
  // Each attempt ends once, unless it's still open.
  claim every order: OrderId {
    @started.count_of(order) == @ended.count_of(order) + Int(@tracker.attempt_at(order) is not none)
  }
  // A batch looks like a repeat exactly when that very batch has been applied or skipped.
  claim every sent in @sent {
    if @tracker.knows(sent.batch.worker) {
      @tracker.has_seen(sent.batch.worker, sent.batch.sequence) == (sent.fate != :on_its_way)
    }
  }
  // That's because no two batches have the same worker and number.
  claim @workers.all_distinct(worker => worker.id)
  claim @sent.all_distinct(sent => (sent.batch.worker, sent.batch.sequence))
  claim every sent in @sent {
    sent.sender < @workers.size
      and sent.batch.worker == @workers[sent.sender].id
      and sent.batch.sequence < @workers[sent.sender].next_sequence
  }
  claim every worker in @workers {
    @tracker.has_issued(worker.id) and every sequence: Sequence {
      sequence < worker.next_sequence or not @tracker.has_seen(worker.id, sequence)
    }
  }
  claim every held in @tasks {
    if held is some(task) { task.tracker == @tracker.id }
  }

pub fn Shop.new(capacity: Capacity, id: TrackerId) -> Shop {
  Shop { tracker: Tracker.new(capacity, id) }
}

pub fn Shop.start(edit self, order: OrderId, deadline: MonotonicTime) fails StartRefusal {
  @tasks.push(@tracker.start(order, deadline))
  @started.push(order)
}

pub fn Shop.spawn(edit self, parent: Int) {
  edit held = @tasks.get(parent) else return
  edit task = held else return
  child = task.spawn()
  @tasks.push(child)
}

pub fn Shop.finish(edit self, position: Int, finisher: Int) {
  claim never fails

  edit worker = @workers.get(finisher) else return
  edit held = @tasks.get(position) else return
  worker.finish(held.take() else return)
}

pub fn Shop.flush(edit self, sender: Size) {
  edit worker = @workers.get(sender) else return
  batch = worker.flush() else return
  @sent.push(Sent { batch, sender, fate: :on_its_way })
}

pub fn Shop.deliver(edit self, position: Size) -> List<OrderId> fails BatchRefusal {
  require position < @sent.size
  spec before = (old @sent)[position]

  // No batch counts twice, and one that's new is never taken for a repeat.
  claim if before.fate != :on_its_way { fails }
  claim if before.fate == :on_its_way { never fails :repeated }

  completed = @tracker.apply(@sent[position].batch)
  @sent[position].fate = :applied
  @ended.extend(completed)
  completed
}

pub fn Shop.skip(edit self, position: Int) fails BatchRefusal {
  edit sent = @sent.get(position) else return
  @tracker.skip_batch(sent.batch.worker, sent.batch.sequence)
  sent.fate = :skipped
}

pub fn Shop.expire(edit self, now: MonotonicTime) { @ended.extend(@tracker.expire(now)) }

pub fn Shop.abandon(edit self, order: OrderId) {
  if @tracker.abandon(order) { @ended.push(order) }
}

pub fn Shop.add_worker(edit self) { @workers.push(Worker.new(@tracker.add_worker())) }

// The worker isn't told, and may go on finishing tasks and sending batches.
pub fn Shop.remove_worker(edit self, position: Int) {
  if @workers.get(position) is some(worker) { _ = @tracker.remove_worker(worker.id) }
}
