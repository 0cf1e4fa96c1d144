import ./task as tasks
import ./tally { Tally }

fn new_worker() -> Worker { Worker.new(WorkerId.new(9, 0)) }

// Every attempt has the same slot, as a retry may.
fn first_task(serial: Int) -> Task { tasks.root(9, 100, Attempt { serial: u64(serial), slot: 0 }) }

test "batches are numbered with no gaps, and none is empty" {
  var worker = new_worker()
  for sequence in 0..3 {
    expect worker.flush() is none
    worker.finish(first_task(1))
    expect worker.pending() == 1
    expect worker.flush() is some(batch) and batch.sequence == sequence
    expect worker.pending() == 0
  }
}

test "a task from another tracker is refused" {
  var worker = Worker.new(WorkerId.new(10, 0))
  expect worker.finish(first_task(1)) fails ForeignTask {}
  expect worker.flush() is none
}

test "a batch has one update for each attempt, however far its table has grown" {
  var worker = new_worker()
  for attempts in [5000, 3, 700] {
    for _ in 0..3 {
      for serial in 1..=attempts { worker.finish(first_task(serial * 4181)) }
    }

    batch = worker.flush() else panic("tasks were finished")
    expect batch.updates.size == attempts
    expect batch.updates.all(update => update.tally.balance == -3)
  }
}

test "a batch adds up to its tasks' reports" (rounds: List<List<(u8, u8)>>) {
  var worker = new_worker()
  for round in rounds {
    var expected = Map<u64, Tally>()
    for (attempt, children) in round {
      var task = first_task(Int(attempt) + 1)
      edit sum = expected.get_or_insert(task.attempt.serial, Tally { checksum: 0, balance: 0 })
      for _ in 0..Int(children) % 4 {
        sum.checksum ^= task.spawn().id
        sum.balance += 1
      }

      sum.checksum ^= task.id
      sum.balance -= 1
      worker.finish(task)
    }

    updates = worker.flush()?.updates else []
    expect updates.size == expected.size
    for update in updates { expect expected.get(update.attempt.serial) == update.tally }
  }
}

// Finishes a task for each of `count` evenly spaced attempts. Returns how many cells have to be
// passed over to find all of their updates again.
fn extra_probes(first: Int, spacing: Int, count: Int) -> Int {
  var worker = new_worker(), probes = 0
  for step in 0..count { worker.finish(first_task(first + step * spacing)) }
  for cell, held in worker.cells {
    if held == 0 { continue }
    start = home(worker.updates[held - 1].attempt, worker.salt, worker.cells.size)
    probes += (cell - start).floor_mod(worker.cells.size)
  }

  probes
}

test "a worker that gets every 2,584th of a million orders finds their updates quickly" {
  expect extra_probes(first: 1, spacing: 2584, count: 387) < 387
}

// Orders are often dealt out to workers in turn, so a worker's serial numbers are evenly spaced.
test "finding an update takes under two probes on average, for evenly spaced attempts" {
  count = each(64, 250)
  spacings = List.filled_by(3000, n => n + 1) + List.filled_by(48, n => 1 << n)
  expect spacings.count(spacing => extra_probes(1, spacing, count) >= count) == 0
}

test "finding an update is as quick later in a tracker's life" (started: u32, between: u32) {
  expect extra_probes(first: Int(started) + 1, spacing: Int(between) + 1, count: 250) < 250
}

// Hashes that a caller might choose workers by. The likeliest to clash are the package's own.
type Hash = plain | multiplied | mixed | mixed_twice | xor_tracker | plus_tracker | first_task_id

fn Hash.of(self, order: u64, tracker: TrackerId) -> u64 {
  match self {
    :plain => order
    :multiplied => order *% 0x9e37_79b9_7f4a_7c15
    :mixed => ids.mix(order)
    :mixed_twice => ids.mix(ids.mix(order))
    :xor_tracker => ids.mix(order ^ tracker)
    :plus_tracker => ids.mix(order +% tracker)
    :first_task_id => tasks.root(tracker, order, Attempt { serial: order, slot: 0 }).id
  }
}

// No search passes an empty cell, so this doesn't depend on where the worker starts one.
test "no search is long, whichever bits of whichever hash choose the worker" (tracker: TrackerId) {
  for hash in Hash.all {
    for shift in [0, 7, 30, 60] {
      var worker = Worker.new(WorkerId.new(tracker, 0))
      own_share = (hash.of(1, tracker) >> shift) % 16
      for order in 1..=u64(4000) {
        if (hash.of(order, tracker) >> shift) % 16 == own_share {
          worker.finish(tasks.root(tracker, order, Attempt { serial: order, slot: 0 }))
        }
      }

      expect worker.cells.split_where(held => held == 0).all(run => run.size < 50)
    }
  }
}
