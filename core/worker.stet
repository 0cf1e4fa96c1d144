// Merges the reports of finished tasks into numbered batches, with one update for each attempt.

import bytes { Bytes }
import ./ids
import ./task { Attempt, Task, TrackerId, Update, merging_keeps_the_total, total_for }
import ./window { Sequence }

// A tracker issues each id once, for one Worker. A second Worker with the same id would number its
// batches from 0 again, and they'd be taken for repeats.
pub type WorkerId { internal readonly tracker: TrackerId, internal readonly number: Int }

pub WorkerId is Equal
WorkerId is Bytes

internal fn WorkerId.new(tracker: TrackerId, number: Int) -> WorkerId {
  WorkerId { tracker, number }
}

pub fn WorkerId.to_bytes(self) -> List<u8> {
  claim WorkerId.from_bytes(result) == self

  bytes.encode(self)
}

// Returns none if the bytes aren't a worker's id.
pub fn WorkerId.from_bytes(input: [u8]) -> WorkerId? { bytes.try_decode<WorkerId>(input) }

// It's safe to deliver a batch any number of times.
pub type Batch {
  pub readonly worker: WorkerId,
  pub readonly sequence: Sequence,
  internal readonly updates: List<Update>,
}

Batch is Bytes

pub fn Batch.to_bytes(self) -> List<u8> {
  claim Batch.from_bytes(result) == self

  bytes.encode(self)
}

// Returns none if the bytes aren't a batch.
pub fn Batch.from_bytes(input: [u8]) -> Batch? { bytes.try_decode<Batch>(input) }

pub unique type Worker {
  pub readonly id: WorkerId,
  internal readonly next_sequence: Sequence,
  internal readonly updates: List<Update>,
  // A hash table with linear probing, at most a quarter full. Each cell is 0 if it's empty, or else
  // one more than a position in updates.
  cells: List<u32>,
  salt: u64,  // Keeps a hash that chose this worker's orders from crowding them into a few cells.
}
  claim @updates.all_distinct(update => update.attempt)
  claim @updates.size <= 0xffff_ffff and @updates.size * 4 <= @cells.size
  claim indexes(@cells, @salt, @updates, @updates.size)
  claim every pub method { @id == old @id }
  claim every pub method except [flush] { @next_sequence == old @next_sequence }

// The task came from another tracker than the worker did, such as an earlier one that wasn't saved.
pub data ForeignTask {}

pub ForeignTask is Shown {
  fn text(self) -> Text { "the task and the worker belong to different trackers" }
}

pub fn Worker.new(id: WorkerId) -> Worker {
  claim result.id == id and result.next_sequence == 0 and result.updates.is_empty()

  salt = ids.worker_salt(id.tracker)
  Worker { id, next_sequence: 0, updates: [], cells: empty_cells(0), salt }
}

// Records that a task is done, along with the tasks that it spawned. The tracker hears of it in the
// next batch.
pub fn Worker.finish(edit self, take task: Task) fails ForeignTask {
  spec report = (old task).owed()

  claim fails == (old task.tracker != @id.tracker)
  claim if fails { identical(self, old self) }

  // The report is added to its own attempt's total, and to no other's.
  claim if succeeds {
    every attempt: Attempt {
      total_for(@updates, attempt)
        == total_for(old @updates, attempt).merged(report.share_of(attempt))
    }
  }

  claim every at, update in @updates {
    update.attempt == report.attempt or (old @updates).get(at) == update
  }

  if task.tracker != @id.tracker { fail ForeignTask {} }

  update = task.report()
  cell = find_cell(@cells, @salt, @updates, update.attempt)
  if @cells[cell] != 0 {
    spec at = @cells[cell] - 1
    edit earlier = @updates[@cells[cell] - 1]
    earlier.tally = earlier.tally.merged(update.tally)
    prove every attempt: Attempt {
      total_for(@updates, attempt)
        == total_for(old @updates, attempt).merged(update.share_of(attempt))
    } by {
      merging_keeps_the_total(old @updates, at, update, attempt)
    }

    return
  }

  @updates.push(update)
  @cells[cell] = u32.of(@updates.size) else panic("a worker is flushed before it has 2^32 updates")
  if @updates.size * 4 > @cells.size { @cells = cells_for(@updates, @salt) }
}

// How many updates the next batch would have. Use it to decide when to flush.
pub fn Worker.pending(self) -> Size { @updates.size }

// Returns all that was finished since the last flush, or none if nothing was.
pub fn Worker.flush(edit self) -> Batch? {
  claim (result is none) == (old @updates).is_empty() and @updates.is_empty()
  claim @next_sequence == old @next_sequence + Int(result is not none)
  claim if result is some(batch) {
    batch.worker == @id and batch.sequence == old @next_sequence and batch.updates == old @updates
  }

  if @updates.is_empty() { return none }

  // Expect the next batch to be like this one. A small one then never pays to clear a large table.
  updates = replace(edit @updates, [])
  @updates.reserve(updates.size)
  @cells = empty_cells(updates.size)
  @next_sequence = @next_sequence.checked_add(1) else panic("a worker has under 2^63 batches")
  Batch { worker: @id, sequence: @next_sequence - 1, updates }
}

// Returns the attempt's cell, or the empty one where it belongs.
inline fn find_cell(cells: [u32], salt: u64, updates: [Update], attempt: Attempt) -> Int {
  proved require cells.has(0) and every held in cells { held <= updates.size }
  claim 0 <= result < cells.size
  claim cells[result] == 0 or updates[cells[result] - 1].attempt == attempt
  claim every passed, held in cells {
    if is_probed_before(passed, result, attempt, salt, cells.size) {
      held != 0 and updates[held - 1].attempt != attempt
    }
  }

  spec empty = cells.find(0) else 0
  var cell = home(attempt, salt, cells.size)
  while cells[cell] != 0 and updates[cells[cell] - 1].attempt != attempt {
    decreases if cell <= empty { empty - cell } else { empty + cells.size - cell }

    cell = if cell + 1 == cells.size { 0 } else { cell + 1 }
  }

  cell
}

// The cell at which a search starts. A worker's serial numbers are often evenly spaced, and just
// multiplying them would crowd some spacings into a few cells.
fn home(attempt: Attempt, salt: u64, cells: Size) -> Int {
  claim if cells > 0 { 0 <= result < cells }

  Int(ids.mix(attempt.serial ^ salt).mul_high(u64(cells)))
}

// Leaves room for twice as many updates.
fn empty_cells(updates: Size) -> List<u32> { List.filled(8 * max(updates, 2), u32(0)) }

fn cells_for(updates: [Update], salt: u64) -> List<u32> {
  proved require updates.size <= 0xffff_ffff and updates.all_distinct(update => update.attempt)
  claim updates.size * 4 <= result.size and indexes(result, salt, updates, updates.size)

  var cells = empty_cells(updates.size)
  for position, update in updates {
    invariant indexes(cells, salt, updates, position)

    cell = find_cell(cells, salt, updates, update.attempt)
    cells[cell] = u32(position + 1)
  }

  cells
}

// The cells hold just the first `count` updates, and a search for one meets no empty cell first.
spec fn indexes(cells: [u32], salt: u64, updates: [Update], count: Int) -> Bool {
  count <= updates.size
    and count < cells.size
    and cells.count(held => held != 0) == count
    and (every held in cells { held <= count })
    and (every position in 0..count {
      any held in cells { held == position + 1 }
    })
    and every cell, held in cells {
      held == 0 or every passed in 0..cells.size {
        if is_probed_before(passed, cell, updates[held - 1].attempt, salt, cells.size) {
          cells[passed] != 0
        }
      }
    }
}

spec fn is_probed_before(a: Int, b: Int, attempt: Attempt, salt: u64, cells: Size) -> Bool {
  start = home(attempt, salt, cells)
  if start <= b { start <= a < b } else { start <= a or a < b }
}
