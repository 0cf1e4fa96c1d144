// Merges the reports of finished tasks into numbered batches, with one update for each attempt.

import bytes { Bytes }
import ./ids
import ./task { Attempt, Task, TrackerId, Update }
import ./window { Sequence }

// A tracker issues each id once, for one Worker. A second Worker with the same id would number its
// batches from 0 again, and they'd be taken for repeats.
pub type WorkerId { internal readonly tracker: TrackerId, internal readonly number: Int }

pub WorkerId is Equal
WorkerId is Bytes

internal fn WorkerId.new(tracker: TrackerId, number: Int) -> WorkerId {
  WorkerId { tracker, number }
}

pub fn WorkerId.to_bytes(self) -> List<u8> { bytes.encode(self) }

// Returns none if the bytes aren't a worker's id.
pub fn WorkerId.from_bytes(input: [u8]) -> WorkerId? { bytes.try_decode<WorkerId>(input) }

// It's safe to deliver a batch any number of times.
pub type Batch {
  pub readonly worker: WorkerId,
  pub readonly sequence: Sequence,
  internal readonly updates: List<Update>,
}

Batch is Bytes

pub fn Batch.to_bytes(self) -> List<u8> { bytes.encode(self) }

// Returns none if the bytes aren't a batch.
pub fn Batch.from_bytes(input: [u8]) -> Batch? { bytes.try_decode<Batch>(input) }

pub unique type Worker {
  pub readonly id: WorkerId,
  next_sequence: Sequence,
  updates: List<Update>,
  // A hash table with linear probing, at most a quarter full. Each cell is 0 if it's empty, or else
  // one more than a position in updates.
  cells: List<u32>,
}

// The task came from another tracker than the worker did, such as the one before a restart.
pub data ForeignTask {}

pub ForeignTask is Shown {
  fn text(self) -> Text { "the task and the worker belong to different trackers" }
}

pub fn Worker.new(id: WorkerId) -> Worker {
  Worker { id, next_sequence: 0, updates: [], cells: empty_cells(0) }
}

// Records that a task is done, along with the tasks that it spawned. The tracker hears of it in the
// next batch.
pub fn Worker.finish(edit self, take task: Task) fails ForeignTask {
  if task.tracker != @id.tracker { fail ForeignTask {} }

  update = task.report()
  cell = find_cell(@cells, @updates, update.attempt)
  if @cells[cell] != 0 {
    edit earlier = @updates[@cells[cell] - 1]
    earlier.tally = earlier.tally.merged(update.tally)
    return
  }

  @updates.push(update)
  @cells[cell] = u32(@updates.size)
  if @updates.size * 4 > @cells.size { @cells = cells_for(@updates) }
}

// How many updates the next batch would have. Use it to decide when to flush.
pub fn Worker.pending(self) -> Size { @updates.size }

// Returns all that was finished since the last flush, or none if nothing was.
pub fn Worker.flush(edit self) -> Batch? {
  if @updates.is_empty() { return none }

  // Expect the next batch to be like this one. A small one then never pays to clear a large table.
  updates = replace(edit @updates, [])
  @updates.reserve(updates.size)
  @cells = empty_cells(updates.size)
  @next_sequence += 1
  Batch { worker: @id, sequence: @next_sequence - 1, updates }
}

// Returns the attempt's cell, or the empty one where it belongs.
inline fn find_cell(cells: [u32], updates: [Update], attempt: Attempt) -> Int {
  var cell = Int((attempt.serial *% ids.golden).mul_high(u64(cells.size)))
  while cells[cell] != 0 and updates[cells[cell] - 1].attempt != attempt {
    cell = if cell + 1 == cells.size { 0 } else { cell + 1 }
  }

  cell
}

// Leaves room for twice as many updates.
fn empty_cells(updates: Size) -> List<u32> { List.filled(8 * max(updates, 2), u32(0)) }

fn cells_for(updates: [Update]) -> List<u32> {
  var cells = empty_cells(updates.size)
  for position, update in updates {
    cell = find_cell(cells, updates, update.attempt)
    cells[cell] = u32(position + 1)
  }

  cells
}
