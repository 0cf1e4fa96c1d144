// A deadline for each slot, and a quick way to find those that have passed.
//
// Most orders complete in time, so setting and clearing a deadline have to be nearly free. Instead
// of a heap, each block of slots has a bound that's no later than any of its deadlines, and so does
// each group of blocks. Clearing a deadline leaves the bounds too early, which only costs a scan
// when they come due. That scan makes them exact again.

const fan_out = 64  // The slots in a block, and the blocks in a group.
const no_deadline = MonotonicTime.distant_future()

pub type Deadlines {
  slots: List<MonotonicTime>,
  blocks: List<MonotonicTime>,
  groups: List<MonotonicTime>,
}

pub fn Deadlines.new(capacity: Size) -> Deadlines {
  Deadlines {
    slots: List.filled(capacity, no_deadline),
    blocks: List.filled(capacity.ceil_div(fan_out), no_deadline),
    groups: List.filled(capacity.ceil_div(fan_out * fan_out), no_deadline),
  }
}

pub fn Deadlines.set(edit self, slot: u32, deadline: MonotonicTime) {
  block = slot / fan_out
  group = block / fan_out
  @slots[slot] = deadline
  @blocks[block] = min(@blocks[block], deadline)
  @groups[group] = min(@groups[group], deadline)
}

pub fn Deadlines.clear(edit self, slot: u32) { @slots[slot] = no_deadline }

// Clears the deadlines that are earlier than now, and returns their slots.
pub fn Deadlines.take_passed(edit self, now: MonotonicTime) -> List<u32> {
  var passed = List<u32>()
  for group in 0..@groups.size {
    if @groups[group] < now { @groups[group] = @sweep_group(group, now, edit passed) }
  }

  passed
}

// Each sweep returns the new bound for what it swept.
fn Deadlines.sweep_group(
  edit self,
  group: Int,
  now: MonotonicTime,
  edit passed: List<u32>,
) -> MonotonicTime {
  var earliest = no_deadline
  for block in group * fan_out..min((group + 1) * fan_out, @blocks.size) {
    if @blocks[block] < now { @blocks[block] = @sweep_block(block, now, edit passed) }
    earliest = min(earliest, @blocks[block])
  }

  earliest
}

fn Deadlines.sweep_block(
  edit self,
  block: Int,
  now: MonotonicTime,
  edit passed: List<u32>,
) -> MonotonicTime {
  var earliest = no_deadline
  for slot in block * fan_out..min((block + 1) * fan_out, @slots.size) {
    if @slots[slot] < now {
      passed.push(u32(slot))
      @slots[slot] = no_deadline
    }

    earliest = min(earliest, @slots[slot])
  }

  earliest
}
