// A deadline for each slot, and a quick way to find those that have passed.
//
// Most orders complete in time, so setting and clearing a deadline have to be nearly free. Instead
// of a heap, each block of slots has a bound that's no later than any of its deadlines, and so does
// each group of blocks. Clearing a deadline leaves the bounds too early, which only costs a scan
// when they come due. That scan makes them exact again.

import ./directory { SlotCount }
import ./lists

const fan_out = 64  // The slots in a block, and the blocks in a group.
pub const no_deadline = MonotonicTime.distant_future()

pub type Deadlines {
  pub readonly slots: List<MonotonicTime>,
  blocks: List<MonotonicTime>,
  groups: List<MonotonicTime>,
}
  claim @slots.size <= 0xffff_ffff
  claim are_bounds(@blocks, @slots) and are_bounds(@groups, @blocks)

pub fn Deadlines.new(slot_count: SlotCount) -> Deadlines {
  claim result.slots.size == slot_count
  claim every deadline in result.slots { deadline == no_deadline }

  Deadlines {
    slots: List.filled(slot_count, no_deadline),
    blocks: List.filled(slot_count.ceil_div(fan_out), no_deadline),
    groups: List.filled(slot_count.ceil_div(fan_out * fan_out), no_deadline),
  }
}

// Drops slots from the end, or adds some that have no deadline.
pub fn Deadlines.resize(edit self, slot_count: SlotCount) {
  claim @slots.size == slot_count
  claim every slot, deadline in @slots { deadline == ((old @slots).get(slot) else no_deadline) }

  lists.resize(edit @slots, slot_count, no_deadline)
  lists.resize(edit @blocks, slot_count.ceil_div(fan_out), no_deadline)
  lists.resize(edit @groups, slot_count.ceil_div(fan_out * fan_out), no_deadline)
}

pub fn Deadlines.set(edit self, slot: u32, deadline: MonotonicTime) {
  require slot < @slots.size
  claim @slots == (old @slots).with_item_at(slot, deadline)

  block = slot / fan_out
  group = block / fan_out
  @slots[slot] = deadline
  @blocks[block] = min(@blocks[block], deadline)
  @groups[group] = min(@groups[group], deadline)
}

pub fn Deadlines.clear(edit self, slot: u32) {
  require slot < @slots.size
  claim @slots == (old @slots).with_item_at(slot, no_deadline)

  @slots[slot] = no_deadline
}

// Clears the deadlines that are earlier than now, and returns their slots.
pub fn Deadlines.take_passed(edit self, now: MonotonicTime) -> List<u32> {
  claim is_swept(old @slots, @slots, now, result, @slots.size)

  var passed = List<u32>()
  for group in 0..@groups.size {
    // A group or a block that's passed over counts as swept, since its bound says nothing is due.
    invariant is_swept(old @slots, @slots, now, passed, group * fan_out * fan_out)

    if @groups[group] < now {
      @sweep_group(group, now, edit passed, proof_only(old @slots))
    }
  }

  passed
}

// Each sweep makes the bound exact for what it swept.
fn Deadlines.sweep_group(
  edit self,
  group: Size,
  now: MonotonicTime,
  edit passed: List<u32>,
  before: ProofOnly<List<MonotonicTime>>,
) {
  proved require group < @groups.size
  proved require is_swept(before, @slots, now, passed, group * fan_out * fan_out)
  claim is_swept(before, @slots, now, passed, (group + 1) * fan_out * fan_out)

  var earliest = no_deadline
  for block in group * fan_out..min((group + 1) * fan_out, @blocks.size) {
    if @blocks[block] < now { @sweep_block(block, now, edit passed, before) }
    earliest = min(earliest, @blocks[block])
  }

  @groups[group] = earliest
}

fn Deadlines.sweep_block(
  edit self,
  block: Size,
  now: MonotonicTime,
  edit passed: List<u32>,
  before: ProofOnly<List<MonotonicTime>>,
) {
  proved require block < @blocks.size
  proved require is_swept(before, @slots, now, passed, block * fan_out)
  claim is_swept(before, @slots, now, passed, (block + 1) * fan_out)
  claim @blocks == (old @blocks).with_item_at(block, @blocks[block])

  var earliest = no_deadline
  for slot in block * fan_out..min((block + 1) * fan_out, @slots.size) {
    if @slots[slot] < now {
      passed.push(u32(slot))
      @slots[slot] = no_deadline
    }

    earliest = min(earliest, @slots[slot])
  }

  @blocks[block] = earliest
}

// There's a bound for each run of fan_out times, and it's no later than any of them.
spec fn are_bounds(bounds: [MonotonicTime], times: [MonotonicTime]) -> Bool {
  bounds.size == times.size.ceil_div(fan_out)
    and every at, time in times { bounds[at / fan_out] <= time }
}

// The slots before `end` whose deadlines had passed are each listed once, and have been cleared.
// No other slot is listed or has changed.
pub spec fn is_swept(
  before: [MonotonicTime],
  after: [MonotonicTime],
  now: MonotonicTime,
  passed: [u32],
  end: Int,
) -> Bool {
  after.size == before.size
    and passed.all_distinct(slot => slot)
    and (every slot in passed { slot < end and slot < before.size and before[slot] < now })
    and every slot, deadline in before {
      if slot < end and deadline < now {
        after[slot] == no_deadline and any listed in passed { listed == slot }
      } else {
        after[slot] == deadline
      }
    }
}
