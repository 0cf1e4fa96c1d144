// Remembers exactly which of a worker's batches have arrived, in two words.
//
// The window starts at the oldest missing batch, and only moves when that one arrives. If it
// followed the newest batch instead, it would forget whether a late one was a repeat.

import bytes { Bytes }

pub const width = 64

// A worker numbers its batches from 0.
pub type Sequence = Int where it >= 0

pub type Arrival = fresh | repeated | too_early

// Every batch before oldest_missing has arrived. Bit i of arrived is for batch oldest_missing + i.
pub type Window { pub readonly oldest_missing: Sequence = 0, arrived: u64 = 0 }
  where (arrived & 1) == 0

pub Window is Bytes

pub fn Window.new() -> Window {
  claim every sequence: Sequence { not result.has(sequence) }

  Window {}
}

pub fn Window.has(self, sequence: Sequence) -> Bool {
  offset = sequence - @oldest_missing
  offset < 0 or offset < width and ((@arrived >> offset) & 1) == 1
}

// Records that a batch has arrived, unless it's a repeat or is beyond the window.
pub fn Window.admit(edit self, sequence: Sequence) -> Arrival {
  claim (result is :repeated) == (old self).has(sequence)
  claim (result is :too_early) == (sequence - old @oldest_missing >= 64)
  claim if result is not :fresh { self == old self }
  claim every other: Sequence {
    @has(other) == ((old self).has(other) or other == sequence and result is :fresh)
  }

  if @has(sequence) { return :repeated }
  offset = sequence - @oldest_missing
  if offset >= width { return :too_early }

  arrived = @arrived | (u64(1) << offset)
  run = (~arrived).trailing_zeros()
  self = Window {
    oldest_missing: @oldest_missing.checked_add(run) else panic("a worker has under 2^63 batches"),
    arrived: if run == width { 0 } else { arrived >> run },
  }

  :fresh
}
