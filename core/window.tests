test "a full window that arrives backward is taken whole" {
  var window = Window.new()
  expect window.admit(64) == :too_early
  for sequence in reverse 0..64 { expect window.admit(sequence) == :fresh }
  expect window.oldest_missing == 64
  for sequence in 0..64 { expect window.admit(sequence) == :repeated }
  expect window.admit(128) == :too_early
  expect window.admit(127) == :fresh
}

test "a very old repeat is still a repeat" {
  var window = Window.new()
  for sequence in 0..1000 { expect window.admit(sequence) == :fresh }
  expect window.admit(0) == :repeated
  expect window.admit(Int.max_value()) == :too_early
}

test "a window agrees with a set of every batch that arrived" (jumps: List<i8>) {
  var window = Window.new(), arrived = Set<Int>(), missing = 0
  for jump in jumps {
    for sequence in [max(0, missing + Int(jump)), missing + Int(jump).floor_mod(3)] {
      expected: Arrival = if arrived.has(sequence) {
        :repeated
      } else if sequence >= missing + 64 {
        :too_early
      } else {
        :fresh
      }

      expect window.admit(sequence) == expected
      if expected is :fresh { arrived.add(sequence) }
      while arrived.has(missing) { missing += 1 }
      expect window.oldest_missing == missing
    }
  }
}
