// These are SplitMix64's published first outputs for the seed 0.
test child_id {
  0, 1 => 0xe220_a839_7b1d_cdaf
  0, 2 => 0x6e78_9e6a_a1b9_65f4
  0, 3 => 0x06c4_5d18_8009_454f
}

// Gaussian elimination, with XOR for addition.
fn has_subset_that_cancels(ids: [u64]) -> Bool {
  var basis = List<u64>()
  for id in ids {
    var rest = id
    for row in basis { rest = min(rest, rest ^ row) }
    if rest == 0 { return true }
    basis.push(rest)
  }

  false
}

expect has_subset_that_cancels([1, 2, 3]) and not has_subset_that_cancels([1, 2, 4])

test "no set of tasks from a small family cancels" {
  for seed in 0..200 {
    root = child_id(u64(seed), 1)
    var family: List<u64> = [root]
    for number in 1..=5 {
      child = child_id(root, u64(number))
      family.push(child)
      for next in 1..=5 { family.push(child_id(child, u64(next))) }
    }

    expect not has_subset_that_cancels(family)
  }
}
