// Task ids, which workers make without asking the tracker or each other.

// 2^64 divided by the golden ratio. It's odd, so multiplying by it loses nothing.
const golden: u64 = 0x9e37_79b9_7f4a_7c15

// SplitMix64's finalizer. No two inputs have the same result, and each bit of the input affects
// every bit of the result.
pub fn mix(n: u64) -> u64 {
  a = (n ^ (n >> 30)) *% 0xbf58_476d_1ce4_e5b9
  b = (a ^ (a >> 27)) *% 0x94d0_49bb_1331_11eb
  b ^ (b >> 31)
}

// Plain serial numbers wouldn't do as ids, since small sets of them cancel: 1 ^ 2 ^ 3 is 0.
pub fn child_id(seed: u64, number: u64) -> u64 { mix(seed +% number *% golden) }

// What a task's children are derived from once it's been read from bytes, in place of its own id.
//
// The id is mixed before the run is added, so that no natural choice of run, such as 0 or the id
// itself, gives another task's seed. The sum is mixed so that no two runs are a few children apart.
pub fn run_seed(task: u64, run: u64) -> u64 { mix(mix(task) +% run) }

// What a worker's hash table is salted with. It isn't the tracker's id itself, since that may be 0,
// or may seed the hash by which the caller deals orders out.
pub fn worker_salt(tracker: u64) -> u64 { mix(tracker +% golden) }

// Each step from a child's number to its id can be undone.
pub proof fn child_ids_differ(seed: u64, first: u64, second: u64) {
  claim if first != second { child_id(seed, first) != child_id(seed, second) }

  multiplying_loses_nothing(first, second, golden, inverse: 0xf1de_83e1_9937_733d)
  mixing_loses_nothing(seed +% first *% golden, seed +% second *% golden)
}

// So can each step from a run's number.
pub proof fn runs_differ(task: u64, first: u64, second: u64, number: u64) {
  spec (a, b) = (run_seed(task, first), run_seed(task, second))

  claim if first != second { child_id(a, number) != child_id(b, number) }

  mixing_loses_nothing(mix(task) +% first, mix(task) +% second)
  mixing_loses_nothing(a +% number *% golden, b +% number *% golden)
}

proof fn mixing_loses_nothing(m: u64, n: u64) {
  claim if m != n { mix(m) != mix(n) }

  first: u64 = 0xbf58_476d_1ce4_e5b9
  folding_loses_nothing(m, n, 30)
  multiplying_loses_nothing(folded(m, 30), folded(n, 30), first, inverse: 0x96de_1b17_3f11_9089)

  second: u64 = 0x94d0_49bb_1331_11eb
  (m1, n1) = (folded(m, 30) *% first, folded(n, 30) *% first)
  folding_loses_nothing(m1, n1, 27)
  multiplying_loses_nothing(folded(m1, 27), folded(n1, 27), second, inverse: 0x3196_42b2_d24d_8ec3)

  folding_loses_nothing(folded(m1, 27) *% second, folded(n1, 27) *% second, 31)
}

spec fn folded(n: u64, shift: Int) -> u64 {
  require 0 < shift < 64

  n ^ (n >> shift)
}

proof fn folding_loses_nothing(m: u64, n: u64, shift: Int) {
  require shift is 27 | 30 | 31
  claim if m != n { folded(m, shift) != folded(n, shift) }

  prove ((m >> shift) ^ (n >> shift)) == ((m ^ n) >> shift)
  prove (m == n) == ((m ^ n) == 0)

  xor_changes_sides(m, n, m >> shift, n >> shift)
}

proof fn xor_changes_sides(a: u64, b: u64, c: u64, d: u64) {
  claim if (a ^ c) == (b ^ d) { (a ^ b) == (c ^ d) }
}

proof fn multiplying_loses_nothing(m: u64, n: u64, factor: u64, inverse: u64) {
  require (factor * inverse) % (1 << 64) == 1
  claim if m != n { m *% factor != n *% factor }

  // If the products were equal, undoing each would give the same number.
  the_inverse_undoes(m, factor, inverse)
  the_inverse_undoes(n, factor, inverse)
}

proof fn the_inverse_undoes(n: u64, factor: u64, inverse: u64) {
  require (factor * inverse) % (1 << 64) == 1
  claim ((n *% factor) * inverse) % (1 << 64) == n
}
