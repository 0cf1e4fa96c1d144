// Task ids, which workers make without asking the tracker or each other.

// 2^64 divided by the golden ratio. It's odd, so multiplying by it loses nothing.
const golden: u64 = 0x9e37_79b9_7f4a_7c15

// SplitMix64's finalizer. No two inputs have the same result, and each bit of the input affects
// every bit of the result.
pub fn mix(n: u64) -> u64 {
  a = (n ^ (n >> 30)) *% 0xbf58_476d_1ce4_e5b9
  b = (a ^ (a >> 27)) *% 0x94d0_49bb_1331_11eb
  b ^ (b >> 31)
}

// Plain serial numbers wouldn't do as ids, since small sets of them cancel: 1 ^ 2 ^ 3 is 0.
pub fn child_id(parent: u64, number: u64) -> u64 { mix(parent +% number *% golden) }
