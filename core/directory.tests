test "the smallest and largest ids are like any other" {
  var directory = Directory.new(2, 0)
  expect directory.find(0) is none
  expect directory.add(u64.max_value()) == 0 and directory.add(0) == 1
  expect directory.add(5) is none
  expect directory.find(u64.max_value()) == 0 and directory.find(0) == 1
}

// Each step adds an order if it's absent, and removes it otherwise.
test "a directory agrees with a Map" (salt: u64, room: u8, steps: List<u8>) {
  capacity = Int(room) % 9 + 1
  var directory = Directory.new(capacity, salt), model = Map<u64, u32>()
  for step in steps {
    order = u64(step % 12)
    if model.swap_remove(order) is some(slot) {
      expect directory.remove(slot) == order
    } else if directory.add(order) is some(slot) {
      expect slot < capacity and not model.values().has(slot)
      model[order] = slot
    } else {
      expect model.size == capacity
    }

    expect directory.size == model.size
    for other in 0..12 { expect directory.find(u64(other)) == model.get(u64(other)) }
  }
}

test "ids that differ only in their high bits don't share a chain" {
  var directory = Directory.new(4096, 0), chains = Map<Int, Int>()
  for n in 0..4096 { chains.increment(directory.bucket(u64(n) << 48)) }
  expect chains.all((_, length) => length <= 8)
}
