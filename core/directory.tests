test "the smallest and largest ids are like any other" {
  var directory = Directory.new(2, 0)
  expect directory.find(0) is none
  expect directory.add(u64.max_value()) == 0 and directory.add(0) == 1
  expect directory.add(5) is none
  expect directory.find(u64.max_value()) == 0 and directory.find(0) == 1
}

// Each step adds an order if it's absent, and removes it otherwise.
fn compare(edit directory: Directory, edit model: Map<u64, u32>, steps: [u8]) {
  capacity = directory.capacity
  for step in steps {
    order = u64(step % 12)
    if model.swap_remove(order) is some(slot) {
      expect directory.remove(slot) == order
    } else if directory.add(order) is some(slot) {
      expect slot < capacity and not model.values().has(slot)
      model[order] = slot
    } else {
      expect model.size == capacity
    }

    expect directory.open_orders == model.size and model.size <= capacity
    high = model.count((_, slot) => slot >= capacity and 5 * (slot + 1) > 4 * directory.orders.size)
    expect directory.high_stragglers == high
    for other in 0..12 { expect directory.find(u64(other)) == model.get(u64(other)) }
  }
}

test "a directory agrees with a Map" (salt: u64, room: u8, steps: List<u8>) {
  var directory = Directory.new(Int(room) % 9 + 1, salt), model = Map<u64, u32>()
  compare(edit directory, edit model, steps)
}

test "a directory that's rebuilt from its slots carries on" (
  salt: u64,
  room: u8,
  before: List<u8>,
  after: List<u8>,
) {
  capacity = Int(room) % 9 + 1
  var directory = Directory.new(capacity, salt), model = Map<u64, u32>()
  compare(edit directory, edit model, before)

  var held: List<u64?> = List.filled(capacity, none)
  for order, slot in model { held[slot] = order }
  directory = Directory.holding(held, capacity, salt)
  compare(edit directory, edit model, after)
}

test "a directory with more slots than its capacity agrees with a Map" (
  salt: u64,
  used: [Bool; 9],
  spare: u8,
  steps: List<u8>,
) {
  var held: List<u64?> = List.filled(used.size, none), model = Map<u64, u32>()
  for slot, is_used in used {
    if is_used {
      held[slot] = u64(slot)
      model[u64(slot)] = u32(slot)
    }
  }

  var directory = Directory.holding(held, (model.size + Int(spare) % 3).clamp(1, held.size), salt)
  compare(edit directory, edit model, steps)
}

test "a straggler counts toward the capacity, and its slot isn't used again" {
  var directory = Directory.holding([none, none, none, some(5)], 2, 7)
  expect directory.add(1) == 0 and directory.add(2) is none
  expect directory.remove(3) == 5 and directory.high_stragglers == 0
  expect directory.add(2) == 1 and directory.add(3) is none
}

test "a rebuilt directory fills its gaps from the lowest" {
  var directory = Directory.holding([none, some(5), none, some(0), none], 5, 7)
  expect directory.add(1) == 0 and directory.add(2) == 2 and directory.add(3) == 4
  expect directory.add(4) is none
}

test "ids that differ only in their high bits don't share a chain" {
  var directory = Directory.new(4096, 0), chains = Map<Int, Int>()
  for n in 0..4096 { chains.increment(directory.bucket(u64(n) << 48)) }
  expect chains.all((_, length) => length <= 8)
}
