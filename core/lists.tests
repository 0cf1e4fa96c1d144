import sim

// `bytes.memory_size` leaves out a list's spare room, so the tests of a tracker's size can't see
// it.
test "a list that's been resized has no room for another item" {
  size = each(10, 1000, 1001, 5000)
  var items = List.filled(1000, u64(7))
  resize(edit items, size, 0)
  expect items == List.filled_by(size, at => if at < 1000 { u64(7) } else { 0 })
  expect sim.bytes_allocated(() => items.push(0)) > 0
}
