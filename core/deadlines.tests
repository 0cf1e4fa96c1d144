import /test/helpers { at }

// Both sides of a block's edge and of a group's, and the last slot of a short block.
const slot_count = 8200
const edges: List<u32> = [0, 1, 63, 64, 65, 4095, 4096, 4097, 8191, 8192, 8199]

type Step = set(u8, u8) | clear(u8) | sweep(u8) | cut_and_regrow(u8)

test "deadlines agree with a Map, even if time runs backward" (steps: List<Step>) {
  var deadlines = Deadlines.new(slot_count), model = Map<u32, u8>()
  for step in steps + [:sweep(255)] {
    match step {
      :set(pick, time) => {
        slot = edges[Int(pick) % edges.size]
        deadlines.set(slot, at(time))
        model[slot] = time
      }
      :clear(pick) => {
        slot = edges[Int(pick) % edges.size]
        deadlines.clear(slot)
        _ = model.swap_remove(slot)
      }
      :cut_and_regrow(pick) => {
        last = edges[Int(pick) % edges.size]
        deadlines.resize(last + 1)
        deadlines.resize(slot_count)
        model.retain((slot, _) => slot <= last)
      }
      :sweep(now) => {
        expected = edges.filter(slot => model.get(slot) is some(time) and time < now)
        expect deadlines.take_passed(at(now)) == expected
        model.retain((slot, _) => not expected.has(slot))
      }
    }
  }
}

test "a sweep makes the bounds exact, so the next one has nothing to scan" {
  var deadlines = Deadlines.new(slot_count)
  deadlines.set(0, at(1))
  deadlines.set(1, at(9))
  deadlines.clear(0)
  expect deadlines.take_passed(at(5)).is_empty()
  expect deadlines.blocks[0] == at(9) and deadlines.groups[0] == at(9)
}
