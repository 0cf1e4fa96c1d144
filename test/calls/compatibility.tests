// Tasks and batches can be on a queue during an upgrade, so their bytes and ids mustn't change. And
// the version after an upgrade has to restore what the one before it saved.

import codec
import orderxor { Batch, Tracker, Worker }
import ../helpers { at, far_off, received, report, tracker_and_worker }

fn from_hex(text: Str) -> List<u8> { codec.from_hex(text) else panic("it was hex") }

// The version before run numbers wrote these. They're the first task of order 100 on tracker 7
// after it has spawned one child, that child, and the first worker's batch that reports the child.
const parent_bytes = from_hex(
  "85d85dbb638d64cd7b7bae1f4fbd0a4c1f893b86186482b416e43701000782710a87ab011f52693cc80b685cbc"
)

const child_bytes =
  from_hex("85d85dbb638d64cd7b7bae1f52693cc80b685cbc186482b416e43701000782710a87ab0000")

const batch_bytes =
  from_hex("83831099a22bd3a1028d64997d82b416e437010082710a87ab201f52693cc80b685cbc82766bcd7b000700")

// The id that the same version gave that task's second child.
const second_child_id: u64 = 17_131_688_404_863_395_086

test "an earlier version's tasks complete their order at the last report" {
  var (tracker, worker) = tracker_and_worker(1, 7)
  _ = tracker.start(100, at(30))
  var parent = received(parent_bytes, 9)
  second = parent.spawn()
  var waiting = List<Batch>()
  for task in take [parent, received(child_bytes, 9), second] {
    waiting.push(report(edit worker, task))
  }

  expect tracker.apply(waiting.remove(each(0..3))).is_empty()
  expect tracker.apply(waiting.remove(each(0..2))).is_empty()
  expect tracker.apply(waiting[0]) == [100]
}

test "an earlier version's batch still counts" {
  var (tracker, _) = tracker_and_worker(1, 7)
  var worker = Worker.new(tracker.add_worker())
  _ = tracker.start(100, at(30))
  expect tracker.apply(Batch.from_bytes(batch_bytes) else panic("it was a batch")).is_empty()
  expect tracker.apply(report(edit worker, received(parent_bytes, 9))) == [100]
}

test "tasks and batches are written as before, whatever the run number" (run: u64) {
  var (tracker, worker) = tracker_and_worker(1, 7)
  var parent = tracker.start(100, at(30))
  expect parent.spawn().into_bytes() == child_bytes and parent.into_bytes() == parent_bytes
  expect received(parent_bytes, run).into_bytes() == parent_bytes
  expect report(edit worker, received(child_bytes, run)).to_bytes() == batch_bytes
}

test "tasks that never travel have the same ids as before" {
  var tracker = Tracker.new(1, 7), parent = tracker.start(100, at(30)), child = parent.spawn()
  expect parent.spawn().id == second_child_id
  expect child.spawn().id == 8_715_873_943_195_151_395
}

test "a run that crashed under an earlier version doesn't stand in for a new one" (run: u64) {
  var parent = received(parent_bytes, run)
  expect parent.spawn().id != second_child_id
}

// A queue that drops the ids that it has had relies on this.
test "a fixed number gives the same ids in every version" {
  var parent = received(parent_bytes, 9)
  expect parent.spawn().id == 8_490_813_621_689_445_450
}

// The first version with saves wrote this, in restart 5 of tracker 7. Order 100 has 20 seconds left
// and order 101 has no deadline. There are two workers, and the first one's batch 2 was skipped.
const save_bytes = from_hex(
  "5f000000000000000ca5097582d3cc9885d85db2a491a570ef7df307a206710ab416e437bb63"
    + "9d7b87ab01010018641b002d31011f4fbd0a4c1f893b86011f0100000000100040011865e01f"
    + "52ee8682dd252a14030564008237b820fd00041f00000000001000408237b820fd0000"
)

test "an earlier version's save is restored" {
  expect Tracker.restore(save_bytes, at(0), 5) fails :bad_restart_number

  var tracker = Tracker.restore(save_bytes, at(0), 6)
  expect tracker.capacity() == 3
  [first, second] = tracker.workers() else panic("there were two workers")
  expect tracker.skip_batch(first.id, 2) fails :repeated
  expect tracker.expire(at(20)).is_empty()
  if each(true, false) {
    var worker = Worker.new(second.id)
    expect tracker.apply(Batch.from_bytes(batch_bytes) else panic("it was a batch")).is_empty()
    expect tracker.apply(report(edit worker, received(parent_bytes, 9))) == [100]
  } else {
    expect tracker.expire(at(20) + 1us) == [100]
  }

  expect tracker.expire(far_off).is_empty() and tracker.is_open(101)
}
