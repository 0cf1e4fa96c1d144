// A Shop whose methods did nothing would keep its claims too.
test "a shop's order completes at its last report, which isn't its last task's" {
  var shop = Shop.new(1, 7)
  shop.add_worker()
  shop.start(100, MonotonicTime.distant_future())
  shop.send(0, 1)
  shop.spawn(0)
  shop.send(0, 2)
  for task in 0..2 {
    shop.finish(task, 0)
    shop.flush(0)
  }

  expect shop.deliver(1).is_empty()
  shop.set_capacity(2)
  expect shop.tracker.capacity() == 2
  if each(false, true) {
    shop.restart(MonotonicTime.distant_past(), MonotonicTime.distant_past(), 1)
    expect shop.tracker.restart == 1
  }

  expect shop.deliver(1) fails :repeated
  expect shop.deliver(0) == [100]
  expect shop.started == [100] and shop.ended == [100]
}
