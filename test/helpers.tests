import orderxor { Batch, RunNumber, Task }

// Finishes a task, and returns a batch that reports it.
pub fn report(edit worker: Worker, take task: Task) -> Batch {
  worker.finish(task)
  worker.flush() else panic("a task was finished")
}

pub fn received(message: [u8], run: RunNumber) -> Task {
  Task.from_bytes(message, run) else panic("it was a task")
}

// Puts n items in one of their n! orders, which are numbered from 0.
//
// There are n choices for the first item, n - 1 for the second, and so on. Each is made by the
// number's remainder, and the quotient is left to make the rest.
pub fn arranged<T: Owned>(take items: List<T>, number: Int) -> List<T> {
  var chosen = List<T>(), rest = number
  for choices in reverse 1..=items.size {
    chosen.push(items.remove(rest % choices))
    rest /= choices
  }

  chosen
}

test "each number gives another order of the same items" {
  (items, count) = each(([1, 2, 3, 4][..], 24), ([1, 2, 3, 4, 5][..], 120))
  orders = List.filled_by(count, number => arranged(copy items, number))
  expect Set.of(orders).size == count and orders.all(order => order.sorted() == items)
}
