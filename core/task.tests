const first = Attempt { serial: 1, slot: 0 }

test "a family's reports settle its tally, and no smaller set of them does" {
  var parent = root(9, 100, first), left = parent.spawn()
  right = parent.spawn()
  grandchild = left.spawn()
  start = tally.created(parent.id)
  reports = [parent.report(), left.report(), right.report(), grandchild.report()]

  for chosen in 0..16 {
    var sum = start
    for at, report in reports {
      if ((chosen >> at) & 1) == 1 { sum = sum.merged(report.tally) }
    }

    expect sum.is_settled() == (chosen == 15)
  }
}

test "tasks' ids differ across siblings, generations, attempts and trackers" {
  var seen = Set<u64>()
  for tracker in 0..4 {
    for serial in 1..=4 {
      var parent = root(u64(tracker), 100, Attempt { serial: u64(serial), slot: 0 })
      seen.add(parent.id)
      for _ in 0..20 {
        var child = parent.spawn()
        seen.add(child.id)
        for _ in 0..20 { seen.add(child.spawn().id) }
      }
    }
  }

  expect seen.size == 4 * 4 * (1 + 20 + 400)
}
