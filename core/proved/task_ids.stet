// Proofs that compare the ids which two calls of `spawn` give.

part of proved

// No two children that one run spawns share an id, so two that are unreported can't cancel each
// other. The arguments are the same task, at two points in that run.
pub fn siblings_differ(edit earlier: Task, edit later: Task) -> Bool {
  require earlier.seed == later.seed and earlier.children.balance != later.children.balance
  claim result

  first = earlier.spawn()
  second = later.spawn()
  proof ids.child_ids_differ(
    earlier.seed,
    u64.wrap(earlier.children.balance),
    u64.wrap(later.children.balance),
  )
  first.id != second.id
}

// Two readings of a task give their nth child the same id exactly when they have the same number.
pub fn runs_agree(
  message: [u8],
  first_run: RunNumber,
  second_run: RunNumber,
  earlier: Size,
) -> Bool? {
  claim (result is none) == (Task.from_bytes(message, first_run) is none)
  claim if result is some(agree) { agree == (first_run == second_run) }

  var first = try Task.from_bytes(message, first_run)
  var second = try Task.from_bytes(message, second_run)
  for _ in 0..earlier {
    invariant first.children.balance == second.children.balance

    // Each run keeps the seed that it was read with.
    invariant first.seed == ids.run_seed(first.id, first_run)
      and second.seed == ids.run_seed(first.id, second_run)

    _ = first.spawn()
    _ = second.spawn()
  }

  proof ids.runs_differ(first.id, first_run, second_run, u64.wrap(first.children.balance +% 1))
  first.spawn().id == second.spawn().id
}
