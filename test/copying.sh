#!/bin/sh
# Checks that a user's program can't copy a task, a worker or a tracker. A copied task could finish
# without its children, a copied worker would reuse batch numbers, and a copied tracker would
# complete an order twice.
set -eu

mkdir -p tmp
for value in task worker tracker; do
  cat > tmp/copying.stet <<END
import orderxor { Tracker, Worker }

fn main() {
  var tracker = Tracker.new(1, 7), worker = Worker.new(tracker.add_worker())
  task = tracker.start(100, MonotonicTime.distant_future())
  _ = copy $value
  worker.finish(task)
}
END

  if ! stet check tmp/copying.stet 2>&1 | grep -q 'error: unmet-trait: .*unique'; then
    echo "copying a $value wasn't refused" >&2
    exit 1
  fi
done
