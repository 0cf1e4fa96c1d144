#!/bin/sh
# Checks that README.md's routine for saving and restoring is the one that's tested, since users
# will copy it. Then runs it through two crashes, on a real disk.
set -eu

sed -n '/^import io$/,/^```$/p' README.md | sed -e '$d' -e 's|shop/orderxor|orderxor|' \
  | diff - demo/routine.stet

rm -rf tmp/routine
mkdir -p tmp/routine
cat > tmp/routine.stet <<'END'
import orderxor { Batch, Worker }
import /demo/routine { discard, open_tracker, record_endings, start, store, to_resend }

fn main() {
  var (tracker, _) = open_tracker(1h)
  var worker = Worker.new(tracker.add_worker()), kept = List<Batch>()
  var first = start(edit tracker, 100, 1h)
  worker.finish(first.spawn())
  kept.push(worker.flush() else panic("a task was finished"))
  worker.finish(first)
  kept.push(worker.flush() else panic("a task was finished"))

  _ = tracker.apply(kept[0])
  discard(edit kept, store(tracker))
  Console.print("kept {kept.map(batch => batch.sequence)}")
  for _ in 0..2 {
    tracker = open_tracker(1h).0
    for batch in to_resend(kept, tracker.workers()) {
      completed = tracker.apply(batch)
      record_endings(completed)
      Console.print("completed {completed}")
    }
  }
}
END

stet build tmp/routine.stet --dev -o tmp/routine/run
cd tmp/routine
./run > printed
printf 'kept [1]\ncompleted [100]\ncompleted []\n' | diff - printed
test "$(cat tracker.restart)" = "2 2"
