#!/bin/sh
# Checks that a user's program can't read a task without a run number. With a default, every run
# would get the same one, and a task that ran again could complete its order with work undone.
set -eu

expect_refusal() {
  cat > tmp/reading.stet <<END
import bytes
import orderxor { Task }

fn main() {
  message = bytes.encode(0)
  _ = $1
}
END

  if ! stet check tmp/reading.stet 2>&1 | grep -q "error: $2"; then
    echo "$1 wasn't refused" >&2
    exit 1
  fi
}

mkdir -p tmp
expect_refusal 'Task.from_bytes(message)' 'arg-count: .*from_bytes'
expect_refusal 'bytes.try_decode<Task>(message)' 'unmet-trait: .*Task'
