#!/bin/sh
# A test ends by itself, but leaves a process that takes the whole grace period to stop.
set -eu

seq 3 | "$PROGRAM" start cam - > out
"$PROGRAM" work cam --name a --timeout 3s --grace 4s -- \
  sh -c 'trap "" TERM; sleep 60 & exit 1' > out 2> err || true
grep -qF 'The first bad build is 2.' out || { cat err out; exit 1; }
