#!/bin/sh
# A test is cut short, but its flasher survives. No other bench may have the build until that's gone.
set -eu

wait_until() {
  for _ in $(seq 300); do "$@" && return; sleep 0.1; done
  echo "gave up waiting for: $*"
  exit 1
}

cat > flasher <<'END'
#!/bin/sh
trap '' TERM
touch flashing
for _ in $(seq 600); do [ -e may-finish ] && break; sleep 0.1; done
touch flashed
END

# Its parent is the process that tracks it for the bench.
cat > camera-test <<'END'
#!/bin/sh
echo $PPID > tracker
setsid ./flasher &
wait
END
chmod +x flasher camera-test

seq 3 | "$PROGRAM" start cam - > out
"$PROGRAM" work cam --name a --grace 50s ./camera-test > a.out 2> a.err &
wait_until test -e flashing

# The second bench's test passes only if the first one's was over before it began.
timeout 60 "$PROGRAM" work cam --name b -- sh -c 'test -e flashed' > b.out 2> b.err &
wait_until grep -q Waiting b.err
kill -9 "$(cat tracker)"
sleep 3
touch may-finish
wait
grep -qF 'The first bad build is 3.' b.out || { echo 'b tested the build too soon'; exit 1; }
