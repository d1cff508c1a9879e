#!/bin/sh
# Kills a bench whose test has a process that left its session and is slow to stop.
set -eu

wait_until() {
  for _ in $(seq 300); do "$@" && return; sleep 0.1; done
  echo "gave up waiting for: $*"
  exit 1
}

report_has() { "$PROGRAM" report cam | grep -qF -- "$1"; }

cat > flasher <<'END'
#!/bin/sh
trap '' TERM
touch flashing
for _ in $(seq 600); do [ -e may-finish ] && break; sleep 0.1; done
touch flashed
END
chmod +x flasher

seq 3 | "$PROGRAM" start cam - > out
"$PROGRAM" work cam --name a --grace 50s -- sh -c 'setsid ./flasher & wait' 2> a.err &
first=$!
wait_until test -e flashing
kill -9 $first

# The second bench's test passes only if the first one's was over before it began.
timeout 60 "$PROGRAM" work cam --name b -- sh -c 'test -e flashed' > b.out 2> b.err &
second=$!
wait_until grep -q Waiting b.err
sleep 2
report_has 'testing 2'

touch may-finish
wait $second
report_has 'The first bad build is 3.'
report_has 'bench crashed on a, passed on b'
