#!/bin/sh
# A test exits by itself, but something holds up the saving of its result. Whatever happens meanwhile,
# the bench has to record how the test ended, unless it got a signal just as the test exited.
set -eu

wait_until() {
  for _ in $(seq 300); do "$@" && return; sleep 0.1; done
  echo "gave up waiting for: $*"
  exit 1
}

# Unless the delay is the folder's lock, this leaves a helper that's slow to stop.
cat > camera-test <<'END'
#!/bin/sh
delay=$1 signal=$2 exit_code=$3
wait_for() { for _ in $(seq 600); do [ -e "$1" ] && break; sleep 0.1; done; }
trap '' TERM
[ $delay = lock ] || wait_for may-finish &
touch started
wait_for may-exit
touch exiting
[ $signal != at_exit ] || kill "$(cat bench)"
exit $exit_code
END
chmod +x camera-test

# $1 is what holds the bench up, and $2 says when it gets a signal: never, later or at_exit. The test
# of build 2 exits with $3.
try() (
  delay=$1 signal=$2
  case $3 in
    0) words=passed ;;
    1) words=failed ;;
    2) words='test crashed' ;;
    125) words=untestable ;;
  esac

  mkdir "$1-$2-$3"
  cd "$1-$2-$3"
  seq 4 | "$PROGRAM" start cam - > out
  if [ $delay = overdue_helper ]; then limit=8s; else limit=1m; fi
  "$PROGRAM" work cam --name a --grace 50s --timeout $limit ../camera-test "$@" > a.out 2> a.err &
  bench=$!
  echo $bench > bench
  wait_until test -e started

  if [ $delay = lock ]; then exec 9< cam/lock; flock 9; fi
  touch may-exit
  wait_until test -e exiting
  [ $signal = never ] || sleep 3
  case $delay in
    overdue_helper) sleep 9 ;;
    needless_helper) "$PROGRAM" work cam --name b true > b.out 2> b.err ;;
    unreadable_hunt) mv cam/lock lock; wait_until grep -q Abandoning a.err; mv lock cam/lock ;;
  esac

  if [ $signal = later ]; then kill $bench; sleep 1; fi
  touch may-finish
  exec 9<&-

  code=0
  wait $bench 2> out || code=$?
  "$PROGRAM" report cam > report || true
  was_interrupted() { [ $code = 143 ] && [ "$(tail -n 1 a.err)" = 'hunt: interrupted' ]; }
  case $signal in
    never) grep -qE "^2 +[a-z]+ +$words on a" report ;;  # A retest may follow.
    later) was_interrupted && grep -qE "^2 +[a-z]+ +$words on a$" report ;;
    at_exit) was_interrupted && ! grep -q '^2 ' report ;;
  esac && [ "$(grep -c '^2 ' report)" -le 1 ] && [ "$(grep -c 'is testing 2' a.err)" = 1 ] \
    || { echo "$*: exit code $code, with $(grep '^2 ' report || echo no attempt)"; exit 1; }
)

# Tries the delay $1 and the signal $2 with each of the exit codes that follow, all at once.
tries=
try_each() {
  delay=$1 signal=$2
  shift 2
  for exit_code in "$@"; do
    try $delay $signal $exit_code &
    tries="$tries $!"
  done
}

for delay in overdue_helper needless_helper unreadable_hunt; do try_each $delay never 0 1 125; done
for delay in helper overdue_helper needless_helper lock; do
  try_each $delay later 0 1 2 125
  try_each $delay at_exit 0 1 2
done

code=0
for each in $tries; do wait "$each" || code=1; done
exit $code
