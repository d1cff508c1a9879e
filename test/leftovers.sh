#!/bin/sh
# A test ends by itself, but leaves a helper that's slow to stop. Whatever happens meanwhile, the
# bench has to record how the test ended.
set -eu

wait_until() {
  for _ in $(seq 300); do "$@" && return; sleep 0.1; done
  echo "gave up waiting for: $*"
  exit 1
}

cat > camera-test <<'END'
#!/bin/sh
trap '' TERM
(for _ in $(seq 600); do [ -e may-finish ] && break; sleep 0.1; done) &
touch tested
exit "$1"
END
chmod +x camera-test

# The test of build 2 exits with $2, which has to be recorded as $3. $1 says what happens meanwhile.
try() (
  mkdir "$1-$2"
  cd "$1-$2"
  seq 4 | "$PROGRAM" start cam - > out
  if [ "$1" = timeout ]; then limit=3s; else limit=1m; fi
  "$PROGRAM" work cam --name a --grace 50s --timeout $limit ../camera-test "$2" > a.out 2> a.err &
  bench=$!
  wait_until test -e tested
  case $1 in
    timeout) sleep 4 ;;
    later_pass) "$PROGRAM" work cam --name b true > b.out 2> b.err ;;
    lock_unreadable) mv cam/lock lock; wait_until grep -q Abandoning a.err; mv lock cam/lock ;;
    signal) sleep 3; kill $bench; sleep 1 ;;
  esac

  touch may-finish
  wait
  "$PROGRAM" report cam > report || true
  grep -qE "^2 +[a-z]+ +$3 on a" report && [ "$(grep -c 'is testing 2' a.err)" = 1 ] \
    || { echo "$1: exit code $2 wasn't recorded"; exit 1; }
)

tries=
for event in timeout later_pass lock_unreadable signal; do
  for ending in '0 passed' '1 failed' '125 untestable'; do
    try $event $ending &
    tries="$tries $!"
  done
done

code=0
for each in $tries; do wait "$each" || code=1; done
exit $code
