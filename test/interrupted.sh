#!/bin/sh
# A bench gets a signal between its test's exit and the saving of the result. Whatever is holding it
# up, it has to record the attempt just if the test exited well before the signal.
set -eu

wait_until() {
  for _ in $(seq 300); do "$@" && return; sleep 0.1; done
  echo "gave up waiting for: $*"
  exit 1
}

cat > camera-test <<'END'
#!/bin/sh
wait_for() { for _ in $(seq 600); do [ -e "$1" ] && break; sleep 0.1; done; }
trap '' TERM
[ "$1" = lock ] || wait_for may-finish &
touch started
wait_for may-exit
[ "$2" = earlier ] || kill "$(cat bench)"
exit "$3"
END
chmod +x camera-test

# $1 is what holds the bench up, $2 says when the test exits, and $3 is its exit code.
try() (
  mkdir "$1-$2-$3"
  cd "$1-$2-$3"
  seq 4 | "$PROGRAM" start cam - > out
  if [ "$1" = overdue_helper ]; then limit=8s; else limit=1m; fi
  "$PROGRAM" work cam --name a --grace 50s --timeout $limit ../camera-test "$@" > a.out 2> a.err &
  bench=$!
  echo $bench > bench
  wait_until test -e started

  if [ "$1" = lock ]; then exec 9< cam/lock; flock 9; fi
  touch may-exit
  sleep 3
  case $1 in
    overdue_helper) sleep 6 ;;
    needless_helper) "$PROGRAM" work cam --name b true > b.out 2> b.err ;;
  esac

  if [ "$2" = earlier ]; then kill $bench; sleep 1; expected=1; else expected=0; fi
  touch may-finish
  exec 9<&-

  code=0
  wait $bench 2> out || code=$?
  "$PROGRAM" report cam > report || true
  [ $code = 143 ] && [ "$(tail -n 1 a.err)" = 'hunt: interrupted' ] \
    && [ "$(grep -cE "^2 +[a-z]+ +$4 on a$" report)" = $expected ] \
    && [ "$(grep -c '^2 ' report)" = $expected ] \
    || { echo "$*: exit code $code, with $(grep '^2 ' report || echo no attempt)"; exit 1; }
)

tries=
for delay in helper overdue_helper needless_helper lock; do
  for when in earlier with_signal; do
    for ending in 0:passed 1:failed '2:test crashed'; do
      try $delay $when "${ending%:*}" "${ending#*:}" &
      tries="$tries $!"
    done
  done
done

code=0
for each in $tries; do wait "$each" || code=1; done
exit $code
