#!/bin/sh
# A test is cut short, but its flasher survives. However that came about, no other bench may have the
# build until the flasher has gone, and then one has to get it.
set -eu

wait_until() {
  for _ in $(seq 300); do "$@" && return; sleep 0.1; done
  echo "gave up waiting for: $*"
  exit 1
}

cat > flasher <<'END'
#!/bin/sh
trap '' TERM
touch flashing
for _ in $(seq 600); do [ -e may-finish ] && break; sleep 0.1; done
touch flashed
END

# Its parent is the process that tracks it for the bench.
cat > camera-test <<'END'
#!/bin/sh
echo $$ > test
echo $PPID > tracker
trap 'exit 2' USR1
setsid ../flasher &
wait
END
chmod +x flasher camera-test

# $1 says what cuts the test short, and $2 whether its tracker is then killed or spared.
try() (
  mkdir "$1-$2"
  cd "$1-$2"
  seq 3 | "$PROGRAM" start cam - > out
  if [ "$1" = timeout ]; then limit=2s; else limit=1m; fi
  "$PROGRAM" work cam --name a --grace 50s --timeout $limit ../camera-test > a.out 2> a.err &
  first=$!
  wait_until test -e flashing

  # The second bench's test passes only if the first one's was over before it began.
  timeout 60 "$PROGRAM" work cam --name b -- sh -c 'test -e flashed' > b.out 2> b.err &
  wait_until grep -qs Waiting b.err
  case $1 in
    timeout) sleep 2 ;;
    test_exits) kill -USR1 "$(cat test)" ;;
    test_killed) kill -KILL "$(cat test)" ;;
    bench_interrupted) kill -TERM $first ;;
    bench_killed) kill -KILL $first ;;
  esac

  sleep 0.5
  if [ "$2" = killed ]; then kill -KILL "$(cat tracker)"; fi
  sleep 3
  touch may-finish
  wait
  grep -qF 'The first bad build is 3.' b.out || { echo "$1, tracker $2: $(cat b.out)"; exit 1; }
)

tries=
for cause in nothing timeout test_exits test_killed bench_interrupted bench_killed; do
  for tracker in killed spared; do
    [ $cause-$tracker != nothing-spared ] || continue  # That test would end by itself.
    try $cause $tracker &
    tries="$tries $!"
  done
done

code=0
for each in $tries; do wait "$each" || code=1; done
exit $code
