#!/bin/sh
# Strikes a bench whose test is slow to stop, and then brings it back mended.
set -eu

wait_until() {
  for _ in $(seq 300); do "$@" && return; sleep 0.1; done
  echo "gave up waiting for: $*"
  exit 1
}

report_has() { "$PROGRAM" report "$1" | grep -qE -- "$2"; }

cat > flasher <<'END'
#!/bin/sh
trap 'touch told-to-stop' TERM
touch flashing
for _ in $(seq 600); do [ -e may-finish ] && break; sleep 0.1; done
touch flashed
exit 1
END
chmod +x flasher

# The struck bench either leaves by itself or is killed, and keeps its build either way.
for ending in leaves killed; do
  rm -f flashing told-to-stop may-finish flashed
  seq 3 | "$PROGRAM" start $ending - > out
  "$PROGRAM" work $ending --name dead --grace 50s ./flasher > dead.out 2> dead.err &
  dead=$!
  wait_until test -e flashing
  [ "$("$PROGRAM" strike $ending dead)" = 'Struck 0 attempts by dead.' ]
  wait_until test -e told-to-stop
  if [ $ending = killed ]; then kill -9 $dead; fi

  # The second bench's test passes only if the first one's was over before it began.
  timeout 60 "$PROGRAM" work $ending --name b -- sh -c 'test -e flashed' > b.out 2> $ending.err &
  second=$!
  wait_until grep -qs Waiting $ending.err
  sleep 2
  report_has $ending '^dead +struck$'

  touch may-finish
  wait $second
  grep -qF 'The first bad build is 3.' b.out
  code=0
  wait $dead || code=$?
  if [ $ending = killed ]; then
    report_has killed 'bench crashed on dead \(struck\), passed on b$'
  else
    [ $code = 1 ]
    grep -qF 'this bench was struck from the hunt' dead.err
  fi
done

# A list that's far longer than the hundreds of builds that testers have.
seq 100000 | "$PROGRAM" start large - > out
"$PROGRAM" work large --name dead false > out 2> err
[ "$("$PROGRAM" strike large dead)" = 'Struck 16 attempts by dead.' ]
"$PROGRAM" work large --name dead -- test 77777 -gt > out 2> err
grep -qF 'dead is vetting itself on 100000,' err
grep -qF 'The first bad build is 77777.' out
