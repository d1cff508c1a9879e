#!/bin/sh
# Runs whole hunts with the built program, $PROGRAM, and real test commands.
set -eu

expect_exit() {
  expected=$1
  shift
  code=0
  "$@" > out 2> err || code=$?
  [ "$code" = "$expected" ] || { echo "$*: exit code $code, not $expected"; cat err; exit 1; }
}

expect_text() { grep -qF -- "$2" "$1" || { echo "no '$2' in $1:"; cat "$1"; exit 1; }; }

# The test gets its own arguments and then the build, and what it prints goes in a log.
printf '%s\n' 'v 1' 'v 2; rm x' 'v 3' | "$PROGRAM" start words - > out
expect_exit 5 "$PROGRAM" report words
expect_exit 0 "$PROGRAM" work words --name a -- \
  sh -c 'echo "$1|$2|$HUNT_BUILD|$HUNT_BENCH"; echo oops >&2; exit 1' sh --quick
expect_text out 'The first bad build is v 2; rm x.'
expect_text words/logs/1-a.log '--quick|v 2; rm x|v 2; rm x|a'
expect_text words/logs/1-a.log oops

# They need no `--`. The runtime reads the command line too, to find the folder that may be written.
seq 3 | "$PROGRAM" start options - > out
expect_exit 0 "$PROGRAM" work --grace 1s options --name a \
  sh -c 'echo "$*"' sh --name cam2 --help -- --timeout
expect_text options/logs/1-a.log '--name cam2 --help -- --timeout 2'

# Neither a missing command, a signal nor a hang makes a build fail.
for folder in missing killed hung; do seq 3 | "$PROGRAM" start $folder - > out; done
expect_exit 1 "$PROGRAM" work missing ./no-such-test
expect_text err "can't run the test command"
expect_exit 3 "$PROGRAM" work killed -- sh -c 'kill -9 $$'
expect_text err '2: test crashed (signal 9)'
expect_exit 3 "$PROGRAM" work hung --timeout 500ms -- sh -c 'trap "exit 1" TERM; sleep 30 & wait'
expect_text out 'one of the 2 from 2 to 3'

# A test has no input, and may use the low descriptors without touching the bench's lock.
seq 3 | "$PROGRAM" start plain - > out
echo 'for the bench' > input
expect_exit 0 "$PROGRAM" work plain -- \
  sh -c 'cat; for n in 3 4 5 6 7 8 9; do readlink /proc/$$/fd/$n; done; exit 0' < input
if grep -e 'for the bench' -e benches/ plain/logs/*; then exit 1; fi

# What a test leaves running gets SIGTERM, and has gone before the bench goes on.
cat > leaves-a-helper <<'END'
#!/bin/sh
setsid sh -c 'trap "sleep 1; echo stopped > helper; exit" TERM; echo running > helper; sleep 60 & wait' &
until [ -s helper ]; do sleep 0.1; done
END
chmod +x leaves-a-helper
seq 3 | "$PROGRAM" start left - > out
expect_exit 0 timeout 30 "$PROGRAM" work left ./leaves-a-helper
expect_text out 'The first bad build is 3.'
expect_text helper stopped

# A list that's far longer than the hundreds of builds that testers have.
seq 100000 | "$PROGRAM" start large - > out
expect_exit 0 "$PROGRAM" work large -- test 77777 -gt
expect_text out 'The first bad build is 77777.'

# A right suspicion takes two tests, however long the list.
seq 100000 | "$PROGRAM" start suspected - > out
expect_exit 0 "$PROGRAM" work --suspect 77777 suspected --name a -- test 77777 -gt
expect_text out 'The first bad build is 77777.'
[ "$(cd suspected/logs && echo *)" = '77775-a.log 77776-a.log' ]
