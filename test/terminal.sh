#!/bin/sh
# A test that uses the bench's terminal, as to ask for a password, is paused by the kernel. The bench
# has to notice that, since with no --timeout it would otherwise wait for good.
set -eu

command -v script > /dev/null || { echo "there's no script command" > "$SKIP_FILE"; exit 0; }

# Runs a bench on a terminal of its own, in the folder $1, with $2 as its test.
expect_stopped() {
  seq 3 | "$PROGRAM" start "$1" - > out
  printf '%s\n' '#!/bin/sh' "$2" 'exit 1' > camera-test
  chmod +x camera-test
  timeout 30 script -qc "\"\$PROGRAM\" work $1 ./camera-test" /dev/null < /dev/null > screen || true
  grep -qF '2: test crashed (stopped because it tried to use the terminal)' screen \
    && grep -qF 'The first bad build is one of the 2 from 2 to 3.' screen \
    || { echo "$2:"; cat screen; exit 1; }
}

expect_stopped ttin 'head -n 1 /dev/tty'
expect_stopped ttou 'stty -echo < /dev/tty'
