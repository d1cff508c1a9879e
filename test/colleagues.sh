#!/bin/sh
# Benches that run as different users share the folder through its group. A script can't change its
# user, so this checks the modes that they depend on.
set -eu

# Runs a hunt in the folder $1 under the umask $2, with a retry, so that every command has written.
run_hunt() (
  umask "$2"
  mkdir "$1"
  chmod g+s "$1"
  seq 3 | "$PROGRAM" start "$1" - > out
  "$PROGRAM" work "$1" --name a -- sh -c 'echo no camera; exit 125' > out 2> err || [ $? = 3 ]
  "$PROGRAM" retry "$1" > out
  "$PROGRAM" work "$1" --name a -- sh -c 'echo blurred; exit 1' > out 2> err
)

# Every file in the folder $1 has to have the mode $2, and every folder the mode $3.
expect_modes() {
  (cd "$1" && stat -c '%n %a' hunt.json lock benches benches/* logs logs/*) > actual
  printf '%s\n' "hunt.json $2" "lock $2" "benches $3" "benches/a $2" "logs $3" "logs/1-a.log $2" \
    | diff - actual
}

run_hunt shared 002
expect_modes shared 664 2775

# A second test of a build adds to its log.
printf '%s\n' 'no camera' blurred | diff - shared/logs/1-a.log

# Nothing is shared with more people than the umask allows.
run_hunt private 077
expect_modes private 600 2700
