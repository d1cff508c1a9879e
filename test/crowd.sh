#!/bin/sh
# Twelve benches search 900 builds at once, and two of them are killed on the way.
set -eu

# Each test locks its build, to see for itself whether another has it.
cat > camera-test <<'END'
#!/bin/sh
exec 3> "locks/$1"
flock -n 3 || echo "$1" >> overlaps
sleep "1.$(($1 % 10))"
[ $(($1 % 7)) != 0 ] || exit 125
[ "$1" -lt 614 ]
END
chmod +x camera-test
mkdir locks
seq 900 | "$PROGRAM" start cam - > out

survivors=
for n in $(seq 10); do
  timeout 90 "$PROGRAM" work cam --name "n$n" ./camera-test > "n$n.out" 2> "n$n.err" &
  survivors="$survivors $!"
done

for n in 1 2; do
  "$PROGRAM" work cam --name "doomed$n" ./camera-test > out 2> err &
  sleep 0.7
  kill -9 $! || true  # It may have finished.
done

for bench in $survivors; do wait "$bench"; done
[ "$(cat n*.out | sort -u)" = 'The first bad build is 614. The last good one is 613.' ]
[ ! -e overlaps ] || { echo "tested twice at once: $(cat overlaps)"; exit 1; }

# There was no contradiction, so no build has two results, unless benches checked themselves on it.
"$PROGRAM" report cam > report
grep -v '^1 ' report > others
if grep -E '(passed|failed|untestable) on .*(passed|failed|untestable) on' others; then exit 1; fi
