# Reviews

## 2027-01-08, of 86418c7

Tried on the built program: suspects at, beside and far from the answer, at both ends and unknown;
odd names, lists and options; links; a hunt.json that's cut short or replaced; a million builds; nohup
and closed streams; and ten ways to stop a test that ignores SIGTERM, each of which kept its grace. In
200 random hunts, four real benches had suspects, kills, restarts, untestable builds, `--confirm`,
`--vet` and a liar that was struck. Every final answer was right, and no two tests overlapped on a
build between the ends.

### Bugs, worst first

**1. If hunt.json is put back from a copy during a test, the result goes to the wrong build.** Testers
might do that to undo a mistaken `strike`, which no command takes back.

    seq 100 500 | hunt start cam -
    hunt work cam --name x -- sh -c 'sleep 2; [ $HUNT_BUILD -lt 317 ]' &
    sleep 1; cp cam/hunt.json backup    # x is testing 300
    sleep 2; cp backup cam/hunt.json    # x is testing 400. mv does the same.
    wait

- Right: 317, or an error from the bench. Going back may lose the newer results, but a build is named
  only if it fails (NOTES.md, rule 4), and 300 never did.
- Seen: the bench prints `300: passed` and `400: failed`, and in the end "The first bad build is 300.
  The last good one is 299.", with exit code 0 and no warning. The report has `300 bad failed on x`,
  and no row for 400.

**2. After runs with a broken command, a suspicion turns a named build into a range.**

    seq 100 500 | hunt start cam -
    for run in 1 2 3; do hunt work cam --name x --suspect 316 -- sh -c 'exit 127'; done
    hunt work cam --name x --suspect 316 -- sh -c '[ $HUNT_BUILD -lt 317 ]'

- Right: "The first bad build is 317", exit code 0, which the same commands give without `--suspect`.
  No result is wrong here, since 127 means nothing, and "a wrong suspicion costs only time" (rule 14).
- Seen: each broken run leaves with "this bench seems broken", but their three crashes make 316
  untestable. The mended run passes over its suspect without a word, and gives "one of the 2 from 316
  to 317", exit code 3. Three benches that share a typo and the right suspect, 317, end likewise with
  317 to 318. The proof supposes that this doesn't happen, but the rule has no such exception.

**3. A finished test's result is lost if its bench is told to stop while the leftovers are stopped.**

    seq 3 | hunt start cam -
    hunt work cam --name x -- sh -c 'trap "" TERM; sleep 5 & exit 1' &
    sleep 3; kill $!; wait; hunt report cam

- Right: `2 bad failed on x`. The test exited three seconds before the signal, and NOTES.md says that
  it "keeps its result, however long what it left running takes to stop".
- Seen: "hunt: interrupted", and no attempt on 2. It costs one more test, and gives no wrong answer.

### For the owner to decide

Each was seen, and may be deliberate.

- **Should a failed check take back crashes, as it does 125s?** With `--confirm --suspect 317`, a lone
  bench that exits with 2 from its third test on crashes three times on 316, and then fails its check.
  Once mended, it gives the range 316 to 317, until `retry`. On builds 1 to 3, a mistyped command gives
  a range with no check at all. README.md warns only of 125s, and the answer doesn't mention `retry`.
- **Should a contradiction that couldn't be retested end with exit code 0?** On builds 1 to 4, 2 failed
  on one bench and 3 passed on another, whose retest of 2 gave 125, or three crashes. The hunt names 4.
  There's a "Set aside:" line, but a script that reads the exit code sees a sure answer.
- **Should `--vet` be the default?** Without it, a Python test with a bad import exits with 1 on every
  build, so 101 is blamed. `true` blames 500. Both exit with 0, and give no warning.
- **Should options after PROGRAM be the test's?** The help shows no `--`. With none,
  `hunt work cam ./test --timeout 5s --name cam` takes both options for itself, and silently runs
  `./test BUILD`.
- **Should a bench say that it has passed over its suspect?** It says nothing, as in bug 2.
- **Should rule 14 say that builds have to stay bad?** If 200 to 250 are bad as well as 317 on, the
  answer is 317, but 200 with `--suspect 220`. Every result is right, and neither gives a warning.
- **Should rule 3 say "stopped by its bench"?** A test with `trap 'exit 1' TERM` that's killed by hand
  counts as a failure, and its build can be named. The bench can't tell.
- **Should README.md warn against removing FOLDER/benches/NAME?** That bench's build goes to another at
  once, while its own test still runs: for three seconds, with `--grace 3s`.
- **Should FOLDER/logs be allowed to be a link out of the folder,** as to a larger disk? `work` stops
  with "access is denied", though the permissions allow it.

## 2027-01-08, of 8265ae0 (the same code)

Tried on the built program, where the review above didn't look: a faulty bench that nobody strikes;
what a test inherits; tests that are paused, leave their group or signal their parent; extreme times; a
held lock; a failed save; the program, or the whole hunt, replaced during a test; a bench with an older
program; a hunt inside a test; twenty `start`s at once; 398 untestable builds; and twelve benches on
200,000 builds. That found one bug. The three above weren't tried again, and nothing has mended them.

### Bug

**With `--confirm`, one bench that fails everything at once turns the bisection into a walk through
every build.** A test that exits with 1 when its camera is unplugged is such a bench.

    seq 100 500 | hunt start cam - --confirm
    hunt work cam --name dead -- false &
    hunt work cam --name good -- bash -c 'sleep 1.$((RANDOM%900+100)); [ $HUNT_BUILD -lt 200 ]'

- Right: an ending after about as many tests as a bisection takes, since each one flashes a camera.
  A sound bench alone takes about 11. README.md warns that a bad bench can make a hunt name the wrong
  build, but not that it can cost the others hundreds of tests.
- Seen: `good` tests 101 twice, then 102 twice, then 103, and so on, outvoting `dead` each time. `dead`
  is never checked or sent away. In five of eight runs, `good` made 201 to 204 tests in six minutes, and
  named 200 with 99 "Set aside:" lines. At ten minutes a flash, that's 33 hours in place of two.
- The other three runs ended wrongly: two named 151 and 188, with exit code 0, and one blamed no build.
  NOTES.md allows a faulty bench to break its own tie, and the walk gives it that chance at every build.
  With `sleep 1` and builds bad from 317, five runs of five named 113, as `passed on good, failed on
  dead, failed on dead`, just after `dead` had been outvoted on twelve builds in a row.
- `strike` ends the walk, if somebody is watching. `--vet` doesn't prevent it if the bench breaks after
  it has passed the first build.

### For the owner to decide

Each was seen, and may be deliberate.

- **Should a bench say that a test is still out when it gives its answer?** On builds 1 to 4, a's test
  of 2 had already exited with 1, but left a helper that took eight seconds to stop. b passed 3, waited
  its three seconds, and named 4, with exit code 0 and no doubt. The hunt then reopened, and named 2.
- **Should one broken run be able to undo a sound bench's result?** This widens the first question
  above. With `--confirm`, a bench whose test exits with 127 joined as the other passed 316. It crashed
  on all three retests, and left as broken. Both `work` and `report` gave the range 316 to 317, saying
  "no build between them could be tested", with the pass set aside.
- **Should `--confirm` test the last build before it's blamed?** README.md says that the builds on each
  side of the answer are tested twice. With `true` as the test, 500 is named with no test of it, as
  NOTES.md allows.
- **Should each attempt have a log of its own, under its build's name?** On builds 100 to 500, the log
  of 300 is logs/200-x.log, and neither README.md nor the report says so. And a test's
  `echo oops > /dev/stderr` empties that file, which all of the bench's attempts on the build share.
- **Should `work` make FOLDER/logs again?** If it's removed, as to free space, `work` stops with "no
  such file or folder".
- **Should a stopped bench count as crashed when FOLDER/lock is held?** After SIGTERM it waits ten
  seconds for the lock and then goes, which leaves `bench crashed` on its build. NOTES.md says that
  Ctrl-C leaves no mark.
