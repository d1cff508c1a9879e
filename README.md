# hunt

An old firmware build works, a new one fails, and there are hundreds in between. `hunt` lets several
test benches share the search for the first bad one. Each bench claims the middle of the largest
stretch of builds that nobody is testing, and abandons its test if the others make it pointless.
Benches can join and leave at any time. There's no server, only a shared folder. It runs on Linux.

## Try it

`stet build` writes the program to tmp/main. After that, run these lines from the project's top. Two
benches search builds 100 to 500, with a test that fails from 317 on.

    cd tmp && cp main hunt
    seq 100 500 | ./hunt start cam -
    ./hunt work cam --name left -- sh -c 'sleep 1; [ $HUNT_BUILD -lt 317 ]' 2> left.log &
    ./hunt work cam --name right -- sh -c 'sleep 2; [ $HUNT_BUILD -lt 317 ]' 2> right.log
    wait

The benches' progress goes to the two logs. After about ten seconds, each prints the answer:

    Hunting through 401 builds. 100 works, and 500 doesn't.
    The first bad build is 317. The last good one is 316.
    The first bad build is 317. The last good one is 316.

`./hunt report cam` then shows who tested what. To begin again, remove the folder `cam`.

## Five words

- A **run** is one `hunt work` command, from when its bench joins the hunt until it leaves. A bench
  that comes back under the same name begins a new run.
- An **attempt** is the record of how one bench's test of one build ended. It passed, failed, found
  the build untestable, timed out or crashed. A test that's abandoned leaves no attempt.
- A **result** is an attempt that passed or failed.
- A **check** is a test of the first build, which is known to work. A run makes one after three
  attempts in a row with no result, to learn whether the trouble is its own.
- **Vetting** is two tests that show whether a bench can tell good from bad. It has to pass the first
  build, and then fail the last.

## Running a hunt

| Command | What it does |
|-|-|
| `start FOLDER BUILDS` | It begins a hunt. BUILDS is a file, or `-`, with a name on each line, oldest first. The first has to be known to work, and the last to fail. With `--confirm`, the builds on each side of the answer are tested twice. With `--vet`, every run is vetted as it joins. |
| `work FOLDER PROGRAM ARGUMENT...` | It tests builds with PROGRAM until the hunt is over, and then prints the answer. `--name` names the bench, in place of the host's name. `--timeout 20m` limits each test. `--suspect 317` tries 317 first, and 316 if that fails, so a right guess takes just two tests. |
| `report FOLDER` | It gives the answer so far, any doubts about it, what each bench is doing, and every attempt. |
| `retry FOLDER` | It reopens the untestable builds, for when you've mended whatever was in their way. |
| `strike FOLDER BENCH` | It stops counting every attempt so far under that name, and sends the bench away if it's at work. |

`work` and `report` exit with 0 if the first bad build was named, 3 if untestable builds leave only a
range, and 4 if a contradiction, which is a pass later than a failure, survived its retests. `report`
exits with 5 while the search goes on. An error gives 1, and a wrong command line gives 2.

### The test command

The bench's own options go before PROGRAM, on either side of FOLDER, and `--` may end them. Everything
after PROGRAM reaches the test unchanged. The test gets the build's name as its last argument and in
`$HUNT_BUILD`, and the bench's in `$HUNT_BENCH`. Its output goes in FOLDER/logs/POSITION-BENCH.log,
where the first build's position is 0.

| It ends with | Which means |
|-|-|
| 0 | The build works. |
| 1 | The build has the fault. |
| 125 | The build is untestable. |
| any other code, a signal, or the timeout | The attempt is lost, as it is if the bench crashes. The build is tried again, and is untestable after three lost attempts. |

To stop a test, the bench sends SIGTERM to it and to all that it started, and SIGKILL after `--grace`
(10s). That happens even if the bench itself is killed, and to whatever a test leaves running. **If
an interrupted flash could harm a camera,** have the flashing step ignore SIGTERM, and give a grace
that's long enough for it.

### Bad benches

A bench that fails its check or its vetting leaves with an error. A failed check also takes back
attempts that led to it, so that their builds are open again.

Two benches disagree when one has passed a build and the other has failed it. Each is then vetted
before it takes another build, even without `--vet`. One that fails the first build or passes the last
in that vetting is struck.

You can `strike` a bench yourself, even once the hunt is over. Its attempts stay in the report, as
`failed on dead (struck)`, and the hunt reopens if it has to, so start `work` again if the benches had
finished. A mended bench may come back under its name. Every later run under that name is vetted, and
its new attempts count.

NOTES.md has the exact rules.

## Limits

**How far to trust an answer**
- The first and last builds are believed, even with `--confirm`. Without `--vet`, a bench that fails
  every build, or passes every one, can make a hunt name the wrong build with no warning.
- Exit code 1 always blames the build, even if the bench was broken or someone else stopped the test.
- Vetting doesn't catch a bench that's right about the first and last builds, or one that goes bad
  later. Two bad benches can confirm each other, and one can cast two of a build's three votes.
- A fault that comes and goes can be outvoted, or get a sound bench struck, so its test command should
  repeat the test itself.
- If the builds went bad more than once, `--suspect` may change which of those places is found.
- An exit code of 0 doesn't rule out doubt. If the retest of a contradicting result finds its build
  untestable, only a "Set aside:" line shows it.
- `work` waits just three seconds at the end for other benches' tests, and doesn't mention them. A
  later result can still reopen the hunt, so run `report` once they've all gone.
- A hunt may end on a broken bench's crashes or 125s before that bench has finished its check, as when
  only a few builds were left, or when it crashes on all three retests of a sound bench's result. Mend
  the bench, run `retry`, and start `work` again.
- Such attempts can also stay behind, and leave a range until `retry`. A run that's stopped before its
  check has ended leaves up to three. One that had a result keeps its crashes even if its check fails,
  since a build may have broken its camera. One that had none takes them back, so a build that breaks
  the camera in a run's first test is handed out again.
- A strike can't be taken back.

**When a hunt stands still**
- A frozen bench keeps its build and its locks, since its test may still be running. One that has
  FOLDER/lock holds up every command. An idle one holds up any build that's left to it, and the report
  then says that it's `waiting, with 2 left to it`.
- A process can't be stopped if the bench isn't allowed to signal it, as under `sudo`, or if someone
  kills `stet-exec`, which tracks the test. Unless the test exited with 0, 1 or 125, its build then
  waits until that process has gone, and `fuser FOLDER/benches/NAME` finds it. The bench can't see one
  that has closed the descriptors it inherited, so that build may go to another bench too soon.

**Tests**
- A test has no input, and can't use the terminal.
- All of a bench's tests of a build share one log. `> /dev/stderr` empties it, so write `>&2`.
- A test that exits just as its bench is told to stop doesn't count, since a shutdown may have stopped
  it too.
- A bench that's been told to stop waits ten seconds for FOLDER/lock to record a finished test, and ten
  to leave. If it doesn't get the lock, the result is lost, and the bench counts as crashed.

**The shared folder**
- Every bench has to be able to write the folder and its files, so benches that run as different users
  need a common group and `umask 002`. Unless that's everyone's main group, make the folder first, and
  give it the group and `chmod g+s`.
- A bench is known to be alive by its `flock`, so locks have to reach all the machines, as on NFS 4 but
  not with `nolock`. A bench that's cut off for long enough loses its lock.
- A bench also loses its build if you remove FOLDER/benches/NAME, or put back a copy of hunt.json that
  doesn't give it that build. In all three cases the build may go to another bench while the old test
  is still running, so stop every bench before you touch those files.
- `work` stops with an error if FOLDER/logs has been removed, or is a link out of the folder.
- If FOLDER/lock is removed, every command stops with an error that names it. To mend that, stop every
  bench, and make an empty file in its place.
- A program from before `--vet` and `strike` says that hunt.json is damaged if the hunt has `--vet`, or
  any bench has been struck. So update every bench first.

## What's proved

These rules are proved about the hunt as it's saved in hunt.json. Struck attempts are left out of
every answer.

**The answer**
- A bench records a pass, a failure or an untestable build only if its test ended by itself with 0, 1
  or 125, and only for the build that the test was given. A bench's crash never makes a build pass or
  fail.
- A build passes or fails by most of its results, and it takes two that agree to confirm it. One that
  isn't confirmed is untestable just if a test said so or three attempts were lost, and then it neither
  passes nor fails. The first and last builds are taken as given.
- A build is named only if it fails and the one before it passes. A range is given only if it runs
  from a pass to a failure with just untestable builds between. Neither is given while a contradiction
  stands.
- If builds stay bad once they go bad, and every result is right, then a build that's named is the
  first bad one, and a range includes it. With `--confirm`, that holds even if each build has had one
  wrong result.
- If builds stay bad, every result is right, and no build that could be tested ends up untestable,
  then the order of testing can't change the answer, and so nor can `--suspect`.

**Who tests what**
- Two benches never hold one build, unless one is being vetted on it. When a bench joins, leaves,
  crashes, or takes or finishes a build, every other keeps the build that it had.
- A bench is taken for crashed only if its lock was found free or missing, or its name has been taken
  up again.
- A build is handed out only if it could narrow the search, or for a retest, a check or vetting. A
  retest is for just the unconfirmed builds in a contradiction, or with `--confirm` beside the answer.
- A bench gets the middle of the longest stretch that's free for it, unless vetting, a check, a retest
  or `--suspect` comes first. A suspicion chooses at most two of a run's tests, which are the suspect
  and, if that fails, the build before it.
- A test is wanted for just as long as its build needs a test or a retest. A check or vetting is wanted
  until the hunt is over.
- The benches never all wait for each other. If the hunt isn't over and nobody is testing, there's a
  build for at least one of them, unless they're all struck.

**Bad benches**
- A run turns to a check just when it has had three attempts in a row with no result, unless vetting
  comes first. It takes no more builds once it has failed either.
- With `--vet`, or under a struck name, a run takes no other build until it has been vetted. Nor does
  one whose disagreement has left a build's results tied, unless it has been vetted since.
- A strike marks every attempt under that name, and no other, and every bench keeps its build. A struck
  run gets no new test, and nothing that it still records counts.
- Apart from `strike`, a bench is struck only for failing the first build or passing the last as it's
  vetted, once its run has seen a disagreement.

**What's saved**
- No command saves a hunt with fewer passes, failures or struck attempts on any build than the one that
  it had just read. `retry` removes attempts only from untestable builds.
- A bench removes attempts only as it records a failed check. It removes just the ones that it
  remembers making, and never one under another name.

## What's only tested

The proofs stop at the command line, the list of builds, the operating system and the words on the
screen.

- **Some decisions are only tested.** A disagreement that isn't a tie gets a bench vetted, and just
  once. Only a vetting for a disagreement strikes it. A run remembers its attempts rightly, so that a
  failed check spares an earlier run under its name. The answer and each bench's next build are as if
  nothing struck had happened. A hunt comes to an end.
- **The whole program is tested on a simulated machine.** Those tests cover the locks, the time limits,
  the report and the exit codes. They show that hunt.json survives kills, power cuts and disk errors,
  and that a bench stops its test, with the full grace, when that isn't wanted or the bench is struck.
  Several run benches through generated faults, signals, strikes, suspicions and restored copies.
- **The scripts in test/ use real processes.** They show that a build waits until its test has gone,
  that what a test leaves running is stopped and doesn't cost it its result, and that a test which uses
  the terminal is stopped. They also try twelve benches at once, and 100,000 builds.
- **The saved hunt is validated each time that it's read,** for bad names, a claim on no build, two
  claims on one apart from vetting, and an attempt that counts for a struck run.
- **Three things haven't been tried:** a network file system, `sudo` in a test, and benches that really
  run as different users. For those users, only the files' modes are tested.
