# hunt

Lets test benches share a search for the first bad firmware build. Each bench runs `hunt work` with
a test command. It claims the middle of the largest stretch of builds that nobody is testing, and
abandons its test if the others' results make it pointless. Benches can join and leave at any time,
and there's no server, only a shared folder. It runs on Linux.

## Try it

`stet build` writes the program to tmp/main. Put it on your PATH as `hunt`. Here two benches find
that the builds went bad at 317:

    seq 100 500 | hunt start cam -
    hunt work cam --name left -- sh -c 'sleep 1; [ $HUNT_BUILD -lt 317 ]' &
    hunt work cam --name right -- sh -c 'sleep 2; [ $HUNT_BUILD -lt 317 ]'
    hunt report cam

| Command | What it does |
|-|-|
| `start FOLDER BUILDS` | Begins a hunt. BUILDS is a file, or `-`, with a name on each line, oldest first. The first has to be known to work, and the last to fail. With `--confirm`, the builds on each side of the answer are tested twice, unless one is the first or the last, which are believed. With `--vet`, every bench is vetted as it joins. |
| `work FOLDER PROGRAM ARGUMENT...` | Joins as a bench until the hunt is over, and then prints the answer, with any "Contradiction:" and "Set aside:" lines that `report` would give. `--name` defaults to the host's name. `--timeout 20m` limits each test. `--suspect BUILD` tries that build first. |
| `report FOLDER` | Gives the answer so far, any contradiction, what each bench is doing, and every result. |
| `retry FOLDER` | Reopens the untestable builds, for when you've mended whatever was in their way. |
| `strike FOLDER BENCH` | Stops counting every attempt so far under that name, and sends the bench away if it's at work. |

`work` and `report` exit with 0 if the first bad build was named, 3 if only a range was, and 4 if a
contradiction survived its retests. `report` exits with 5 while the search goes on. 1 is an error,
and 2 is a wrong command line.

An exit code of 0 doesn't rule out doubt. If a contradicting result's retest finds its build
untestable, only a "Set aside:" line shows it. And `work` waits just three seconds at the end for other
benches' tests, so a later result can still reopen the hunt. Run `report` once they've all gone.

If a hunt stands still, look in the report for an idle bench that's `waiting, with 2 left to it`. That
names the earliest build that needs a test or a retest, that nobody holds, and that another bench in
the hunt has tried but this one hasn't.

## A suspected build

If the change log points at one build, name it:

    hunt work cam --suspect 317 -- sh -c '[ $HUNT_BUILD -lt 317 ]'

The bench tests 317 before it splits any stretch, and if that fails, 316. So a right suspicion ends
the hunt above in two tests, where one bench would make nine. A wrong one takes at most two, which are
ordinary attempts, and the bench then carries on as usual. No other bench or later run takes it up.

Vetting and retests still come first. If the suspect is already known to fail, the bench begins with
the build before it. It passes over either build if that has a result, is untestable, can't narrow the
search, or is held by another bench or left to one, and doesn't say that it has. A name that isn't in
the list is an error, and the bench doesn't join. If the builds went bad more than once, a suspicion
may find another of those places.

## The test command

Everything after PROGRAM reaches the test unchanged. The bench's own options go before PROGRAM, on
either side of FOLDER, and `--` may end them.

The test gets the build's name as its last argument and in `$HUNT_BUILD`, and the bench's in
`$HUNT_BENCH`. It has no input and can't use the terminal. Its output goes in
FOLDER/logs/POSITION-BENCH.log, where the first build's position is 0. All of a bench's attempts on a
build share that file, and `> /dev/stderr` empties it, so write `>&2`.

| It ends with | Which means |
|-|-|
| 0 | The build works. |
| 1 | The build has the fault. |
| 125 | The build can't be tested. |
| any other code, a signal, or the timeout | Nothing. The build will be tried again. |

After three attempts in a row with neither a pass nor a failure, a bench checks itself on the first
build. If that passes, it carries on. Otherwise it leaves with an error. If its run never had a pass
or a failure, all three attempts are removed, so that their builds are open again. That means that a
build which breaks the camera in a run's first test is handed out again. A run that had a result loses
only its 125s, since a build may have broken its camera, so its crashes can still leave a range until
`retry`. Earlier runs' attempts stay.

**A hunt may still end on a broken bench's crashes or 125s** before that bench has checked itself, as
when only a few builds were left, or when it crashes on all three retests of a sound bench's result.
Mend the bench, run `retry`, and start `work` again.

To stop a test, the bench sends SIGTERM to it and to all that it started, and SIGKILL after `--grace`
(10s). That happens even if the bench itself is killed, and to whatever a test leaves running. **If
an interrupted flash could harm a camera,** have the flashing step ignore SIGTERM, and give a grace
that's long enough for it.

If you stop a bench after its test has exited, it still records the result. But a test that exits as
the signal arrives doesn't count, since a shutdown may have stopped it too.

A process can't be stopped if the bench isn't allowed to signal it, as under `sudo`, or if someone
kills `stet-exec`, which tracks the test. Unless the test exited with 0, 1 or 125, its build then
waits until that process has gone, and `fuser FOLDER/benches/NAME` finds it. The bench can't see one
that has closed the descriptors it inherited, so that build may go to another bench too soon.

## Bad benches

A bench that fails every build, or passes every one, makes a hunt name the wrong build with no
warning. **`start --vet` keeps those out.** Each run of `work` then has to pass the first build and
fail the last before it gets any other, or it leaves with an error. That costs two tests a run, and
any number of benches may be vetted on one build at once. Nobody is vetted while the hunt is over.
Vetting doesn't catch a bench that's right about those two builds, or one that goes bad later.

**Benches that disagree are vetted,** in any hunt. Two disagree when a build between the first and
the last has a pass under one name and a failure under the other, and neither is struck. A run under
either name is then vetted before it takes another build, even if it was vetted before or has only just
joined. One vetting covers every build that it disagreed on when that began. If it fails the first
build or passes the last, the bench is struck, and leaves with an error that says why. If the test
crashes, times out or gives 125, it leaves unstruck. No other vetting strikes a bench.

That has limits. Two bad benches can confirm each other, and never disagree. And a fault that comes and
goes can get a sound bench struck, so its test command should repeat the test itself.

**`strike` is the cure,** in any hunt, running or over. The bench's attempts stay in the report, as
`failed on dead (struck)`, but count for nothing, and the hunt reopens if it has to. Start `work`
again if the benches had finished. A strike can't be taken back.

A struck bench that's at work stops its test with the usual grace, and leaves with an error. Until it
has gone, its row says `struck`, it keeps its build, and whatever it records is struck too. Once it's
mended it may come back under the same name. Every later run under that name is vetted, and its new
attempts count.

A program from before `--vet` and `strike` can't read a hunt that has used either, or in which a
bench was struck in its vetting, and says that hunt.json is damaged. So update every bench first.

## The shared folder

Every bench has to be able to write the folder and its files, so benches that run as different users
need a common group and `umask 002`. Unless that's everyone's main group, make the folder first, and
give it the group and `chmod g+s`.

A bench is known to be alive by its `flock`, so the folder's locks have to reach all the machines,
as on NFS 4 but not with `nolock`. No network file system has been tested. On one, a bench that's
cut off for long enough loses its lock. Its build may then go to another while its old test is still
running, and it stops without a result once it's back in touch.

Don't remove FOLDER/benches/NAME while that bench is at work, or its build may go to another before its
test has stopped. `work` stops with an error if FOLDER/logs has been removed, or is a link out of the
folder.

If you put back a copy of hunt.json that doesn't give a bench the build that it's testing, it stops
the test with the usual grace, records nothing, and leaves with an error. Until that test has gone,
its build may go to another bench, so it's best to stop every bench first.

## What's proved

These rules are about the hunt as it's saved in hunt.json.

**Who tests what**
- The shared state never has two benches holding one build, unless one is being vetted on the first
  or the last. When a bench joins, leaves, crashes, or takes, gives up or finishes a build, every
  other bench keeps the build that it had.
- A bench is taken for crashed only if its lock was found free or missing, or its name has been taken
  up again. An error in opening the lock doesn't count.
- A build is handed out only if its result could narrow the search, or as a retest, or for a bench to
  check itself or be vetted. A retest is for an unconfirmed build that's in a contradiction, or with
  `--confirm` beside the answer, and each such build is marked for one.
- A bench gets the middle of the longest stretch that's free for it, unless vetting, a check of itself,
  a retest or its suspicion comes first.
- A suspicion chooses at most a run's first two new tests, even if they're abandoned. Vetting, checks
  and retests aren't new tests. It chooses the suspect, and then, only if that fails, the build before
  it. If the suspect is already known to fail, it chooses just the build before. Unless a retest comes
  first, the bench gets the chosen build if that could narrow the search, and isn't held by another
  bench or left to one.
- A test is wanted for just as long as its build needs a test or a retest. A build's first test stops
  being wanted just when an earlier build fails, or a later one passes with no failure before it.
  Vetting and a bench's check of itself are wanted until the hunt is over.
- A bench turns to checking itself just when its run has had three attempts in a row with neither a
  pass nor a failure, unless vetting comes first. If it fails that check, it takes no more builds.
- A run has to be vetted as it joins if the hunt has `--vet`, or its name has been struck. It then
  takes no other build until it has itself passed the first and then failed the last, and none at all
  if either ends another way. It's given those two unless the hunt is over. A run is otherwise vetted
  only once it has seen a disagreement of its own.
- While a bench is tied with another, it asks for no build between the first and the last unless its
  run has passed the first, and then failed the last, since they disagreed. That a disagreement which
  isn't a tie gets it vetted too, and just once, is only tested.
- The benches never all wait for each other. If the hunt isn't over and nobody is testing, there's a
  build for at least one of them, unless they're all struck. If one has to wait then, a build is left
  to another. Of the builds that are left to a bench, the earliest is the one found for the report.

**What the results mean,** where struck attempts are always left out
- A bench records a pass, a failure or an untestable build only if its test ended with 0, 1 or 125
  and the bench hadn't stopped it. Removing a crashed bench never makes a build pass or fail.
- How a test ended is recorded only for the build whose name it was given, whatever has become of
  hunt.json meanwhile.
- A build passes or fails by most of its results, and is confirmed only if at least two of them
  agree. One that isn't confirmed is untestable just if a test said so or three attempts were lost.
  The first and last builds are taken as given.
- A build is named only if it fails and the one before it passes. A range is given only if it runs
  from a pass to a failure with just untestable builds between. Neither is given while a build fails
  and a later one passes, or while one is disputed. A build that became untestable on a retest counts
  as neither, so its one result doesn't stand in the way. The report lists that as set aside.
- If builds stay bad once they go bad, and every result is right, then a build that's named is the
  first bad one, and a range includes it, whatever crashes or can't be tested. With `--confirm`, that
  holds even if each build has had one wrong result. A faulty bench may give it more than one.
- A suspicion, or any other order of testing, can't change the build or the range that's given, so
  long as builds stay bad, every result is right, and no build that could be tested ends up untestable.
  One can end up so, as when three runs crash on the same suspect and are stopped before their checks.
  That may leave a range until `retry`.

**Strikes**
- A strike marks every attempt under that name, leaves each in its place, and changes no other. Every
  bench keeps its build. It's refused, with no change, just if the name has no attempt and isn't in
  the hunt.
- A run that's in the hunt is struck with its attempts, and stays so for as long as it holds a build.
  No attempt under its name counts in that time, including any that it or its crash adds. It's given
  no new test, and no bench leaves a build to it. That it stops the test it has, and prints no answer,
  is only tested.
- Apart from `strike`, a bench is struck only as it's vetted, once its run has seen a disagreement, and
  in the change that records its failure of the first build or pass of the last. That just the vettings
  for a disagreement do so is only tested.

**What's saved**
- Whatever the command, the hunt that it saves has every build's passes and failures, at least as
  many as in the one that it had just read, and all its struck attempts and struck names. `retry`
  removes only attempts that gave neither, and only from untestable builds.
- A bench removes attempts just when it records a failed check, and in the same change. It removes no
  pass, failure, struck attempt or attempt under another name. It removes just the ones that it
  remembers making, and leaves as many like them as it remembers were there before. That it remembers
  rightly, and so spares an earlier run under its own name, is only tested.

## What's only tested

The proofs are about the decisions. They stop at the command line, the list of builds, the operating
system and the words on the screen.

- **On a simulated machine:** that the locks make benches take turns and reveal a crash; that the
  saved file reads back, and survives kills, power cuts and disk errors; that a bench notices when its
  test isn't wanted, and stops it with its full grace; the time limit and the wait at the end; that a
  hunt comes to an end; the report and the exit codes; and that `work` gives the report's doubts. One
  test runs three benches through generated kills, signals, freezes and retries. Another compares
  benches that break at any point with a model of their checks, and of the attempts that are kept. A
  third strikes benches at generated moments, one of which gives wrong results. A fourth compares the
  answers with and without generated suspicions. A fifth puts back a copy of hunt.json at generated
  moments, a sixth watches the vetting of benches with generated faults, and a seventh passes
  generated words to the test. Examples show that an unknown suspect changes nothing, and that a
  suspicion stays with its run.
- **On generated hunts:** that the answer, its doubts and each bench's next build are the same as in a
  copy with no trace of what was struck. The number that `strike` prints is tested on examples.
- **With real processes, by the scripts in test/:** that a build waits until its test has gone,
  whichever of the bench, the test and its tracker is killed; that what a test leaves running is
  stopped, and doesn't cost it its result, and nor does a later signal to the bench; that a test which
  uses the terminal is stopped; that a struck bench keeps its build until its test has gone; twelve
  benches at once; and the modes of the folder's files under `umask 002` and `077`.
- **Checked as it runs:** the shared state, each time that it's read, for bad names, for a claim on no
  build, for two claims on one apart from vetting, and for an attempt that counts for a struck run.
- **Not tried:** a network file system, `sudo` in a test, and benches that really run as different
  users. For those users, only the files' modes are checked.
