# hunt

Lets test benches share a search for the first bad firmware build. Each bench runs `hunt work` with
a test command. It claims the middle of the largest stretch of builds that nobody is testing, and
abandons its test if the others' results make it pointless. Benches can join and leave at any time,
and there's no server, only a shared folder. It runs on Linux.

## Try it

`stet build` writes the program to tmp/main. Put it on your PATH as `hunt`. Here two benches find
that the builds went bad at 317:

    seq 100 500 | hunt start cam -
    hunt work cam --name left -- sh -c 'sleep 1; [ $HUNT_BUILD -lt 317 ]' &
    hunt work cam --name right -- sh -c 'sleep 2; [ $HUNT_BUILD -lt 317 ]'
    hunt report cam

| Command | What it does |
|-|-|
| `start FOLDER BUILDS` | Begins a hunt. BUILDS is a file, or `-`, with a name on each line, oldest first. The first has to be known to work, and the last to fail. With `--confirm`, the builds on each side of the answer are tested twice. |
| `work FOLDER -- PROGRAM ARGUMENT...` | Joins as a bench until the hunt is over. `--name` defaults to the host's name. `--timeout 20m` limits each test. |
| `report FOLDER` | Gives the answer so far, any contradiction, what each bench is doing, and every result. |
| `retry FOLDER` | Reopens the untestable builds, for when you've mended whatever was in their way. |

`work` and `report` exit with 0 if the first bad build was named, 3 if only a range was, and 4 if a
contradiction survived its retests. `report` exits with 5 while the search goes on. 1 is an error,
and 2 is a wrong command line.

## The test command

It gets the build's name as its last argument and in `$HUNT_BUILD`, and the bench's in `$HUNT_BENCH`.
Its output goes in FOLDER/logs, and it has no input and can't use the terminal.

| It ends with | Which means |
|-|-|
| 0 | The build works. |
| 1 | The build has the fault. |
| 125 | The build can't be tested. |
| any other code, a signal, or the timeout | Nothing. The build will be tried again. |

To stop a test, the bench sends SIGTERM to it and to all that it started, and SIGKILL after `--grace`
(10s). That happens even if the bench itself is killed, and to whatever a test leaves running. **If
an interrupted flash could harm a camera,** have the flashing step ignore SIGTERM, and give a grace
that's long enough for it.

## The shared folder

Every bench has to be able to write the folder and its files, so benches that run as different users
need a common group and `umask 002`. Unless that's everyone's main group, make the folder first, and
give it the group and `chmod g+s`.

A bench is known to be alive by its `flock`, so the folder's locks have to reach all the machines,
as on NFS 4 but not with `nolock`. No network file system has been tested. On one, a bench that's
cut off for long enough loses its lock. Its build may then go to another while its old test is still
running, and it stops without a result once it's back in touch.

## What's proved

- The shared state never has two benches holding one build. A build is handed out only if its result
  could narrow the search, or as a retest, or for a bench to check itself on the first build.
- Unless a retest comes first, a bench gets the middle of a longest stretch that's free for it.
- A bench records a pass or a failure only if its test ended with 0 or 1 and hadn't been stopped.
  Removing a crashed bench never makes a build pass or fail.
- A build is named only if it fails, the one before it passes, no earlier one fails and no later one
  passes. A range is given only if it runs from a pass to a failure with just untestable builds
  between. A build passes or fails by most of its results, and the first and last are taken as given.
- If builds stay bad once they go bad, and every result is right, then a build that's named is the
  first bad one, and a range includes it, whatever crashes or can't be tested.
- While a build fails and a later one passes, each is marked for a retest unless it's confirmed.

These are about the decisions. The rest is only tested: that the locks make benches take turns and
reveal a crash, that tests are abandoned and their processes stopped, that saved results survive
kills, power cuts and disk errors, that a hunt comes to an end, and the wording of the report. Those
tests run on a simulated machine, and the scripts in test/ use real processes. The shared state is
checked each time that it's read.
