# Notes

README.md explains "run", "attempt", "result", "check" and "vetting", and gives the limits.

## Rules that must always hold
1. Two benches never test the same build at once, unless one of them is being vetted on it, or has
   lost its build in a way that README.md's limits give. A build with a result that counts is tested
   again only as a deliberate confirmation, which vetting is.
2. A bench claims the middle of the largest stretch that nobody is testing, unless it's following
   its run's suspicion.
3. A test that no longer matters is abandoned, and one that still matters isn't.
4. A crashed bench, or a test that crashed or was stopped by its bench, never counts as a failing
   build.
5. A result is recorded only for the build that was tested. Once it's saved it's never lost,
   whichever bench crashes and whenever it does.
6. No build is blamed by guesswork. It's named only if it fails and the one just before it passes,
   and otherwise the report gives the whole range that's left.
7. A pass later than a failure is flagged and retested, and no build is named while it stands. It
   no longer stands once a retest finds either build untestable.
8. `work` never gives an answer without the doubts that `report` would give for the same results.
9. A run that has had three attempts in a row with no result takes no other build until it has passed
   the first one. If it fails that check, all three are removed if the run has had no result, even in
   vetting or a check, and otherwise only their 125s. A check never removes a result, a struck attempt
   or another run's attempt.
10. A run that has to be vetted gets no other build until it has itself passed the first and failed
    the last. It never breaks its tie with another bench unless it has been vetted since they disagreed.
11. However a strike is timed, no attempt by a struck run counts toward any later answer. A strike
    loses no saved attempt, changes no other bench's, and never hands on a build whose test is still
    running.
12. A wrong suspicion costs only time, and a run spends at most two tests on it. If builds stay bad
    once they go bad, every result is right, and no build that could be tested ends up untestable, the
    hunt gives the same answer with it as without.

## Other rules

### Starting, and names
- `start` never replaces a hunt. Every file in the folder gets its mode from the umask, including the
  logs.
- A list's blank lines and byte-order marks, and any kind of space around a name, are ignored. A name
  can't be repeated, begin with a dash or have control characters.
- A name that no bench or build could have, such as a suspect with space around it, is a wrong command
  line.
- A bench's name can't be used again until that bench and all of its test's processes have gone.

### Choosing a build, and retests
- A stretch ends at a claimed build, an untestable one, or one that this bench has already tried.
  Ties go to the earlier build.
- Retests come before new tests. Each build in a contradiction is retested until two results agree.
- A bench leaves a build that it has tried to any bench in the hunt that hasn't, even one that's busy
  or being vetted, but not one that's struck. Once they all have, any of them may take it. An idle
  bench's row in the report names the earliest needed build that's left to it and that nobody holds.
- A result whose retest finds the build untestable is set aside. The report lists every result that
  was set aside or outvoted.
- A result that arrives after the search has moved on is kept, and reopens the hunt if it contradicts
  the answer.

### Checks
- Each run counts toward its check from none, even under an old name. An abandoned test neither counts
  nor starts the count again.
- A failed check is recorded, and its attempts are removed, in one step. A check removes nothing if
  it's abandoned or interrupted, if its bench crashes, or if its command can't be started.

### Vetting
- A disagreement is over a build between the first and the last, and between two results that aren't
  struck. It gets a run under either name vetted, even one that was vetted before. A run that disagrees
  as it joins is vetted once, even with `--vet`. Only a vetting for a disagreement strikes, and not for
  a crash, a timeout or a 125.
- A vetting begins when its bench takes the first build, and again if that test is abandoned. It covers
  every build that the bench then disagrees on. A disagreement that comes later calls for another, and
  so does a strike that leaves a covered build tied by a newer result.
- A vetting is finished even if its disagreement has gone, and can still strike. A disagreement that
  has gone before the bench looks for a build calls for none.
- Any number of benches may be vetted on one build at once, but nobody is while the hunt is over. An
  abandoned vetting test is made again if the hunt goes on, though a run that has passed the first
  build doesn't repeat that. One that ends by itself just as the hunt ends is recorded, and can still
  send its bench away, or get it struck.
- If a check is due as a vetting begins, one test of the first build does for both. Otherwise a failed
  vetting removes no attempt, so the one or two 125s before it stay until `retry`. One that gets its
  bench struck never removes any.

### Strikes
- A struck attempt counts for nothing: not toward a standing, a confirmation, a contradiction, a "Set
  aside:" line, three lost attempts, or who has tried a build. Nothing removes it.
- A struck run stops its test with the usual grace. Until it has gone, its row says `struck`, it keeps
  its build, and whatever it records is struck too. It always leaves as struck, with an error and no
  answer, even if the hunt is over or its last test was a failed check.
- `strike` counts a crash that it's the first to notice. It's refused, with no change, if the name has
  no attempt and isn't in the hunt.

### Suspicion
- A suspicion belongs to its run, and its tests are ordinary attempts. Vetting, checks and retests come
  before either test, and don't use it up. A suspect that isn't in the list is an error, and the bench
  doesn't join.
- If the suspect is already known to fail, as the last build is, the bench begins with the build before
  it. It passes over either build, without saying so, if that has a result, is untestable, can't narrow
  the search, is held by another bench or is left to one. The suspicion is over once the bench has taken
  a new test in its place, or either test is abandoned.

### Stopping a test or a bench
- A bench looks at the folder every second. It stops its test, with the usual grace, if it can't read
  the hunt, or has lost its lock or its build. Once it has seen that it lost either, it records nothing
  and leaves with an error, even if it gets it back. A hunt still gives a bench its build if it holds
  the same name at the same place in the list.
- A test that's stopped by Ctrl-C leaves no attempt. A second Ctrl-C ends the bench at once, which
  counts as a crash.
- A test that has ended by itself keeps its result, however long what it left running takes to stop.
  That time doesn't count toward `--timeout`. If the bench gets a signal a quarter of a second or more
  after the test's exit, it records the attempt, even a crash, and then leaves as interrupted. After an
  earlier signal it records nothing.
- A test that's paused for using the terminal is stopped, and counts as a crash. One that's paused in
  any other way is waited for, and so is a part of it that's paused in a process group of its own, as
  under `timeout`.
