# Notes

## Open questions
- Should a failed vetting take back the one or two 125s that its run gave just before? The ticket
  gives that only to a failed check, so they stay until `retry`.

## Rules that must always hold
1. Two benches never test the same build at once, unless one of them is being vetted on it. A build
   with a result that counts is tested again only as a deliberate confirmation, which vetting is.
   That rests on the folder: a bench whose lock is lost or removed, or whose hunt.json is replaced, may
   lose its build before its test has stopped.
2. A bench claims the middle of the largest stretch that nobody is testing, unless it's following
   its run's suspicion.
3. A crashed bench, or a test that crashed or was stopped by its bench, never counts as a failing
   build. A test that exits with 1 when someone else stops it does count, since the bench can't tell.
4. No build is blamed by guesswork. It's named only if it fails and the one just before it passes,
   and otherwise the report gives the whole range that's left.
5. A pass later than a failure is flagged and retested, and no build is named while it stands. It
   no longer stands once a retest finds either build untestable.
6. A test that no longer matters is abandoned, and one that still matters isn't.
7. A result that was saved is never lost, whichever bench crashes and whenever it does.
8. A bench that has had three attempts in a row with neither a pass nor a failure takes no other
   build until it has passed the first one.
9. A failed check removes all three of those attempts if its run has had no pass or failure, and
   otherwise only their 125s. It never removes a pass, a failure, a struck attempt or another run's
   attempt.
10. `work` never gives an answer without the doubts that `report` would give for the same results.
11. A run that has to be vetted gets no other build until it has itself passed the first and failed
    the last.
12. However a strike is timed, no attempt by a struck run counts toward any later answer.
13. A strike loses no saved attempt, changes no other bench's, and never hands on a build whose test
    is still running.
14. A wrong suspicion costs only time. If builds stay bad once they go bad, every result is right, and
    no build that could be tested ends up untestable, the hunt gives the same answer with it as
    without.
15. A run spends at most two tests on its suspicion.
16. A result is recorded only for the build that was tested.
17. A bench never breaks its tie with another unless its run has been vetted since they disagreed.

## Other rules
- Only exit code 1 means that a build is bad. `git bisect` also takes 2 to 127, but those are how a
  missing tool, a syntax error or a panic usually ends. A test that exits with 1 when its own bench is
  broken still looks like a bad build.
- Each build in a contradiction is retested until two results agree. Once every bench has tried a
  build, any of them may break its tie, so a faulty one that gets through its vetting can cast two of
  the three votes. A fault that shows only now and then can be outvoted, so its test command should
  repeat the test itself.
- A frozen bench keeps its build and its locks, since its test may still be running. If the hunt can't
  end without that build, it waits. An idle one holds up any build that's left to it, and one that has
  FOLDER/lock holds up every command.
- The first and last builds are believed. So a test that always passes blames the last build, whose
  only evidence is "known from the start".
- A build counts as untestable after one exit code of 125, or after three attempts that ended in a
  crash or a timeout. A test that's abandoned, or stopped by Ctrl-C, leaves no mark on it. A second
  Ctrl-C ends the bench at once, which counts as a crash.
- A bench that's been told to stop waits ten seconds for FOLDER/lock to record a finished test, and
  ten to leave. If it doesn't get it, the result is lost, and the bench counts as crashed.
- A stretch ends at a claimed build, an untestable one, or one that this bench has already tried.
  Ties go to the earlier build.
- Retests come before new tests. A bench leaves a build that it has tried to any bench in the hunt
  that hasn't, even one that's busy or being vetted, but not one that's struck.
- A result whose retest finds the build untestable is set aside. The report lists every result that
  was set aside or outvoted.
- A result that arrives after the search has moved on is kept. If it contradicts an answer, the hunt
  reopens. So a bench waits up to three seconds at the end for those that are still testing. It then
  gives its answer with no word of them.
- Each run of `work` counts toward its check of itself from none, even under an old name. So if a
  broken bench is stopped before its check has ended, up to three of its attempts stay.
- An abandoned test neither counts toward a bench's check of itself nor starts the count again.
- A pass or a failure in vetting, or a check that passed, is a result for rule 9.
- A failed check is recorded, and its attempts are removed, in one step. A check removes nothing if
  it's abandoned or interrupted, if its bench crashes, or if its command can't be started.
- Nobody is vetted while the hunt is over. A vetting test that's abandoned is made again if the hunt
  goes on, but a run that has passed the first build doesn't repeat that. One that ends by itself
  just as the hunt ends is recorded, and can still send its bench away, or get it struck.
- A vetting begins when its bench takes the first build, and again if that test is abandoned. It's
  finished even if the disagreement has gone, and can still get the bench struck. A disagreement that
  comes during one calls for another. One that has gone before the bench looks for a build calls for
  none.
- A run that disagrees as it joins is vetted once, even with `--vet`, and that vetting can strike it.
- After a strike, a build that a vetting covered may be tied again, by a newer result. Rule 17 then
  calls for another vetting.
- If a check is due as a vetting begins, one test of the first build does for both. Otherwise a failed
  vetting removes no attempt, and one that gets its bench struck never does.
- A struck attempt counts for nothing: not toward a standing, a confirmation, a contradiction, a "Set
  aside:" line, three lost attempts, or who has tried a build. Nothing removes it or takes the strike
  back.
- A struck run always leaves as struck, even if the hunt is over or its last test was a failed check.
- `strike` counts a crash that it's the first to notice. A name that no bench could have is a wrong
  command line, as it is for `--name`.
- Vetting, a bench's check of itself and retests come before either test of a suspicion, and don't
  use it up.
- A suspect that's already known to fail, as the last build is, isn't tested again. The bench begins
  with the build just before it.
- A bench passes over its suspect, or the build before it, if that has a result, is untestable, can't
  narrow the search, is held by another bench or is left to one. Once it has taken a new test in its
  place, the suspicion is over. So it is if either test is abandoned.
- No build's name has space around it, so a suspect that has is a wrong command line.
- A bench looks at the folder every second. It stops its test if it can't read the hunt, or has lost
  its lock or its build. Once it has seen that it lost either, it leaves, even if it gets it back.
- A hunt still gives a bench its build if it holds the same name at the same place in the list.
- A test that has ended by itself keeps its result, however long what it left running takes to stop.
  That time doesn't count toward `--timeout`. If the bench gets a signal a quarter of a second or more
  after the test's exit, it records the attempt, even a crash, and then leaves as interrupted. After an
  earlier signal it records nothing.
- A test that's paused for using the terminal is stopped, and counts as a crash. One that's paused in
  any other way is waited for, and so is a part of it that's paused in a process group of its own, as
  under `timeout`.
- A bench's name can't be used again until that bench and all of its test's processes have gone.
- A list's blank lines and byte-order marks, and any kind of space around a name, are ignored. A name
  can't be repeated, begin with a dash or have control characters.
- Every file in the folder gets its mode from the umask, including the logs.
- If FOLDER/lock is removed, every command stops with an error that names it. An empty file in its
  place, made once every bench has stopped, mends that.
- `start` never replaces a hunt. To begin again, remove the folder or use another.
