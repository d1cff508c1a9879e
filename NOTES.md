# Notes

## Open questions
SPEC.md is a short brief, so these were decided without the owner.

- **Which exit codes mean that a build is bad?** Only 1. `git bisect` also takes 2 to 127, but those
  are how a missing tool, a syntax error or a panic usually ends, and a crash mustn't count as a
  failure. A test that exits with 1 when its own bench is broken still looks like a bad build.
- **How is a contradiction settled?** Each build in it is retested until two results agree. If the
  pass still comes after the failure, no build is named. A fault that shows only now and then can be
  outvoted, so its test command should repeat the test itself.
- **Does a bench that's frozen, and not dead, lose its build?** No, since its test may still be
  running. If the hunt can't end without that build, it waits, and the report says who has it.
- **Are the first and last builds tested?** No. The testers know about those, and are believed.

## Rules that must always hold
1. Two benches never test the same build at once, and a build with a result is tested again only as
   a deliberate confirmation.
2. A bench claims the middle of the largest stretch that nobody is testing.
3. A crashed bench, or a test that crashed or was stopped, never counts as a failing build.
4. No build is blamed by guesswork. It's named only if it fails and the one just before it passes,
   and otherwise the report gives the whole range that's left.
5. A pass later than a failure is flagged and retested, and no build is named while it stands.
6. A test that no longer matters is abandoned, and one that still matters isn't.
7. A result that was saved is never lost, whichever bench crashes and whenever it does.
