# Notes

## Open questions
- **What is a root cause, besides a failure or a timeout?** The spec names only those two. A check
  can also get no answer because its service is down or answers nonsense, or because the run is
  interrupted. Those are named as root causes too, so that no skip is left unexplained.
- **Does "whichever came first" cover the attempts of one check?** It's taken to. A check that runs
  out of attempts has timed out if any of them did, whether that was the first or the last.

## Rules that must always hold
1. A check is never sent to a service until all of its prerequisites have passed.
2. A check never counts as passed unless its service said that this check passed.
3. A skipped check names every original failure or timeout behind it, however many skips lie in
   between, and names nothing else.
4. The same outcomes give the same report, byte for byte, in whatever order they came.
5. Every check whose prerequisites pass gets its turn, whatever happens to the others.
6. After an interrupt no new call is made, and the report keeps the answers that had come.
