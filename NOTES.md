# Notes

## Open questions
- **What is a root cause, besides a failure or a timeout?** The spec names only those two. A check
  can also get no answer because its service is down or answers nonsense, or because the run is
  interrupted. Those are named as root causes too, so that no skip is left unexplained.
- **Does "whichever came first" cover the attempts of one check?** It's taken to. A check that runs
  out of attempts has timed out if any of them did, whether that was the first or the last.
- **Should a plan pass if some of its bays have no checks?** It does, with no warning, since only
  the listed checks are run. The report could name those bays, or the checks could be refused.
- **Should each service have its own share of `--parallel`?** They share one, and a check keeps its
  place while it waits to be tried again. So a service that hangs delays the other one's checks.
- **Should a verdict count if its violations can't be read?** It doesn't. `"violations": null`, as Go
  writes an empty list, makes it `no answer`, and so does a failure whose violations aren't texts.

## Rules that must always hold
1. A check is never sent to a service until all of its prerequisites have passed.
2. A check never counts as passed unless its service said that this check passed.
3. A skipped check names every original failure or timeout behind it, however many skips lie in
   between, and names nothing else.
4. The same outcomes give the same report, byte for byte, in whatever order they came.
5. Every check whose prerequisites pass gets its turn, whatever happens to the others.
6. After an interrupt no new call is made, and the report keeps the answers that had come.
7. A check is never sent more often than `--attempts` allows.
8. No two calls share a connection.

## Other rules
- The report follows the order of the checks file, except that a prerequisite moves ahead of the
  first check that needs it. A check's violations are sorted.
- A check is for one bay.
- A plan is refused if it repeats a bay or a container, puts two containers in one slot, or has a
  negative position or a weight that isn't a whole number above 0.
- The checks are refused if there are none, an id is repeated, a bay or a prerequisite is unknown,
  or prerequisites form a cycle.
- Either file is refused for an unknown field, or a name that's blank or has control characters.
- Both services' addresses have to be set, even if the checks need only one.
- A status that isn't 200 or temporary is `no answer`, with no retry. So is an answer that can't be
  read, is over 16 MiB, names another check, or passes while listing violations.
- A status other than 200 decides an attempt by itself. So a 503 whose body then stalls is a
  temporary error, and not a timeout.
- An answer with no stated length counts as a broken connection if it's empty, or is a JSON object
  that doesn't end.
- A TLS handshake times out after 25 s, even if `--timeout` is longer.
- `--parallel` isn't lowered to fit the limit on open files. 256 fits in the usual 1,024. With too
  few, there's a warning, and checks get no answer.
- After a signal, a check is `interrupted` if it was ready, in flight or waiting to be tried again.
  Those behind it are `skipped`.
- A signal that comes while the report is waiting for a slow reader cuts the report short.
