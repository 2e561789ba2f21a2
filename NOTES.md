# Notes

## Rules that must always hold
1. A check is never sent to a service, and its kept verdict never counts, until all of its
   prerequisites have passed.
2. A check never counts as passed unless its service said that this check passed, with nothing in
   its violations. A failure that a service reports is never hidden.
3. A skipped check names every original failure or timeout behind it, however many skips lie in
   between, and names nothing else.
4. The same outcomes give the same report, byte for byte, in whatever order they came. So if the
   services always give the same verdict on the same question, a finished run's report is the same
   with `--answers` as without.
5. The report lists each of the chosen bays' checks, once. Each of those, and each check that they
   need, gets its turn if its prerequisites pass, whatever happens to the others.
6. The report names every bay that lacks a check that it's due, and no other.
7. After an interrupt no new call is begun, however many checks are ready, and the report keeps the
   answers that had come.
8. A check is never sent more often than `--attempts` allows.
9. No two calls share a connection.
10. Neither service has more than `--parallel` checks running, and a ready check never waits for the
    other service's places.
11. Work on other checks' questions never uses up an attempt's time.
12. A verdict is reused only if that service gave it for the same question, and it wasn't too old
    when the run started.
13. No run that exits with 2 creates or changes the answers file, and one that's killed leaves the
    old file or the new one, whole.
14. Whichever bays runs choose, and in whatever order they save, a verdict in the file is never
    replaced by an older one, nor lost except for its date. One that a run has forgotten is never
    put back by another that only read it.
15. No run waits for another's calls.

## Other rules
These are the ones that neither SPEC.md nor README.md gives.

### The input
- A plan is refused if it repeats a bay or a container, puts two containers in one slot, or has a
  negative position or a weight that isn't a whole number above 0.
- The checks are refused if there are none, an id is repeated, a bay or a prerequisite is unknown,
  or prerequisites form a cycle.
- Either file is refused for an unknown field, or a name that's blank or has control characters.
- The options are checked first, and a negative `--bay` is a wrong option. Then come the plan, the
  checks, the chosen bays, the answers file and the addresses, in that order.

### The report
- The report follows the order of the checks file, except that a prerequisite moves ahead of the
  first check that needs it. A check's violations are sorted.
- A check keeps its bay out of its kind's `Not checked:` line, whatever its outcome. Those lines are
  printed even after a signal.

### Calls and answers
- A status that isn't 200 or temporary is `no answer`, with no retry. So is an answer that can't be
  read, is too large, names another check, or is a pass that doesn't count.
- A status other than 200 decides an attempt by itself. So a 503 whose body then stalls is a
  temporary error, and not a timeout.
- A failure is never tried again. Its `"violations": null` means the same as leaving the field out.
  If any of its violations can't be read, one last line says so.
- A failure that repeats `violations` counts, with the texts of each list. Such a pass is
  `no answer`.
- An answer with no stated length counts as a broken connection if it's empty, or is a JSON object
  that doesn't end.
- A TLS handshake times out after 25 s, even if `--timeout` is longer.
- With `--bay`, segregation is still asked with the dangerous goods of the whole ship.

### Running at once
- Each service has its own `--parallel` places, even if both have the same address.
- Each service's calls, and their retries, are prepared and begun one at a time, and then run side
  by side, sharing the network and the processors. A check keeps its place while it waits for that,
  or to be tried again.
- `--parallel` isn't lowered to fit the limit on open files. 256 makes up to 512 calls at once, and
  needs about 530 open files over http and 600 over https, so it fits in the usual 1,024. With too
  few, there's a warning, and checks get no answer.

### Signals
- A signal that comes while the files are still being read ends the run, with no report or save.
- A signal that comes while the report is waiting for a slow reader cuts the report short.
- After a signal, saving gets 4 s, and then counts as failed. If the disk hangs altogether, the
  signal ends the run after 5 s, with no report.

### The answers file
- The answers file is empty only if it has no bytes. Its folder isn't made, so a missing one shows
  when saving fails. Saving also fails if it's a pipe or a device, such as /dev/null.
- Whether a verdict is young enough to reuse is judged once, when the answers file has been read.
  One that reaches `--max-age` later in the run is still reused.
- Of two failures with the same date, the one that was saved first stays.
- Saves take turns, by a lock on a hidden file beside the answers file. A run that's suspended in
  the middle of its save holds up the others' saves until it goes on or ends.
- Lines of detail are kept as they came. So if a service quotes its own key in a violation, the
  answers file shows it, as the report does.
- A hazard class that's listed twice makes another question than one that's listed once.
- Two addresses are the same if their calls go to the same URL, query included. So a slash at the
  end doesn't matter, but another name for the same host does.
- A check counts as asked once its first attempt begins, whatever comes of it. One that's skipped,
  or has made no call when a signal comes, counts as neither asked nor reused.
- With `--bay`, the counts include the prerequisites in other bays, whose verdicts are kept and
  reused like any others.
- The answers are saved, and the counts printed, before the report is written. So both happen even
  if it can't be.
