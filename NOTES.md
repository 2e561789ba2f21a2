# Notes

## Rules that must always hold
1. A check is never sent to a service until all of its prerequisites have passed.
2. A check never counts as passed unless its service said that this check passed.
3. A skipped check names every original failure or timeout behind it, however many skips lie in
   between, and names nothing else.
4. The same outcomes give the same report, byte for byte, in whatever order they came.
5. Every check whose prerequisites pass gets its turn, whatever happens to the others. With `--bay`,
   that's every check that's in a chosen bay, or that one of those needs.
6. After an interrupt no new call is begun, however many checks are ready, and the report keeps the
   answers that had come.
7. A check is never sent more often than `--attempts` allows.
8. No two calls share a connection.
9. The report names every bay that lacks a check that it's due, and no other.
10. A failure that a service reports is never hidden, and a pass with anything in its violations
    never counts.
11. Neither service has more than `--parallel` checks running, and a ready check never waits for the
    other service's places.
12. A verdict is reused only if that service gave it for the same question, and it wasn't too old
    when the run started.
13. A kept pass never counts while one of its check's prerequisites hasn't passed.
14. If the services always give the same verdict on the same question, a finished run's report is
    the same with `--answers` as without.
15. No run that exits with 2 creates or changes the answers file, and one that's killed leaves the
    old file or the new one, whole.
16. The report lists each of the chosen bays' checks, once.
17. Choosing bays never drops another bay's verdict from the answers file. Age still does, since
    `--max-age` applies to every bay's verdicts.
18. Without `--bay`, every check is run, listed and counted.
19. Whatever order runs save in, a verdict in the file is never replaced by an older one, nor lost
    except for its date.
20. A verdict that one run has forgotten is never put back by another that only read it.
21. No run waits for another's calls.
22. Work on other checks' questions never uses up an attempt's time.

## Other rules
- The report follows the order of the checks file, except that a prerequisite moves ahead of the
  first check that needs it. A check's violations are sorted.
- `no answer` and `interrupted` are root causes, as failures and timeouts are.
- A check that runs out of attempts has timed out if any attempt did.
- A check is for one bay. It covers just its own kind in that bay, whatever its outcome.
- A bay with any container is due a stack weight check and a lashing check. If a container has a
  hazard class, its bay is also due a segregation check.
- Each kind that's missing somewhere gets a `Not checked:` line, even after a signal. The order is
  stack weight, lashing, segregation, with the bays rising. The result and exit code ignore them.
- A plan is refused if it repeats a bay or a container, puts two containers in one slot, or has a
  negative position or a weight that isn't a whole number above 0.
- The checks are refused if there are none, an id is repeated, a bay or a prerequisite is unknown,
  or prerequisites form a cycle.
- Either file is refused for an unknown field, or a name that's blank or has control characters.
- Both services' addresses have to be set, even if the checks need only one.
- A status that isn't 200 or temporary is `no answer`, with no retry. So is an answer that can't be
  read, isn't valid JSON in UTF-8, is over 16 MiB, names another check, or passes with any
  `violations` but null or `[]`.
- An answer's unknown fields are ignored, even a misspelled `violations`.
- `"violations": null` means the same as leaving the field out.
- A failure is `failed`, and isn't tried again, whatever its `violations` holds. The texts in a list
  are shown. Anything else adds one last line, `some violations can't be read`.
- A failure that repeats `violations` counts, with the texts of each list. Such a pass is
  `no answer`.
- A status other than 200 decides an attempt by itself. So a 503 whose body then stalls is a
  temporary error, and not a timeout.
- An answer with no stated length counts as a broken connection if it's empty, or is a JSON object
  that doesn't end.
- A paused terminal can hold up calls, and their time runs on.
- A TLS handshake times out after 25 s, even if `--timeout` is longer.
- Stack weight and lashing share one service's places, and segregation has the other's, even if both
  have the same address. A check keeps its place while it waits to be tried again.
- Each service's calls, and their retries, are prepared and begun one at a time, and then run side
  by side. A check keeps its place while it waits for that. Calls in flight still share the network
  and the processors.
- `--parallel` isn't lowered to fit the limit on open files. 256 makes up to 512 calls at once, and
  needs about 530 open files over http and 600 over https, so it fits in the usual 1,024. With too
  few, there's a warning, and checks get no answer.
- After a signal, a check is `interrupted` if it was ready, in flight or waiting to be tried again.
  Those behind it are `skipped`.
- A signal that comes while the files are still being read ends the run, with no report or save.
- A signal that comes while the report is waiting for a slow reader cuts the report short.
- The plan and the checks are checked in full, then the chosen bays, the answers file and the
  addresses. A chosen bay is refused if it isn't in the plan or has no checks, and the lowest such
  bay is named. A negative `--bay` is a wrong option, and is refused before any file is read.
- With `--bay`, a prerequisite in another bay is run, at any distance, but isn't listed or counted
  in the report. If it alone fails, the result is `inconclusive`, with exit code 3.
- With `--bay`, segregation is still asked with the dangerous goods of the whole ship.
- With `--bay`, the counts on standard error include the prerequisites in other bays, whose verdicts
  are kept and reused like any others.
- The answers file is empty only if it has no bytes. Its folder isn't made, so a missing one shows
  when saving fails. Saving also fails if it's a pipe or a device, such as /dev/null.
- Whether a verdict is young enough to reuse is judged once, when the answers file has been read.
  One that reaches `--max-age` later in the run is still reused. What a save drops for its age is
  judged as of the program's start, however long the files took to read.
- A run that's killed before it saves forgets nothing, even with `--max-age 0s`.
- Of two failures with the same date, the one that was saved first stays.
- Saves take turns, by a lock on a hidden file beside the answers file. A run that's suspended in
  the middle of its save holds up the others' saves until it goes on or ends.
- Lines of detail are kept as they came. So if a service quotes its own key in a violation, the
  answers file shows it, as the report does. The program itself writes no address there.
- A hazard class that's listed twice makes another question than one that's listed once.
- Two addresses are the same if their calls go to the same URL, query included. So a slash at the
  end doesn't matter, but another name for the same host does.
- A check counts as asked once its first attempt begins, whatever comes of it. One that's skipped,
  or has made no call when a signal comes, counts as neither asked nor reused.
- The answers are saved, and the counts printed, before the report is written. So both happen even
  if it can't be.
- After a signal, saving gets 4 s, and then counts as failed. If the disk hangs altogether, the
  signal ends the run after 5 s, with no report.
