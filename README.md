# stowcheck

Runs dependent checks on a ship's stow plan in parallel, by calling two HTTP services. Its report
names the root causes of every skipped check, and is the same in whatever order the answers came.

## Running it

    stet build
    python3 example/services.py tmp/main example/plan.json example/checks.json

example/services.py is a toy stand-in for both services. To use real ones, set `WEIGHT_LASHING_URL`
and `DANGEROUS_GOODS_URL`, and run `tmp/main PLAN CHECKS`. The example prints:

    Stow plan checks for Petrel

    passed       weight-02 (stack weight, bay 2)
    failed       weight-06 (stack weight, bay 6)
                   row 1 weighs 87000 kg, over the limit of 80000 kg
    failed       goods-02 (segregation, bay 2)
                   PTRU1000026 (class 3) is too near PTRU1000068 (class 5.1)
    skipped      lashing-06 (lashing, bay 6)
                   root cause: weight-06 (failed)
    skipped      lashing-02 (lashing, bay 2)
                   root cause: weight-06 (failed)
                   root cause: goods-02 (failed)

    Not checked: segregation in bay 6
    Result: failed (1 passed, 2 failed, 2 skipped)

A check can also be `timed out`, `no answer` or `interrupted`. [plan.json](example/plan.json) and
[checks.json](example/checks.json) show every field. Only `hazard_classes` and `needs` are optional.

A bay with any container is due a stack weight check and a lashing check, and one with dangerous
goods a segregation check too. The `Not checked:` lines name the bays for which the checks file has
no such check. They don't change the result or the exit code.

| Option | Default | |
|-|-|-|
| `--parallel N` | 8 | How many checks run at once for each service, from 1 to 256 |
| `--timeout TIME` | 10s | The time limit for each attempt |
| `--attempts N` | 3 | How many times a check may be tried |
| `--answers FILE` | | Where to keep verdicts between runs |
| `--max-age TIME` | 24h | Kept verdicts that are at least this old are forgotten. It needs `--answers` |
| `--bay N` | every bay | Check just this bay. It may be given several times |

Stack weight and lashing share one N, and segregation has the other. Neither borrows from the other,
so a service that hangs holds up only its own checks and those that need them.

| Exit code | |
|-|-|
| 0 | Every check that the report lists passed |
| 1 | At least one of them failed |
| 2 | A file, an option or an address is wrong, and no call was made |
| 3 | No listed check failed, but some timed out, got no answer or were skipped |
| 4 | The report couldn't be written |

At SIGINT, SIGTERM or SIGHUP it drops its calls and begins no more, prints the report so far, and
ends by that signal.

## Checking some of the bays

With `--bay N`, the report, its counts, the result and the exit code cover just that bay's checks.
Give it once for each bay, in any order. The `Not checked:` lines are still for the whole ship.

    python3 example/services.py tmp/main example/plan.json example/checks.json --bay 6

That asks only about weight-06, and prints:

    Stow plan checks for Petrel, bay 6

    failed       weight-06 (stack weight, bay 6)
                   row 1 weighs 87000 kg, over the limit of 80000 kg
    skipped      lashing-06 (lashing, bay 6)
                   root cause: weight-06 (failed)

    Not checked: segregation in bay 6
    Result: failed (1 failed, 1 skipped)

A check still runs only after all of its prerequisites pass, so those in other bays are run too. They
aren't listed or counted in the report, and one that doesn't pass shows only as a root cause. Here
lashing-02 needs bay 6's checks, so `--bay 2` can't pass until they do. If weight-06 is all that
fails, bay 2's result is `inconclusive`, and `--bay 6` shows what's wrong.

Both files are still checked in full. A chosen bay that isn't in the plan, or has no checks, is
refused with exit code 2.

## Checking again

With `--answers FILE`, a run keeps its passes and failures, and the next asks only about what
changed. The toy services get a new address each time they start, so these two runs share one start:

    python3 example/services.py sh -c '
      tmp/main example/plan.json example/checks.json --answers tmp/kept.json
      tmp/main example/plan.json example/checks.json --answers tmp/kept.json'

Both print the report above, but the second makes no calls. Standard error has a line from each:

    stowcheck: 0 reused, 3 asked
    stowcheck: 3 reused, 0 asked

A verdict is reused if the vessel, the check's id, kind and bay, the bay's containers and the
service's address are all the same. For segregation, so must the dangerous goods in the other bays
be. The order of things in the files doesn't matter, nor do a check's `needs`. A kept verdict counts
only once its check's prerequisites have passed in this run, and takes none of `--parallel`'s places.

A verdict stays in FILE, used or not, until a later one replaces it, or a run starts and finds it
too old or dated in the future. Its age counts from when the service answered. **The program can't
tell when a service's own rules change.** `--max-age 0s` starts afresh. None of this depends on
`--bay`, so runs with and without it reuse each other's verdicts, and `--max-age` applies to every
bay's.

A missing or empty FILE has no verdicts. One that can't be read, is cut short or isn't an answers
file is refused with exit code 2. FILE is saved when the calls end, even after a signal. If that
fails, the run says so, and its report and exit code stay the same. Each question is saved as a
SHA-256 digest, so FILE doesn't show an address or its key. A run that's killed before it saves
forgets nothing, even with `--max-age 0s`, so it has to be run again.

Several runs may share FILE at once, and none waits for another's calls:
- A run adds the verdicts from its own calls to FILE as it is when it saves. It never puts back one
  that it only read. Runs that save at the same moment lose nothing.
- Of two verdicts on one question, the one given later stays. At a tie, a failure beats a pass.
- A run drops what was too old when it started, or what it then found dated in the future. It never
  drops for age a verdict that was given after it started.
- If by then FILE can't be read, or isn't an answers file, it's left alone and saving fails.
- A run's report and counts come from what it read at its start, and from its own calls.

## The services

| A check's `kind` | The call |
|-|-|
| `stack_weight` | `POST $WEIGHT_LASHING_URL/checks/stack-weight` |
| `lashing` | `POST $WEIGHT_LASHING_URL/checks/lashing` |
| `segregation` | `POST $DANGEROUS_GOODS_URL/checks/segregation` |

The request is `{"check": ID, "vessel": NAME, "bay": BAY}`, with the bay as it is in the plan. For
segregation it also has `other_bays`, with just their containers of dangerous goods. A call must be
safe to repeat. The answer has status 200, and is one of:

    {"check": ID, "verdict": "passed"}
    {"check": ID, "verdict": "failed", "violations": ["row 1 is too heavy"]}

A pass counts only if its `violations` is left out, null or an empty list. A failure counts whatever
that holds. The texts in its list are shown, and anything else as `some violations can't be read`.
But an answer that isn't valid JSON in UTF-8, or is over 16 MiB, is `no answer`, even if it says
that the check failed. An answer's unknown fields are ignored, even a misspelled `violations`, so a
pass that has one still counts.

A timeout, a refused or broken connection, and the statuses 408, 429, 500, 502, 503 and 504 are
logged on standard error and tried again. The wait starts at 0.5 s and doubles up to 8 s, less a
random part of up to half. A `Retry-After` of up to a minute is obeyed, and a longer one ends the
check's attempts. Every call counts toward `--attempts`, and has a connection of its own. Its
`--timeout` starts once its question is ready, and preparing other questions doesn't hold it up. A
paused terminal, as by Ctrl-S, can hold up calls, and their time runs on.

Reading other checks' answers may use up an attempt's time, if many very large ones come at once. It
took 250 failures of 40,000 violations each to cause timeouts with `--timeout 500ms`. With 2,000
violations each, there were none.

## What's proved and what's tested

The proofs start from decoded JSON. Reading the plan, the checks and the answers file, and decoding
a service's answer, are only tested. From there on, these are proved for every input:
- **The checks.** If the checks file is accepted, each of its checks is taken once, with just the
  kind, bay and prerequisites that were written, and none is added. That a sound file is accepted,
  and the checks' order, are only tested.
- **The chosen bays** are accepted exactly when each is in the plan and has a check. Otherwise the
  lowest wrong one is refused. A run takes each of their checks once, in the full report's order,
  with all of their prerequisites at any distance, and nothing else. Without `--bay`, it takes every
  check. A prerequisite that fails in another bay is always a root cause of a chosen check.
- **When a check starts.** It starts only after all of its prerequisites have passed, and never
  twice. No service has more than `--parallel` checks running, and a ready check may start whenever
  its own service has fewer. The work counts as finished exactly when every check whose prerequisites
  passed has had its turn. Two finished runs that got the same answers have the same outcomes, in
  whatever order those came. Only tested: which service a kind belongs to, and that the program does
  start each check as soon as it may, and keeps going until the work is finished.
- **What a service said.** What comes of a check's calls is recorded under that check, and nothing
  else uses the network. A call gives a pass exactly when a whole 200 response names that check, says
  that it passed and lists no violations. It gives a failure exactly when a whole 200 response names
  that check and says that it failed. Which violations are shown, and what's sent where, are only
  tested.
- **The attempts.** The HTTP client is given at most `--attempts` calls for a check, each limited to
  `--timeout`, and marked as not to be resent or to share a connection. A check is `timed out` only
  if one of its attempts timed out. Only tested: that it's always `timed out` if they run out and
  one did, that the client obeys, which errors are tried again, the waits, and that work on other
  checks' questions doesn't use up an attempt's time.
- **Reusing a verdict.** A check with a kept verdict makes no call, and doesn't count toward
  `--parallel`. That verdict is its outcome exactly when all of its prerequisites have passed. If
  each kept verdict is the one that a call would give, a finished run has the same outcomes as one
  that makes every call.
- **Keeping verdicts.** Of the verdicts that were read, a run starts with exactly those that are
  younger than `--max-age` and not dated in the future. Before the report, it tries to save each
  pass and failure from its own calls, and no others. No file changes without `--answers`, or in a
  run that's refused. Only tested: that a verdict is reused just when the question is the same, that
  its date is when the service answered, and the counts on standard error.
- **Sharing the file.** A save works out the new contents from the old, in a form that decodes to
  the same verdicts. A verdict that was there is lost only if it was too old at the run's start, was
  found dated in the future, or gives way to a later one, or to a failure at a tie. Those that were
  too old or found in the future don't stay. The run's own are added unless one that's there is to
  stay by the same rule, and nothing else is added. Only tested: that the old contents are the
  file's at that moment and the new are what's written, that saves take turns and are all or
  nothing, and that the start is read from the clock before any file.
- **The root causes** of a check are exactly the checks behind it, at any distance, that didn't pass
  although their own prerequisites did. Each is listed once, in the checks' order.
- **The unchecked bays** of a kind are exactly those that are due such a check and have none in the
  checks file. Each is listed once, in rising order. A kind gets a line above `Result:` exactly when
  it has any, in the order stack weight, lashing, segregation. What the line says is only tested.
- **The report** depends only on the plan, the checks, the chosen bays and the outcomes. It lists
  each of the chosen bays' checks once, and no others, or every check without `--bay`. Each has the
  status of its outcome, or `skipped` exactly when a prerequisite didn't pass. A skipped check lists
  its root causes with their statuses, and has at least one. The bays in the first line, the lines
  of detail, the names of the kinds and the counts in the last line are only tested.
- **The result** is a pass exactly when every listed check passed, and a failure exactly when one of
  them failed. A run that writes its report and gets no signal exits with 0 or 1 in just those
  cases. The other exit codes are only tested.

The proofs don't rule out a crash or a hang, and they take the claims of Stet's libraries as given.

Checked on every run: each check is listed after its prerequisites, an outcome is recorded only for
a check that's running, and the report is for the checks and kept verdicts that the run began with.

Also only tested: the options and their defaults, the words of a refusal, the 16 MiB limit on an
answer, and all that follows a signal. The tests compare the whole command with a simple model, with
and without a signal or `--bay`, and run it under simulated faults. Overlapping runs are compared
with a model of the answers file. Scripts, which need python3 and openssl, run the built program
over real http and https, on 20,000 checks, and on 200,000 containers.
