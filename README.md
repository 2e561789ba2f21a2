# stowcheck

Runs dependent checks on a ship's stow plan in parallel, by calling two HTTP services. Its report
names the root causes of every skipped check, and is the same in whatever order the answers came.

## Running it

    stet build
    python3 example/services.py tmp/main example/plan.json example/checks.json

example/services.py is a toy stand-in for both services. To use real ones, set `WEIGHT_LASHING_URL`
and `DANGEROUS_GOODS_URL`, and run `tmp/main PLAN CHECKS`. The example prints:

    Stow plan checks for Petrel

    passed       weight-02 (stack weight, bay 2)
    failed       weight-06 (stack weight, bay 6)
                   row 1 weighs 87000 kg, over the limit of 80000 kg
    failed       goods-02 (segregation, bay 2)
                   PTRU1000026 (class 3) is too near PTRU1000068 (class 5.1)
    skipped      lashing-06 (lashing, bay 6)
                   root cause: weight-06 (failed)
    skipped      lashing-02 (lashing, bay 2)
                   root cause: weight-06 (failed)
                   root cause: goods-02 (failed)

    Not checked: segregation in bay 6
    Result: failed (1 passed, 2 failed, 2 skipped)

A check can also be `timed out`, `no answer` or `interrupted`. [plan.json](example/plan.json) and
[checks.json](example/checks.json) show every field. Only `hazard_classes` and `needs` are optional.

A bay with any container is due a stack weight check and a lashing check, and one with dangerous
goods a segregation check too. The `Not checked:` lines name the bays for which the checks file has
no such check. They don't change the result or the exit code.

| Option | Default | |
|-|-|-|
| `--parallel N` | 8 | How many checks run at once for each service, from 1 to 256 |
| `--timeout TIME` | 10s | The time limit for each attempt |
| `--attempts N` | 3 | How many times a check may be tried |
| `--answers FILE` | | Where to keep verdicts between runs |
| `--max-age TIME` | 24h | Kept verdicts that are at least this old are forgotten. It needs `--answers` |
| `--bay N` | every bay | Check just this bay. It may be given several times |

Stack weight and lashing share one N, and segregation has the other. Neither borrows from the other,
so a service that hangs holds up only its own checks and those that need them.

| Exit code | |
|-|-|
| 0 | Every check that the report lists passed |
| 1 | At least one of them failed |
| 2 | A file, an option or an address is wrong, and no call was made |
| 3 | No listed check failed, but some timed out, got no answer or were skipped |
| 4 | The report couldn't be written |

At SIGINT, SIGTERM or SIGHUP it drops its calls, prints the report so far, and ends by that signal.

## Checking some of the bays

With `--bay N`, the report, its counts, the result and the exit code cover just that bay's checks.
Give it once for each bay, in any order. The `Not checked:` lines are still for the whole ship.

    python3 example/services.py tmp/main example/plan.json example/checks.json --bay 6

That asks only about weight-06, and prints:

    Stow plan checks for Petrel, bay 6

    failed       weight-06 (stack weight, bay 6)
                   row 1 weighs 87000 kg, over the limit of 80000 kg
    skipped      lashing-06 (lashing, bay 6)
                   root cause: weight-06 (failed)

    Not checked: segregation in bay 6
    Result: failed (1 failed, 1 skipped)

A check still runs only after all of its prerequisites pass, so those in other bays are run too. They
aren't listed or counted in the report, and one that doesn't pass shows only as a root cause. Here
lashing-02 needs bay 6's checks, so `--bay 2` can't pass until they do. If weight-06 is all that
fails, bay 2's result is `inconclusive`, and `--bay 6` shows what's wrong.

Both files are still checked in full. A chosen bay that isn't in the plan, or has no checks, is
refused with exit code 2.

## Checking again

With `--answers FILE`, a run keeps its passes and failures, and the next asks only about what
changed. The toy services get a new address each time they start, so these two runs share one start:

    python3 example/services.py sh -c '
      tmp/main example/plan.json example/checks.json --answers tmp/kept.json
      tmp/main example/plan.json example/checks.json --answers tmp/kept.json'

Both print the report above, but the second makes no calls. Standard error has a line from each:

    stowcheck: 0 reused, 3 asked
    stowcheck: 3 reused, 0 asked

A verdict is reused if the vessel, the check's id, kind and bay, the bay's containers and the
service's address are all the same. For segregation, so must the dangerous goods in the other bays
be. The order of things in the files doesn't matter, nor do a check's `needs`. A kept verdict counts
only once its check's prerequisites have passed in this run, and takes none of `--parallel`'s places.

A verdict stays in FILE, used or not, until a run starts and finds it too old or dated in the future.
Its age counts from when the service answered. **The program can't tell when a service's own rules
change.** `--max-age 0s` starts afresh. None of this depends on `--bay`, so runs with and without it
reuse each other's verdicts, and `--max-age` applies to every bay's.

A missing or empty FILE has no verdicts. One that can't be read, is cut short or isn't an answers
file is refused with exit code 2. FILE is saved when the calls end, even after a signal. If that
fails, the run says so, and its report and exit code stay the same. If two runs share FILE, the last
to save wins. Each question is saved as a SHA-256 digest, so FILE doesn't show an address or its key.

## The services

| A check's `kind` | The call |
|-|-|
| `stack_weight` | `POST $WEIGHT_LASHING_URL/checks/stack-weight` |
| `lashing` | `POST $WEIGHT_LASHING_URL/checks/lashing` |
| `segregation` | `POST $DANGEROUS_GOODS_URL/checks/segregation` |

The request is `{"check": ID, "vessel": NAME, "bay": BAY}`, with the bay as it is in the plan. For
segregation it also has `other_bays`, with just their containers of dangerous goods. A call must be
safe to repeat. The answer has status 200, and is one of:

    {"check": ID, "verdict": "passed"}
    {"check": ID, "verdict": "failed", "violations": ["row 1 is too heavy"]}

A pass counts only if its `violations` is left out, null or an empty list. A failure counts whatever
that holds. The texts in its list are shown, and anything else as `some violations can't be read`.

A timeout, a refused or broken connection, and the statuses 408, 429, 500, 502, 503 and 504 are
logged on standard error and tried again. The wait starts at 0.5 s and doubles up to 8 s, less a
random part of up to half. A `Retry-After` of up to a minute is obeyed, and a longer one ends the
check's attempts. Every call counts toward `--attempts`, and has a connection of its own.

## What's proved and what's tested

Proved, for every input:
- **The checks.** If the checks file is accepted, the full list has each of its checks once,
  with just the kind, bay and prerequisites that were written, and no others. The proof starts from
  the decoded JSON. That a sound file is accepted, and the order of the list, are only tested.
- **The chosen bays** are accepted exactly when each is in the plan and has a check, and otherwise
  the lowest wrong one is picked. The list that's run has each of their checks once, in the full
  list's order, with all of its prerequisites at any distance, and nothing else. Without `--bay`,
  it's the full list. A check in it that fails is either in a chosen bay, or is a root cause of one
  that is. The words of a refusal, and of the bays in the report's first line, are only tested.
- **The schedule** hands out a check only when all of its prerequisites are recorded as passed, and
  never twice. It never has more than `--parallel` checks running for a service, and hands one out
  whenever one is due and its own service has a free place. It's over exactly when every check whose
  prerequisites passed has had its turn. Two schedules that are over, and got the same answers, have
  the same outcomes, in whatever order those came. Which service a kind belongs to is only tested.
- **Reuse.** A check with a kept verdict is never handed out, so it takes no place. It has that
  verdict as its outcome exactly when all of its prerequisites have passed. If each kept verdict is
  the one that a call gives, a finished schedule has the same outcomes as one that makes every call.
- **The kept verdicts.** A run starts with exactly those in FILE that are younger than `--max-age`
  and not dated in the future, and each check is offered the one under its question's digest. Before
  the report, the run tries to save them all, with each new pass and failure. Only a call adds or
  changes a verdict or its date. What's saved reads back the same. No file changes without
  `--answers`, or in a run that's refused. Only tested: that two digests are equal just when the
  questions are the same, that the date is when the service answered, which files are refused, that
  a save is all or nothing, and the counts on standard error.
- **A worker** asks once about the check that it was handed, and records what came of it under that
  check. Nothing else uses the network. That there's a worker for every place, and that they wake up
  and keep going until the schedule is over, are only tested.
- **Asking about a check** gives a pass exactly when a 200 response came which, as it was decoded,
  names that check, says that it passed and lists no violations. It gives a failure exactly when
  such a response says that it failed, whatever its violations. Decoding, which violations are
  shown, and what's sent where, are only tested.
- **The attempts.** The HTTP client is given at most `--attempts` calls for a check, each limited to
  `--timeout`, and marked as not to be resent or to share a connection. If they run out, the check
  has timed out exactly when one of them did. That the client obeys, which errors are tried again,
  and the waits are only tested.
- **The root causes** of a check are exactly those behind it, at any distance, that didn't pass
  although their own prerequisites did. Each is listed once, in the checks' order.
- **The unchecked bays** of a kind are exactly those that are due such a check and have none in the
  full list. Each is listed once, in rising order. A kind gets a line above `Result:` exactly when
  it has any, in the order stack weight, lashing, segregation. What the line says is only tested.
- **The report** depends only on the plan, the checks, the chosen bays and the outcomes. It lists
  each of the chosen bays' checks once, and no others, or every check without `--bay`. Its text
  gives each the status of its outcome, or `skipped` exactly when a prerequisite didn't pass. A
  skipped check lists its root causes with their statuses, and has at least one. The lines of
  detail, the names of the kinds and the counts in the last line are only tested.
- **The result** is a pass exactly when every listed check passed, and a failure exactly when one of
  them failed. A run that writes its report and gets no signal exits with 0 or 1 in just those
  cases. The other exit codes are only tested.

The proofs are about calls that return, and take the claims of Stet's libraries as given.

Checked on every run: each check follows its prerequisites in the list, an outcome is recorded only
for a check that's running, and the report is for the list and kept verdicts that were scheduled.

Also only tested: reading the plan, the options and their defaults, the 16 MiB limit on an answer,
and all that follows a signal. The tests compare the whole command with a simple model, with and
without a signal or `--bay`, and run it under simulated faults. Scripts, which need python3 and
openssl, run the built program over real http and https, and on 24,000 containers and 20,000 checks.
