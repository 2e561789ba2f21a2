# stowcheck

stowcheck helps a ship's planner find out whether a stow plan is safe to load. A *stow plan* says
where each container sits on the ship, bay by bay. A *bay* is one crosswise slice of the cargo
space. Within a bay, a container's *row* is its place across the ship, and its *tier* is its level.

The planner lists the checks to make. Each is for one bay, and is of one of three kinds:
- A **stack weight** check asks whether any stack of containers is too heavy.
- A **lashing** check asks whether the rods that secure the containers can hold them.
- A **segregation** check asks whether dangerous goods that mustn't meet are far enough apart.

stowcheck doesn't judge these itself. It asks two HTTP services, one for weight and lashing and one
for dangerous goods, and has many checks running at once. A check may have *prerequisites*, which
are other checks that have to pass first. If one doesn't pass, the check is skipped, and the report
names the *root causes*, which are the checks where the trouble began. The report is the same in
whatever order the answers came.

## Running it

These commands build the program and run it on the example:

    stet build
    python3 example/services.py tmp/main example/plan.json example/checks.json

example/services.py is a toy stand-in for both services, which runs the command that follows it. To
use real services, set both `WEIGHT_LASHING_URL` and `DANGEROUS_GOODS_URL` to their addresses, even
if your checks need only one, and run `tmp/main PLAN CHECKS`.

The first file is the plan. In [example/plan.json](example/plan.json), two containers have
`hazard_classes`, which say what sorts of dangerous goods they hold:

    {
      "vessel": "Petrel",
      "bays": [
        {
          "number": 2,
          "containers": [
            {"id": "PTRU1000010", "row": 1, "tier": 82, "weight_kg": 24000},
            {"id": "PTRU1000026", "row": 1, "tier": 84, "weight_kg": 12000, "hazard_classes": ["3"]}
          ]
        },
        {
          "number": 6,
          "containers": [
            {"id": "PTRU1000031", "row": 1, "tier": 82, "weight_kg": 30000},
            {"id": "PTRU1000047", "row": 1, "tier": 84, "weight_kg": 29000},
            {"id": "PTRU1000052", "row": 1, "tier": 86, "weight_kg": 28000},
            {"id": "PTRU1000068", "row": 2, "tier": 82, "weight_kg": 18000, "hazard_classes": ["5.1"]}
          ]
        }
      ]
    }

The second file has the checks. In [example/checks.json](example/checks.json), `needs` lists a
check's prerequisites:

    {
      "checks": [
        {"id": "weight-02", "kind": "stack_weight", "bay": 2},
        {"id": "weight-06", "kind": "stack_weight", "bay": 6},
        {"id": "goods-02", "kind": "segregation", "bay": 2},
        {"id": "lashing-06", "kind": "lashing", "bay": 6, "needs": ["weight-06"]},
        {"id": "lashing-02", "kind": "lashing", "bay": 2, "needs": ["weight-02", "goods-02", "lashing-06"]}
      ]
    }

These files show every field, and only `hazard_classes` and `needs` may be left out. The run prints
this report, and exits with 1:

    Stow plan checks for Petrel

    passed       weight-02 (stack weight, bay 2)
    failed       weight-06 (stack weight, bay 6)
                   row 1 weighs 87000 kg, over the limit of 80000 kg
    failed       goods-02 (segregation, bay 2)
                   PTRU1000026 (class 3) is too near PTRU1000068 (class 5.1)
    skipped      lashing-06 (lashing, bay 6)
                   root cause: weight-06 (failed)
    skipped      lashing-02 (lashing, bay 2)
                   root cause: weight-06 (failed)
                   root cause: goods-02 (failed)

    Not checked: segregation in bay 6
    Result: failed (1 passed, 2 failed, 2 skipped)

## Reading the report

| A check's status | What it means |
|-|-|
| `passed` | Its service said that it passed. |
| `failed` | Its service said that it failed. The violations that it found are listed below. |
| `timed out` | It ran out of attempts, and at least one of them timed out. |
| `no answer` | Its service was unavailable, or sent something that isn't a verdict. |
| `interrupted` | A signal came while it was ready, in flight or waiting to be tried again. |
| `skipped` | A prerequisite didn't pass, so it wasn't sent. Its root causes are listed below. |

A root cause may have any status but `passed` and `skipped`.

A bay with any container is due a stack weight check and a lashing check, and one with dangerous
goods is due a segregation check too. The `Not checked:` lines name the bays for which the checks
file has no such check. They don't change the result or the exit code.

| Exit code | What it means |
|-|-|
| 0 | Every check that the report lists passed, and the result is `passed` |
| 1 | At least one of them failed, and the result is `failed` |
| 2 | A file, an option or an address is wrong, and no call was made |
| 3 | None failed, but some timed out, got no answer or were skipped. The result is `inconclusive` |
| 4 | The report couldn't be written |

At SIGINT (Ctrl-C), SIGTERM or SIGHUP, the program drops its calls and begins no more, prints the
report so far, and ends by that signal.

## Options

| Option | Default | What it sets |
|-|-|-|
| `--parallel N` | 8 | How many checks run at once for each service, from 1 to 256 |
| `--timeout TIME` | 10s | The time limit for each attempt |
| `--attempts N` | 3 | How many times a check may be tried |
| `--answers FILE` | | Where to keep verdicts between runs |
| `--max-age TIME` | 24h | The age at which a kept verdict is forgotten. It needs `--answers` |
| `--bay N` | every bay | A bay to check. It may be given several times |

Stack weight and lashing share one service's `--parallel` places, and segregation has the other's.
Neither borrows from the other, so a service that hangs holds up only its own checks and those that
need them.

## Checking some of the bays

With `--bay N`, the report, its counts, the result and the exit code cover just that bay's checks.
Give it once for each bay, in any order. The `Not checked:` lines are still for the whole ship.

    python3 example/services.py tmp/main example/plan.json example/checks.json --bay 6

That asks only about weight-06, and prints:

    Stow plan checks for Petrel, bay 6

    failed       weight-06 (stack weight, bay 6)
                   row 1 weighs 87000 kg, over the limit of 80000 kg
    skipped      lashing-06 (lashing, bay 6)
                   root cause: weight-06 (failed)

    Not checked: segregation in bay 6
    Result: failed (1 failed, 1 skipped)

A check still runs only after all of its prerequisites pass, so those in other bays are run too. They
aren't listed or counted in the report, and one that doesn't pass shows only as a root cause. Here
lashing-02 needs bay 6's checks, so `--bay 2` can't pass until they do. If weight-06 is all that
fails, bay 2's result is `inconclusive`, and `--bay 6` shows what's wrong.

Both files are still checked in full. A chosen bay that isn't in the plan, or has no checks, is
refused with exit code 2.

## Checking again

A *verdict* is a service's pass or failure. With `--answers FILE`, a run keeps its verdicts, and the
next run asks only about what changed. The toy services get a new address each time they start, so
these two runs share one start:

    python3 example/services.py sh -c '
      tmp/main example/plan.json example/checks.json --answers tmp/kept.json
      tmp/main example/plan.json example/checks.json --answers tmp/kept.json'

Both print the full report, but the second makes no calls. Standard error has a line from each:

    stowcheck: 0 reused, 3 asked
    stowcheck: 3 reused, 0 asked

A verdict is reused if the vessel, the check's id, kind and bay, the bay's containers and the
service's address are all the same. For segregation, the dangerous goods in the other bays have to
be the same too. The order of things in the files doesn't matter, nor do a check's `needs`. A kept
verdict counts only once its check's prerequisites have passed in this run, and takes none of
`--parallel`'s places.

A verdict stays in FILE, used or not, until a later one replaces it, or a run starts and finds it
too old or dated in the future. Its age counts from when the service answered. **The program can't
tell when a service's own rules change.** `--max-age 0s` starts afresh. None of this depends on
`--bay`, so runs with and without it reuse each other's verdicts, and `--max-age` applies to every
bay's.

A missing or empty FILE has no verdicts. One that can't be read, is cut short or isn't an answers
file is refused with exit code 2. FILE is saved when the calls end, even after a signal. If that
fails, the run says so, and its report and exit code stay the same. Each question is saved as a
SHA-256 digest, so FILE doesn't show an address or its key. A run that's killed before it saves
forgets nothing, even with `--max-age 0s`, so it has to be run again.

Several runs may share FILE at once, and none waits for another's calls:
- A run adds the verdicts from its own calls to FILE as it is when it saves. It never puts back one
  that it only read. Runs that save at the same moment lose nothing.
- Of two verdicts on one question, the one given later stays. At a tie, a failure beats a pass.
- A run drops what was too old when it started, or what it then found dated in the future. It never
  drops for age a verdict that was given after it started.
- If by then FILE can't be read, or isn't an answers file, it's left alone and saving fails.
- A run's report and counts come from what it read at its start, and from its own calls.

## The services

| A check's `kind` | The call |
|-|-|
| `stack_weight` | `POST $WEIGHT_LASHING_URL/checks/stack-weight` |
| `lashing` | `POST $WEIGHT_LASHING_URL/checks/lashing` |
| `segregation` | `POST $DANGEROUS_GOODS_URL/checks/segregation` |

The request is `{"check": ID, "vessel": NAME, "bay": BAY}`, with the bay as it is in the plan. For
segregation it also has `other_bays`, with just their containers of dangerous goods. A call must be
safe to repeat. The answer has status 200, and is one of:

    {"check": ID, "verdict": "passed"}
    {"check": ID, "verdict": "failed", "violations": ["row 1 is too heavy"]}

A pass counts only if its `violations` is left out, null or an empty list. A failure counts whatever
that holds. The texts in its list are shown, and anything else as `some violations can't be read`.
But an answer that isn't valid JSON in UTF-8, or is over 16 MiB, is `no answer`, even if it says
that the check failed. An answer's unknown fields are ignored, even a misspelled `violations`, so a
pass that has one still counts.

A timeout, a refused or broken connection, and the statuses 408, 429, 500, 502, 503 and 504 are
logged on standard error and tried again. The wait starts at 0.5 s and doubles up to 8 s, less a
random part of up to half. A `Retry-After` of up to a minute is obeyed, and a longer one ends the
check's attempts. Every call counts toward `--attempts`, and has a connection of its own. Its
`--timeout` starts once its question is ready, and preparing other questions doesn't hold it up. A
paused terminal, as by Ctrl-S, can hold up calls, and their time runs on.

Reading other checks' answers may use up an attempt's time, if many very large ones come at once. It
took 250 failures of 40,000 violations each to cause timeouts with `--timeout 500ms`. With 2,000
violations each, there were none.

## What's proved and what's tested

### Proved for every input

The proofs start from decoded JSON. They don't rule out a crash or a hang, and they take the claims
of Stet's libraries as given.

- **The checks.** If the checks file is accepted, each of its checks is taken once, with just the
  kind, bay and prerequisites that were written, and none is added.
- **The chosen bays** are accepted exactly when each is in the plan and has a check. Otherwise the
  lowest wrong one is refused. A run takes each of their checks once, in the full report's order,
  with all of their prerequisites at any distance, and nothing else. Without `--bay`, it takes every
  check. A prerequisite that fails in another bay is always a root cause of a chosen check.
- **When a check starts.** It starts only after all of its prerequisites have passed, and never
  twice. No service has more than `--parallel` checks running, and a ready check may start whenever
  its own service has fewer. The work counts as finished exactly when every check whose prerequisites
  passed has had its turn. Two finished runs that got the same answers have the same outcomes, in
  whatever order those came.
- **What a service said.** What comes of a check's calls is recorded under that check, and nothing
  else uses the network. A call gives a pass exactly when a whole 200 response names that check, says
  that it passed and lists no violations. It gives a failure exactly when a whole 200 response names
  that check and says that it failed.
- **The attempts.** The HTTP client is given at most `--attempts` calls for a check, each limited to
  `--timeout`, and marked as not to be resent or to share a connection. A check is `timed out` only
  if one of its attempts timed out.
- **Reusing a verdict.** A check with a kept verdict makes no call, and doesn't count toward
  `--parallel`. That verdict is its outcome exactly when all of its prerequisites have passed. If
  each kept verdict is the one that a call would give, a finished run has the same outcomes as one
  that makes every call.
- **Keeping verdicts.** Of the verdicts that were read, a run starts with exactly those that are
  younger than `--max-age` and not dated in the future. Before the report, it tries to save each
  pass and failure from its own calls, and no others. No file changes without `--answers`, or in a
  run that's refused.
- **Sharing the file.** A save works out the new contents from the old, in a form that decodes to
  the same verdicts. A verdict that was there is lost only if it was too old at the run's start, was
  found dated in the future, or gives way to a later one, or to a failure at a tie. Those that were
  too old or found in the future don't stay. The run's own are added unless one that's there is to
  stay by the same rule, and nothing else is added.
- **The root causes** of a check are exactly the checks behind it, at any distance, that didn't pass
  although their own prerequisites did. Each is listed once, in the checks' order.
- **The unchecked bays** of a kind are exactly those that are due such a check and have none in the
  checks file. Each is listed once, in rising order. A kind gets a line above `Result:` exactly when
  it has any, in the order stack weight, lashing, segregation.
- **The report** depends only on the plan, the checks, the chosen bays and the outcomes. It lists
  each of the chosen bays' checks once, and no others, or every check without `--bay`. Each has the
  status of its outcome, or `skipped` exactly when a prerequisite didn't pass. A skipped check lists
  its root causes with their statuses, and has at least one.
- **The result** is a pass exactly when every listed check passed, and a failure exactly when one of
  them failed. A run that writes its report and gets no signal exits with 0 or 1 in just those
  cases.

### Checked on every run

The program stops with an error if one of these is ever false:
- Each check is listed after its prerequisites.
- An outcome is recorded only for a check that's running.
- The report is for the checks and kept verdicts that the run began with.

### Only tested

- **The input.** Tests cover reading the plan, the checks and the answers file, that a sound file is
  accepted, the checks' order, the options and their defaults, and the words of a refusal.
- **When a check starts.** Tests cover which service a kind belongs to, and that the program does
  start each check as soon as it may, and keeps going until the work is finished.
- **What a service said.** Tests cover what's sent where, decoding an answer, the 16 MiB limit on
  it, and which violations are shown.
- **The attempts.** Tests cover which errors are tried again, the waits, and that the HTTP client
  obeys its limits. They also cover that a check is always `timed out` if its attempts run out and
  one timed out, and that preparing other checks' questions doesn't use up an attempt's time.
- **Keeping verdicts.** Tests cover that a verdict is reused just when the question is the same,
  that its date is when the service answered, and the counts on standard error.
- **Sharing the file.** Tests cover that a save's old contents are the file's at that moment, and
  that the new ones are what's written. They also cover that saves take turns and are all or
  nothing, and that the run's start is read from the clock before any file is.
- **The report.** Tests cover the bays in its first line, the lines of detail, the names of the
  kinds, the words of a `Not checked:` line and the counts in the last line.
- **The ending.** Tests cover the exit codes 2, 3 and 4, and all that follows a signal.

## Working on it

`stet test` runs the tests, and `stet prove` the proofs. Each module in src/ has its tests beside
it. src/main.tests and src/scenes/ run the whole command against fake services and under simulated
faults, and compare it with simple models of the report and of a shared answers file.

`stet test --scripts` also runs the scripts in test/, which need python3 and openssl. They run the
built program over real http and https, on 20,000 checks, and on 200,000 containers.

[SPEC.md](SPEC.md) is the owner's brief, and [NOTES.md](NOTES.md) has the rules that must always
hold, and the finer ones that this page leaves out.
