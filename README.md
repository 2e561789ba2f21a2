# stowcheck

Runs dependent checks on a ship's stow plan in parallel, by calling two HTTP services. Its report
names the root causes of every skipped check, and is the same in whatever order the answers came.

## Running it

    stet build
    python3 example/services.py tmp/main example/plan.json example/checks.json

example/services.py is a toy stand-in for both services. To use real ones, set `WEIGHT_LASHING_URL`
and `DANGEROUS_GOODS_URL`, and run `tmp/main PLAN CHECKS`. The example prints:

    Stow plan checks for Petrel

    passed       weight-02 (stack weight, bay 2)
    failed       weight-06 (stack weight, bay 6)
                   row 1 weighs 87000 kg, over the limit of 80000 kg
    failed       goods-02 (segregation, bay 2)
                   PTRU1000026 (class 3) is too near PTRU1000068 (class 5.1)
    skipped      lashing-06 (lashing, bay 6)
                   root cause: weight-06 (failed)
    skipped      lashing-02 (lashing, bay 2)
                   root cause: weight-06 (failed)
                   root cause: goods-02 (failed)

    Result: failed (1 passed, 2 failed, 2 skipped)

A check can also be `timed out`, `no answer` or `interrupted`. [plan.json](example/plan.json) and
[checks.json](example/checks.json) show every field. Only `hazard_classes` and `needs` are optional.

| Option | Default | |
|-|-|-|
| `--parallel N` | 8 | How many checks run at once, from 1 to 256 |
| `--timeout TIME` | 10s | The time limit for each attempt |
| `--attempts N` | 3 | How many times a check may be tried |

| Exit code | |
|-|-|
| 0 | Every check passed |
| 1 | At least one check failed |
| 2 | A file, an option or an address is wrong, and no call was made |
| 3 | No check failed, but some timed out or got no answer |
| 4 | The report couldn't be written |

At SIGINT, SIGTERM or SIGHUP it drops its calls, prints the report so far, and ends by that signal.

## The services

| A check's `kind` | The call |
|-|-|
| `stack_weight` | `POST $WEIGHT_LASHING_URL/checks/stack-weight` |
| `lashing` | `POST $WEIGHT_LASHING_URL/checks/lashing` |
| `segregation` | `POST $DANGEROUS_GOODS_URL/checks/segregation` |

The request is `{"check": ID, "vessel": NAME, "bay": BAY}`, with the bay as it is in the plan. For
segregation it also has `other_bays`, with just their containers of dangerous goods. A call must be
safe to repeat. The answer has status 200, and is one of:

    {"check": ID, "verdict": "passed"}
    {"check": ID, "verdict": "failed", "violations": ["row 1 is too heavy"]}

A timeout, a refused or broken connection, and the statuses 408, 429, 500, 502, 503 and 504 are
logged on standard error and tried again. The wait starts at 0.5 s and doubles up to 8 s, less a
random part of up to half. A `Retry-After` of up to a minute is obeyed, and a longer one ends the
check's attempts.

## What's proved and what's tested

Proved, for every input:
- The schedule hands out a check only when all of its prerequisites are recorded as passed.
- Asking about a check gives a pass only if a whole 200 response came which, as it was decoded,
  names that check, says that it passed and lists no violations.
- The root causes found for a check are exactly those behind it, at any distance, that didn't pass
  although their own prerequisites did. Each is listed once, in the checks' order, and a check with
  a prerequisite that didn't pass has at least one.
- Recording one outcome changes no other, so the order of recording leaves no trace in them.
- The overall result is a pass exactly when every check passed, and a failure exactly when one failed.

Checked on every run: the checks are put in an order in which each follows its prerequisites.

Only tested: reading the files and decoding answers; that the workers send what the schedule hands
out and record it under the right check; that every ready check gets one turn; timeouts, retries and
signals; the exit codes; and the report's text, including that it's the same whatever the timing.
The tests compare the whole command with a simple model, and run it under simulated faults. A script
also runs the built program on 24,000 containers and 20,000 checks.
