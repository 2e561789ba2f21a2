# Reviews

## 2027-01-06
Tried, on the built program: each way of framing, cutting off and stalling a response, over http and
https; services that close silently or serve one connection at a time; a signal at each stage of a
call, and two in a row; full, closed and slow outputs; odd names, addresses and options; few open
files; and dense, long and cyclic prerequisites. Five slips were planted to see what the claims
permit. All five passed `stet prove`, and now none does.

No false pass or wrong list of root causes was found. These bugs were, and are fixed, worst first:

| The service | The right answer | What the program did |
|-|-|-|
| Passes all, but serves one connection at a time, or closes each without saying so | All pass, whatever the timing | 7 of 20 timed out. In the second case, with `--attempts 1`, half got no answer |
| Answers over https with no length and no close_notify | Its verdict, as over http | Called it unavailable |
| Takes 11 s over the TLS handshake, with `--timeout 1m` | Its verdict | Timed out at 10 s |
| Sends a web page with no length | Unreadable, with no retry | Retried, and called it unavailable |
| Sends a 302 that breaks off, or a 503 with huge headers | The status decides | Retried the 302, and not the 503 |

Tried, and left for the owner to decide: NOTES.md's questions on unchecked bays, a hung service's
share of `--parallel` and unreadable violations, and its lines on slow handshakes, open files and a
signal during the report.

## 2027-01-07
Tried, on the built program, with `--answers` and `--bay` above all:
- 900 random runs against a separate model, with the plan edited and reordered between runs that
  shared an answers file. The statuses, root causes, calls, counts and exit codes all matched.
- An answers file that's a link, a pipe, another input or an output, is replaced during the run,
  can't be saved, or has dates from the year 1 to 9999; two runs at once; a kill, `nohup` and a
  suspended run; and 140 signals at random moments.
- Odd bays, names, addresses, verdicts, violations and `Retry-After`s, and a service that responds
  before it has read the question.
- 24,000 containers of dangerous goods (2 s), a chain of 20,000 checks (18 s, then 0.1 s), a million
  kept verdicts (1 s), and 8 million prerequisites behind 400 failures (29 s, with `--bay`).

**No bug was found.** These cases follow the written rules but could hurt a planner, so they're for
the owner to decide, worst first. Each uses the example's plan.

1. **A pass can come back after a newer failure.** With `--answers`, `w2` (bay 2) passes, and then
   the service's rules change. While a slow `--bay 6` run is going, `--bay 2 --max-age 0s` finds that
   `w2` now fails. The slow run saves last, so the next `--bay 2` reuses the old pass and exits with
   0, with no warning. Likewise, a `--max-age 0s` run that's killed forgets nothing. Is "the last to
   save wins" still right, now that planners may work on different bays at once?
2. **Two runs on different bays lose one bay's verdicts.** `--bay 2` and `--bay 6` run at once with
   one answers file, and the next full run says `1 reused, 1 asked`. The same rule allows that, but
   NOTES.md's rule 17 reads as if it couldn't happen.
3. **A failure can look like an outage.** A failure whose violation has a Latin-1 `°`, a raw tab or
   `NaN` isn't JSON, so it's `no answer`, with exit code 3 and none of its violations. So is one
   that's over 16 MiB. And if only another bay's prerequisite fails, `--bay` gives `inconclusive`
   and 3, without the violation (NOTES.md's first question).

Harmless: prerequisites that move ahead in the report come in the order of `needs`, and not of the
file. So `final` (needs `b`, `a`), `a`, `b` are listed as `b`, `a`, `final`.

Two slips were planted to see what the claims permit: ignoring all that the answers file holds, and
reporting a check that timed out as `no answer`. Both pass `stet prove`, and the tests catch each.
README.md called both rules proved.

## 2027-01-07, a second review
Tried, on the built program, where the reviews above hadn't looked:
- With `--timeout 5m`, a service that's silent for 130 s before reading, before answering, in its
  headers or in its body, or that sends heartbeats or 102s, over http and https. A slow connect, a
  plan from a slow pipe, and a report that's left unread for 200 s.
- TLS 1.2, client certificates, a wrong name, IPv6, a killed TLS helper, and 256 hung handshakes at
  one service while the other works. No message showed an address's key.
- Ctrl-C, Ctrl-S and a hangup on a real terminal, signals to the process group, and signals while
  many questions are being prepared.
- Odd extra fields and verdicts in an answer, every Unicode code point in a kept violation, odd
  numbers and repeated fields in both files, extreme times, a save that runs out of room, and
  100,000 checks (27 s).

No false pass or wrong list of root causes was found. **There's one bug, and its harm is small.**

### New calls are made after a signal
- **Input:** The plan has 50 bays of 480 containers, each with `"hazard_classes": ["3"]`. The checks
  are `gate` (lashing) and one segregation check for each bay, which needs `gate`. Both services
  pass everything at once, and the dangerous goods one notes when each call comes. Run with
  `--parallel 64`, and send SIGINT 20 ms after `gate` is answered.
- **The right answer:** No more calls. NOTES.md's rule 6 says "After an interrupt no new call is
  made", and README.md says that it drops its calls.
- **What the program did:** It opened 47 new connections in the 0.2 s after the signal, and then
  sent 15 to 24 whole questions, in each of three runs. The report's checks were `interrupted`.

It grows with `--parallel` and the dangerous goods. The last two rows have five checks for each bay,
and the signal comes after 100 ms. In the first two it comes after 2 ms.

| Containers of dangerous goods | `--parallel` | After the signal |
|-|-|-|
| 1,200 of 24,000 | 8 | 4 or 5 questions, within 3 ms |
| 1,200 of 24,000 | 64 | 47 to 49 questions, within 25 ms |
| 24,000 | 256 | About 226 connections, and then over 100 questions, up to 1 s later |
| 200,000, which no real ship has | 256 | It ends after 5 s with no report, and saves no answers |

### For the owner to decide
1. **A check can time out because the program itself was busy.** Take that plan, with 250
   segregation checks and `--parallel 256 --timeout 500ms --attempts 1`. About 160 are `timed out`,
   with `no response in time`, although over 100 of their questions never reached the service. With
   `--parallel 8`, or the default timeout, all pass. Likewise, if the terminal is paused by Ctrl-S,
   one line on standard error stops all calls, and https calls to a healthy service then time out.
   There, a second attempt passed them.
2. **A pass with a misspelled `violations` counts.** `{"check": "a", "verdict": "passed",
   "violation": "too heavy"}` passes, as does one with `Violations`. An answer's unknown fields are
   ignored, which neither README.md nor NOTES.md says.

Harmless: a weight of `24000.0` is refused, with a clear message. If the terminal is closed, the run
saves its answers and exits with 4, rather than by SIGHUP.

## Since then
The two cases of runs that share an answers file, the calls after a signal and the timeouts from
preparing questions are fixed. The owner settled the other questions above as the program behaved,
and they're now rules in NOTES.md.
