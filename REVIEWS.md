# Reviews

## 2027-01-06
Tried, on the built program: each way of framing, cutting off and stalling a response, over http and
https; services that close silently or serve one connection at a time; a signal at each stage of a
call, and two in a row; full, closed and slow outputs; odd names, addresses and options; few open
files; and dense, long and cyclic prerequisites. Five slips were planted to see what the claims
permit. All five passed `stet prove`, and now none does.

No false pass or wrong list of root causes was found. These bugs were, and are fixed, worst first:

| The service | The right answer | What the program did |
|-|-|-|
| Passes all, but serves one connection at a time, or closes each without saying so | All pass, whatever the timing | 7 of 20 timed out. In the second case, with `--attempts 1`, half got no answer |
| Answers over https with no length and no close_notify | Its verdict, as over http | Called it unavailable |
| Takes 11 s over the TLS handshake, with `--timeout 1m` | Its verdict | Timed out at 10 s |
| Sends a web page with no length | Unreadable, with no retry | Retried, and called it unavailable |
| Sends a 302 that breaks off, or a 503 with huge headers | The status decides | Retried the 302, and not the 503 |

Tried, and left for the owner to decide: NOTES.md's questions on unchecked bays, a hung service's
share of `--parallel` and unreadable violations, and its lines on slow handshakes, open files and a
signal during the report.
