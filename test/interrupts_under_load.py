#!/usr/bin/env python3
"""Signals the built program, $PROGRAM, while many checks with large questions are ready at once."""
import pathlib
import random
import re
import signal
import sys
import time

sys.dont_write_bytecode = True
from harness import quick_handler, serving
from ships import save_dangerous_ship


def wait_for_calls(process, service, count):
    while len(service.connections) < count:
        assert process.poll() is None, process.returncode
        time.sleep(0.001)


def is_signal_pending(process):
    status = pathlib.Path(f"/proc/{process.pid}/status")
    return status.exists() and not re.search(r"ShdPnd:\s*0+\n", status.read_text())


def interrupt(process, service):
    """Sends SIGINT, expects no more calls but one that was being opened, and returns the report.

    On a busy machine, the program gets the signal late and the service sees connections late. So once
    the program has the signal, it's stopped until the service has seen all of its earlier ones.
    """
    try:
        process.send_signal(signal.SIGINT)
        while process.poll() is None and is_signal_pending(process):
            pass

        process.send_signal(signal.SIGSTOP)
        before = None
        while before != len(service.connections):
            before = len(service.connections)
            time.sleep(0.5)

        process.send_signal(signal.SIGCONT)
        report, _ = process.communicate(timeout=60)
    finally:
        process.kill()

    time.sleep(0.2)
    assert len(service.connections) - before <= 1, f"{len(service.connections) - before} calls after the signal"
    assert process.returncode == -signal.SIGINT, process.returncode
    assert "\nResult: inconclusive (" in report, report
    return report


def test_interrupt():
    """The report is printed and the answers are saved, and only calls that began count as asked."""
    for containers, checks, places in [(480, 1, "64"), (4000, 5, "256")]:
        kept = pathlib.Path(f"kept-{containers}")
        with serving(quick_handler()) as service, open("log", "w") as log:
            files = save_dangerous_ship(containers, checks)
            process = service.start(*files, "--parallel", places, "--answers", kept, log=log)
            wait_for_calls(process, service, 2)
            time.sleep(0.02)
            report = interrupt(process, service)

        passed = re.findall(r"^passed +(\S+)", report, re.MULTILINE)
        assert "gate" in passed and set(passed) <= set(service.calls), report
        assert report.count("\ninterrupted ") == 1 + 50 * checks - len(passed), report
        assert kept.read_text().count('"passed"') == len(passed)
        asked = int(re.fullmatch(r"stowcheck: 0 reused, (\d+) asked\n", pathlib.Path("log").read_text())[1])
        assert asked - len(service.connections) in (0, 1), asked


def test_interrupt_anywhere():
    """No call is begun, whatever the questions' size and the places, for first attempts or retries."""
    cases = [(containers, places, False) for containers in [1, 50, 480] for places in ["1", "8", "256"]]
    for containers, places, is_retry in cases + [(1, "256", True), (480, "256", True)]:
        calls = random.randint(2, 40) + 256 * is_retry
        print(f"{containers} containers a bay, --parallel {places}, signal after {calls} calls", flush=True)
        with serving(quick_handler(is_retry)) as service, open("log", "w") as log:
            files = save_dangerous_ship(containers, 200)  # So many that the run can't end before the signal.
            process = service.start(*files, "--parallel", places, "--timeout", "1m", log=log)
            wait_for_calls(process, service, calls)
            interrupt(process, service)


test_interrupt()
test_interrupt_anywhere()
