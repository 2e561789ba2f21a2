#!/usr/bin/env python3
"""Runs the built program, $PROGRAM, with many checks ready at once, and with large questions."""
import contextlib
import email.utils
import pathlib
import random
import re
import signal
import sys
import time

sys.dont_write_bytecode = True
from harness import Handler, expect_result, serving
from ships import save_dangerous_ship


def quick_handler(is_busy_at_first=False):
    """Returns a handler that passes each question as soon as it has read it.

    If it's busy at first, it has the segregation checks come back at one moment, 4 s after the first.
    """
    class Quick(Handler):
        retry_dates = []

        def handle(self):
            with contextlib.suppress(OSError):  # The program may drop the call.
                super().handle()

        def do_POST(self):
            size = int(self.headers["content-length"])
            question = self.rfile.read(size)
            if len(question) < size:
                return

            # Decoding it all would make the service slow.
            name = re.match(rb'\{"check":"(.*?)"', question)[1].decode()
            self.calls[name] += 1
            if is_busy_at_first and name != "gate" and self.calls[name] == 1:
                self.retry_dates.append(email.utils.formatdate(time.time() + 4, usegmt=True))
                head = f"HTTP/1.1 503 Busy\r\nretry-after: {self.retry_dates[0]}\r\ncontent-length: 0\r\n\r\n"
                self.wfile.write(head.encode())
            else:
                self.respond(200, {"check": name, "verdict": "passed"})

    return Quick


def wait_for_calls(process, service, count):
    while len(service.connections) < count:
        assert process.poll() is None, process.returncode
        time.sleep(0.001)


def is_signal_pending(process):
    status = pathlib.Path(f"/proc/{process.pid}/status")
    return status.exists() and not re.search(r"ShdPnd:\s*0+\n", status.read_text())


def interrupt(process, service):
    """Sends SIGINT, expects no more calls but one that was being opened, and returns the report.

    On a busy machine, the program gets the signal late and the service sees connections late. So once
    the program has the signal, it's stopped until the service has seen all of its earlier ones.
    """
    try:
        process.send_signal(signal.SIGINT)
        while process.poll() is None and is_signal_pending(process):
            pass

        process.send_signal(signal.SIGSTOP)
        before = None
        while before != len(service.connections):
            before = len(service.connections)
            time.sleep(0.5)

        process.send_signal(signal.SIGCONT)
        report, _ = process.communicate(timeout=60)
    finally:
        process.kill()

    time.sleep(0.2)
    assert len(service.connections) - before <= 1, f"{len(service.connections) - before} calls after the signal"
    assert process.returncode == -signal.SIGINT, process.returncode
    assert "\nResult: inconclusive (" in report, report
    return report


def test_interrupt():
    """The report is printed and the answers are saved, and only calls that began count as asked."""
    for containers, checks, places in [(480, 1, "64"), (4000, 5, "256")]:
        kept = pathlib.Path(f"kept-{containers}")
        with serving(quick_handler()) as service, open("log", "w") as log:
            files = save_dangerous_ship(containers, checks)
            process = service.start(*files, "--parallel", places, "--answers", kept, log=log)
            wait_for_calls(process, service, 2)
            time.sleep(0.02)
            report = interrupt(process, service)

        passed = re.findall(r"^passed +(\S+)", report, re.MULTILINE)
        assert "gate" in passed and set(passed) <= set(service.calls), report
        assert report.count("\ninterrupted ") == 1 + 50 * checks - len(passed), report
        assert kept.read_text().count('"passed"') == len(passed)
        asked = int(re.fullmatch(r"stowcheck: 0 reused, (\d+) asked\n", pathlib.Path("log").read_text())[1])
        assert asked - len(service.connections) in (0, 1), asked


def test_interrupt_anywhere():
    """No call is begun, whatever the questions' size and the places, for first attempts or retries."""
    cases = [(containers, places, False) for containers in [1, 50, 480] for places in ["1", "8", "256"]]
    for containers, places, is_retry in cases + [(1, "256", True), (480, "256", True)]:
        calls = random.randint(2, 40) + 256 * is_retry
        print(f"{containers} containers a bay, --parallel {places}, signal after {calls} calls", flush=True)
        with serving(quick_handler(is_retry)) as service, open("log", "w") as log:
            files = save_dangerous_ship(containers, 200)  # So many that the run can't end before the signal.
            process = service.start(*files, "--parallel", places, "--timeout", "1m", log=log)
            wait_for_calls(process, service, calls)
            interrupt(process, service)


def test_timeouts():
    """A healthy service isn't blamed, however many checks are ready."""
    with serving(quick_handler()) as service:
        options = ["--parallel", "256", "--timeout", "500ms", "--attempts", "1"]
        expect_result(service.start(*save_dangerous_ship(480, 5), *options), 0, "passed (251 passed)")
    assert len(service.calls) == 251


def test_timeouts_anywhere():
    """Nor is it over https, when retries come together, or when one question takes long to prepare."""
    ships = [(480, 5, "500ms", False), (480, 5, "500ms", True), (4000, 1, "2s", False)]
    for https in [False, True]:
        for containers, checks, timeout, is_retry in ships:
            print(f"{containers} containers a bay, https: {https}, retries: {is_retry}", flush=True)
            with serving(quick_handler(is_retry), https) as service, open("log", "w") as log:
                options = ["--parallel", "256", "--timeout", timeout, "--attempts", str(1 + is_retry)]
                process = service.start(*save_dangerous_ship(containers, checks), *options, log=log)
                expect_result(process, 0, f"passed ({1 + 50 * checks} passed)")
            assert "time" not in pathlib.Path("log").read_text()


test_interrupt()
test_interrupt_anywhere()
test_timeouts()
test_timeouts_anywhere()
