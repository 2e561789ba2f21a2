#!/usr/bin/env python3
"""Runs the built program, $PROGRAM, with many checks ready at once, and with large questions."""
import collections
import contextlib
import email.utils
import pathlib
import random
import re
import signal
import sys
import time

sys.dont_write_bytecode = True
from real_calls import check, expect_result, save, services, serving_https, start


def save_ship(containers_per_bay, checks_per_bay):
    """50 bays of dangerous goods, whose segregation checks all become ready when `gate` passes."""
    def container(bay, n):
        return dict(id=f"PTRU{bay:02}{n:05}", row=n // 20, tier=n % 20, weight_kg=3000, hazard_classes=["3"])

    bays = [{"number": bay, "containers": [container(bay, n) for n in range(containers_per_bay)]} for bay in range(50)]
    checks = [check(f"g{bay}-{n}", ["gate"], "segregation", bay) for bay in range(50) for n in range(checks_per_bay)]
    return save("plan", {"vessel": "Giant", "bays": bays}), save("checks", {"checks": [check("gate", bay=0), *checks]})


def quick_service(is_busy_at_first=False):
    """Returns a service that passes each question as soon as it has read it.

    If it's busy at first, it has the segregation checks come back at one moment, 4 s after the first.
    """
    class Quick(services.Handler):
        connections, asked = [], collections.Counter()
        retry_dates = []

        def handle(self):
            self.connections.append(self.client_address)
            with contextlib.suppress(OSError):  # The program may drop the call.
                super().handle()

        def do_POST(self):
            size = int(self.headers["content-length"])
            question = self.rfile.read(size)
            if len(question) < size:
                return

            # Decoding it all would make the service slow.
            name = re.match(rb'\{"check":"(.*?)"', question)[1].decode()
            self.asked[name] += 1
            if is_busy_at_first and name != "gate" and self.asked[name] == 1:
                self.retry_dates.append(email.utils.formatdate(time.time() + 4, usegmt=True))
                head = f"HTTP/1.1 503 Busy\r\nretry-after: {self.retry_dates[0]}\r\ncontent-length: 0\r\n\r\n"
                self.wfile.write(head.encode())
            else:
                self.respond(200, {"check": name, "verdict": "passed"})

    return Quick


def wait_for_calls(process, service, count):
    while len(service.connections) < count:
        assert process.poll() is None, process.returncode
        time.sleep(0.001)


def is_signal_pending(process):
    status = pathlib.Path(f"/proc/{process.pid}/status")
    return status.exists() and not re.search(r"ShdPnd:\s*0+\n", status.read_text())


def interrupt(process, service):
    """Sends SIGINT, expects no more calls but one that was being opened, and returns the report.

    On a busy machine, the program gets the signal late and the service sees connections late. So once
    the program has the signal, it's stopped until the service has seen all of its earlier ones.
    """
    try:
        process.send_signal(signal.SIGINT)
        while process.poll() is None and is_signal_pending(process):
            pass

        process.send_signal(signal.SIGSTOP)
        before = None
        while before != len(service.connections):
            before = len(service.connections)
            time.sleep(0.5)

        process.send_signal(signal.SIGCONT)
        report, _ = process.communicate(timeout=60)
    finally:
        process.kill()

    time.sleep(0.2)
    assert len(service.connections) - before <= 1, f"{len(service.connections) - before} calls after the signal"
    assert process.returncode == -signal.SIGINT, process.returncode
    assert "\nResult: inconclusive (" in report, report
    return report


def test_interrupt():
    """The report is printed and the answers are saved, and only calls that began count as asked."""
    for containers, checks, places in [(480, 1, "64"), (4000, 5, "256")]:
        kept, service = pathlib.Path(f"kept-{containers}"), quick_service()
        with services.serving(service) as environment, open("log", "w") as log:
            files = save_ship(containers, checks)
            process = start(environment, *files, "--parallel", places, "--answers", kept, log=log)
            wait_for_calls(process, service, 2)
            time.sleep(0.02)
            report = interrupt(process, service)

        passed = re.findall(r"^passed +(\S+)", report, re.MULTILINE)
        assert "gate" in passed and set(passed) <= set(service.asked), report
        assert report.count("\ninterrupted ") == 1 + 50 * checks - len(passed), report
        assert kept.read_text().count('"passed"') == len(passed)
        asked = int(re.fullmatch(r"stowcheck: 0 reused, (\d+) asked\n", pathlib.Path("log").read_text())[1])
        assert asked - len(service.connections) in (0, 1), asked


def test_interrupt_anywhere():
    """No call is begun, whatever the questions' size and the places, for first attempts or retries."""
    cases = [(containers, places, False) for containers in [1, 50, 480] for places in ["1", "8", "256"]]
    for containers, places, is_retry in cases + [(1, "256", True), (480, "256", True)]:
        service, calls = quick_service(is_retry), random.randint(2, 40) + 256 * is_retry
        print(f"{containers} containers a bay, --parallel {places}, signal after {calls} calls", flush=True)
        with services.serving(service) as environment, open("log", "w") as log:
            files = save_ship(containers, 200)  # So many that the run can't end before the signal.
            process = start(environment, *files, "--parallel", places, "--timeout", "1m", log=log)
            wait_for_calls(process, service, calls)
            interrupt(process, service)


def test_timeouts():
    """A healthy service isn't blamed, however many checks are ready."""
    service = quick_service()
    with services.serving(service) as environment:
        options = ["--parallel", "256", "--timeout", "500ms", "--attempts", "1"]
        expect_result(start(environment, *save_ship(480, 5), *options), 0, "passed (251 passed)")
    assert len(service.asked) == 251


def test_timeouts_anywhere():
    """Nor is it over https, when retries come together, or when one question takes long to prepare."""
    ships = [(480, 5, "500ms", False), (480, 5, "500ms", True), (4000, 1, "2s", False)]
    for serving in [services.serving, serving_https]:
        for containers, checks, timeout, is_retry in ships:
            print(f"{containers} containers a bay, {serving.__name__}, retries: {is_retry}", flush=True)
            with serving(quick_service(is_retry)) as environment, open("log", "w") as log:
                options = ["--parallel", "256", "--timeout", timeout, "--attempts", str(1 + is_retry)]
                process = start(environment, *save_ship(containers, checks), *options, log=log)
                expect_result(process, 0, f"passed ({1 + 50 * checks} passed)")
            assert "time" not in pathlib.Path("log").read_text()


test_interrupt()
test_interrupt_anywhere()
test_timeouts()
test_timeouts_anywhere()
