#!/usr/bin/env python3
"""Runs the built program, $PROGRAM, with many checks ready at once, and with large questions."""
import collections
import contextlib
import pathlib
import re
import signal
import sys
import time

sys.dont_write_bytecode = True
from real_calls import check, save, services, start


def save_ship(containers_per_bay, checks_per_bay):
    """50 bays of dangerous goods, whose segregation checks all become ready when `gate` passes."""
    def container(bay, n):
        return dict(id=f"PTRU{bay:02}{n:05}", row=n // 20, tier=n % 20, weight_kg=3000, hazard_classes=["3"])

    bays = [{"number": bay, "containers": [container(bay, n) for n in range(containers_per_bay)]} for bay in range(50)]
    checks = [check(f"g{bay}-{n}", ["gate"], "segregation", bay) for bay in range(50) for n in range(checks_per_bay)]
    return save("plan", {"vessel": "Giant", "bays": bays}), save("checks", {"checks": [check("gate", bay=0), *checks]})


def quick_service():
    """Returns a service that passes each question as soon as it has read it."""
    class Quick(services.Handler):
        connections, asked = [], collections.Counter()

        def handle(self):
            self.connections.append(self.client_address)
            with contextlib.suppress(OSError):  # The program may drop the call.
                super().handle()

        def do_POST(self):
            size = int(self.headers["content-length"])
            question = self.rfile.read(size)
            if len(question) < size:
                return

            # Decoding it all would make the service slow.
            name = re.match(rb'\{"check":"(.*?)"', question)[1].decode()
            self.asked[name] += 1
            self.respond(200, {"check": name, "verdict": "passed"})

    return Quick


def wait_for_calls(process, service, count):
    while len(service.connections) < count:
        assert process.poll() is None, process.returncode
        time.sleep(0.001)


def is_signal_pending(process):
    status = pathlib.Path(f"/proc/{process.pid}/status")
    return status.exists() and not re.search(r"ShdPnd:\s*0+\n", status.read_text())


def interrupt(process, service):
    """Sends SIGINT, expects no more calls but one that was being opened, and returns the report.

    On a busy machine, the program gets the signal late and the service sees connections late. So once
    the program has the signal, it's stopped until the service has seen all of its earlier ones.
    """
    try:
        process.send_signal(signal.SIGINT)
        while process.poll() is None and is_signal_pending(process):
            pass

        process.send_signal(signal.SIGSTOP)
        before = None
        while before != len(service.connections):
            before = len(service.connections)
            time.sleep(0.5)

        process.send_signal(signal.SIGCONT)
        report, _ = process.communicate(timeout=60)
    finally:
        process.kill()

    time.sleep(0.2)
    assert len(service.connections) - before <= 1, f"{len(service.connections) - before} calls after the signal"
    assert process.returncode == -signal.SIGINT, process.returncode
    assert "\nResult: inconclusive (" in report, report
    return report


def test_interrupt():
    """The report is printed and the answers are saved, and only calls that began count as asked."""
    for containers, checks, places in [(480, 1, "64"), (4000, 5, "256")]:
        kept, service = pathlib.Path(f"kept-{containers}"), quick_service()
        with services.serving(service) as environment, open("log", "w") as log:
            files = save_ship(containers, checks)
            process = start(environment, *files, "--parallel", places, "--answers", kept, log=log)
            wait_for_calls(process, service, 2)
            time.sleep(0.02)
            report = interrupt(process, service)

        passed = re.findall(r"^passed +(\S+)", report, re.MULTILINE)
        assert "gate" in passed and set(passed) <= set(service.asked), report
        assert report.count("\ninterrupted ") == 1 + 50 * checks - len(passed), report
        assert kept.read_text().count('"passed"') == len(passed)
        asked = int(re.fullmatch(r"stowcheck: 0 reused, (\d+) asked\n", pathlib.Path("log").read_text())[1])
        assert asked - len(service.connections) in (0, 1), asked


test_interrupt()
