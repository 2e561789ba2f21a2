#!/usr/bin/env python3
"""Runs the built program, $PROGRAM, over real sockets and with real signals."""
import collections
import contextlib
import json
import pathlib
import signal
import sys
import threading
import time

sys.dont_write_bytecode = True
from harness import CHECKS, PLAN, Handler, check, expect_in_readme, expect_result, save, serving


class Unreliable(Handler):
    """Misbehaves as the check's id says."""

    calls_on_connection = 0

    def answer(self, question):
        name = question["check"]
        attempt = self.calls[name]
        self.calls_on_connection += 1
        if name == "stalls":
            self.wfile.write(b'HTTP/1.1 200 OK\r\ncontent-length: 99\r\n\r\n{"check"')
            self.rfile.read()
        elif name == "breaks-off" and attempt < 3:
            length = b"content-length: 99\r\n" if attempt == 1 else b""
            self.wfile.write(b"HTTP/1.1 200 OK\r\n" + length + b'\r\n{"check"')
            self.close_connection = True
        elif name == "dropped" and attempt == 1:
            self.close_connection = True
        elif name.startswith("no-reuse") and self.calls_on_connection > 1:
            self.close_connection = True
        elif name.startswith("padded"):
            self.respond_padded(name)
        elif name == "busy" and attempt < 3:
            self.respond(503, {})
        else:
            super().answer(question)

    def respond_padded(self, name):
        """Sends a pass and then spaces, so that the body is still a valid pass if it's cut short."""
        _, framing, size = name.split("-")
        body = json.dumps({"check": name, "verdict": "passed"}).encode().ljust(int(size))
        length = f"content-length: {size}\r\n" if framing == "sized" else ""
        self.close_connection = True
        with contextlib.suppress(ConnectionError):  # The program may stop reading at its limit.
            self.wfile.write(f"HTTP/1.1 200 OK\r\nconnection: close\r\n{length}\r\n".encode() + body)


def test_example():
    with serving() as service:
        report = expect_result(service.start(PLAN, CHECKS), 1, "failed (1 passed, 2 failed, 2 skipped)")
    assert "\n\nNot checked: segregation in bay 6\nResult: " in report, report
    for shown in [PLAN.read_text(), CHECKS.read_text(), report]:
        expect_in_readme(shown)


def test_broken_responses():
    checks = save("checks", {"checks": [check("stalls"), check("breaks-off"), check("busy")]})
    with serving(Unreliable) as service:
        process = service.start(PLAN, checks, "--timeout", "2s")
        assert "timed out    stalls" in expect_result(process, 3, "inconclusive (2 passed, 1 timed out)")


def test_dropped_call():
    """A dropped call is one logged attempt, whether it follows another check's call or runs beside it."""
    checks = save("checks", {"checks": [check("a"), check("dropped")]})
    for attempts, exit_code, result in [(1, 3, "inconclusive (1 passed, 1 no answer)"), (2, 0, "passed (2 passed)")]:
        for workers in [1, 2]:
            options = ["--attempts", str(attempts), "--parallel", str(workers)]
            with serving(Unreliable) as service, open("log", "w") as log:
                expect_result(service.start(PLAN, checks, *options, log=log), exit_code, result)
            service.expect_calls("a", *["dropped"] * attempts)
            [logged] = pathlib.Path("log").read_text().splitlines()
            assert logged.startswith(f"stowcheck: dropped: attempt 1 of {attempts}: "), logged


def test_stale_connections():
    """A service that takes only one call on each connection costs no check an attempt."""
    checks = save("checks", {"checks": [check(f"no-reuse-{n}") for n in range(64)]})
    with serving(Unreliable) as service:
        for workers in ["1", "8", "64"]:
            process = service.start(PLAN, checks, "--attempts", "1", "--parallel", workers)
            expect_result(process, 0, "passed (64 passed)")


def test_service_with_one_thread():
    """An idle connection doesn't keep the other checks from a service that serves one at a time."""
    turn = threading.Lock()

    class OneAtATime(Handler):
        def handle(self):
            with turn:
                super().handle()

    checks = save("checks", {"checks": [check(f"c{n}") for n in range(20)]})
    with serving(OneAtATime) as service:
        process = service.start(PLAN, checks, "--attempts", "1")
        expect_result(process, 0, "passed (20 passed)")


def test_framings():
    """An answer means the same over http and https, however its end is marked."""
    class Framing(Handler):
        def answer(self, question):
            name = question["check"]
            framing, content = name.split("-")
            answer = json.dumps({"check": name, "verdict": "failed" if content == "failure" else "passed"})
            whole = "<html>" if content == "nonsense" else answer
            body = whole[:-1] if content == "cut" else whole
            rest = {
                "sized": f"content-length: {len(whole)}\r\n\r\n{body}",
                "chunked": f"transfer-encoding: chunked\r\n\r\n{len(whole):x}\r\n{body}"
                + ("" if content == "cut" else "\r\n0\r\n\r\n"),
                "unsized": f"\r\n{body}",
            }
            self.wfile.write(f"HTTP/1.1 200 OK\r\n{rest[framing]}".encode())
            self.close_connection = True

    endings = {"pass": ("passed", 1), "failure": ("failed", 1), "nonsense": ("no answer", 1), "cut": ("no answer", 2)}
    names = [f"{framing}-{content}" for framing in ["sized", "chunked", "unsized"] for content in endings]
    checks = save("checks", {"checks": [check(name) for name in names]})
    for https in [False, True]:
        with serving(Framing, https) as service:
            process = service.start(PLAN, checks, "--attempts", "2")
            report = expect_result(process, 1, "failed (3 passed, 3 failed, 6 no answer)")
        expected_calls = []
        for name in names:
            status, count = endings[name.split("-")[1]]
            assert f"{status:13}{name} " in report, (name, report)
            expected_calls += [name] * count
        service.expect_calls(*expected_calls)


def test_slow_handshake():
    """A --timeout above the default gives a busy https service longer to take the call."""
    class Busy(Handler):
        def handle(self):
            time.sleep(11)
            super().handle()

    checks = save("checks", {"checks": [check("a")]})
    with serving(Busy, https=True) as service:
        process = service.start(PLAN, checks, "--attempts", "1", "--timeout", "1m")
        expect_result(process, 0, "passed (1 passed)")


def test_most_places():
    """Two services at one address each get 256 calls at once, in the open files that NOTES.md gives."""
    class Crowded(Handler):
        def answer(self, question):
            with lock:
                running[self.path] += 1
                most[self.path] = max(most[self.path], running[self.path])
                if sum(running.values()) == 512:
                    is_full.set()
            is_full.wait(30)
            with lock:
                running[self.path] -= 1
            super().answer(question)

    names = [(f"{kind}-{n}", kind) for kind in ["segregation", "lashing"] for n in range(300)]
    checks = save("checks", {"checks": [check(name, kind=kind) for name, kind in names]})
    plan = save("plan", {"vessel": "Petrel", "bays": [{"number": 2, "containers": []}]})
    options = ["--parallel", "256", "--attempts", "1", "--timeout", "1m"]
    for https, open_files in [(False, 530), (True, 600)]:
        lock, is_full = threading.Lock(), threading.Event()
        running, most = collections.Counter(), collections.Counter()
        with serving(Crowded, https) as service:
            expect_result(service.start(plan, checks, *options, open_files=open_files), 0, "passed (600 passed)")
        assert is_full.is_set() and list(most.values()) == [256, 256], most


def test_largest_answer():
    """An answer of 16 MiB is read. One more byte makes it no answer, and it isn't asked for again."""
    limit = 16 << 20
    for framing in ["sized", "unsized"]:
        largest, too_large = f"padded-{framing}-{limit}", f"padded-{framing}-{limit + 1}"
        checks = save("checks", {"checks": [check(largest), check(too_large)]})
        with serving(Unreliable) as service:
            process = service.start(PLAN, checks, "--timeout", "1m")
            report = expect_result(process, 3, "inconclusive (1 passed, 1 no answer)")
        assert f"no answer    {too_large}" in report and "the answer is too large" in report, report
        service.expect_calls(largest, too_large)


def test_interrupt():
    is_hanging = threading.Event()

    class Hanging(Handler):
        def answer(self, question):
            if question["check"] == "hangs":
                is_hanging.set()
                self.rfile.read()
            else:
                super().answer(question)

    checks = save("checks", {"checks": [check("a"), check("hangs", ["a"]), check("b", ["hangs"])]})
    with serving(Hanging) as service:
        process = service.start(PLAN, checks, "--timeout", "1m")
        assert is_hanging.wait(60)
        process.terminate()
        expect_result(process, -signal.SIGTERM, "inconclusive (1 passed, 1 interrupted, 1 skipped)")


test_example()
test_broken_responses()
test_dropped_call()
test_stale_connections()
test_largest_answer()
test_interrupt()
test_service_with_one_thread()
test_framings()
test_most_places()
test_slow_handshake()
