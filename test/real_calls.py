#!/usr/bin/env python3
"""Runs the built program, $PROGRAM, over real sockets, with real signals and at full size."""
import collections
import contextlib
import json
import os
import pathlib
import signal
import ssl
import subprocess
import sys
import textwrap
import threading
import time

EXAMPLE = pathlib.Path(__file__).resolve().parent.parent / "example"
sys.dont_write_bytecode = True
sys.path.insert(0, str(EXAMPLE))
import services

calls = collections.Counter()
is_hanging = threading.Event()


class Unreliable(services.Handler):
    """Misbehaves as the check's id says."""

    calls_on_connection = 0

    def answer(self, question):
        name = question["check"]
        calls[name] += 1
        self.calls_on_connection += 1
        if name == "hangs":
            is_hanging.set()
            self.rfile.read()
        elif name == "stalls":
            self.wfile.write(b'HTTP/1.1 200 OK\r\ncontent-length: 99\r\n\r\n{"check"')
            self.rfile.read()
        elif name == "breaks-off" and calls[name] < 3:
            length = b"content-length: 99\r\n" if calls[name] == 1 else b""
            self.wfile.write(b"HTTP/1.1 200 OK\r\n" + length + b'\r\n{"check"')
            self.close_connection = True
        elif name.startswith("dropped") and calls[name] == 1:
            self.close_connection = True
        elif name.startswith("no-reuse") and self.calls_on_connection > 1:
            self.close_connection = True
        elif name.startswith("padded"):
            self.respond_padded(name)
        elif name == "busy" and calls[name] < 3:
            self.respond(503, {})
        else:
            super().answer(question)

    def respond_padded(self, name):
        """Sends a pass and then spaces, so that the body is still a valid pass if it's cut short."""
        _, framing, size = name.split("-")
        body = json.dumps({"check": name, "verdict": "passed"}).encode().ljust(int(size))
        length = f"content-length: {size}\r\n" if framing == "sized" else ""
        self.close_connection = True
        with contextlib.suppress(ConnectionError):  # The program may stop reading at its limit.
            self.wfile.write(f"HTTP/1.1 200 OK\r\nconnection: close\r\n{length}\r\n".encode() + body)


@contextlib.contextmanager
def serving_https(handler):
    """Like services.serving. As is usual in Python, it closes without TLS's close_notify."""
    make_certificate = """openssl req -x509 -newkey ec -pkeyopt ec_paramgen_curve:P-256 -nodes -subj /CN=test
        -addext subjectAltName=IP:127.0.0.1 -addext basicConstraints=CA:FALSE -keyout key.pem -out cert.pem"""
    subprocess.run(make_certificate.split(), check=True, capture_output=True)
    context = ssl.SSLContext(ssl.PROTOCOL_TLS_SERVER)
    context.load_cert_chain("cert.pem", "key.pem")

    class Secure(handler):
        def __init__(self, connection, *rest):
            with context.wrap_socket(connection, server_side=True, do_handshake_on_connect=False) as secure:
                super().__init__(secure, *rest)

    with services.serving(Secure) as environment:
        url = environment["WEIGHT_LASHING_URL"].replace("http:", "https:")
        trusted = os.path.abspath("cert.pem")
        yield {**environment, "WEIGHT_LASHING_URL": url, "DANGEROUS_GOODS_URL": url, "SSL_CERT_FILE": trusted}


def check(name, needs=(), kind="lashing", bay=2):
    return {"id": name, "kind": kind, "bay": bay, "needs": list(needs)}


def save(name, value):
    pathlib.Path(name).write_text(json.dumps(value))
    return name


def start(environment, *arguments, log=None, open_files=None):
    command = [os.environ["PROGRAM"], *arguments]
    if open_files:
        command = ["sh", "-c", f'ulimit -n {open_files} && exec "$0" "$@"', *command]
    return subprocess.Popen(command, env=environment, stdout=subprocess.PIPE, stderr=log, text=True)


def expect_result(process, exit_code, result):
    try:
        report, _ = process.communicate(timeout=120)
    finally:
        process.kill()
    assert report.endswith(f"Result: {result}\n"), report[-2000:]
    assert process.returncode == exit_code, process.returncode
    return report


def test_example(environment):
    process = start(environment, EXAMPLE / "plan.json", EXAMPLE / "checks.json")
    report = expect_result(process, 1, "failed (1 passed, 2 failed, 2 skipped)")
    assert "\n\nNot checked: segregation in bay 6\nResult: " in report, report
    assert textwrap.indent(report, "    ") in (EXAMPLE.parent / "README.md").read_text(), report


def test_broken_responses(environment):
    checks = save("checks", {"checks": [check("stalls"), check("breaks-off"), check("busy")]})
    process = start(environment, EXAMPLE / "plan.json", checks, "--timeout", "2s")
    assert "timed out    stalls" in expect_result(process, 3, "inconclusive (2 passed, 1 timed out)")


def test_dropped_call(environment):
    """A dropped call is one logged attempt, whether it follows another check's call or runs beside it."""
    for attempts, exit_code, result in [(1, 3, "inconclusive (1 passed, 1 no answer)"), (2, 0, "passed (2 passed)")]:
        for workers in [1, 2]:
            name = f"dropped-{attempts}-{workers}"
            checks = save("checks", {"checks": [check("a"), check(name)]})
            options = ["--attempts", str(attempts), "--parallel", str(workers)]
            with open("log", "w") as log:
                expect_result(start(environment, EXAMPLE / "plan.json", checks, *options, log=log), exit_code, result)
            assert calls[name] == attempts, calls[name]
            [logged] = pathlib.Path("log").read_text().splitlines()
            assert logged.startswith(f"stowcheck: {name}: attempt 1 of {attempts}: "), logged


def test_stale_connections(environment):
    """A service that takes only one call on each connection costs no check an attempt."""
    checks = save("checks", {"checks": [check(f"no-reuse-{n}") for n in range(64)]})
    for workers in ["1", "8", "64"]:
        process = start(environment, EXAMPLE / "plan.json", checks, "--attempts", "1", "--parallel", workers)
        expect_result(process, 0, "passed (64 passed)")


def test_service_with_one_thread():
    """An idle connection doesn't keep the other checks from a service that serves one at a time."""
    turn = threading.Lock()

    class OneAtATime(services.Handler):
        def handle(self):
            with turn:
                super().handle()

    checks = save("checks", {"checks": [check(f"c{n}") for n in range(20)]})
    with services.serving(OneAtATime) as environment:
        process = start(environment, EXAMPLE / "plan.json", checks, "--attempts", "1")
        expect_result(process, 0, "passed (20 passed)")


def test_framings():
    """An answer means the same over http and https, however its end is marked."""
    class Framing(services.Handler):
        def answer(self, question):
            name = question["check"]
            calls[name] += 1
            framing, content = name.split("-")
            answer = json.dumps({"check": name, "verdict": "failed" if content == "failure" else "passed"})
            whole = "<html>" if content == "nonsense" else answer
            body = whole[:-1] if content == "cut" else whole
            rest = {
                "sized": f"content-length: {len(whole)}\r\n\r\n{body}",
                "chunked": f"transfer-encoding: chunked\r\n\r\n{len(whole):x}\r\n{body}"
                + ("" if content == "cut" else "\r\n0\r\n\r\n"),
                "unsized": f"\r\n{body}",
            }
            self.wfile.write(f"HTTP/1.1 200 OK\r\n{rest[framing]}".encode())
            self.close_connection = True

    endings = {"pass": ("passed", 1), "failure": ("failed", 1), "nonsense": ("no answer", 1), "cut": ("no answer", 2)}
    names = [f"{framing}-{content}" for framing in ["sized", "chunked", "unsized"] for content in endings]
    checks = save("checks", {"checks": [check(name) for name in names]})
    for serving in [services.serving, serving_https]:
        calls.clear()
        with serving(Framing) as environment:
            process = start(environment, EXAMPLE / "plan.json", checks, "--attempts", "2")
            report = expect_result(process, 1, "failed (3 passed, 3 failed, 6 no answer)")
        for name in names:
            status, count = endings[name.split("-")[1]]
            assert f"{status:13}{name} " in report and calls[name] == count, (name, calls[name], report)


def test_slow_handshake():
    """A --timeout above the default gives a busy https service longer to take the call."""
    class Busy(services.Handler):
        def handle(self):
            time.sleep(11)
            super().handle()

    checks = save("checks", {"checks": [check("a")]})
    with serving_https(Busy) as environment:
        process = start(environment, EXAMPLE / "plan.json", checks, "--attempts", "1", "--timeout", "1m")
        expect_result(process, 0, "passed (1 passed)")


def test_most_places():
    """Two services at one address each get 256 calls at once, in the open files that NOTES.md gives."""
    class Crowded(services.Handler):
        def answer(self, question):
            with lock:
                running[self.path] += 1
                most[self.path] = max(most[self.path], running[self.path])
                if sum(running.values()) == 512:
                    is_full.set()
            is_full.wait(30)
            with lock:
                running[self.path] -= 1
            super().answer(question)

    names = [(f"{kind}-{n}", kind) for kind in ["segregation", "lashing"] for n in range(300)]
    checks = save("checks", {"checks": [check(name, kind=kind) for name, kind in names]})
    plan = save("plan", {"vessel": "Petrel", "bays": [{"number": 2, "containers": []}]})
    options = ["--parallel", "256", "--attempts", "1", "--timeout", "1m"]
    for serving, open_files in [(services.serving, 530), (serving_https, 600)]:
        lock, is_full = threading.Lock(), threading.Event()
        running, most = collections.Counter(), collections.Counter()
        with serving(Crowded) as environment:
            expect_result(start(environment, plan, checks, *options, open_files=open_files), 0, "passed (600 passed)")
        assert is_full.is_set() and list(most.values()) == [256, 256], most


def test_largest_answer(environment):
    """An answer of 16 MiB is read. One more byte makes it no answer, and it isn't asked for again."""
    limit = 16 << 20
    for framing in ["sized", "unsized"]:
        largest, too_large = f"padded-{framing}-{limit}", f"padded-{framing}-{limit + 1}"
        checks = save("checks", {"checks": [check(largest), check(too_large)]})
        process = start(environment, EXAMPLE / "plan.json", checks, "--timeout", "1m")
        report = expect_result(process, 3, "inconclusive (1 passed, 1 no answer)")
        assert f"no answer    {too_large}" in report and "the answer is too large" in report, report
        assert calls[largest] == calls[too_large] == 1


def test_interrupt(environment):
    checks = save("checks", {"checks": [check("a"), check("hangs", ["a"]), check("b", ["hangs"])]})
    process = start(environment, EXAMPLE / "plan.json", checks, "--timeout", "1m")
    assert is_hanging.wait(60)
    process.terminate()
    expect_result(process, -signal.SIGTERM, "inconclusive (1 passed, 1 interrupted, 1 skipped)")


def save_largest_ship():
    """24,000 containers, and two chains of 10,000 checks: one that runs and one that's skipped."""
    def container(bay, row, tier):
        weight_kg = 9000 if bay in (7, 31) else 3000
        classes = ["3"] if tier == 0 else []
        return dict(id=f"{bay}-{row}-{tier}", row=row, tier=tier, weight_kg=weight_kg, hazard_classes=classes)

    bays = [
        {"number": bay, "containers": [container(bay, row, tier) for row in range(24) for tier in range(20)]}
        for bay in range(50)
    ]
    kinds = ["stack_weight", "lashing", "segregation"]
    checks = [check(f"{kind}-{bay}", [], kind, bay) for bay in range(50) for kind in kinds]
    checks += [check("skipped-0", [each["id"] for each in checks]), check("run-0")]
    for chain in ["skipped", "run"]:
        checks += [check(f"{chain}-{n}", [f"{chain}-{n - 1}"], bay=50) for n in range(1, 10000)]

    plan = save("plan", {"vessel": "Giant", "bays": bays + [{"number": 50, "containers": []}]})
    return plan, save("checks", {"checks": checks}), "failed (10148 passed, 2 failed, 10000 skipped)"


def test_largest_ship(environment):
    plan, checks, result = save_largest_ship()
    one, many = (
        expect_result(start(environment, plan, checks, "--parallel", count), 1, result)
        for count in ["1", "256"]
    )
    assert one == many
    assert one.count("root cause: stack_weight-7 ") == one.count("root cause: stack_weight-31 ") == 10000


if __name__ == "__main__":
    with services.serving(Unreliable) as served:
        for test in [
            test_example,
            test_broken_responses,
            test_dropped_call,
            test_stale_connections,
            test_largest_answer,
            test_interrupt,
            test_largest_ship,
        ]:
            test(served)

    test_service_with_one_thread()
    test_framings()
    test_most_places()
    test_slow_handshake()
