"""What the scripts share: a stand-in for the services, and ways to run $PROGRAM against it.

This isn't a script itself, so it has no #! line.
"""
import collections
import contextlib
import email.utils
import json
import os
import pathlib
import re
import ssl
import subprocess
import sys
import textwrap
import time

EXAMPLE = pathlib.Path(__file__).resolve().parent.parent / "example"
PLAN, CHECKS = EXAMPLE / "plan.json", EXAMPLE / "checks.json"
sys.path.insert(0, str(EXAMPLE))
import services


class Handler(services.Handler):
    """The example's toy services. `serving` gives it `calls`, which counts the calls about each check."""

    def do_POST(self):
        question = json.loads(self.rfile.read(int(self.headers["content-length"])))
        self.calls[question["check"]] += 1
        self.answer(question)


def quick_handler(is_busy_at_first=False):
    """Returns a handler that passes each question as soon as it has read it.

    If it's busy at first, it has the segregation checks come back at one moment, 4 s after the first.
    """
    class Quick(Handler):
        retry_dates = []

        def handle(self):
            with contextlib.suppress(OSError):  # The program may drop the call.
                super().handle()

        def do_POST(self):
            size = int(self.headers["content-length"])
            question = self.rfile.read(size)
            if len(question) < size:
                return

            # Decoding it all would make the service slow.
            name = re.match(rb'\{"check":"(.*?)"', question)[1].decode()
            self.calls[name] += 1
            if is_busy_at_first and name != "gate" and self.calls[name] == 1:
                self.retry_dates.append(email.utils.formatdate(time.time() + 4, usegmt=True))
                head = f"HTTP/1.1 503 Busy\r\nretry-after: {self.retry_dates[0]}\r\ncontent-length: 0\r\n\r\n"
                self.wfile.write(head.encode())
            else:
                self.respond(200, {"check": name, "verdict": "passed"})

    return Quick


class Service:
    """A stand-in for both services, and the calls and connections that it has had."""

    def __init__(self, environment, calls, connections):
        self.environment, self.calls, self.connections = environment, calls, connections

    def start(self, *arguments, log=None, open_files=None):
        """Starts the program, with this as both of its services."""
        command = [os.environ["PROGRAM"], *arguments]
        if open_files:
            command = ["sh", "-c", f'ulimit -n {open_files} && exec "$0" "$@"', *command]
        return subprocess.Popen(command, env=self.environment, stdout=subprocess.PIPE, stderr=log, text=True)

    def expect_calls(self, *names):
        """Since this was last called, there was one call for each of these names, and no other."""
        assert self.calls == collections.Counter(names), self.calls
        self.calls.clear()


@contextlib.contextmanager
def serving(handler=Handler, https=False):
    """Serves on a free loopback port, and yields a Service that has had no calls."""
    class Counted(handler):
        calls, connections = collections.Counter(), []

        def handle(self):
            self.connections.append(self.client_address)
            super().handle()

    with (serving_https if https else services.serving)(Counted) as environment:
        yield Service(environment, Counted.calls, Counted.connections)


@contextlib.contextmanager
def serving_https(handler):
    """Like services.serving. As is usual in Python, it closes without TLS's close_notify."""
    make_certificate = """openssl req -x509 -newkey ec -pkeyopt ec_paramgen_curve:P-256 -nodes -subj /CN=test
        -addext subjectAltName=IP:127.0.0.1 -addext basicConstraints=CA:FALSE -keyout key.pem -out cert.pem"""
    subprocess.run(make_certificate.split(), check=True, capture_output=True)
    context = ssl.SSLContext(ssl.PROTOCOL_TLS_SERVER)
    context.load_cert_chain("cert.pem", "key.pem")

    class Secure(handler):
        def __init__(self, connection, *rest):
            with context.wrap_socket(connection, server_side=True, do_handshake_on_connect=False) as secure:
                super().__init__(secure, *rest)

    with services.serving(Secure) as environment:
        url = environment["WEIGHT_LASHING_URL"].replace("http:", "https:")
        trusted = os.path.abspath("cert.pem")
        yield {**environment, "WEIGHT_LASHING_URL": url, "DANGEROUS_GOODS_URL": url, "SSL_CERT_FILE": trusted}


def check(name, needs=(), kind="lashing", bay=2):
    return {"id": name, "kind": kind, "bay": bay, "needs": list(needs)}


def save(name, value):
    pathlib.Path(name).write_text(json.dumps(value))
    return name


def expect_result(process, exit_code, result):
    try:
        report, _ = process.communicate(timeout=120)
    finally:
        process.kill()
    assert report.endswith(f"Result: {result}\n"), report[-2000:]
    assert process.returncode == exit_code, process.returncode
    return report


def expect_counts(service, plan, checks, kept, counts, exit_code, result, *options):
    """Runs with --answers, and returns the report."""
    with open("log", "w") as log:
        report = expect_result(service.start(plan, checks, "--answers", kept, *options, log=log), exit_code, result)
    logged = pathlib.Path("log").read_text()
    assert logged == f"stowcheck: {counts}\n", logged
    return report


def expect_in_readme(text):
    assert textwrap.indent(text, "    ") in (EXAMPLE.parent / "README.md").read_text(), text
