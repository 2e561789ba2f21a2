"""A stand-in for both services, with toy rules that are no use for a real ship.

    python3 services.py COMMAND...

runs the command with both services' addresses in its environment, and stops when it ends.
"""
import contextlib
import json
import os
import subprocess
import sys
import threading
from http.server import BaseHTTPRequestHandler, ThreadingHTTPServer


def stack_weight(question):
    containers = question["bay"]["containers"]
    for row in {box["row"] for box in containers}:
        weight = sum(box["weight_kg"] for box in containers if box["row"] == row)
        if weight > 80000:
            yield f"row {row} weighs {weight} kg, over the limit of 80000 kg"


def lashing(question):
    for box in question["bay"]["containers"]:
        if box["tier"] >= 88 and box["weight_kg"] > 20000:
            yield f"{box['id']} is too heavy for the rods at tier {box['tier']}"


def segregation(question):
    bay = question["bay"]
    near = [other for other in question["other_bays"] if abs(other["number"] - bay["number"]) <= 4]
    neighbors = [box for each in [bay, *near] for box in each["containers"] if box["hazard_classes"]]
    for box in bay["containers"]:
        for mine, theirs in [("3", "5.1"), ("5.1", "3")]:
            for other in neighbors:
                if mine in box["hazard_classes"] and theirs in other["hazard_classes"]:
                    yield f"{box['id']} (class {mine}) is too near {other['id']} (class {theirs})"


RULES = {
    "/checks/stack-weight": stack_weight,
    "/checks/lashing": lashing,
    "/checks/segregation": segregation,
}


class Handler(BaseHTTPRequestHandler):
    protocol_version = "HTTP/1.1"
    disable_nagle_algorithm = True

    def do_POST(self):
        self.answer(json.loads(self.rfile.read(int(self.headers["content-length"]))))

    def answer(self, question):
        violations = list(RULES[self.path](question))
        verdict = "failed" if violations else "passed"
        self.respond(200, {"check": question["check"], "verdict": verdict, "violations": violations})

    def respond(self, status, value):
        body = json.dumps(value).encode()
        self.send_response(status)
        self.send_header("content-length", str(len(body)))
        self.end_headers()
        self.wfile.write(body)

    def log_message(self, *_):
        pass


class Server(ThreadingHTTPServer):
    request_queue_size = 1024


@contextlib.contextmanager
def serving(handler=Handler):
    """Serves on a free loopback port, and yields the environment for a command that calls it."""
    with Server(("127.0.0.1", 0), handler) as server:
        threading.Thread(target=server.serve_forever, daemon=True).start()
        url = f"http://127.0.0.1:{server.server_port}"
        try:
            yield {**os.environ, "WEIGHT_LASHING_URL": url, "DANGEROUS_GOODS_URL": url}
        finally:
            server.shutdown()


if __name__ == "__main__":
    with serving() as environment:
        sys.exit(subprocess.run(sys.argv[1:], env=environment).returncode)
