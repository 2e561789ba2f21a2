#!/usr/bin/env python3
"""Runs the built program, $PROGRAM, with short timeouts, and many large questions ready at once."""
import pathlib
import sys

sys.dont_write_bytecode = True
from harness import expect_result, quick_handler, serving
from ships import save_dangerous_ship


def test_timeouts():
    """A healthy service isn't blamed, however many checks are ready."""
    with serving(quick_handler()) as service:
        options = ["--parallel", "256", "--timeout", "500ms", "--attempts", "1"]
        expect_result(service.start(*save_dangerous_ship(480, 5), *options), 0, "passed (251 passed)")
    assert len(service.calls) == 251


def test_timeouts_anywhere():
    """Nor is it over https, when retries come together, or when one question takes long to prepare."""
    ships = [(480, 5, "500ms", False), (480, 5, "500ms", True), (4000, 1, "2s", False)]
    for https in [False, True]:
        for containers, checks, timeout, is_retry in ships:
            print(f"{containers} containers a bay, https: {https}, retries: {is_retry}", flush=True)
            with serving(quick_handler(is_retry), https) as service, open("log", "w") as log:
                options = ["--parallel", "256", "--timeout", timeout, "--attempts", str(1 + is_retry)]
                process = service.start(*save_dangerous_ship(containers, checks), *options, log=log)
                expect_result(process, 0, f"passed ({1 + 50 * checks} passed)")
            assert "time" not in pathlib.Path("log").read_text()


test_timeouts()
test_timeouts_anywhere()
