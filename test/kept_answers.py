#!/usr/bin/env python3
"""Runs the built program, $PROGRAM, with --answers: on the example, and at full size."""
import collections
import json
import os
import pathlib
import sys
import threading

sys.dont_write_bytecode = True
from real_calls import EXAMPLE, Unreliable, calls, check, expect_result, save, save_largest_ship, services, start


def expect_counts(environment, plan, checks, kept, counts, exit_code, result, *options):
    """Runs with --answers, and returns the report."""
    with open("log", "w") as log:
        process = start(environment, plan, checks, "--answers", kept, *options, log=log)
        report = expect_result(process, exit_code, result)
    logged = pathlib.Path("log").read_text()
    assert logged == f"stowcheck: {counts}\n", logged
    return report


def test_mending_a_plan(environment):
    plan = json.loads((EXAMPLE / "plan.json").read_text())
    boxes = {box["id"]: box for bay in plan["bays"] for box in bay["containers"]}

    def step(reused, asked, *ending):
        calls.clear()
        counts = f"{reused} reused, {len(asked)} asked"
        report = expect_counts(environment, save("plan", plan), EXAMPLE / "checks.json", "kept.json", counts, *ending)
        assert calls == collections.Counter(asked), calls
        return report

    as_at_first = (1, "failed (1 passed, 2 failed, 2 skipped)")
    first = step(0, ["weight-02", "weight-06", "goods-02"], *as_at_first)
    assert step(3, [], *as_at_first) == first

    boxes["PTRU1000052"]["weight_kg"] = 20000
    step(2, ["weight-06", "lashing-06"], 1, "failed (3 passed, 1 failed, 1 skipped)")

    boxes["PTRU1000068"]["hazard_classes"] = ["8"]
    step(1, ["weight-06", "goods-02", "lashing-06", "lashing-02"], 0, "passed (5 passed)")

    plan = json.loads((EXAMPLE / "plan.json").read_text())
    plan["bays"].reverse()
    for bay in plan["bays"]:
        bay["containers"].reverse()
    assert step(3, [], *as_at_first) == first

    for bay in plan["bays"]:
        bay["containers"] = [{"hazard_classes": [], **box} for box in bay["containers"]]
    assert step(3, [], *as_at_first) == first


def test_closed_log(environment):
    """The line of counts doesn't cost the report or the exit code if nobody reads standard error."""
    reader, writer = os.pipe()
    os.close(reader)
    process = start(environment, EXAMPLE / "plan.json", EXAMPLE / "checks.json", "--answers", "quiet.json", log=writer)
    os.close(writer)
    expect_result(process, 1, "failed (1 passed, 2 failed, 2 skipped)")


def test_saves_at_once():
    """Eight runs are answered together, and lose nothing, although half name the file by a link."""
    together = threading.Barrier(8)

    class Holding(services.Handler):
        def answer(self, question):
            together.wait(60)
            super().answer(question)

    plan = save("plan", {"vessel": "Petrel", "bays": [{"number": bay, "containers": []} for bay in range(8)]})
    checks = save("checks", {"checks": [check(f"l{bay}", bay=bay) for bay in range(8)]})
    names = ["shared.json", "link.json"]
    os.symlink(*names)
    with services.serving(Holding) as environment:
        for _ in range(10):
            runs = [start(environment, plan, checks, "--answers", names[bay % 2], f"--bay={bay}") for bay in range(8)]
            for process in runs:
                expect_result(process, 0, "passed (1 passed)")
            expect_counts(environment, plan, checks, "shared.json", "8 reused, 0 asked", 0, "passed (8 passed)")
            os.remove("shared.json")


def test_largest_ship(environment):
    plan, checks, result = save_largest_ship()
    first, second = (
        expect_counts(environment, plan, checks, "giant.json", counts, 1, result)
        for counts in ["0 reused, 10150 asked", "10150 reused, 0 asked"]
    )
    assert first == second


if __name__ == "__main__":
    with services.serving(Unreliable) as served:
        for test in [test_mending_a_plan, test_closed_log, test_largest_ship]:
            test(served)

    test_saves_at_once()
