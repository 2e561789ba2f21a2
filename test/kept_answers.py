#!/usr/bin/env python3
"""Runs the built program, $PROGRAM, with --answers: on the example, and at full size."""
import json
import os
import sys
import threading

sys.dont_write_bytecode = True
from harness import CHECKS, PLAN, Handler, check, expect_counts, expect_result, save, serving
from ships import save_largest_ship


def test_mending_a_plan(service):
    plan = json.loads(PLAN.read_text())
    boxes = {box["id"]: box for bay in plan["bays"] for box in bay["containers"]}

    def step(reused, asked, *ending):
        counts = f"{reused} reused, {len(asked)} asked"
        report = expect_counts(service, save("plan", plan), CHECKS, "kept.json", counts, *ending)
        service.expect_calls(*asked)
        return report

    as_at_first = (1, "failed (1 passed, 2 failed, 2 skipped)")
    first = step(0, ["weight-02", "weight-06", "goods-02"], *as_at_first)
    assert step(3, [], *as_at_first) == first

    boxes["PTRU1000052"]["weight_kg"] = 20000
    step(2, ["weight-06", "lashing-06"], 1, "failed (3 passed, 1 failed, 1 skipped)")

    boxes["PTRU1000068"]["hazard_classes"] = ["8"]
    step(1, ["weight-06", "goods-02", "lashing-06", "lashing-02"], 0, "passed (5 passed)")

    plan = json.loads(PLAN.read_text())
    plan["bays"].reverse()
    for bay in plan["bays"]:
        bay["containers"].reverse()
    assert step(3, [], *as_at_first) == first

    for bay in plan["bays"]:
        bay["containers"] = [{"hazard_classes": [], **box} for box in bay["containers"]]
    assert step(3, [], *as_at_first) == first


def test_closed_log(service):
    """The line of counts doesn't cost the report or the exit code if nobody reads standard error."""
    reader, writer = os.pipe()
    os.close(reader)
    process = service.start(PLAN, CHECKS, "--answers", "quiet.json", log=writer)
    os.close(writer)
    expect_result(process, 1, "failed (1 passed, 2 failed, 2 skipped)")


def test_saves_at_once():
    """Eight runs are answered together, and lose nothing, although half name the file by a link."""
    together = threading.Barrier(8)

    class Holding(Handler):
        def answer(self, question):
            together.wait(60)
            super().answer(question)

    plan = save("plan", {"vessel": "Petrel", "bays": [{"number": bay, "containers": []} for bay in range(8)]})
    checks = save("checks", {"checks": [check(f"l{bay}", bay=bay) for bay in range(8)]})
    names = ["shared.json", "link.json"]
    os.symlink(*names)
    with serving(Holding) as service:
        for _ in range(10):
            runs = [service.start(plan, checks, "--answers", names[bay % 2], f"--bay={bay}") for bay in range(8)]
            for process in runs:
                expect_result(process, 0, "passed (1 passed)")
            expect_counts(service, plan, checks, "shared.json", "8 reused, 0 asked", 0, "passed (8 passed)")
            os.remove("shared.json")


def test_largest_ship(service):
    plan, checks, result = save_largest_ship()
    first, second = (
        expect_counts(service, plan, checks, "giant.json", counts, 1, result)
        for counts in ["0 reused, 10150 asked", "10150 reused, 0 asked"]
    )
    assert first == second


for test in [test_mending_a_plan, test_closed_log, test_largest_ship]:
    with serving() as new_service:
        test(new_service)

test_saves_at_once()
