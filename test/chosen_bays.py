#!/usr/bin/env python3
"""Runs the built program, $PROGRAM, with --bay: on the example, and at full size."""
import json
import sys

sys.dont_write_bytecode = True
from harness import CHECKS, PLAN, check, expect_counts, expect_in_readme, expect_result, save, serving
from ships import save_largest_ship


def test_mending_a_bay(service):
    report = expect_result(service.start(PLAN, CHECKS, "--bay", "6"), 1, "failed (1 failed, 1 skipped)")
    expect_in_readme(report)
    service.expect_calls("weight-06")

    plan = json.loads(PLAN.read_text())
    boxes = {box["id"]: box for bay in plan["bays"] for box in bay["containers"]}
    boxes["PTRU1000052"]["weight_kg"] = 20000
    expect_result(service.start(save("plan", plan), CHECKS, "--bay", "6"), 0, "passed (2 passed)")
    service.expect_calls("weight-06", "lashing-06")


def test_a_bay_at_a_time(service):
    """Segregation in bay 2 still takes account of the dangerous goods in bay 6."""
    checks = save("checks", {"checks": [check("g2", kind="segregation"), check("w6", kind="stack_weight", bay=6)]})

    def step(counts, result, *options):
        return expect_counts(service, PLAN, checks, "kept.json", counts, 1, result, *options)

    report = step("0 reused, 1 asked", "failed (1 failed)", "--bay", "2")
    assert "  PTRU1000026 (class 3) is too near PTRU1000068 (class 5.1)\n" in report, report
    service.expect_calls("g2")

    step("0 reused, 1 asked", "failed (1 failed)", "--bay", "6")
    service.expect_calls("w6")

    step("2 reused, 0 asked", "failed (2 failed)")
    service.expect_calls()


def test_largest_ship(service):
    plan, checks, result = save_largest_ship()

    def run(bays, *ending):
        return expect_result(service.start(plan, checks, *(f"--bay={bay}" for bay in bays)), *ending)

    run([8], 0, "passed (3 passed)")
    service.expect_calls("stack_weight-8", "lashing-8", "segregation-8")

    # Bay 50 has all but the first check of each chain, and so needs every other check.
    report = run([50], 3, "inconclusive (9999 passed, 9999 skipped)")
    assert report.count("root cause: stack_weight-7 ") == report.count("root cause: stack_weight-31 ") == 9999

    run(range(51), 1, result)


for test in [test_mending_a_bay, test_a_bay_at_a_time, test_largest_ship]:
    with serving() as new_service:
        test(new_service)
