#!/usr/bin/env python3
"""Runs the built program, $PROGRAM, with --bay: on the example, and at full size."""
import collections
import json
import sys
import textwrap

sys.dont_write_bytecode = True
from kept_answers import expect_counts
from real_calls import EXAMPLE, Unreliable, calls, check, expect_result, save, save_largest_ship, services, start

PLAN, CHECKS = EXAMPLE / "plan.json", EXAMPLE / "checks.json"


def expect_asked(*names):
    """Since this was last called, there was one call about each of these checks, and no other."""
    assert calls == collections.Counter(names), calls
    calls.clear()


def test_mending_a_bay(environment):
    report = expect_result(start(environment, PLAN, CHECKS, "--bay", "6"), 1, "failed (1 failed, 1 skipped)")
    assert textwrap.indent(report, "    ") in (EXAMPLE.parent / "README.md").read_text(), report
    expect_asked("weight-06")

    plan = json.loads(PLAN.read_text())
    boxes = {box["id"]: box for bay in plan["bays"] for box in bay["containers"]}
    boxes["PTRU1000052"]["weight_kg"] = 20000
    expect_result(start(environment, save("plan", plan), CHECKS, "--bay", "6"), 0, "passed (2 passed)")
    expect_asked("weight-06", "lashing-06")


def test_a_bay_at_a_time(environment):
    """Segregation in bay 2 still takes account of the dangerous goods in bay 6."""
    checks = save("checks", {"checks": [check("g2", kind="segregation"), check("w6", kind="stack_weight", bay=6)]})

    def step(counts, result, *options):
        return expect_counts(environment, PLAN, checks, "kept.json", counts, 1, result, *options)

    report = step("0 reused, 1 asked", "failed (1 failed)", "--bay", "2")
    assert "  PTRU1000026 (class 3) is too near PTRU1000068 (class 5.1)\n" in report, report
    expect_asked("g2")

    step("0 reused, 1 asked", "failed (1 failed)", "--bay", "6")
    expect_asked("w6")

    step("2 reused, 0 asked", "failed (2 failed)")
    expect_asked()


def test_largest_ship(environment):
    plan, checks, result = save_largest_ship()

    def run(bays, *ending):
        return expect_result(start(environment, plan, checks, *(f"--bay={bay}" for bay in bays)), *ending)

    run([8], 0, "passed (3 passed)")
    expect_asked("stack_weight-8", "lashing-8", "segregation-8")

    # Bay 50 has all but the first check of each chain, and so needs every other check.
    report = run([50], 3, "inconclusive (9999 passed, 9999 skipped)")
    assert report.count("root cause: stack_weight-7 ") == report.count("root cause: stack_weight-31 ") == 9999

    run(range(51), 1, result)


with services.serving(Unreliable) as served:
    for test in [test_mending_a_bay, test_a_bay_at_a_time, test_largest_ship]:
        test(served)
