#!/usr/bin/env python3
"""Runs the built program, $PROGRAM, on 20,000 checks, one at a time and 256 at a time."""
import sys

sys.dont_write_bytecode = True
from harness import expect_result, serving
from ships import save_largest_ship


def test_largest_ship():
    plan, checks, result = save_largest_ship()
    with serving() as service:
        one, many = (
            expect_result(service.start(plan, checks, "--parallel", count), 1, result)
            for count in ["1", "256"]
        )
    assert one == many
    assert one.count("root cause: stack_weight-7 ") == one.count("root cause: stack_weight-31 ") == 10000


test_largest_ship()
