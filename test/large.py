#!/usr/bin/env python3
"""Runs a long queue, and a job that's far larger than a pipe holds."""
import sys

sys.dont_write_bytecode = True
from support.harness import *


@case
def a_long_queue_and_a_large_job():
    jobs = [{"type": "large", "payload": "x" * 20_000_000}] + [{"type": f"t{at % 500}"} for at in range(3000)]
    equal(run(jobs, "--limit", "1G"), 0)
    equal(statuses(), ["completed"] * 3001)
    equal(report()["workers"], 1)
    with open("output") as output:
        assert "3,001 jobs: 3,001 completed" in output.read()
