#!/usr/bin/env python3
"""Tests measuring and replacing, with real workers and real memory. Sizes are in MiB."""
import sys

sys.dont_write_bytecode = True
from support.harness import *


@case
def a_leaking_worker_is_replaced_between_jobs():
    equal(run([{"type": "leaky", "leak": 50, "borrow": 50}] * 4, "--limit", "260M"), 0)
    first = ["start", "begin 0", "end 0", "begin 1", "end 1", "begin 2", "end 2", "exit"]
    equal(events(), first + ["start", "begin 3", "end 3", "exit"])
