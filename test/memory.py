#!/usr/bin/env python3
"""Tests measuring and replacing, with real workers and real memory. Sizes are in MiB."""
import sys

sys.dont_write_bytecode = True
from support.harness import *


def behind_shell(worker):
    return ["sh", "-c", '"$@"; exit', "sh", *worker]


THREADED = [*WORKER, "in_second_thread"]


@case_for_each([WORKER, behind_shell(THREADED), THREADED])
def a_leaking_worker_is_replaced_between_jobs(worker):
    equal(run([{"type": "leaky", "leak": 50, "borrow": 50}] * 4, "--limit", "260M", worker=worker), 0)
    first = ["start", "begin 0", "end 0", "begin 1", "end 1", "begin 2", "end 2", "exit"]
    equal(events(), first + ["start", "begin 3", "end 3", "exit"])
    equal([(each["before_job"], each["reason"]) for each in report()["restarts"]], [("3", "no_room")])


def expect_figures(at, growth, left):
    job = report()["jobs"][at]
    measured = (job["growth_bytes"] / 2**20, job["left_bytes"] / 2**20)
    assert abs(measured[0] - growth) < 4 and abs(measured[1] - left) < 4, f"job {at}: {measured}"


@case
def a_peak_is_told_from_a_leak():
    jobs = [
        {"type": "spike", "borrow": 200},
        {"type": "leak", "leak": 30},
        {"type": "below the earlier peak", "borrow": 60, "hold": 1},
    ]
    equal(run(jobs, "--limit", "1G"), 0)
    expect_figures(0, growth=200, left=0)
    expect_figures(1, growth=30, left=30)
    expect_figures(2, growth=60, left=0)
    equal(report()["types"][0]["type"], "leak")


@case
def a_worker_behind_a_shell_is_measured_with_its_children():
    jobs = [
        {"type": "leak", "leak": 100},
        {"type": "fork", "borrow_in_fork": 50},
        {"type": "spawn", "spawn": 300},
    ]
    equal(run(jobs, "--limit", "1G", worker=behind_shell(WORKER)), 0)
    expect_figures(0, growth=100, left=100)
    expect_figures(1, growth=50, left=0)
    expect_figures(2, growth=0, left=0)


@case
def a_job_is_not_blamed_for_memory_that_its_child_inherited():
    jobs = [{"type": "leak", "leak": 20}] * 6 + [{"type": "fork", "free_in_fork": True}] * 2
    equal(run(jobs, "--limit", "200M"), 0)
    expect_figures(6, growth=0, left=0)
    equal(report()["restarts"], [])


@case
def a_job_that_kills_its_worker_is_still_learned_from():
    jobs = [{"type": "fatal", "borrow": 150, "hold": 1, "die": True}] * 2 + [{"type": "small"}]
    equal(run(jobs, "--limit", "100M", "--oversized", "refuse"), 1)
    equal(statuses(), ["uncertain", "failed", "completed"])
    equal(events(), ["start", "begin 0", "start", "begin 2", "end 2", "exit"])


# The others share so much that they're slow to add up, and an earlier job has set a higher mark.
@case_for_each(["borrow", "borrow_in_fork", "borrow_in_program"])
def a_short_spike_is_seen_in_any_process_of_a_large_worker(way):
    jobs = [{"type": "setup", "borrow": 400}, {"type": "setup", "leak": 200, "pool": 40}]
    equal(run(jobs + [{"type": "spike", way: 60, "hold": 0.1}] * 6, "--limit", "1G"), 0)
    growth = max(job["growth_bytes"] for job in report()["jobs"][2:]) / 2**20
    assert abs(growth - 60) < 4, f"{way}: {growth}"
