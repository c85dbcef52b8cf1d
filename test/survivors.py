#!/usr/bin/env python3
"""Tests workers that outlive the process that watches them, and that don't have the lock."""
import contextlib
import signal
import sys

sys.dont_write_bytecode = True
from support.harness import *

OPTIONS = ["--limit", "1G"]
BOTH_JOBS = ["start", "begin 0", "waiting", "end 0", "start", "begin 1", "end 1", "exit"]


def launched(options=""):
    """Returns a worker behind a launcher, which closes every descriptor above 2."""
    code = f"import subprocess, sys; subprocess.run(sys.argv[1:], stderr=subprocess.DEVNULL, {options})"
    return [sys.executable, "-c", code, *WORKER]


LAUNCHERS = [launched(), launched("start_new_session=True, env={}")]


def release():
    open("release", "w").close()


@contextlib.contextmanager
def orphaned_job(jobs, *options, worker, kills_wrapper=False):
    """Starts a run, and kills the watcher while the first job waits to be released."""
    wrapper = start(jobs, *options, worker=worker)
    try:
        wait_for("waiting")
        watcher = watcher_of(wrapper)
        if kills_wrapper:
            # Neither may get the chance to clean up after the other.
            wrapper.send_signal(signal.SIGSTOP)
        os.kill(watcher, signal.SIGKILL)
        if kills_wrapper:
            wrapper.kill()
            wrapper.wait()
        yield wrapper
    finally:
        release()


@case_for_each(LAUNCHERS)
def the_next_worker_waits_for_a_survivor(worker):
    jobs = [{"type": "t", "await_release": True}, {"type": "t"}]
    with orphaned_job(jobs, *OPTIONS, worker=worker) as wrapper:
        time.sleep(2)
        equal(events(), BOTH_JOBS[:3])
    equal(wrapper.wait(timeout=100), 1)
    equal(events(), BOTH_JOBS)
    equal(statuses(), ["uncertain", "completed"])


@case_for_each(LAUNCHERS)
def the_next_run_waits_for_a_survivor(worker):
    jobs = [{"type": "t", "await_release": True}, {"type": "t"}]
    with orphaned_job(jobs, *OPTIONS, worker=worker, kills_wrapper=True):
        equal(run(jobs, *OPTIONS, "--ready-timeout", "1s", worker=worker), 3)
        wrapper = start(jobs, *OPTIONS, worker=worker)
        time.sleep(1)
        equal(events(), BOTH_JOBS[:3])
    equal(wrapper.wait(timeout=100), 0)
    equal(events(), BOTH_JOBS)
    equal(statuses(), ["uncertain", "completed"])


@case_for_each(LAUNCHERS)
def the_next_run_waits_for_what_a_survivor_left_unseen(worker):
    jobs = [{"type": "t", "await_release": True, "helper": True, "die": True}, {"type": "t"}]
    with orphaned_job(jobs, *OPTIONS, worker=worker, kills_wrapper=True):
        pass
    time.sleep(0.5)
    equal(run(jobs, *OPTIONS, worker=worker), 1)
    equal(events(), ["start", "begin 0", "waiting", "helper done", *BOTH_JOBS[4:]])
