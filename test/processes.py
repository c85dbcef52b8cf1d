#!/usr/bin/env python3
"""Tests stopping, crashing and overlapping, with real processes and signals."""
import fcntl
import signal
import sys

sys.dont_write_bytecode = True
from support.harness import *


@case
def a_daemon_that_a_worker_leaves_is_gone_before_the_next_worker():
    equal(run([{"type": "t", "daemon": True, "sleep": 1, "die": True}, {"type": "t"}], "--limit", "1G"), 1)
    equal(events(), ["start", "begin 0", "daemon", "start", "begin 1", "end 1", "exit"])


@case
def a_killed_wrapper_takes_its_worker_along_and_the_job_is_not_repeated():
    jobs = [{"type": "t", "daemon": True, "sleep": 120}, {"type": "t"}]
    wrapper = start(jobs, "--limit", "1G")
    wait_for("daemon")
    wrapper.kill()
    wrapper.wait()
    equal(run(jobs, "--limit", "1G"), 1)
    equal(statuses(), ["uncertain", "completed"])
    equal(events(), ["start", "begin 0", "daemon", "start", "begin 1", "end 1", "exit"])


@case
def no_worker_starts_while_part_of_an_earlier_one_survives():
    jobs = [{"type": "t", "daemon": True, "sleep": 120}, {"type": "t"}]
    options = ["--limit", "1G", "--ready-timeout", "3s"]
    wrapper = start(jobs, *options)
    wait_for("daemon")
    with open("events") as noted:
        daemon = next(int(line.split()[0]) for line in noted if "daemon" in line)

    # Killing the process that watches the worker leaves nobody to end the worker's daemon.
    try:
        os.kill(watcher_of(wrapper), signal.SIGKILL)
        equal(wrapper.wait(timeout=100), 3)
        equal(run(jobs, *options), 3)
        equal(events(), ["start", "begin 0", "daemon"])
    finally:
        os.kill(daemon, signal.SIGKILL)

    equal(run(jobs, "--limit", "1G"), 0)
    equal(statuses(), ["uncertain", "completed"])
    equal(events(), ["start", "begin 0", "daemon", "start", "begin 1", "end 1", "exit"])


@case
def runs_that_start_together_do_each_job_once():
    first = start([{"type": "t", "sleep": 0.1}] * 5, "--limit", "1G")
    others = [subprocess.Popen(first.args, stdout=subprocess.DEVNULL) for _ in range(4)]
    assert 0 in [wrapper.wait(timeout=100) for wrapper in [first, *others]]
    equal(events(), ["start", *[f"{step} {at}" for at in range(5) for step in ("begin", "end")], "exit"])


@case
def ctrl_c_lets_the_job_finish():
    wrapper = start([{"type": "t", "sleep": 2}, {"type": "t"}], "--limit", "1G", start_new_session=True)
    wait_for("begin 0")
    os.killpg(wrapper.pid, signal.SIGINT)
    equal(wrapper.wait(timeout=100), -signal.SIGINT)
    equal(events(), ["start", "begin 0", "end 0", "exit"])
    with open("output") as output:
        assert "1 completed, 0 failed, 0 uncertain, 1 waiting" in output.read()


def start_one_job(worker=WORKER):
    with open("errors", "w") as errors:
        return start([{"type": "t"}], "--limit", "1G", "--grace", "500ms", worker=worker, stderr=errors)


def expect_two_signals_to_end(wrapper):
    """The run has to end well before its --ready-timeout of a minute."""
    try:
        wrapper.terminate()
        wait_until(lambda: "signal again" in open("errors").read(), "the first signal wasn't heard")
        time.sleep(0.3)
        wrapper.terminate()
        equal(wrapper.wait(timeout=20), -signal.SIGTERM)
    finally:
        wrapper.kill()
    with open("output") as output:
        assert "1 job: " in output.read()


def has_open(process, name):
    folder = f"/proc/{process.pid}/fd"
    try:
        return any(os.readlink(f"{folder}/{fd}").endswith(name) for fd in os.listdir(folder))
    except FileNotFoundError:  # It has just closed one.
        return False


@case
def a_second_signal_ends_the_wait_for_the_lock():
    os.mkdir("state", 0o700)
    with open("state/worker.lock", "w") as lock:
        fcntl.flock(lock, fcntl.LOCK_EX)
        wrapper = start_one_job()
        wait_until(lambda: has_open(wrapper, "worker.lock"), "the run didn't open the lock")
        expect_two_signals_to_end(wrapper)
    equal(statuses(), ["waiting"])


STEPS = ["echo @retire ready; read job", "echo @retire done 0", "echo @retire ready; read job"]


# The worker hangs before it's ready, in its job, as it cleans up, or when it's told to exit.
@case_for_each(enumerate(["waiting", "uncertain", "completed", "completed"]))
def a_second_signal_ends_each_wait_for_the_worker(stage):
    steps_done, status = stage
    script = ["trap '' TERM", *STEPS[:steps_done], "echo $$ stuck > events", "sleep 120"]
    wrapper = start_one_job(["sh", "-c", "; ".join(script)])
    wait_for("stuck")
    expect_two_signals_to_end(wrapper)
    equal(statuses(), [status])


@case
def a_stuck_job_times_out():
    jobs = [{"type": "t", "daemon": True, "sleep": 120}, {"type": "t"}]
    equal(run(jobs, "--limit", "1G", "--job-timeout", "2s", "--grace", "2s"), 1)
    equal(statuses(), ["uncertain", "completed"])
    equal(events(), ["start", "begin 0", "daemon", "start", "begin 1", "end 1", "exit"])
