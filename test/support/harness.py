"""What the scripts share. They run the built program, $PROGRAM, in an empty folder."""
import json
import os
import subprocess
import sys
import time

PROGRAM = os.environ["PROGRAM"]
WORKER = [sys.executable, os.path.join(os.path.dirname(os.path.abspath(__file__)), "worker.py")]


def case(test):
    """Runs a test at once, in a folder of its own."""
    os.mkdir(test.__name__)
    os.chdir(test.__name__)
    test()
    os.chdir("..")


def case_for_each(values):
    """Runs a test once for each value, in a folder of its own."""

    def run_all(test):
        for at, value in enumerate(values):
            os.mkdir(f"{test.__name__}_{at}")
            os.chdir(f"{test.__name__}_{at}")
            test(value)
            os.chdir("..")

    return run_all


def start(jobs, *options, worker=WORKER, **popen):
    """Starts a run. Each job's id is its position."""
    with open("jobs", "w") as file:
        file.writelines(json.dumps({"id": at, **job}) + "\n" for at, job in enumerate(jobs))
    command = [PROGRAM, "run", "--state", "state", "--jobs", "jobs", *options, *worker]
    with open("output", "w") as output:
        return subprocess.Popen(command, stdout=output, **popen)


def run(jobs, *options, worker=WORKER):
    return start(jobs, *options, worker=worker).wait(timeout=100)


def watcher_of(wrapper):
    """Returns the ID of the process that watches the worker, which is the wrapper's only child."""
    with open(f"/proc/{wrapper.pid}/task/{wrapper.pid}/children") as children:
        return int(children.read())


def report():
    return json.loads(subprocess.check_output([PROGRAM, "report", "--state", "state", "--json"]))


def statuses():
    return [job["status"] for job in report()["jobs"]]


def events():
    """Returns what the workers have noted, without their process IDs."""
    if not os.path.exists("events"):
        return []
    with open("events") as file:
        return [line.strip().split(" ", 1)[1] for line in file]


def wait_until(is_done, complaint):
    deadline = time.monotonic() + 60
    while not is_done():
        assert time.monotonic() < deadline, complaint
        time.sleep(0.01)


def wait_for(event):
    wait_until(lambda: event in events(), f"no worker noted {event}")


def equal(actual, expected):
    assert actual == expected, f"expected {expected}, but got {actual}"
