"""A worker for the tests. Each job's fields say how it should behave."""
import ctypes
import json
import mmap
import os
import signal
import subprocess
import sys
import threading
import time

leaked = []


def note(text):
    with open("events", "a") as events:
        events.write(f"{os.getpid()} {text}\n")


def allocate(mib):
    block = mmap.mmap(-1, mib << 20, flags=mmap.MAP_PRIVATE)
    for at in range(0, len(block), mmap.PAGESIZE):
        block[at] = 1
    return block


def borrow(mib, seconds):
    with allocate(mib):
        time.sleep(seconds)


def in_fork(work):
    pid = os.fork()
    if pid == 0:
        work()
        os._exit(0)
    return pid


def free_slowly():
    time.sleep(0.2)
    leaked.clear()
    time.sleep(0.2)


def linger():
    os.setsid()
    signal.signal(signal.SIGTERM, signal.SIG_IGN)
    note("daemon")
    time.sleep(120)


def await_release():
    note("waiting")
    deadline = time.monotonic() + 120
    while not os.path.exists("release") and time.monotonic() < deadline:
        time.sleep(0.01)


def do(job):
    if job.get("daemon"):
        os.waitpid(in_fork(lambda: in_fork(linger)), 0)
    time.sleep(job.get("sleep", 0))
    if "leak" in job:
        leaked.append(allocate(job["leak"]))
    for _ in range(job.get("pool", 0)):
        in_fork(lambda: time.sleep(120))
    if "borrow" in job:
        borrow(job["borrow"], job.get("hold", 0))
    if "borrow_in_fork" in job:
        os.waitpid(in_fork(lambda: borrow(job["borrow_in_fork"], job.get("hold", 1))), 0)
    if "borrow_in_program" in job:
        code = f"import time; block = b'x' * ({job['borrow_in_program']} << 20); time.sleep({job['hold']})"
        subprocess.run([sys.executable, "-S", "-c", code])
    if job.get("free_in_fork"):
        os.waitpid(in_fork(free_slowly), 0)
    for _ in range(job.get("spawn", 0)):
        subprocess.run(["true"])
    if job.get("await_release"):
        await_release()
    if job.get("helper"):
        subprocess.Popen([sys.executable, __file__, "helper"])
    if job.get("die"):
        os.kill(os.getpid(), signal.SIGKILL)


def is_running(pid):
    """An orphan that has exited stays in /proc as a zombie, for as long as init leaves it."""
    try:
        with open(f"/proc/{pid}/stat") as stat:
            return stat.read().rsplit(")", 1)[1].split()[0] != "Z"
    except (FileNotFoundError, ProcessLookupError):
        return False


def check_that_no_earlier_process_is_left():
    if os.path.exists("events"):
        with open("events") as events:
            pids = {line.split()[0] for line in events}
        if any(is_running(pid) for pid in pids):
            note("OVERLAP")


def serve():
    check_that_no_earlier_process_is_left()
    note("start")
    print("@retire ready", flush=True)
    for line in sys.stdin:
        job = json.loads(line)
        note(f"begin {job['id']}")
        do(job)
        note(f"end {job['id']}")
        print(f"@retire done {job['id']}\n@retire ready", flush=True)
    note("exit")
    os._exit(0)


if sys.argv[1:] == ["helper"]:
    time.sleep(2)
    note("helper done")
elif sys.argv[1:] == ["in_second_thread"]:
    threading.Thread(target=serve).start()
    ctypes.CDLL(None).pthread_exit(0)
else:
    serve()
