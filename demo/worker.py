"""A leaky worker to try retire on, and a pattern for your own."""
import json
import sys
import time

MIB = 1 << 20

# For each job type, the MiB that it borrows and the MiB that it never gives back.
APPETITES = {"email": (2, 0), "thumbnail": (40, 25), "export": (130, 5), "video": (300, 10)}
forgotten = []


def handle(job):
    borrows, leaks = APPETITES[job["type"]]
    forgotten.append(b"x" * (leaks * MIB))
    scratch = b"x" * (borrows * MIB)
    time.sleep(0.05)
    del scratch


print("@retire ready", flush=True)
for line in sys.stdin:
    job = json.loads(line)
    try:
        handle(job)
        print("@retire done", job["id"], flush=True)
    except Exception as problem:
        print("@retire failed", job["id"], repr(problem), flush=True)
    print("@retire ready", flush=True)
