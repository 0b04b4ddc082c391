#!/usr/bin/env python3
"""However many jobs wait behind a large folder, they cost the other commands little. Other programs
share the machine, so this counts turns and processor time, and not seconds."""
import fcntl
import os
import shutil
import signal
import subprocess
import time

PROGRAM = os.environ["PROGRAM"]
UNIT = shutil.disk_usage(".").free // 250
WAITERS = 40
os.environ["DISKPROMISE_DIR"] = "record"
signal.alarm(240)
jobs = []


def command(arguments):
    return subprocess.check_output([PROGRAM, *arguments.split()], text=True)


def start(folder, units, script):
    arguments = ["run", "-o", folder, "-s", str(units * UNIT), "sh", "-c", script]
    job = subprocess.Popen([PROGRAM, *arguments], stdin=subprocess.PIPE, stderr=subprocess.PIPE)
    jobs.append(job)
    return job


def start_waiting(folder, units):
    job = start(folder, units, f"touch started/{folder}")
    assert b"waiting" in job.stderr.readline()
    return job


def is_locked():
    record = os.open("record", os.O_RDONLY)
    try:
        fcntl.flock(record, fcntl.LOCK_EX | fcntl.LOCK_NB)
        return False
    except BlockingIOError:
        return True
    finally:
        os.close(record)


def processor_seconds(processes):
    stats = [open(f"/proc/{job.pid}/stat").read().rsplit(")", 1)[1].split() for job in processes]
    return sum(int(stat[11]) + int(stat[12]) for stat in stats) / os.sysconf("SC_CLK_TCK")


def a_line_that_only_waits_costs_little(waiters):
    used, began = processor_seconds(waiters), time.monotonic()
    locked = 0
    for _ in range(500):
        locked += is_locked()
        time.sleep(0.01)
    cores = (processor_seconds(waiters) - used) / (time.monotonic() - began)
    assert locked == 0, f"the record was locked at {locked} of 500 tries"
    assert cores < 0.75, f"the waiting jobs kept {cores:.2f} cores busy"


command("margin 0")
for folder in ["large", "started"]:
    os.mkdir(folder)
for name in range(30_000):
    open(f"large/{name}", "w").close()
try:
    start("large", 150, "echo >&2; read _").stderr.readline()
    head = start_waiting("head", 200)
    rest = [start_waiting(f"job{number}", 1) for number in range(WAITERS)]
    a_line_that_only_waits_costs_little([head, *rest])
finally:
    for job in jobs:
        job.kill()
        job.wait()
