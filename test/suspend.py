#!/usr/bin/env python3
"""A command that's suspended by Ctrl-Z doesn't keep the others from the record."""
import fcntl
import os
import shutil
import signal
import subprocess
import time

PROGRAM = os.environ["PROGRAM"]
os.environ["DISKPROMISE_DIR"] = "record"
signal.alarm(90)
subprocess.run([PROGRAM, "margin", "0"], check=True)
record = os.open("record", os.O_RDONLY)


def is_locked():
    try:
        fcntl.flock(record, fcntl.LOCK_EX | fcntl.LOCK_NB)
    except BlockingIOError:
        return True
    fcntl.flock(record, fcntl.LOCK_UN)
    return False


def start(arguments):
    quiet = dict.fromkeys(["stdin", "stdout", "stderr"], subprocess.DEVNULL)
    return subprocess.Popen([PROGRAM, *arguments.split()], preexec_fn=os.setpgrp, **quiet)


def suspend_in_its_turn(arguments):
    waiter = start(arguments)
    try:
        for delay in [0, 0.002, 0.005, 0.01, 0.02, 0.05]:
            while not is_locked():
                time.sleep(0.001)
            time.sleep(delay)
            waiter.send_signal(signal.SIGTSTP)
            assert os.WIFSTOPPED(os.waitpid(waiter.pid, os.WUNTRACED)[1])
            assert not is_locked(), f"suspended with the record locked: {arguments}"
            waiter.send_signal(signal.SIGCONT)
    finally:
        waiter.kill()
        waiter.wait()


# This job's folder takes a while to measure, which makes each turn long enough to aim at.
os.mkdir("large")
for name in range(10_000):
    open(f"large/{name}", "w").close()
job = start("run --out large --size 1M sleep 90")
try:
    while b"running" not in subprocess.check_output([PROGRAM, "status"]):
        time.sleep(0.1)
    suspend_in_its_turn("run --out large --size 1M --wait 1m true")
    whole_disk = shutil.disk_usage(".").total
    suspend_in_its_turn(f"run --out other --size {whole_disk} --wait 1m true")
    suspend_in_its_turn(f"more {whole_disk} --job 1 --wait 1m")
finally:
    job.kill()
    job.wait()
