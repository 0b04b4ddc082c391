#!/usr/bin/env python3
"""However many jobs wait behind a large folder, they cost the other commands little. Other programs
share the machine, so this counts turns and processor time, and not seconds."""
import os
import time

from helpers import UNIT, case, is_locked, make_large_folder, run_cases, start_job

WAITERS = 40


def start_waiting(folder, units):
    job = start_job(folder, units * UNIT)
    assert b"waiting" in job.stderr.readline()
    return job


def processor_seconds(processes):
    stats = [open(f"/proc/{job.pid}/stat").read().rsplit(")", 1)[1].split() for job in processes]
    return sum(int(stat[11]) + int(stat[12]) for stat in stats) / os.sysconf("SC_CLK_TCK")


@case
def a_line_that_only_waits_costs_little():
    make_large_folder("large", 30_000)
    start_job("large", 150 * UNIT, "echo >&2; read _").stderr.readline()
    waiters = [start_waiting("head", 200)]
    waiters += [start_waiting(f"job{number}", 1) for number in range(WAITERS)]

    used, began = processor_seconds(waiters), time.monotonic()
    locked = 0
    for _ in range(500):
        locked += is_locked()
        time.sleep(0.01)
    cores = (processor_seconds(waiters) - used) / (time.monotonic() - began)
    assert locked == 0, f"the record was locked at {locked} of 500 tries"
    assert cores < 0.75, f"the waiting jobs kept {cores:.2f} cores busy"


run_cases(seconds=240)
