#!/usr/bin/env python3
"""A command that's suspended by Ctrl-Z doesn't keep the others from the record."""
import shutil
import signal
import time

from helpers import (
    case, command, is_locked, kill, make_large_folder, run_cases, start, start_job, suspend)


def suspend_in_its_turn(arguments):
    waiter = start(*arguments.split())
    for delay in [0, 0.002, 0.005, 0.01, 0.02, 0.05]:
        while not is_locked():
            time.sleep(0.001)
        time.sleep(delay)
        suspend(waiter)
        assert not is_locked(), f"suspended with the record locked: {arguments}"
        waiter.send_signal(signal.SIGCONT)
    kill(waiter)


@case
def a_request_is_only_suspended_once_its_turn_has_ended():
    # This job's folder takes a while to measure, which makes each turn long enough to aim at.
    make_large_folder("large", 10_000)
    start_job("large", "1M")
    while "running" not in command("status"):
        time.sleep(0.1)

    suspend_in_its_turn("run --out large --size 1M --wait 1m true")
    whole_disk = shutil.disk_usage(".").total
    suspend_in_its_turn(f"run --out other --size {whole_disk} --wait 1m true")
    suspend_in_its_turn(f"more {whole_disk} --job 1 --wait 1m")


run_cases(seconds=90)
