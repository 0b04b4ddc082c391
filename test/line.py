#!/usr/bin/env python3
"""The line, with real signals and files. The disk has 250 units available."""
import os
import signal
import time

from helpers import UNIT, case, command, run_cases, start_job, suspend


def shown():
    """Each job's number, with its state or why it waits."""
    rows = command("status", "--bytes").splitlines()
    cells = [row.split() for row in rows if row[:1].isdigit()]
    return ", ".join(f"{row[0]} {row[3] if row[1].isdigit() else row[1]}" for row in cells)


def expect_shown(expected):
    deadline = time.monotonic() + 30
    while (found := shown()) != expected:
        assert time.monotonic() < deadline, f"expected {expected!r}, but status has {found!r}"
        time.sleep(0.02)


def three_jobs():
    first = start_job("a", 100 * UNIT)
    expect_shown("1 running")
    second = start_job("b", 200 * UNIT, "echo $DISKPROMISE_JOB > ran; read _; true")
    expect_shown("1 running, 2 room")
    third = start_job("c", 80 * UNIT)
    expect_shown("1 running, 2 room, 3 turn")
    return first, second, third


@case
def a_suspended_job_keeps_its_place():
    first, second, third = three_jobs()
    suspend(second)
    expect_shown("1 running, 3 running, 2 suspended")
    start_job("d", 200 * UNIT)
    expect_shown("1 running, 3 running, 2 suspended, 4 room")
    for _ in range(10):
        second.send_signal(signal.SIGCONT)
        expect_shown("1 running, 3 running, 2 room, 4 room")
        suspend(second)
        assert shown() == "1 running, 3 running, 2 suspended, 4 room"
    second.send_signal(signal.SIGCONT)
    expect_shown("1 running, 3 running, 2 room, 4 room")
    first.stdin.close()
    third.stdin.close()
    expect_shown("2 running, 4 room")
    second.communicate()
    assert open("ran").read() == "2\n"


@case
def a_killed_job_leaves():
    _, second, _ = three_jobs()
    second.kill()
    expect_shown("1 running, 3 running")


@case
def a_suspended_job_can_be_canceled():
    first, second, third = three_jobs()
    suspend(second)
    command("cancel", "2")
    first.communicate()
    third.communicate()
    second.send_signal(signal.SIGCONT)
    assert b"canceled" in second.communicate()[1] and second.returncode == 125
    assert shown() == "" and not os.path.exists("ran")


@case
def jobs_start_in_order():
    first = start_job("a", 200 * UNIT)
    expected = "1 running"
    expect_shown(expected)
    for number in range(2, 12):
        start_job(f"job{number}", 200 * UNIT, "echo $DISKPROMISE_JOB >> log")
        expected += f", {number} room"
        expect_shown(expected)
    first.stdin.close()
    expect_shown("")
    assert [int(number) for number in open("log")] == list(range(2, 12))


@case
def a_crowd_forms_one_line():
    first = start_job("a", 200 * UNIT)
    expect_shown("1 running")
    for number in range(100):
        start_job(f"job{number}", 200 * UNIT)
    rest = ", ".join(f"{number} room" for number in range(3, 102))
    expect_shown(f"1 running, 2 room, {rest}")
    first.stdin.close()
    expect_shown(f"2 running, {rest}")


run_cases(seconds=240)
