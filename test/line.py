#!/usr/bin/env python3
"""The line, with real signals and files. Other programs share the disk, so sizes are in units of
1/250 of what's available."""
import os
import shutil
import signal
import subprocess
import time

PROGRAM = os.environ["PROGRAM"]
UNIT = shutil.disk_usage(".").free // 250
signal.alarm(240)
jobs = []


def start(folder, units, script="read _; true"):
    """The default command runs until its input is closed."""
    job = subprocess.Popen(
        [PROGRAM, "run", "-o", folder, "-s", str(units * UNIT), "sh", "-c", script],
        stdin=subprocess.PIPE, stderr=subprocess.PIPE, preexec_fn=os.setpgrp)
    jobs.append(job)
    return job


def shown():
    """Each job's number, with its state or why it waits."""
    rows = subprocess.check_output([PROGRAM, "status", "--bytes"], text=True).splitlines()
    cells = [row.split() for row in rows if row[:1].isdigit()]
    return ", ".join(f"{row[0]} {row[3] if row[1].isdigit() else row[1]}" for row in cells)


def expect_shown(expected):
    deadline = time.monotonic() + 30
    while (found := shown()) != expected:
        assert time.monotonic() < deadline, f"expected {expected!r}, but status has {found!r}"
        time.sleep(0.02)


def three_jobs():
    first = start("a", 100)
    expect_shown("1 running")
    second = start("b", 200, "echo $DISKPROMISE_JOB > ran; read _; true")
    expect_shown("1 running, 2 room")
    third = start("c", 80)
    expect_shown("1 running, 2 room, 3 turn")
    return first, second, third


def suspend(job):
    job.send_signal(signal.SIGTSTP)
    assert os.WIFSTOPPED(os.waitpid(job.pid, os.WUNTRACED)[1])


def a_suspended_job_keeps_its_place():
    first, second, third = three_jobs()
    suspend(second)
    expect_shown("1 running, 3 running, 2 suspended")
    start("d", 200)
    expect_shown("1 running, 3 running, 2 suspended, 4 room")
    for _ in range(10):
        second.send_signal(signal.SIGCONT)
        expect_shown("1 running, 3 running, 2 room, 4 room")
        suspend(second)
        assert shown() == "1 running, 3 running, 2 suspended, 4 room"
    second.send_signal(signal.SIGCONT)
    expect_shown("1 running, 3 running, 2 room, 4 room")
    first.stdin.close()
    third.stdin.close()
    expect_shown("2 running, 4 room")
    second.communicate()
    assert open("ran").read() == "2\n"


def a_killed_job_leaves():
    _, second, _ = three_jobs()
    second.kill()
    expect_shown("1 running, 3 running")


def a_suspended_job_can_be_canceled():
    first, second, third = three_jobs()
    suspend(second)
    subprocess.run([PROGRAM, "cancel", "2"], check=True)
    first.communicate()
    third.communicate()
    second.send_signal(signal.SIGCONT)
    assert b"canceled" in second.communicate()[1] and second.returncode == 125
    assert shown() == "" and not os.path.exists("ran")


def jobs_start_in_order():
    first = start("a", 200)
    expected = "1 running"
    expect_shown(expected)
    for number in range(2, 12):
        start(f"job{number}", 200, "echo $DISKPROMISE_JOB >> log")
        expected += f", {number} room"
        expect_shown(expected)
    first.stdin.close()
    expect_shown("")
    assert [int(number) for number in open("log")] == list(range(2, 12))


def a_crowd_forms_one_line():
    first = start("a", 200)
    expect_shown("1 running")
    for number in range(100):
        start(f"job{number}", 200)
    rest = ", ".join(f"{number} room" for number in range(3, 102))
    expect_shown(f"1 running, 2 room, {rest}")
    first.stdin.close()
    expect_shown(f"2 running, {rest}")


for case in [
    a_suspended_job_keeps_its_place,
    a_killed_job_leaves,
    a_suspended_job_can_be_canceled,
    jobs_start_in_order,
    a_crowd_forms_one_line,
]:
    os.mkdir(case.__name__)
    os.chdir(case.__name__)
    os.environ["DISKPROMISE_DIR"] = "record"
    subprocess.run([PROGRAM, "margin", "0"], check=True)
    try:
        case()
    finally:
        for job in jobs:
            job.kill()
            job.wait()
    os.chdir("..")
