"""Shared by the Python scripts here, which run the built program, $PROGRAM, in an empty folder.

A script marks each of its cases with @case, and ends by calling run_cases.
"""
import fcntl
import os
import shutil
import signal
import subprocess

PROGRAM = os.environ["PROGRAM"]

# Other programs share the disk, so a size that has to fit, or not to, is a number of these.
UNIT = shutil.disk_usage(".").free // 250

cases = []
started = []


def case(function):
    cases.append(function)
    return function


def run_cases(seconds):
    """Gives each case an empty folder, with a record in it whose margin is 0."""
    signal.alarm(seconds)
    os.environ["DISKPROMISE_DIR"] = "record"
    for function in cases:
        os.mkdir(function.__name__)
        os.chdir(function.__name__)
        command("margin", "0")
        try:
            function()
        finally:
            while started:
                kill(started[-1])
        os.chdir("..")


def command(*arguments):
    """Runs a command that has to succeed, and returns what it prints."""
    return subprocess.check_output([PROGRAM, *arguments], text=True)


def run_arguments(folder, size, script, *options):
    return ["run", "--out", folder, "--size", str(size), *options, "sh", "-c", script]


def start(*arguments):
    """Starts a command in a process group of its own. It's killed when the case ends."""
    process = subprocess.Popen(
        [PROGRAM, *arguments], stdin=subprocess.PIPE, stderr=subprocess.PIPE, preexec_fn=os.setpgrp)
    started.append(process)
    return process


def start_job(folder, size, script="read _; true", *options):
    """The default script runs until its input is closed."""
    return start(*run_arguments(folder, size, script, *options))


def kill(process):
    process.kill()
    process.wait()
    started.remove(process)


def suspend(process):
    """Does what Ctrl-Z would, and waits until that has taken effect."""
    process.send_signal(signal.SIGTSTP)
    assert os.WIFSTOPPED(os.waitpid(process.pid, os.WUNTRACED)[1])


def is_locked():
    """Whether some command is having its turn at the record."""
    record = os.open("record", os.O_RDONLY)
    try:
        fcntl.flock(record, fcntl.LOCK_EX | fcntl.LOCK_NB)
        return False
    except BlockingIOError:
        return True
    finally:
        os.close(record)


def make_large_folder(folder, files):
    os.mkdir(folder)
    for name in range(files):
        open(f"{folder}/{name}", "w").close()
