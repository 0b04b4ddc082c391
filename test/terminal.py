#!/usr/bin/env python3
"""Runs jobs on a terminal, where they stay in the wrapper's process group."""
import contextlib
import itertools
import os
import pty
import signal
import time
from pathlib import Path

from helpers import PROGRAM, case, command, run_arguments, run_cases, start_job

# For up to four seconds, this adds to job/d. It has closed the descriptor of its job's lock.
WRITER = """
import os, signal, time
os.closerange(3, 1024)
signal.signal(signal.SIGHUP, signal.SIG_IGN)
with open("writer", "w") as pid_file:
    pid_file.write(str(os.getpid()))
for count in range(40):
    with open("job/d", "ab") as file:
        file.write(os.urandom(1 << 20))
    if count == 0:
        with open("/dev/tty", "w") as terminal:
            terminal.write("ready")
    time.sleep(0.1)
"""

# This takes a signal to cancel one step, and goes on to leave a writer that has to finish.
CARRIES_ON = (
    "trap 'go=1' INT QUIT HUP USR1; echo ready; until [ $go ]; do sleep 0.05; done; "
    "(sleep 0.3; touch job/packed) & exit 0"
)


def start_on_terminal(script, beforehand=":", options=()):
    """Returns the wrapper's process ID and its terminal, once the script has printed "ready".

    The wrapper takes the place of a shell that has run `beforehand`, and so inherits its children.
    """
    pid, terminal = pty.fork()
    if pid == 0:
        signal.signal(signal.SIGINT, signal.SIG_DFL)
        shell = ["bash", "-c", f'{beforehand}\nexec "$@"', "bash"]
        os.execvp("bash", [*shell, PROGRAM, *run_arguments("job", "1M", script, *options)])
    os.set_inheritable(terminal, False)
    shown = b""
    while b"ready" not in shown:
        shown += os.read(terminal, 1024)
    return pid, terminal


def exit_code(pid):
    return os.waitstatus_to_exitcode(os.waitpid(pid, 0)[1])


def pid_in(pid_file):
    return int(Path(pid_file).read_text())


def is_running(pid_file):
    stat = Path(f"/proc/{pid_in(pid_file)}/stat")
    try:
        return stat.read_text().rpartition(") ")[2][0] != "Z"
    except (FileNotFoundError, ProcessLookupError):
        return False


def kill_if_running(pid_file):
    with contextlib.suppress(ProcessLookupError):
        os.kill(pid_in(pid_file), signal.SIGKILL)


def try_another_job(wait):
    return start_job("job", "1M", "true", "--wait", wait).wait()


@case
def the_keeper_passes_on_the_peak_that_the_job_got():
    script = 'echo ready; test "$DISKPROMISE_SIZE" = 2097152'
    pid, _ = start_on_terminal(script, options=["--up-to", "2M"])
    assert exit_code(pid) == 0, "a job on a terminal wasn't told its peak"


@case
def exit_codes_pass_through():
    """These could be taken for a signal, or for one of the wrapper's own."""
    for code in [1, 2, 75, *range(125, 160), 255]:
        pid, _ = start_on_terminal(f"echo ready; exit {code}")
        assert exit_code(pid) == code, f"exit code {code} was changed on its way"


@case
def the_callers_descriptors_and_odd_arguments_pass_through():
    script = "echo \udcff >&4; echo --out x >&7; echo ready"
    pid, _ = start_on_terminal(script, "exec 3< . 4> odd 7>> odd")
    assert exit_code(pid) == 0 and Path("odd").read_bytes() == b"\xff\n--out x\n"


@case
def the_keeper_keeps_no_descriptor_open():
    pid, terminal = start_on_terminal("exec 3>&-; read _", "exec 3> >(cat; echo ready)")
    os.write(terminal, b"\n")
    assert exit_code(pid) == 0


@case
def a_command_that_cannot_start_is_reported_as_with_no_terminal():
    Path("data").write_text("not a program")
    for program, code, why in [("absent", 127, "command not found"), ("./data", 126, "denied")]:
        script = f'echo ready; "$PROGRAM" run --out inner --size 1M {program} 2> err'
        pid, _ = start_on_terminal(script)
        assert exit_code(pid) == code
        said = Path("err").read_text()
        assert said.startswith(f"diskpromise: {program}: ") and why in said, said


@case
def a_signal_to_the_wrapper_reaches_the_command_once():
    pid, _ = start_on_terminal(
        "trap 'n=$((n+1))' USR2; echo ready; until [ $n ]; do sleep 0.05; done; sleep 0.3; exit $n"
    )
    os.kill(pid, signal.SIGUSR2)
    assert exit_code(pid) == 1


@case
def a_job_can_ask_for_a_password():
    pid, terminal = start_on_terminal('echo ready; read answer < /dev/tty; exit "$answer"')
    os.write(terminal, b"42\n")
    assert exit_code(pid) == 42


@case
def a_job_can_prompt_whichever_of_its_streams_are_redirected():
    prompt = "echo ready > /dev/tty; read x < /dev/tty; exit $x"
    redirections = [["", "< /dev/null"], ["", "> log", "> >(cat)"], ["", "2> err"]]
    for streams in itertools.product(*redirections):
        # Descriptor 9 keeps the terminal open, as a login shell would.
        pid, terminal = start_on_terminal(prompt, "exec 9<&0 " + " ".join(streams))
        os.write(terminal, b"42\n")
        assert try_another_job("10s") == 0, f"a prompt never got its answer: {streams}"
        assert exit_code(pid) == 42


@case
def the_wrapper_waits_for_a_writer_that_its_command_leaves():
    pid, _ = start_on_terminal("(sleep 0.5; touch job/late) & echo ready")
    assert exit_code(pid) == 0 and os.path.exists("job/late")


@case
def the_wrapper_does_not_wait_for_a_log_that_waits_for_it():
    pid, _ = start_on_terminal("echo ready", beforehand="exec > >(tee log)")
    assert exit_code(pid) == 0


@case
def ctrl_c_ends_the_whole_job():
    """That's though a shell's background process ignores it."""
    pid, terminal = start_on_terminal("(echo ready; exec sleep 90) & exec sleep 90")
    os.write(terminal, b"\x03")
    assert exit_code(pid) == -signal.SIGINT
    assert try_another_job("0s") == 0


@case
def a_command_may_carry_on_from_ctrl_c():
    pid, terminal = start_on_terminal(CARRIES_ON)
    os.write(terminal, b"\x03")
    assert exit_code(pid) == 0 and os.path.exists("job/packed")


@case
def a_command_may_carry_on_from_a_signal_wherever_its_streams_go():
    redirected = "exec < /dev/null > >(cat) 2> /dev/null"
    for beforehand, name in itertools.product([redirected, ":"], ["USR1", "HUP", "INT", "QUIT"]):
        pid, _ = start_on_terminal(CARRIES_ON, beforehand)
        os.killpg(pid, signal.Signals[f"SIG{name}"])
        assert exit_code(pid) == 0
        assert os.path.exists("job/packed"), f"SIG{name} cut a writer short ({beforehand})"
        os.remove("job/packed")


@case
def exit_code_130_is_not_taken_for_sigint():
    pid, _ = start_on_terminal("echo ready; exit 130")
    assert exit_code(pid) == 130


@case
def a_process_that_has_left_the_terminal_ends_with_the_wrapper():
    script = "setsid sh -c 'echo $$ > survivor; echo ready; exec sleep 60' & wait"
    pid, _ = start_on_terminal(script)
    os.kill(pid, signal.SIGKILL)
    assert exit_code(pid) == -signal.SIGKILL
    assert try_another_job("30s") == 0
    assert not is_running("survivor"), "a process outlived its promise"


@case
def a_writer_without_the_lock_ends_with_the_wrapper():
    """The dead job then has all that it wrote."""
    Path("writer.py").write_text(WRITER)
    pid, _ = start_on_terminal("python3 writer.py & wait")
    time.sleep(1)
    os.kill(pid, signal.SIGKILL)
    assert exit_code(pid) == -signal.SIGKILL
    time.sleep(1)
    assert try_another_job("0s") == 75 or not is_running("writer"), "a writer outlived its promise"
    assert try_another_job("30s") == 0
    row = command("status", "--bytes").splitlines()[-1].split()
    assert row[1:5] == ["dead", str(1 << 20), str(os.stat("job/d").st_blocks * 512), "0"], row


@case
def no_place_is_free_while_its_writer_runs():
    """That's however the writer was started, whatever descriptors the caller has, and whether it's
    the wrapper or the command's parent that's killed."""
    Path("writer.py").write_text(WRITER)
    scripts = [
        "exec python3 writer.py",
        "python3 writer.py & wait",
        "python3 writer.py &",
        "set -m; (env -i PATH=\"$PATH\" python3 writer.py &); set +m; exec sleep 30",
        "python3 writer.py & kill -STOP $$",
        '"$PROGRAM" run --out inner --size 1M sh -c "python3 writer.py & wait"',
    ]
    descriptors = [":", "exec 3< /dev/null", "exec 3< . 4> fourth 6> sixth"]
    for choice in itertools.product(scripts, descriptors, ["wrapper", "parent"]):
        script, beforehand, victim = choice
        pid, _ = start_on_terminal(
            f"echo $PPID > parent; {script}", f"echo $$ > wrapper; {beforehand}")
        kill_if_running(victim)
        if try_another_job("100ms") != 75:
            assert not is_running("writer"), f"a writer outlived its promise: {choice}"
        kill_if_running("writer")
        assert try_another_job("30s") == 0, f"a promise outlived its job: {choice}"
        assert exit_code(pid) in [-signal.SIGKILL, 137]
        os.remove("job/d")


@case
def the_wrapper_outlasts_its_own_processes_and_leaves_the_callers_alone():
    # These ignore the SIGHUP that comes when the terminal's first process ends.
    callers = [
        "trap '' HUP; sleep 30 & echo $! > callers; trap - HUP",
        "setsid sleep 30 & echo $! > callers; sleep 0.1 &",
    ]
    endings = [
        ("sleep 30 & echo $! > ours; echo ready; wait", signal.SIGTERM, 143),
        ("sleep 30 & echo $! > ours; echo ready", signal.SIGTERM, 0),
        ("sh -c 'sleep 30 & echo $! > ours; echo ready; wait' & wait", signal.SIGTERM, 143),
        ("setsid sleep 0.5 & echo $! > ours; echo ready; exit 3", None, 3),
        ("echo $$ > ours; echo ready", None, 0),
    ]
    for beforehand, (script, stop, expected) in itertools.product(callers, endings):
        pid, _ = start_on_terminal(script, beforehand)
        if stop:
            time.sleep(0.5)
            os.kill(pid, stop)
        assert exit_code(pid) == expected, script
        assert not is_running("ours"), f"the job's process was left running: {script}"
        assert is_running("callers"), f"the caller's process was ended or waited for: {script}"
        os.kill(pid_in("callers"), signal.SIGKILL)


run_cases(seconds=120)
