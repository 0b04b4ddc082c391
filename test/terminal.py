#!/usr/bin/env python3
"""Runs jobs on a terminal, where they stay in the wrapper's process group."""
import contextlib
import itertools
import os
import pty
import signal
import subprocess
import time

PROGRAM = os.environ["PROGRAM"]
RUN = [PROGRAM, "run", "--out", "job", "--size", "1M"]
os.environ["DISKPROMISE_DIR"] = "record"
signal.alarm(120)
subprocess.run([PROGRAM, "margin", "0"], check=True)


def start(script, beforehand=":"):
    """Returns the wrapper's process ID and its terminal, once the script has printed "ready".

    The wrapper takes the place of a shell that has run `beforehand`, and so inherits its children.
    """
    pid, terminal = pty.fork()
    if pid == 0:
        signal.signal(signal.SIGINT, signal.SIG_DFL)
        shell = ["bash", "-c", f'{beforehand}\nexec "$@"', "bash"]
        os.execvp("bash", shell + RUN + ["sh", "-c", script])
    os.set_inheritable(terminal, False)
    shown = b""
    while b"ready" not in shown:
        shown += os.read(terminal, 1024)
    return pid, terminal


def exit_code(pid):
    return os.waitstatus_to_exitcode(os.waitpid(pid, 0)[1])


def is_running(pid_file):
    with open(pid_file) as file:
        stat = f"/proc/{int(file.read())}/stat"
    try:
        with open(stat) as file:
            return file.read().rpartition(") ")[2][0] != "Z"
    except (FileNotFoundError, ProcessLookupError):
        return False


def kill(pid_file):
    with open(pid_file) as file, contextlib.suppress(ProcessLookupError):
        os.kill(int(file.read()), signal.SIGKILL)


def try_another_job(wait):
    return subprocess.run(RUN + ["--wait", wait, "true"], capture_output=True).returncode


# The keeper passes on the peak that the job got.
pid, terminal = pty.fork()
if pid == 0:
    os.execv(PROGRAM, RUN + ["--up-to", "2M", "sh", "-c", 'test "$DISKPROMISE_SIZE" = 2097152'])
assert exit_code(pid) == 0, "a job on a terminal wasn't told its peak"
os.close(terminal)

# Every exit code that could be taken for a signal, or for one of the wrapper's own, passes through.
for code in [1, 2, 75, *range(125, 160), 255]:
    pid, terminal = start(f"echo ready; exit {code}")
    assert exit_code(pid) == code, f"exit code {code} was changed on its way"

# The caller's descriptors and odd arguments pass through the keeper, which keeps none open.
pid, terminal = start("echo \udcff >&4; echo --out x >&7; echo ready", "exec 3< . 4> odd 7>> odd")
assert exit_code(pid) == 0 and open("odd", "rb").read() == b"\xff\n--out x\n"
pid, terminal = start("exec 3>&-; read _", "exec 3> >(cat; echo ready)")
os.write(terminal, b"\n")
assert exit_code(pid) == 0

# A command that can't start is reported as it is with no terminal.
for command, code, why in [("absent", 127, "command not found"), ("./odd", 126, "denied")]:
    pid, terminal = start(f'echo ready; "$PROGRAM" run --out inner --size 1M {command} 2> err')
    assert exit_code(pid) == code
    said = open("err").read()
    assert said.startswith(f"diskpromise: {command}: ") and why in said, said

# A signal to the wrapper reaches the command once.
pid, terminal = start(
    "trap 'n=$((n+1))' USR2; echo ready; until [ $n ]; do sleep 0.05; done; sleep 0.3; exit $n"
)
os.kill(pid, signal.SIGUSR2)
assert exit_code(pid) == 1

# A job can ask for a password.
pid, terminal = start('echo ready; read answer < /dev/tty; exit "$answer"')
os.write(terminal, b"42\n")
assert exit_code(pid) == 42

# It can whichever of its standard streams are redirected.
PROMPT = "echo ready > /dev/tty; read x < /dev/tty; exit $x"
for streams in itertools.product(["", "< /dev/null"], ["", "> log", "> >(cat)"], ["", "2> err"]):
    # Descriptor 9 keeps the terminal open, as a login shell would.
    pid, terminal = start(PROMPT, "exec 9<&0 " + " ".join(streams))
    os.write(terminal, b"42\n")
    assert try_another_job("10s") == 0, f"a prompt never got its answer: {streams}"
    assert exit_code(pid) == 42

# The wrapper waits for a writer that its command leaves behind.
pid, terminal = start("(sleep 0.5; touch job/late) & echo ready")
assert exit_code(pid) == 0 and os.path.exists("job/late")

# A log that's kept by `> >(tee log)` waits for the wrapper, which mustn't wait for it in turn.
pid, terminal = start("echo ready", beforehand="exec > >(tee log)")
assert exit_code(pid) == 0

# Ctrl-C ends the whole job, though a shell's background process ignores it.
pid, terminal = start("(echo ready; exec sleep 90) & exec sleep 90")
os.write(terminal, b"\x03")
assert exit_code(pid) == -signal.SIGINT
assert try_another_job("0s") == 0

# A command may take Ctrl-C to cancel one step, and go on to leave a writer that has to finish.
CARRIES_ON = "trap 'go=1' INT QUIT HUP USR1; echo ready; until [ $go ]; do sleep 0.05; done; "
pid, terminal = start(CARRIES_ON + "(sleep 0.3; touch job/packed) & exit 0")
os.write(terminal, b"\x03")
assert exit_code(pid) == 0 and os.path.exists("job/packed")

# That goes for each signal that a command may carry on from, wherever its streams go.
REDIRECTED = "exec < /dev/null > >(cat) 2> /dev/null"
for beforehand, name in itertools.product([REDIRECTED, ":"], ["USR1", "HUP", "INT", "QUIT"]):
    os.remove("job/packed")
    pid, terminal = start(CARRIES_ON + "(sleep 0.3; touch job/packed) & exit 0", beforehand)
    os.killpg(pid, signal.Signals[f"SIG{name}"])
    assert exit_code(pid) == 0
    assert os.path.exists("job/packed"), f"a writer was cut short after SIG{name} ({beforehand})"

# A command that only exits with 130 wasn't killed by SIGINT, so nor is the wrapper.
pid, terminal = start("echo ready; exit 130")
assert exit_code(pid) == 130

# The job's processes end with the wrapper, even one that has left the terminal.
pid, terminal = start("setsid sh -c 'echo $$ > survivor; echo ready; exec sleep 60' & wait")
os.kill(pid, signal.SIGKILL)
assert exit_code(pid) == -signal.SIGKILL
assert try_another_job("30s") == 0
assert not is_running("survivor"), "a process outlived its promise"

# So does a writer that doesn't have the lock's descriptor. The dead job then has all that it wrote.
with open("writer.py", "w") as writer:
    writer.write("""
import os, signal, time
os.closerange(3, 1024)
signal.signal(signal.SIGHUP, signal.SIG_IGN)
with open("writer", "w") as pid_file:
    pid_file.write(str(os.getpid()))
for count in range(40):
    with open("job/d", "ab") as file:
        file.write(os.urandom(1 << 20))
    if count == 0:
        with open("/dev/tty", "w") as terminal:
            terminal.write("ready")
    time.sleep(0.1)
""")
pid, terminal = start("python3 writer.py & wait")
time.sleep(1)
os.kill(pid, signal.SIGKILL)
assert exit_code(pid) == -signal.SIGKILL
time.sleep(1)
assert try_another_job("0s") == 75 or not is_running("writer"), "a writer outlived its promise"
assert try_another_job("30s") == 0
row = subprocess.check_output([PROGRAM, "status", "--bytes"], text=True).splitlines()[-1].split()
assert row[1:5] == ["dead", str(1 << 20), str(os.stat("job/d").st_blocks * 512), "0"], row

# No job's place is free while its writer runs, however that was started, whatever descriptors the
# caller has, and whether it's the wrapper or the command's parent that's killed.
WRITERS = [
    "exec python3 writer.py",
    "python3 writer.py & wait",
    "python3 writer.py &",
    "set -m; (env -i PATH=\"$PATH\" python3 writer.py &); set +m; exec sleep 30",
    "python3 writer.py & kill -STOP $$",
    '"$PROGRAM" run --out inner --size 1M sh -c "python3 writer.py & wait"',
]
DESCRIPTORS = [":", "exec 3< /dev/null", "exec 3< . 4> fourth 6> sixth"]
for case in itertools.product(WRITERS, DESCRIPTORS, ["wrapper", "parent"]):
    script, beforehand, victim = case
    os.remove("job/d")
    pid, terminal = start(f"echo $PPID > parent; {script}", f"echo $$ > wrapper; {beforehand}")
    kill(victim)
    if try_another_job("100ms") != 75:
        assert not is_running("writer"), f"a writer outlived its promise: {case}"
    kill("writer")
    assert try_another_job("30s") == 0, f"a promise outlived its job: {case}"
    assert exit_code(pid) in [-signal.SIGKILL, 137]

# However a job ends, the wrapper outlasts all of the job's processes, and neither waits for nor
# signals the caller's. Those ignore the SIGHUP that comes when the terminal's first process ends.
CALLERS = [
    "trap '' HUP; sleep 30 & echo $! > callers; trap - HUP",
    "setsid sleep 30 & echo $! > callers; sleep 0.1 &",
]
ENDINGS = [
    ("sleep 30 & echo $! > ours; echo ready; wait", signal.SIGTERM, 143),
    ("sleep 30 & echo $! > ours; echo ready", signal.SIGTERM, 0),
    ("sh -c 'sleep 30 & echo $! > ours; echo ready; wait' & wait", signal.SIGTERM, 143),
    ("setsid sleep 0.5 & echo $! > ours; echo ready; exit 3", None, 3),
    ("echo $$ > ours; echo ready", None, 0),
]
for beforehand, (script, stop, expected) in itertools.product(CALLERS, ENDINGS):
    pid, terminal = start(script, beforehand)
    if stop:
        time.sleep(0.5)
        os.kill(pid, stop)
    assert exit_code(pid) == expected, script
    assert not is_running("ours"), f"the job's process was left running: {script}"
    assert is_running("callers"), f"the caller's process was ended or waited for: {script}"
    with open("callers") as callers:
        os.kill(int(callers.read()), signal.SIGKILL)
