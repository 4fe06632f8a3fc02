#!/usr/bin/env python3
"""What becomes of a program when `run` is signalled, is killed or fails."""
import os
import resource
import signal
import subprocess
import time

from harness import Run, is_running, priority, wait_until

RULES = "rule all -> nice 19"

# These leave the first thread alone, so that the others don't inherit the priority that they need.
BY_NAME = "rule background name=bg -> nice 19\nrule sleeper name=sleep -> nice 19"

SLEEP = "os.posix_spawnp('sleep', ['sleep', '200'], os.environ, setsid={})"

# A script's background jobs ignore SIGINT, and the program would inherit that.
signal.signal(signal.SIGINT, signal.default_int_handler)

with Run(RULES, "sleep", "30") as run:
    wait_until(run.lines)
    assert run.stop() == 143

with Run(RULES) as run, subprocess.Popen(["cat"], stdin=subprocess.PIPE) as beside:
    inside, outside = run(SLEEP.format(False)), run(SLEEP.format(True))
    run.process.send_signal(signal.SIGINT)
    wait_until(lambda: not is_running(outside))
    assert run("True") and is_running(inside)
    assert run.stop() == 143 and not is_running(inside) and beside.poll() is None

# The tool outlasts a program that cleans up, and leaves the cleanup alone.
with Run(RULES, "sh", "-c", "trap 'sleep 1 && exit 5' TERM; echo; sleep 30 & wait") as run:
    run.process.stdout.readline()
    assert run.stop() == 5

# No process is missed because it was being started, or because its first thread has exited.
for _ in range(5):
    with Run("", "bash", "-c", "echo; for at in {1..300}; do sleep 200 & done; wait") as run:
        run.process.stdout.readline()
        assert run.stop() == 143

with Run(RULES) as run:
    pid = run("os.getpid(), start()")[0]
    print("ctypes.CDLL(None).pthread_exit(0)", file=run.process.stdin, flush=True)
    wait_until(lambda: not is_running(pid))
    assert run.stop() == 143

# Signals get through while nobody reads the tool's output.
with Run(BY_NAME, stderr=subprocess.PIPE) as run:
    pid = run("os.getpid()")
    run("[start('bg') for _ in range(1500)]")
    time.sleep(2)
    run.process.terminate()
    wait_until(lambda: not os.path.exists(f"/proc/{pid}"))
    run.process.stderr.read()
    assert run.wait() == 143


def break_proc(run):
    """Leaves the tool unable to open a file, once the program has started."""
    assert run("True")
    resource.prlimit(run.process.pid, resource.RLIMIT_NOFILE, (0, 0))
    wait_until(lambda: "no more changes are made" in run.output())


with Run(BY_NAME) as run:
    break_proc(run)
    late = run("start('bg')")
    time.sleep(1)
    assert run.process.poll() is None and priority(late) == priority(0)
    assert run.finish() == 3

# Without /proc, a signal reaches the processes that were seen before, and the rest once adopted.
with Run(BY_NAME) as run, subprocess.Popen(["cat"], stdin=subprocess.PIPE) as beside:
    seen = run(SLEEP.format(True))
    run.wait_for(seen, "changed")
    break_proc(run)
    unseen = run(SLEEP.format(False))
    run.process.send_signal(signal.SIGINT)
    wait_until(lambda: not is_running(seen))
    assert run("True") and is_running(unseen)
    assert run.stop() == 143 and beside.poll() is None

LATE = ["sh", "-c", "sleep 2; touch done"]
for fatal in signal.SIGKILL, signal.SIGUSR2:
    with Run(RULES, *LATE) as run:
        wait_until(run.lines)
        run.process.send_signal(fatal)
        wait_until(lambda: os.path.exists("done"))
        os.remove("done")

reader, closed_pipe = os.pipe()
os.close(reader)
for broken in open("/dev/full", "w"), closed_pipe:
    with Run(RULES, *LATE, stderr=broken) as run:
        assert run.wait() == 3
        os.remove("done")
