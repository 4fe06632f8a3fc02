#!/usr/bin/env python3
"""A start script that leaves other children to `run`, by starting it with exec."""
import os
import signal
import sys
import time

from harness import IS_PRIVILEGED, Run, is_running, priority, wait_until

RULES = "rule all -> batch 19"

# The helper waits for the tool, and then leaves an orphan of its own.
HELPER = "until [ -s out ]; do sleep 0.1; done; (sleep 20 & echo $! > pid); mv pid orphan; exec sleep 20"
SCRIPT = ["sh", "-c", f'({HELPER}) > /dev/null 2>&1 & echo $! > helper; exec "$@"', "sh"]


def end_strangers():
    """Checks that the tool has left them as they were."""
    wait_until(lambda: os.path.exists("orphan"))
    for file in "helper", "orphan":
        pid = int(open(file).read())
        assert is_running(pid) and priority(pid) == priority(0)
        os.kill(pid, signal.SIGKILL)
        os.remove(file)


with Run(RULES, prefix=SCRIPT) as run:
    wait_until(lambda: os.path.exists("orphan"))
    time.sleep(1)
    assert run.stop() == 143 and len(run.lines()) == 1
    end_strangers()

with Run(RULES, "sh", "-c", 'sleep 1; printf "[%s]" "$@"; exit 7', "sh", "", "\udcff", prefix=SCRIPT) as run:
    assert run.wait() == 7 and run.process.stdout.read() == "[][\udcff]"
    end_strangers()

# Killing the tool stops the changes, and not the program.
with Run(RULES, prefix=SCRIPT) as run:
    wait_until(run.lines)
    copy = run("os.getppid()")
    run.process.kill()
    wait_until(lambda: not is_running(copy))
    assert run("True")
    run.finish()
    end_strangers()

COUNT = """
import signal
signal.pthread_sigmask(signal.SIG_BLOCK, {signal.SIGINT})
print(flush=True)
signal.sigwait({signal.SIGINT})
exit(2 if signal.sigtimedwait({signal.SIGINT}, 1) else 0)
"""

# SIGINT is passed on once, whether it's sent to the tool or, as by Ctrl-C, to its whole group.
for send in os.kill, os.killpg:
    with Run(RULES, "setsid", sys.executable, "-c", COUNT, prefix=SCRIPT, start_new_session=True) as run:
        run.process.stdout.readline()
        wait_until(run.lines)
        send(run.process.pid, signal.SIGINT)
        assert run.wait() == 0
        end_strangers()

# This is how systemd's AmbientCapabilities gives the tool its privilege.
if IS_PRIVILEGED and os.getuid() == 0:
    ambient = ["setpriv", "--securebits=+noroot", "--inh-caps=+sys_nice", "--ambient-caps=+sys_nice"]
    with Run("rule all -> fifo 1", prefix=ambient + SCRIPT) as run:
        run.wait_for(run("os.getpid()"), "changed")
        assert run.finish() == 0
        end_strangers()
