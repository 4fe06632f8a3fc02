#!/usr/bin/env python3
"""How `run` starts a program, follows it and judges it."""
import os
import subprocess
import sys
import time

from harness import PUPPET, UNPRIVILEGED, Run, priority, require_privilege, wait_until

require_privilege()

RULES = """
protect render   name=Render*  -> nice -5
rule background  name=bg-*     -> nice 10
rule default                   -> nice 0
"""

with Run(RULES, sys.executable, PUPPET, "--settle", "a b", "", "--", "\udcff") as run:
    assert run("sys.argv[1:]") == ["--settle", "a b", "", "--", "\udcff"]
    for tid in run("start('Render'), start('bg-1')"):
        run.wait_for(tid, "changed")
    assert run.finish() == 0 and run.process.stdout.read() == ""
    assert sorted(run.lines()) == [
        '"Render" changed: nice 0 -> nice -5 (rule render), verified',
        '"bg-1" changed: nice 0 -> nice 10 (rule background), verified',
    ]

# The command gets all that it would have had without the tool.
SHOW = ["sh", "-c", "env | sort; pwd; umask; cat /proc/self/limits; ls /proc/self/fd; cut -d' ' -f5-7,19,41 /proc/self/stat"]
SETUP = ["sh", "-c", 'exec 7< /dev/null nice -n 3 prlimit --nofile=99: env STET_A=1 B=2 "$@"', "sh"]
with Run("", *SHOW, prefix=SETUP) as run:
    assert run.process.stdout.read() == subprocess.check_output(SETUP + SHOW, text=True)
    assert run.wait() == 0 and run.lines() == []

# The launcher exits at once, and its child leaves the session.
beside = subprocess.Popen(["sleep", "3"])
began = time.monotonic()
with Run("rule worker role=child name=sleep -> nice 10", "sh", "-c", "setsid sleep 2 &") as run:
    assert run.wait() == 0 and time.monotonic() - began >= 2
    assert run.lines() == ['"sleep" changed: nice 0 -> nice 10 (rule worker), verified']
    assert priority(beside.pid) == "nice 0"
beside.wait()

# `bg-1` lowers itself, and the thread that it starts inherits that.
with Run(RULES) as run:
    lower_and_start = "lambda: (os.nice(10), start('decode'))[1]"
    run.wait_for(run(f"on(start('bg-1'), {lower_and_start})"), "changed")
    assert run.finish() == 0 and run.lines() == [
        '"decode" inherited: it started at nice 10, and the program at nice 0',
        '"decode" changed: nice 10 -> nice 0 (rule default), verified',
        "no thread matched rule render",
    ]

# The program's priority is the one that it was started at, whatever its first thread then does.
for prefix, usual in (["nice", "-n", "3"], "nice 3"), (["chrt", "--reset-on-fork", "--fifo", "1"], "nice 0"):
    with Run("", "nice", "-n", "5", sys.executable, PUPPET, prefix=prefix) as run:
        assert run.wait_for(run("start()"), "inherited").endswith(f"the program at {usual}")
        assert run.finish() == 0 and len(run.lines()) == 1

for own_code, expected in (0, 1), (7, 7):
    with Run(RULES, prefix=UNPRIVILEGED) as run:
        background = run("start('bg-1')")
        run.wait_for(background, "changed")
        run.wait_for(run(f"on({background}, lambda: start('Render', resting.wait))"), "restart")
        run("resting.set()")
        time.sleep(1)
        print(f"os._exit({own_code})", file=run.process.stdin)
        assert run.finish() == expected
        *findings, title, _, row = run.lines()
        assert [line.split(":")[0] for line in findings] == [
            '"bg-1" waiting', '"bg-1" changed', '"Render" inherited', '"Render" restart']
        assert title == "Ended while not as intended:"
        assert row.split()[2] == "Render" and " ".join(row.split()[5:10]) == "nice 10 nice -5 render"

with Run(RULES, options=["--settle-irreversible", "40"], prefix=UNPRIVILEGED) as run:
    run.wait_for(run("start('bg-1')"), "waiting")
    assert run.finish() == 0 and run.lines()[1:] == ["no thread matched rule render"]

with Run(RULES, prefix=UNPRIVILEGED) as run:
    for tid in run("[start(f'Render{at}') for at in range(1, 26)]"):
        run.wait_for(tid, "restart")
    assert run.finish() == 1 and run.lines()[25] == "Ended while not as intended:"
    assert run.lines()[47:] == ["and 5 more", "no thread matched rule background"]

# Orphans are collected between samples, and their exit codes don't count.
with Run("", options=["--interval=1h"]) as run:
    run("os.system('for at in $(seq 200); do (exit 9 &) ; done')")
    children = f"/proc/{run.process.pid}/task/{run.process.pid}/children"
    wait_until(lambda: len(open(children).read().split()) == 1)
    assert run.finish() == 0

with Run("", "sh", "-c", "kill -9 $$") as run:
    assert run.wait() == 137
