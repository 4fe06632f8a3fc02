#!/usr/bin/env python3
"""`--reversals`, under both of the commands that take it."""
from harness import Puppet, Run, Tool, require_privilege, wait_until

require_privilege()

RULES = "rule background name=bg-* -> nice 10"
CHANGED = '"bg-1" changed: nice 0 -> nice 10 (rule background), verified'
DRIFT = '"bg-1" drift: moved from nice 10 to nice 0, undoing the tool\'s change'
LEFT_ALONE = '"bg-1" conflict: the program has undone 2 changes, so the thread is left alone'


def reverse_twice(puppet, tool):
    """Returns the thread's number, once the tool has answered the second reversal."""
    tid = puppet("start('bg-1')")
    for count in 1, 2:
        tool.wait_for(tid, "changed", count)
        puppet(f"os.setpriority(os.PRIO_PROCESS, {tid}, 0)")
    wait_until(lambda: len(tool.lines()) >= 5)
    return tid


def check_left_alone(tool, tid, heading):
    *findings, title, _, row = tool.lines()
    assert findings == [CHANGED, DRIFT, CHANGED, DRIFT, LEFT_ALONE]
    assert title == heading and row.split()[1] == str(tid)


with Puppet() as puppet, Tool("watch", RULES, puppet, "--reversals=2") as tool:
    tid = reverse_twice(puppet, tool)
    assert tool.stop() == 1
    check_left_alone(tool, tid, "Still not as intended:")

with Run(RULES, options=["--reversals=2"]) as run:
    tid = reverse_twice(run, run)
    assert run.finish() == 1
    check_left_alone(run, tid, "Ended while not as intended:")

with Run(RULES) as run:
    reverse_twice(run, run)
    assert run.finish() == 0 and run.lines() == [CHANGED, DRIFT, CHANGED, DRIFT, CHANGED]
