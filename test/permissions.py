#!/usr/bin/env python3
"""Compares what the tool thinks that it may do, and undo, with what Linux really allows."""
import itertools
import os

from harness import IS_PRIVILEGED, POLICIES, UNPRIVILEGED, Puppet, Tool, priority, skip

if not IS_PRIVILEGED:
    skip("this needs CAP_SYS_NICE, to give the threads their first priorities")

PRIORITIES = ["idle", "batch 0", "batch 5", "nice -5", "nice 0", "nice 5", "rr 1", "rr 2", "fifo 1", "fifo 2"]


def calls_to_set(tid, wanted):
    """Python that moves a thread to a priority, without the tool's code."""
    policy, level = (wanted + " 0").split()[:2]
    real_time_level = level if policy in ("rr", "fifo") else 0
    set_policy = f"os.sched_setscheduler({tid}, {POLICIES[policy]}, os.sched_param({real_time_level}))"
    if policy in ("nice", "batch"):
        return f"(os.setpriority(os.PRIO_PROCESS, {tid}, {level}), {set_policy})"
    return set_policy


with Puppet(UNPRIVILEGED) as puppet:
    cases = []
    for kept_nice, before, after in itertools.product((0, 5), PRIORITIES, PRIORITIES):
        if before != after:
            tid = puppet(f"start({after!r})")
            os.setpriority(os.PRIO_PROCESS, tid, kept_nice)
            eval(calls_to_set(tid, before))
            cases.append((tid, before, after))

    rules = "".join(f'rule r{at} name="{name}" -> {name}\n' for at, name in enumerate(PRIORITIES))
    with Tool("watch", rules, puppet, "--interval=1ms", "--samples=5", prefix=UNPRIVILEGED) as tool:
        assert tool.wait() == 1 and "failed" not in tool.output()
        for case in cases:
            tid, before, after = case
            if changed := tool.findings(tid, "changed"):
                assert priority(tid) == after, case
                is_reversible = puppet(f"is_allowed(lambda: {calls_to_set(tid, before)})")
                assert changed[0].endswith("irreversible") != is_reversible, case
            else:
                assert tool.findings(tid, "restart") and priority(tid) == before, case
                assert not puppet(f"is_allowed(lambda: {calls_to_set(tid, after)})"), case

# A process with a capability that the tool lacks can't even be lowered.
with Puppet() as puppet:
    with Tool("watch", "rule all -> idle", puppet, "--interval=1ms", "--samples=5", prefix=UNPRIVILEGED) as tool:
        assert tool.wait() == 1 and tool.findings(puppet.pid, "denied") and "failed" not in tool.output()

# Each thread has its own capabilities, so one that has given that up can be.
for is_first_dropping in True, False:
    with Puppet() as puppet:
        worker = puppet("start()")
        puppet("drop_sys_nice()" if is_first_dropping else f"on({worker}, drop_sys_nice)")
        plain, capable = (puppet.pid, worker) if is_first_dropping else (worker, puppet.pid)
        with Tool("watch", "rule all -> idle", puppet, "--interval=1ms", "--samples=5", prefix=UNPRIVILEGED) as tool:
            assert tool.wait() == 1 and "failed" not in tool.output()
            assert priority(plain) == "idle" and tool.findings(capable, "denied")
