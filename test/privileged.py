#!/usr/bin/env python3
"""With CAP_SYS_NICE: every policy, roles, activity, undoing, and a program that fights back."""
import os
import time

from harness import Puppet, Tool, priority, require_privilege, wait_until

require_privilege()

RULES = """
role helper command="sleep 6?"
rule helpers role=helper -> batch 3
rule hogs name=worker cpu>=50 -> idle
rule background name=bg-* -> nice 10
rule sensors name=sensor -> rr 2
protect render name=Render -> fifo 5
protect audio name=*audio
"""

with Puppet() as puppet, Puppet() as stranger, Tool("watch", RULES, puppet, "--interval=20ms", "--window=200ms") as tool:
    bystander = stranger("start('bg-1')")
    loader, sensor, resting = puppet("start('bg-loader'), start('sensor'), start('worker')")
    assert tool.wait_for(loader, "changed").endswith("verified")
    tool.wait_for(sensor, "changed")
    assert [priority(loader), priority(sensor)] == ["nice 10", "rr 2"]

    # An inherited mistake is corrected, and the program's own flag is kept.
    render = puppet(f"on({loader}, start)")
    os.sched_setscheduler(render, os.SCHED_OTHER | os.SCHED_RESET_ON_FORK, os.sched_param(0))
    puppet(f"rename({render}, 'Render')")
    tool.wait_for(render, "changed")
    assert priority(render) == "fifo 5" and os.sched_getscheduler(render) & os.SCHED_RESET_ON_FORK

    # A child process gets its role from its command line.
    helper = puppet("os.posix_spawnp('sleep', ['sleep', '60'], os.environ)")
    try:
        tool.wait_for(helper, "changed")
        assert priority(helper) == "batch 3"
    finally:
        puppet(f"os.kill({helper}, 9)")

    # A busy thread is lowered until it rests.
    busy = puppet("start('worker')")
    puppet(f"spin({busy})")
    wait_until(lambda: priority(busy) == "idle")
    puppet("resting.set()")
    wait_until(lambda: priority(busy) == "nice 0")

    # A thread that takes a protected name gets its priority back.
    puppet(f"rename({loader}, 'bg-audio')")
    tool.wait_for(loader, "conflict")
    assert priority(loader) == "nice 0"

    stubborn = puppet("start('bg-stubborn')")
    for count in 1, 2, 3:
        tool.wait_for(stubborn, "changed", count)
        puppet(f"os.setpriority(os.PRIO_PROCESS, {stubborn}, 0)")
    assert "left alone" in tool.wait_for(stubborn, "conflict")
    time.sleep(0.3)
    assert len(tool.findings(stubborn, "drift")) == 3

    assert [priority(tid) for tid in (stubborn, resting, bystander)] == ["nice 0"] * 3

    # The program is a zombie until it's waited for, and that counts as having ended.
    puppet.process.stdin.close()
    assert tool.wait() == 0

# A default lowers a real-time thread, unless it's protected. Then it's in order where it is.
with Puppet() as puppet:
    audio, decode = puppet("start('audio'), start('decode')")
    for tid in audio, decode:
        os.sched_setscheduler(tid, os.SCHED_FIFO, os.sched_param(20))
    rules = "protect audio name=*audio*\nrule default -> nice 0\n"
    with Tool("watch", rules, puppet, "--interval=20ms", "--window=100ms", "--samples=8") as tool:
        assert tool.wait() == 0 and "audio" not in tool.output()
        assert [priority(audio), priority(decode)] == ["fifo 20", "nice 0"]
