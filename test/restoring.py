#!/usr/bin/env python3
"""`watch --restore` on real threads, however it's stopped."""
import os
import resource
import signal
import time

from harness import UNPRIVILEGED, Puppet, Tool, is_running, priority, require_privilege, wait_until

require_privilege()

RULES = """
rule background  name=bg-*   -> nice 10
rule loading     name=load*  -> batch 5
rule mixing      name=mix*   -> fifo 2
"""
RESTORED = "restored: nice 10 -> nice 0, verified"


def trial(puppet, *options, **settings):
    return Tool("watch", RULES, puppet, "--restore", "--interval=20ms", *options, **settings)


def lines(tool):
    return [line.partition('" ')[2] for line in tool.output().splitlines()]


def words(tool):
    return [line.partition(":")[0] for line in lines(tool)]


for stop in None, signal.SIGINT, signal.SIGTERM:
    with Puppet() as puppet:
        tids = sorted(puppet("[start() for _ in range(4)]"))
        for tid, name, nice in zip(tids, ["bg-1", "load", "mix", "other"], [0, 3, 0, 7]):
            puppet(f"rename({tid}, '{name}'), os.setpriority(os.PRIO_PROCESS, {tid}, {nice})")
        with trial(puppet, *([] if stop else ["--samples=16"])) as tool:
            if stop:
                tool.wait_for(tids[2], "changed")
                tool.process.send_signal(stop)
            assert tool.wait() == 0 and words(tool)[:3] == ["changed"] * 3
            assert lines(tool)[3:] == [
                RESTORED,
                "restored: batch 5 -> nice 3, verified",
                "restored: fifo 2 -> nice 0, verified",
            ]
            assert [priority(tid) for tid in tids] == ["nice 0", "nice 3", "nice 0", "nice 7"]

# The thread starts at nice 2, and does one of these once it has been lowered.
for action, before, after in [
    ("rename({}, 'load')", ["changed"] * 2, ["restored: batch 5 -> nice 2, verified"]),
    ("rename({}, 'other')", ["changed"] * 2, []),
    ("os.setpriority(0, {}, 4)", ["changed", "drift", "changed"], ["restored: nice 10 -> nice 4, verified"]),
    ("os.sched_setscheduler({}, os.SCHED_BATCH, os.sched_param(0))",
     ["changed", "drift", "changed"], ["restored: nice 10 -> batch 2, verified"]),
]:
    with Puppet(["nice", "-n2"]) as puppet, trial(puppet) as tool:
        tid = puppet("start('bg-1')")
        tool.wait_for(tid, "changed")
        puppet(action.format(tid))
        tool.wait_for(tid, "changed", 2)
        assert tool.stop() == 0
        assert words(tool)[:len(before)] == before and lines(tool)[len(before):] == after

with Puppet() as puppet, trial(puppet) as tool:
    tid = puppet("start('load')")
    tool.wait_for(tid, "changed")
    puppet(f"os.setpriority(0, {tid}, 4)")
    tool.wait_for(tid, "changed", 2)
    assert tool.stop() == 0 and lines(tool)[3:] == ["restored: batch 5 -> nice 4, verified"]
    assert priority(tid) == "nice 4"

with Puppet(UNPRIVILEGED) as puppet:
    tid = puppet("start('bg-1')")
    with trial(puppet, "--samples=16", prefix=UNPRIVILEGED) as tool:
        assert tool.wait() == 1 and words(tool) == ["waiting", "changed", "kept"]
        assert lines(tool)[2].startswith("kept: at nice 10, and was at nice 0, but")
        assert "the tool may not raise it" in lines(tool)[2] and priority(tid) == "nice 10"

with Puppet() as puppet, trial(puppet) as tool:
    tid = puppet("start('bg-1', lambda: resting.wait() and start('decode'))")
    tool.wait_for(tid, "changed")
    puppet("resting.set()")
    wait_until(lambda: "inherited" in words(tool) and not os.path.exists(f"/proc/{tid}"))
    assert tool.stop() == 0 and words(tool) == ["changed", "inherited"]
    assert priority(puppet("list(inboxes)[-1]")) == "nice 10"

with Puppet() as puppet, Tool("watch", RULES + "rule default -> nice 0", puppet, "--restore") as tool:
    mix = puppet("start('mix')")
    tool.wait_for(mix, "changed")
    worker = puppet(f"on({mix}, lambda: start('worker'))")
    tool.wait_for(worker, "changed")
    assert tool.stop() == 1 and priority(mix) == priority(worker) == "nice 0"
    assert tool.wait_for(worker, "kept").endswith("was at fifo 2, but it may have inherited that priority from the tool")

with Puppet() as puppet, trial(puppet) as tool:
    tool.wait_for(puppet("start('bg-1')"), "changed")
    puppet.process.stdin.close()
    assert tool.wait() == 0 and words(tool) == ["changed"]

# Only SIGINT and SIGTERM have the threads put back. A script that's run under nohup ignores SIGHUP,
# and the tool would inherit that.
signal.signal(signal.SIGHUP, signal.SIG_DFL)
with Puppet() as puppet, trial(puppet) as tool:
    tid = puppet("start('bg-1')")
    tool.wait_for(tid, "changed")
    tool.process.send_signal(signal.SIGHUP)
    assert tool.wait() == -signal.SIGHUP and words(tool) == ["changed"] and priority(tid) == "nice 10"

# A process outlives its first thread, which then counts as ended.
with Puppet() as puppet:
    tid = puppet("start('bg-1')")
    print("ctypes.CDLL(None).pthread_exit(None)", file=puppet.process.stdin, flush=True)
    try:
        wait_until(lambda: not is_running(puppet.pid))
        with Tool("watch", RULES + "rule default -> nice 0", puppet, "--restore", "--samples=16") as tool:
            assert tool.wait() == 0 and tool.output().count(f'/{tid} "bg-1" ') == 2
            assert lines(tool) == ["changed: nice 0 -> nice 10 (rule background), verified", RESTORED]
    finally:
        puppet.process.kill()

# Ctrl-C also ends the reader, as in `| tee` and `2>&1 | tee`.
for streams in ["stdout"], ["stdout", "stderr"]:
    with Puppet() as puppet:
        tids = puppet("start('bg-1'), start('bg-2')")
        reader, writer = os.pipe()
        with trial(puppet, **dict.fromkeys(streams, writer)) as tool:
            os.close(writer)
            with open(reader) as output:
                assert all("changed" in output.readline() for _ in tids)
            tool.process.send_signal(signal.SIGINT)
            assert tool.wait() == 3 and {priority(tid) for tid in tids} == {"nice 0"}

# A full pipe holds no thread back. Neither a second Ctrl-C nor a long wait loses a line.
with Puppet() as puppet:
    tids = sorted(puppet("[start('bg-1') for _ in range(1500)]"))
    reader, writer = os.pipe()
    with trial(puppet, stdout=writer) as tool, open(reader) as output:
        os.close(writer)
        wait_until(lambda: priority(tids[0]) == "nice 10")
        for _ in range(2):
            time.sleep(0.5)
            tool.process.send_signal(signal.SIGINT)
        time.sleep(5.5)
        wait_until(lambda: {priority(tid) for tid in tids} == {"nice 0"})
        assert [line.split()[3] for line in output] == ["changed:"] * len(tids) + ["restored:"] * len(tids)
        assert tool.wait() == 0

# A tool that can't open any file can't read /proc.
with Puppet() as puppet, trial(puppet) as tool:
    tid = puppet("start('bg-1')")
    tool.wait_for(tid, "changed")
    resource.prlimit(tool.process.pid, resource.RLIMIT_NOFILE, (0, 0))
    assert tool.wait() == 3 and words(tool) == ["changed"] and priority(tid) == "nice 10"
