#!/usr/bin/env python3
"""A large program, whose threads and processes start and end while they're being read."""
import time

from harness import Puppet, Tool, priority

RULES = "protect audio name=*audio\nrule background name=bg-* -> idle\n"

with Puppet() as puppet:
    usual = priority(puppet.pid)
    background = puppet("[start(f'bg-{at}') for at in range(2000)]")
    protected = puppet("[start(f'bg-{at}-audio') for at in range(100)]")
    with Tool("watch", RULES, puppet, "--interval=1ms", "--window=100ms", "--samples=30") as tool:
        assert tool.wait() == 1
        assert tool.output().count("verified") == len(background)
        assert {priority(tid) for tid in background} == {"idle"}
        assert {priority(tid) for tid in protected} == {usual}

with Puppet() as puppet, Tool("watch", "rule all -> batch 19", puppet, "--interval=1ms") as tool:
    deadline = time.monotonic() + 4
    while time.monotonic() < deadline and tool.process.poll() is None:
        puppet("[start(target=lambda at=at: time.sleep(at / 2000)) for at in range(20)]")
        puppet("os.waitpid(os.posix_spawnp('true', ['true'], os.environ), 0)")
    assert "failed" not in tool.output()
    puppet.process.stdin.close()
    assert tool.wait() == 0
