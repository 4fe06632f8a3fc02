#!/usr/bin/env python3
"""A pool's threads, which take a new name for each job."""
import itertools
import time

from harness import Puppet, Tool, priority, require_privilege

require_privilege()

RULES = """
protect render name=Render* -> nice -5
rule background name=bg-* -> nice 10
rule default -> nice 0
"""

# The long wait for a name to settle lets the puppet be held up on a busy machine.
PACE = ["--interval=50ms", "--settle=12"]

with Puppet() as puppet:
    worker = puppet("start('bg-1')")
    with Tool("watch", RULES, puppet, *PACE) as tool:
        for frame in 1, 2, 3, 4:
            tool.wait_for(worker, "changed", frame)
            puppet(f"rename({worker}, 'Render'), os.setpriority(os.PRIO_PROCESS, {worker}, -5)")
            time.sleep(0.5)
            puppet(f"rename({worker}, 'bg-1')")
        tool.wait_for(worker, "changed", 5)
        assert tool.stop() == 0 and len(tool.output().splitlines()) == 5
        assert priority(worker) == "nice 10"

with Puppet() as puppet:
    worker = puppet("start('bg-1')")
    with Tool("watch", RULES, puppet, *PACE, "--samples=124") as tool:
        jobs = itertools.count(2)
        while tool.process.poll() is None:
            puppet(f"rename({worker}, 'bg-{next(jobs)}')")
            time.sleep(0.01)
        assert tool.wait() == 1 and len(tool.findings(worker, "unsettled")) == 1
        assert "nice 10  background" in tool.output() and priority(worker) == "nice 0"
