#!/usr/bin/env python3
"""The headset team's problem, for a user who can lower a priority but not raise one."""
from harness import UNPRIVILEGED, Puppet, Tool, priority, require_nice_0

require_nice_0()

RULES = """
rule background name=bg-* -> nice 10
protect render name=Render -> nice 0
protect audio name=*audio
"""

with Puppet(UNPRIVILEGED) as puppet:
    loader, audio = puppet("start('bg-loader'), start('bg-audio')")

    with Tool("plan", RULES, puppet, "--interval=20ms", "--window=100ms", prefix=UNPRIVILEGED) as tool:
        assert tool.wait() == 1
        assert tool.output().count("change (irreversible)") == 1
        assert priority(loader) == "nice 0"

    with Tool("watch", RULES, puppet, "--interval=20ms", prefix=UNPRIVILEGED) as tool:
        assert tool.wait_for(loader, "changed").endswith("verified, irreversible")
        assert priority(loader) == "nice 10"
        assert "protected" in tool.wait_for(audio, "conflict")

        # This thread is born with the loader's name and priority.
        render = puppet(f"on({loader}, start)")
        puppet(f"rename({render}, 'Render')")
        tool.wait_for(render, "inherited")
        tool.wait_for(render, "restart")

        assert tool.stop() == 1
        assert "Still not as intended" in tool.output()
        assert [priority(tid) for tid in (puppet.pid, audio, render)] == ["nice 0", "nice 0", "nice 10"]
