#!/usr/bin/env python3
"""A large process, which has no command line for as long as Linux takes to free its memory."""
import subprocess
import sys

from harness import UNPRIVILEGED, Tool, priority, require_nice_0

require_nice_0()

# With samples this close together, 1 GB takes many of them to free.
PACE = "--interval=5ms"
BIG = """
import mmap, os, time
memory = mmap.mmap(-1, 1 << 30, mmap.MAP_PRIVATE)
memory.madvise(mmap.MADV_NOHUGEPAGE)
memory[::4096] = b"x" * (1 << 18)
print(flush=True)
time.sleep(1)
os._exit(0)
"""

for rules, start_at, prefix in [
    ("protect c role=comp\nrule rest -> nice 10", [], []),
    ("rule c role=comp -> batch 5\nrule rest -> nice 0", ["nice", "-n5", "chrt", "--batch", "0"], UNPRIVILEGED),
]:
    command = [*prefix, *start_at, sys.executable, "-c", BIG, "--compositor"]
    with subprocess.Popen(command, stdout=subprocess.PIPE) as big:
        big.stdout.readline()
        began_at = priority(big.pid)
        with Tool("watch", f"role comp command=*--compositor*\n{rules}", big, PACE, prefix=prefix) as tool:
            assert tool.wait() == 0 and tool.output() == "" and priority(big.pid) == began_at
