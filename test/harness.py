"""Runs the built tool against real threads."""
import json
import os
import subprocess
import sys
import time

PROGRAM = os.environ["PROGRAM"]
PUPPET = os.path.join(os.path.dirname(os.path.abspath(__file__)), "puppet.py")
POLICIES = {"nice": 0, "fifo": 1, "rr": 2, "batch": 3, "idle": 5}

with open("/proc/self/status") as status:
    capabilities = next(int(line.split()[1], 16) for line in status if line.startswith("CapEff:"))
IS_PRIVILEGED = bool(capabilities & 1 << 23)

# Put before a command, this runs it as the same user, with no way to raise a priority.
UNPRIVILEGED = ["prlimit", "--nice=0", "--rtprio=0"]
if IS_PRIVILEGED:
    UNPRIVILEGED += ["setpriv", "--bounding-set=-sys_nice", "--inh-caps=-sys_nice"]


def skip(reason):
    with open(os.environ["SKIP_FILE"], "w") as file:
        file.write(reason)
    sys.exit(0)


def wait_until(condition, seconds=30):
    deadline = time.monotonic() + seconds
    while not condition():
        assert time.monotonic() < deadline, "timed out"
        time.sleep(0.01)


def priority(tid):
    """Asks Linux directly, and answers in the words of a rule."""
    number = os.sched_getscheduler(tid) & ~os.SCHED_RESET_ON_FORK
    policy = next(name for name in POLICIES if POLICIES[name] == number)
    if policy in ("fifo", "rr"):
        return f"{policy} {os.sched_getparam(tid).sched_priority}"
    return "idle" if policy == "idle" else f"{policy} {os.getpriority(os.PRIO_PROCESS, tid)}"


def require_nice_0():
    if priority(0) != "nice 0":
        skip("this needs to start at nice 0")


def require_privilege():
    """Skips a script that has to raise priorities, and expects its threads to start at nice 0."""
    if not IS_PRIVILEGED:
        skip("this needs CAP_SYS_NICE")
    require_nice_0()


def is_running(pid):
    try:
        with open(f"/proc/{pid}/stat") as stat:
            return stat.read().split()[2] != "Z"
    except (FileNotFoundError, ProcessLookupError):
        return False


class Puppet:
    """The watched program."""

    def __init__(self, prefix=()):
        command = [*prefix, sys.executable, PUPPET]
        self.process = subprocess.Popen(command, stdin=subprocess.PIPE, stdout=subprocess.PIPE, text=True)
        self.pid = self("os.getpid()")

    def __call__(self, code):
        print(code, file=self.process.stdin, flush=True)
        return json.loads(self.process.stdout.readline())

    def __enter__(self):
        return self

    def __exit__(self, *_):
        self.process.stdin.close()
        self.process.wait()


class Tool:
    def __init__(self, command, rules, puppet, *options, prefix=(), **streams):
        with open("rules", "w") as file:
            file.write(rules)
        with open("out", "w") as out:
            arguments = [*prefix, PROGRAM, command, "rules", str(puppet.pid), *options]
            self.process = subprocess.Popen(arguments, **{"stdout": out, **streams})

    def output(self):
        with open("out") as out:
            return out.read()

    def lines(self):
        """What the tool has printed, without the time and the numbers that a finding starts with."""
        return [line[max(line.find('"'), 0):] for line in self.output().splitlines()]

    def findings(self, tid, kind):
        return [line for line in self.output().splitlines() if f"/{tid} " in line and f'" {kind}: ' in line]

    def wait_for(self, tid, kind, count=1):
        wait_until(lambda: len(self.findings(tid, kind)) >= count)
        return self.findings(tid, kind)[count - 1]

    def wait(self):
        return self.process.wait(timeout=120)

    def stop(self):
        self.process.terminate()
        return self.wait()

    def __enter__(self):
        return self

    def __exit__(self, failure, *_):
        self.process.kill()
        self.process.wait()
        if failure:
            print(self.output()[-4000:])


class Run(Tool):
    """The tool's `run`, whose command is a puppet unless another is given."""

    def __init__(self, rules, *command, options=(), prefix=(), **streams):
        with open("rules", "w") as file:
            file.write(rules)
        arguments = [*prefix, PROGRAM, "run", *options, "rules", "--", *(command or [sys.executable, PUPPET])]
        with open("out", "w") as out:
            streams = {"stdin": subprocess.PIPE, "stdout": subprocess.PIPE, "stderr": out, **streams}
            self.process = subprocess.Popen(arguments, text=True, errors="surrogateescape", **streams)

    __call__ = Puppet.__call__

    def finish(self):
        self.process.stdin.close()
        return self.wait()
