"""A program to watch. It runs each line of its input as Python, and prints the result as JSON."""
import ctypes
import json
import os
import queue
import sys
import threading
import time

inboxes = {}
resting = threading.Event()


def serve(inbox):
    while True:
        job, reply = inbox.get()
        reply.put(job())


def on(tid, job):
    """Runs the job on one of the threads."""
    reply = queue.Queue()
    inboxes[tid].put((job, reply))
    return reply.get()


def rename(tid, name):
    with open(f"/proc/self/task/{tid}/comm", "w") as comm:
        comm.write(name)


def start(name=None, target=None):
    """Starts a thread, which inherits the caller's priority, and its name if none is given."""
    inbox = queue.Queue()
    thread = threading.Thread(target=target or (lambda: serve(inbox)), daemon=True)
    thread.start()
    inboxes[thread.native_id] = inbox
    if name:
        rename(thread.native_id, name)
    return thread.native_id


def spin(tid):
    """Keeps a thread busy until `resting` is set."""
    def work():
        while not resting.is_set():
            pass

    inboxes[tid].put((work, queue.Queue()))


def drop_sys_nice():
    """Gives up CAP_SYS_NICE, in the calling thread alone."""
    libc = ctypes.CDLL(None)
    header, sets = (ctypes.c_uint32 * 2)(0x20080522, 0), (ctypes.c_uint32 * 6)()
    assert libc.capget(header, sets) == 0
    for effective_or_permitted in 0, 1:
        sets[effective_or_permitted] &= ~(1 << 23)
    assert libc.capset(header, sets) == 0


def is_allowed(action):
    try:
        action()
    except PermissionError:
        return False
    return True


threading.stack_size(256 * 1024)
for line in sys.stdin:
    print(json.dumps(eval(line)), flush=True)
os._exit(0)
