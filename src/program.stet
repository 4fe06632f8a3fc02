// The watched program, as the tool sees it: one process and its descendants.
import io
import ./rights { Rights, Scheduling }

pub type Pid = Int where 1 <= it <= 0x7fff_ffff

// Linux reuses a thread's number, so the time at which it started is part of its identity.
pub data ThreadId { pid: Pid, tid: Pid, started: Size }

pub data Thread {
  id: ThreadId,
  name: List<u8>,  // whatever bytes the program chose
  scheduling: Scheduling,
  rights: Rights,
  cpu_time: Duration,
  read_at: MonotonicTime,

  // How many times it has gone to sleep, if it's running or waiting for a core now.
  sleeps: Int? = none,
}

pub data Process { is_main: Bool, command: List<u8>, threads: List<Thread> }

pub port Program {
  // Returns every process that's still running, so the program has ended if there are none.
  sample() within forever -> ok(List<Process>) | failed(io.Error)

  // Another look at one thread, between two samples.
  read_thread(id: ThreadId) within forever -> ok(Thread) | gone | failed(io.Error)
    claim if result is :ok(thread) { thread.id == id }

  // The same for the thread's process, without its threads.
  read_process(id: ThreadId) within forever -> ok(Process) | gone | failed(io.Error)
}
