// A program whose threads a test can change, and a kernel that changes them for the tool.
import sim
import ./kernel { Answer, Kernel }
import ./priority { Nice, Priority }
import ./program { Pid, Process, Program, Thread, ThreadId }
import ./rights { Rights }
import ./sightings

// What becomes of a change that the tool may make.
pub type Reception =
  | accepted
  | refused
  | overwritten  // The program moves the thread straight back.
  | reniced      // The program sets `quick_nice` at once, unless that would be hidden.

pub const quick_nice: Nice = -5

// Threads from this number up are in a child process.
pub const child_pid = 200

pub shared type FakeLinux {
  pub rights: Rights = :unlimited,
  pub threads: Map<Int, Thread> = Map(),
  pub child_command: Text = "hmd",
  pub reception: Reception = :accepted,

  // How long a sample goes on for after it has read the threads.
  pub sample_time: Duration = 0s,
}

pub fn FakeLinux.start(edit self, tid: Int, name: Str, priority: Priority = :nice(0)) {
  var thread = sightings.thread(tid, name, priority)
  if tid >= child_pid { thread.id.pid = child_pid }
  @threads[tid] = thread
}

// Starts the program's first thread, at nice 0, and thread 101.
pub fn FakeLinux.start_beside_main(edit self, name: Str, priority: Priority) {
  @start(100, "hmd")
  @start(101, name, priority)
}

pub fn FakeLinux.rename(edit self, tid: Int, name: Str) {
  edit thread = @threads.get(tid) else panic("there's no such thread")
  thread.name = copy name.bytes
}

pub fn FakeLinux.move(edit self, tid: Int, to: Priority) {
  edit thread = @threads.get(tid) else panic("there's no such thread")
  thread.scheduling = thread.scheduling.moved_to(to)
}

pub fn FakeLinux.priority(self, tid: Int) -> Priority? { @threads.get(tid)?.scheduling.priority }

pub table reniced(priority: Priority) -> Priority {
  :nice(_)  => :nice(quick_nice)
  :batch(_) => :batch(quick_nice)
  else      => priority
}

pub FakeLinux is Kernel {
  fn set_priority(edit self, tid: Pid, to: Priority) -> Answer {
    thread = @threads.get(tid) else return :gone
    if not @rights.allow(thread.scheduling, to) {
      panic("the tool tried a change that it may not make")
    }

    match @reception {
      :accepted => @move(tid, to)
      :refused => return :refused("Operation not permitted")
      :overwritten => {}
      :reniced => @move(tid, reniced(to))
    }

    :done
  }
}

fn FakeLinux.show(self, thread: Thread) -> Thread {
  Thread { ..thread, rights: @rights, read_at: Clock.monotonic() }
}

fn FakeLinux.process(self, pid: Pid, take threads: List<Thread>) -> Process {
  is_main = pid != child_pid
  command = if is_main { copy "hmd".bytes } else { copy @child_command.bytes }
  Process { is_main, command, threads }
}

pub FakeLinux is Program {
  fn sample(self) -> Program.sample {
    var processes = List<Process>()
    for pid, threads in @threads
        .map((_, thread) => @show(thread))
        .group_by(thread => thread.id.pid) {
      processes.push(@process(pid, threads))
    }

    if @sample_time > 0s { Sim.delay(@sample_time.ms()) }
    :ok(processes)
  }

  fn read_thread(self, id: ThreadId) -> Program.read_thread {
    if @threads.get(id.tid) is some(thread) and thread.id == id {
      :ok(@show(thread))
    } else {
      :gone
    }
  }

  fn read_process(self, id: ThreadId) -> Program.read_process {
    if @threads.has(id.tid) { :ok(@process(id.pid, [])) } else { :gone }
  }
}
