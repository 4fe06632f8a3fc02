// A program whose threads a test can change, and a kernel that changes them for the tool.
import ./kernel { Answer, Kernel }
import ./priority { Priority }
import ./program { Pid, Process, Program, Thread, ThreadId }
import ./rights { Rights }
import ./sightings

pub shared type FakeLinux { pub rights: Rights = :unlimited, pub threads: Map<Int, Thread> = Map() }

pub fn FakeLinux.start(edit self, tid: Int, name: Str, priority: Priority = :nice(0)) {
  @threads[tid] = sightings.thread(tid, name, priority)
}

pub fn FakeLinux.rename(edit self, tid: Int, name: Str) {
  edit thread = @threads.get(tid) else panic("there's no such thread")
  thread.name = copy name.bytes
}

pub fn FakeLinux.move(edit self, tid: Int, to: Priority) {
  edit thread = @threads.get(tid) else panic("there's no such thread")
  thread.scheduling = thread.scheduling.moved_to(to)
}

pub fn FakeLinux.priority(self, tid: Int) -> Priority? { @threads.get(tid)?.scheduling.priority }

pub FakeLinux is Kernel {
  fn set_priority(edit self, tid: Pid, to: Priority) -> Answer {
    thread = @threads.get(tid) else return :gone
    if not @rights.allow(thread.scheduling, to) {
      panic("the tool tried a change that it may not make")
    }

    @move(tid, to)
    :done
  }
}

pub FakeLinux is Program {
  fn sample(self) -> Program.sample {
    if @threads.is_empty() { return :ok([]) }
    command = copy "hmd".bytes
    :ok([Process { is_main: true, command, rights: @rights, threads: @threads.values() }])
  }

  fn read_thread(self, id: ThreadId) -> Program.read_thread {
    if @threads.get(id.tid) is some(thread) and thread.id == id { :ok(thread) } else { :gone }
  }
}
