// A program whose threads a test can change.
import ./priority { Priority }
import ./program { Process, Program, Thread, ThreadId }
import ./rights { Rights }
import ./sightings

pub shared type FakeLinux { pub rights: Rights = :unlimited, pub threads: Map<Int, Thread> = Map() }

pub fn FakeLinux.start(edit self, tid: Int, name: Str, priority: Priority = :nice(0)) {
  @threads[tid] = sightings.thread(tid, name, priority)
}

pub FakeLinux is Program {
  fn sample(self) -> Program.sample {
    if @threads.is_empty() { return :ok([]) }
    command = copy "hmd".bytes
    :ok([Process { is_main: true, command, rights: @rights, threads: @threads.values() }])
  }

  fn read_thread(self, id: ThreadId) -> Program.read_thread {
    if @threads.get(id.tid) is some(thread) and thread.id == id { :ok(thread) } else { :gone }
  }
}
