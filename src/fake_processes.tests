// The tool's children, which a test can end.
import sockets
import ./processes { Processes, Reaped }
import ./program { Pid }

pub shared type FakeProcesses { pub children: List<Pid> = [100], pub zombies: List<(Pid, u8)> = [] }

pub fn FakeProcesses.end(edit self, pid: Pid, code: u8) {
  @children.retain(child => child != pid)
  @zombies.insert(0, (pid, code))
}

pub FakeProcesses is Processes {
  fn reap(edit self) -> Reaped {
    if @zombies.pop() is some((pid, code)) { return :ended(pid, code) }
    if @children.is_empty() { :no_children } else { :all_running }
  }

  fn resets_on_fork(self) -> Bool { false }
}

// FakeSignals doesn't notice a signal that's sent during a wait, so this keeps asking it.
pub data PromptSignals {}

pub PromptSignals is Signals {
  fn received(self, level: Int, ms: Int) -> Signals.received {
    for _ in 0..ms / 10 {
      answer = Signals.received(level, 10)
      if answer is not :quiet { return answer }
    }

    :quiet
  }

  forward catch, open_queue, release, exit_with_signal
}
