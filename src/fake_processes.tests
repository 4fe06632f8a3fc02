// The started program's processes, which a test can start and end.
import io
import sockets
import unix { SignalKind }
import ./family { Family, Relative }
import ./processes { Reaped }
import ./program { Pid, ThreadId }

pub shared type FakeProcesses {
  pub children: List<Pid> = [100],
  pub grandchildren: List<Pid> = [],
  pub outside_group: List<Pid> = [],
  pub zombies: List<(Pid, u8)> = [],
  pub sent: List<(Pid, SignalKind)> = [],
}

pub fn FakeProcesses.end(edit self, pid: Pid, code: u8) {
  @children.retain(child => child != pid)
  @zombies.insert(0, (pid, code))
}

fn FakeProcesses.describe(self, pid: Pid) -> Relative {
  is_in_own_group = not @outside_group.has(pid)
  Relative { pid, started: 0, is_own_child: @children.has(pid), is_in_own_group }
}

pub FakeProcesses is Family {
  fn reap(edit self) -> Reaped {
    if @zombies.pop() is some((pid, code)) { return :ended(pid, code) }
    if @children.is_empty() { :no_children } else { :all_running }
  }

  fn list(self) -> Family.list { :ok((@children + @grandchildren).map(pid => @describe(pid))) }

  fn signal(edit self, relative: Relative, signal: SignalKind) {
    @sent.push((relative.pid, signal))
  }

  fn remember(self, _threads: [ThreadId]) -> Family.remember { :ok }
  fn failure(self) -> io.Error? { none }
}

// FakeSignals doesn't notice a signal that's sent during a wait, so this keeps asking it.
pub data PromptSignals {}

pub PromptSignals is Signals {
  fn received(self, level: Int, ms: Int) -> Signals.received {
    for _ in 0..ms / 10 {
      answer = Signals.received(level, 10)
      if answer is not :quiet { return answer }
    }

    :quiet
  }

  forward catch, open_queue, release, exit_with_signal
}
