// The started program's processes, as targets for a signal.
import io
import unix { SignalKind }
import ./processes { Processes }
import ./procfs { Procfs }
import ./program { Pid }

pub data Relative { pid: Pid, started: Size, is_own_child: Bool, is_in_own_group: Bool }

pub port Family {
  list() within forever -> ok(List<Relative>) | failed(io.Error)

  // A process that has ended, or that the tool may not signal, is passed over.
  signal(relative: Relative, signal: SignalKind) -> done | failed(io.Error)
}

// The tool's own descendants. `blank` has taken no samples, so each list is made afresh.
pub data Descendants { blank: Procfs }

pub Descendants is Family {
  fn list(self) -> Family.list {
    found = @blank.list_descendants() catch e { return :failed(e) }
    :ok(found.map(((pid, started)) => describe(pid, started)))
  }

  fn signal(self, relative: Relative, signal: SignalKind) -> Family.signal {
    match ProcessControl.signal_exact(relative.pid, relative.started, signal) {
      :done | :failed(:missing | :denied) => :done
      :failed(reason) => :failed(io.error("/proc", reason))
    }
  }
}

fn describe(pid: Pid, started: Size) -> Relative {
  Relative {
    pid,
    started,
    is_own_child: Processes.is_child(pid),
    is_in_own_group: Processes.is_in_own_group(pid),
  }
}
