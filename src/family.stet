// The started program's processes, to signal and to wait for. If /proc fails, the tool can still be
// sure of its own children, and of the processes that it holds a handle to.
import io
import unix { SignalKind }
import ./processes { Handle, Processes, Reaped }
import ./procfs { Procfs }
import ./program { Pid, ThreadId }

// When it started is only known if it was found through /proc.
pub data Relative { pid: Pid, started: Size?, is_own_child: Bool, is_in_own_group: Bool }

pub port Family {
  reap() -> Reaped
  list() within forever -> List<Relative>

  // A process that has ended, or that the tool may not signal, is passed over.
  signal(relative: Relative, signal: SignalKind)

  // Prepares to signal these threads' processes without /proc.
  remember(threads: [ThreadId]) within forever

  // How /proc has failed in any of those.
  failure() -> io.Error?
}

// The tool's own descendants. `blank` has taken no samples, so each list is made afresh.
pub data Descendants { blank: Procfs, max_pid: Pid }

pub Descendants is Family {
  fn reap(self) -> Reaped { Processes.reap() }

  fn list(self) -> Family.list {
    found = @blank.list_descendants() catch e {
      Fallback.note_failure(e)
      var pids = Set<Pid>()
      for pid in 1..=@max_pid {
        if Processes.is_child(pid) { pids.add(pid) }
      }

      pids.extend(Fallback.held())
      return :ok(pids.map(pid => describe(pid, none)))
    }

    :ok(found.map(((pid, started)) => describe(pid, started)))
  }

  fn signal(self, relative: Relative, signal: SignalKind) {
    // A child keeps its number until the tool collects it.
    if Processes.is_child(relative.pid) {
      _ = ProcessControl.signal(relative.pid, signal)
    } else if not Fallback.signal(relative.pid, signal) and relative.started is some(started) {
      match ProcessControl.signal_exact(relative.pid, started, signal) {
        :done | :failed(:missing | :denied) => {}
        :failed(reason) => Fallback.note_failure(io.error("/proc", reason))
      }
    }
  }

  fn remember(self, threads: [ThreadId]) -> Family.remember {
    var seen = Set.of(Fallback.held())
    for id in threads {
      if not seen.add(id.pid) { continue }
      handle = Handle.open(id.pid) else continue

      // The number may have passed to a stranger since the sample.
      is_same = procfs.has_thread(id) catch e {
        Fallback.note_failure(e)
        break
      }

      if is_same { Fallback.hold(id.pid, handle) }
    }

    :ok
  }

  fn failure(self) -> io.Error? { Fallback.first_failure() }
}

fn describe(pid: Pid, started: Size?) -> Relative {
  Relative {
    pid,
    started,
    is_own_child: Processes.is_child(pid),
    is_in_own_group: Processes.is_in_own_group(pid),
  }
}

// This is shared between the task that samples and the one that passes signals on.
pub shared port Fallback = Handles { hold, held, signal, note_failure, first_failure }

pub type Handles { by_pid: Map<Pid, Handle> = Map(), failure: io.Error? = none }

pub fn Handles.new() -> Handles { Handles {} }

fn Handles.hold(edit self, pid: Pid, take handle: Handle) { @by_pid[pid] = handle }

// Lets go of the processes that have ended, and returns the others.
fn Handles.held(edit self) -> List<Pid> {
  @by_pid.retain((_, handle) => handle.signal(0))
  @by_pid.keys()
}

fn Handles.signal(self, pid: Pid, signal: SignalKind) -> Bool {
  @by_pid.get(pid) is some(handle) and handle.signal(signal.number)
}

fn Handles.note_failure(edit self, error: io.Error) { @failure = @failure else error }
fn Handles.first_failure(self) -> io.Error? { @failure }
