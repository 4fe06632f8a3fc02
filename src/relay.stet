// A tool that a script starts by `exec` keeps the script's children, and process 1 is given every
// orphan. Their orphans couldn't be told from the program's, so such a tool leaves the whole job to
// a copy of itself, which starts with no children.
import sockets
import system
import unix { SignalKind }
import ./launch { CantStart }
import ./processes { Processes }

const name_of_copy = "threadprio-run"

// Ctrl-C reaches both the tool and its copy. So that it's only passed on once, the copy ignores
// SIGINT, and the tool sends it this instead.
const relayed_interrupt: SignalKind = :usr1

pub fn is_needed() -> Bool { unix.Process.pid() == 1 or Processes.reap() != :no_children }

// Returns the copy's exit code.
pub fn run_copy() -> u8 {
  arguments = [concat([name_of_copy])] + Env.args().map(word => system.raw_name_bytes(word))
  sockets.receive_signals([:chld, :term, :int], signals => {
    copy_pid = Processes.start_copy(arguments) catch e {
      fail CantStart { program: name_of_copy, reason: e.message }
    }

    loop {
      match Processes.reap() {
        :ended(pid, code) => if pid == copy_pid { return code }
        :all_running => if signals.next() is some(signal) and signal is :term | :int {
          _ = ProcessControl.signal(
            copy_pid,
            if signal == :int { relayed_interrupt } else { signal },
          )
        }
        :no_children => panic("the copy was one of the children")
      }
    }
  })
}

// Has a copy end if the tool is killed. Returns the signal that stands for SIGINT in this process.
pub fn take_over() -> SignalKind {
  if not (unix.Process.program_name() is :ok(name) and name == name_of_copy) { return :int }
  Processes.end_with_parent()
  relayed_interrupt
}
