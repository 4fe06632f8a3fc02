// Waits for a program that the tool started, and passes signals on to it. Nothing here prints, so
// blocked output can't stall it.
import sockets { SignalQueue }
import tasks
import unix { SignalKind }
import ./family { Family, Relative }
import ./program { Pid }

// A process may have started another between being listed and being signalled. If it dies of the
// signal, the tool adopts that one, so it looks again. It only does so a few times, since a program
// that survives may go on leaving orphans that the signal wasn't meant for.
const max_later_looks = 4
const time_to_die = 100ms

// Returns `main`'s exit code, once the tool has no children left. It adopts the program's orphans,
// so the whole program has ended by then. `interrupt` is the signal that stands for SIGINT.
pub fn wait_for_end(main: Pid, signals: SignalQueue, interrupt: SignalKind) -> u8 {
  // The program is never sent a signal that the tool wasn't, and so is never stopped or killed.
  claim before pass_on(signal) {
    last SignalQueue.next returned some(received)
      and ((signal == :term and received == :term) or (signal == :int and received == interrupt))
  }

  claim last Family.reap returned :no_children

  var main_code: u8? = none
  loop {
    match Family.reap() {
      // A later process may have the same number.
      :ended(pid, code) => if pid == main and main_code is none { main_code = code }
      :all_running => {
        received = signals.next()
        if received == :term { pass_on(:term) } else if received == interrupt { pass_on(:int) }
      }
      :no_children => return main_code else panic("`main` was one of the children")
    }
  }
}

fn pass_on(signal: SignalKind) {
  // Only a process that has just been listed as the program's is signalled.
  claim before Family.signal(relative, sent) {
    sent == signal
      and not (sent == :int and relative.is_in_own_group)
      and last Family.list returned :ok(relatives)
      and relatives.has(relative)
  }

  var reached = Set<Pid>()
  send_each(list(), signal, edit reached)
  for _ in 0..max_later_looks {
    _ = tasks.sleep(time_to_die)

    // What a survivor has started since is left alone, as it may be cleaning up.
    missed = list().filter(relative => relative.is_own_child and not reached.has(relative.pid))
    if missed.is_empty() { return }
    send_each(missed, signal, edit reached)
  }
}

fn send_each(relatives: [Relative], signal: SignalKind, edit reached: Set<Pid>) {
  claim every relative in relatives {
    (signal == :int and relative.is_in_own_group) or Family.signal(relative, signal) called
  }

  for relative in relatives {
    reached.add(relative.pid)

    // Ctrl-C has already reached the tool's own group.
    if signal == :int and relative.is_in_own_group { continue }
    Family.signal(relative, signal)
  }
}

fn list() -> List<Relative> {
  if Family.list() is :ok(relatives) { relatives } else { [] }
}
