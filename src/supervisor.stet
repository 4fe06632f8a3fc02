// Waits for a program that the tool started. Nothing here prints, so blocked output can't stall it.
import sockets { SignalQueue }
import ./processes { Processes }
import ./program { Pid }

// Returns `main`'s exit code, once the tool has no children left. It adopts the program's orphans,
// so the whole program has ended by then.
pub fn wait_for_end(main: Pid, signals: SignalQueue) -> u8 {
  var main_code: u8? = none
  loop {
    match Processes.reap() {
      // A later process may have the same number.
      :ended(pid, code) => if pid == main and main_code is none { main_code = code }
      :all_running => _ = signals.next()
      :no_children => return main_code else panic("`main` was one of the children")
    }
  }
}
