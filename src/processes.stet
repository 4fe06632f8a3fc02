// The calls that `run` needs and std lacks, or only makes through /proc. processes.c answers them.
import glue
import ./program { Pid }

pub type Reaped =
  | ended(pid: Pid, code: u8)  // The code is 128 plus the signal, for one that was killed.
  | all_running
  | no_children

// Stands for one process, even after another has taken its number.
pub foreign type Handle

pub port Processes {
  // Collects one of the tool's children that has ended, and doesn't wait for one.
  reap() -> Reaped

  // Whether the tool has SCHED_RESET_ON_FORK, which /proc doesn't show.
  resets_on_fork() -> Bool

  is_child(pid: Pid) -> Bool
  is_in_own_group(pid: Pid) -> Bool

  // Starts the tool's own program. Unlike std/exec, this keeps an ambient CAP_SYS_NICE.
  start_copy(arguments: [List<u8>]) -> Pid fails glue.LibraryError
  end_with_parent()

  Handle.open(pid: Pid) -> Handle?

  // Returns whether it could be sent. Signal 0 only asks that.
  Handle.signal(self, number: Int) -> Bool
}
