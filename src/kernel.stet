// The one thing that /proc can't do. kernel.c answers this port.
import ./priority { Priority }
import ./program { Pid }

pub type Answer = done | gone | refused(reason: Text)

pub port Kernel {
  set_priority(tid: Pid, to: Priority) -> Answer
    require to != :unmanaged
}
