// Which changes Linux lets this tool make, as sched(7) and setpriority(2) describe them.
import ./priority { Nice, Priority, standing }

// What the tool may do to one thread.
pub type Rights =
  | unlimited        // The tool has CAP_SYS_NICE.
  | limited(Limits)  // It may lower a priority, but raise one only within the process's limits.
  | not_owner        // The thread is another user's, or has capabilities that the tool lacks.

// The soft RLIMIT_NICE and RLIMIT_RTPRIO of the process that's changed, and not of the tool.
pub data Limits { nice: Int = 0, real_time: Int = 0 }

// A thread keeps its nice value while it's idle or real-time, and that decides how it may return.
pub data Scheduling { priority: Priority, nice: Nice }

pub fn Scheduling.moved_to(self, priority: Priority) -> Scheduling {
  Scheduling { priority, nice: if priority is :nice(nice) | :batch(nice) { nice } else { @nice } }
}

pub fn Rights.allow(self, from: Scheduling, to: Priority) -> Bool {
  if from.priority == :unmanaged or to == :unmanaged { return false }
  match self {
    :unlimited => true
    :limited(limits) => limits.allow(from, to)
    :not_owner => false
  }
}

fn Limits.allow(self, from: Scheduling, to: Priority) -> Bool {
  if from.priority == :idle and to != :idle and not @reach(from.nice) { return false }
  match to {
    :nice(nice) | :batch(nice) => nice >= from.nice or @reach(nice)
    :rr(level) => level <= @real_time or @may_keep(from.priority, level, from.priority is :rr(_))
    :fifo(level) =>
      level <= @real_time or @may_keep(from.priority, level, from.priority is :fifo(_))
    :idle | :unmanaged => true
  }
}

fn Limits.reach(self, nice: Nice) -> Bool { 20 - nice <= @nice }

// A real-time thread may stay above the limit, but it needs some limit to switch its policy.
fn Limits.may_keep(self, from: Priority, level: Int, is_same_policy: Bool) -> Bool {
  from is :rr(current) | :fifo(current) and level <= current and (is_same_policy or @real_time > 0)
}

// Whether the tool could put the thread back after moving it.
pub fn Rights.can_undo(self, from: Scheduling, to: Priority) -> Bool {
  // With the limits that most systems give a user, no step down can be taken back.
  claim if self == :limited(Limits {}) and from.priority is :nice(nice) and nice == from.nice {
    if standing(to) < standing(from.priority) { not result }
  }

  claim if self == :unlimited and @allow(from, to) { result }

  // A move that can be undone puts no priority out of the tool's reach.
  claim if result and @allow(from, to) {
    every other: Priority {
      if @allow(from, other) { @allow(from.moved_to(to), other) }
    }
  }

  // A real-time thread may be free to return to its level, but not to the nice value that it kept.
  moved = from.moved_to(to)
  @allow(moved, from.priority) and @allow(moved, :nice(from.nice))
}

// Who a thread runs as, from its status file in /proc.
pub data Credentials { real_user: Int, effective_user: Int, permitted: u64, effective: u64 }

const cap_sys_nice: u64 = 1 << 23

// A capability that's held inside a user namespace, as in a rootless container, doesn't lift the
// scheduler's limits.
pub fn of(
  tool: Credentials,
  is_in_user_namespace: Bool,
  target: Credentials,
  limits: Limits,
) -> Rights {
  if (tool.effective & cap_sys_nice) != 0 and not is_in_user_namespace { return :unlimited }
  is_owner = tool.effective_user == target.real_user or tool.effective_user == target.effective_user
  has_its_capabilities = (target.permitted & ~tool.permitted) == 0
  if is_owner and has_its_capabilities { :limited(limits) } else { :not_owner }
}
