// A thread's priority is its scheduling policy together with its level under that policy.

pub type Nice = Int where -20 <= it <= 19
pub type RealTimeLevel = Int where 1 <= it <= 99

pub type Priority =
  | idle                 // SCHED_IDLE
  | batch(Nice)          // SCHED_BATCH
  | nice(Nice)           // SCHED_OTHER
  | rr(RealTimeLevel)    // SCHED_RR
  | fifo(RealTimeLevel)  // SCHED_FIFO
  | unmanaged            // SCHED_DEADLINE, or any other policy that no rule can ask for

// Reads a priority as a rule writes it, such as "nice 10" or "idle", split into words.
pub fn parse(words: [Text]) -> Priority? {
  if words is ["idle"] { return :idle }
  [policy, digits] = words else return none
  level = try digits.to_int()
  match policy {
    "batch" => :batch(try Nice.of(level))
    "nice" => :nice(try Nice.of(level))
    "rr" => :rr(try RealTimeLevel.of(level))
    "fifo" => :fifo(try RealTimeLevel.of(level))
    else => none
  }
}

pub Priority is Shown {
  fn text(self) -> Text {
    match self {
      :idle => "idle"
      :batch(nice) => "batch {nice}"
      :nice(nice) => "nice {nice}"
      :rr(level) => "rr {level}"
      :fifo(level) => "fifo {level}"
      :unmanaged => "unmanaged"
    }
  }
}

pub fn Priority.nice_value(self) -> Nice? {
  if self is :nice(nice) | :batch(nice) { nice } else { none }
}

// The same policy with another nice value, if it's one that has any.
pub fn Priority.with_nice(self, nice: Nice) -> Priority {
  match self {
    :nice(_) => :nice(nice)
    :batch(_) => :batch(nice)
    :idle | :rr(_) | :fifo(_) | :unmanaged => self
  }
}

// A real-time level counts as part of the policy.
pub fn Priority.has_policy_of(self, other: Priority) -> Bool {
  claim result
    == (self == other
      or (self is :nice(_) and other is :nice(_))
      or (self is :batch(_) and other is :batch(_)))

  @with_nice(0) == other.with_nice(0)
}

// Whether the move makes a thread worse off in any way. Some moves do so in both directions: from
// nice 5 to batch 0 a thread gains a larger share, but no longer preempts others when it wakes.
pub fn is_demotion(from: Priority, to: Priority) -> Bool {
  claim result == costs_anything(from, to)
  claim if from == to { not result }
  claim if standing(to) < standing(from) { result }

  match (from, to) {
    (:idle, _) | (_, :unmanaged) => false
    (:batch(before), :batch(after) | :nice(after)) => after > before
    (:nice(before), :nice(after)) => after > before
    (:batch(_) | :nice(_), :rr(_) | :fifo(_)) => false
    (:rr(before), :rr(after) | :fifo(after)) => after < before
    (:fifo(before), :fifo(after)) => after < before
    (:fifo(before), :rr(after)) => after <= before
    else => true
  }
}

// What the claims mean by a demotion. It's kept apart from `is_demotion`, so that one slip can't
// change both.
pub spec fn costs_anything(from: Priority, to: Priority) -> Bool {
  loses_standing = standing(to) < standing(from)
  stops_preempting = from is :nice(_) and to is :batch(_)
  has_to_take_turns = from is :fifo(level) and to == :rr(level)
  loses_standing or stops_preempting or has_to_take_turns
}

// Moves that a protected thread may be given never add up to one that it may not.
pub proof fn no_demotion_by_steps(first: Priority, second: Priority, third: Priority) {
  require not is_demotion(first, second), not is_demotion(second, third)
  claim not is_demotion(first, third)
}

// The order in which the kernel favors threads, as sched(7) gives it.
pub spec fn standing(priority: Priority) -> Int {
  match priority {
    :idle => 0
    :batch(nice) | :nice(nice) => 20 - nice
    :rr(level) | :fifo(level) => 40 + level
    :unmanaged => 140
  }
}
