// A new thread starts at the priority of the one that started it, and nothing shows which that was.
// So one that starts at a priority which the tool has given out may have had it from the tool.
import ./priority { Nice, Priority }
import ./rights { Scheduling }

// The parts of a thread's first priority that only the tool may have asked for.
pub data Inheritance { policy: Priority? = none, nice: Nice? = none }

// `usual` is the priority that the program started at, so neither of its parts counts.
pub fn Inheritance.of(born: Scheduling, usual: Priority?, given: Set<Priority>) -> Inheritance {
  claim result.is_part_of(born.priority) == (given.has(born.priority) and born.priority != usual)
  claim if usual is some(own) { not result.is_part_of(own) }
  claim if not given.has(born.priority) { result == Inheritance {} }

  if not given.has(born.priority) or born.priority == usual { return Inheritance {} }
  is_usual_policy = usual is some(own) and own.has_policy_of(born.priority)

  // A nice value is inherited even while it's hidden, as under `fifo`.
  nice = born.priority.nice_value() else born.nice
  is_tools_nice = given.any(it => it.nice_value() == nice) and usual?.nice_value() != nice
  Inheritance {
    policy: if is_usual_policy { none } else { born.priority },
    nice: if is_tools_nice { nice } else { none },
  }
}

pub fn Inheritance.is_part_of(self, priority: Priority) -> Bool {
  (@policy is some(policy) and priority.has_policy_of(policy))
    or (@nice is some(nice) and priority.nice_value() == nice)
}
