// A new thread starts at the priority of the one that started it, and nothing shows which that was.
// So one that starts at a priority which the tool has given out may have had it from the tool.
import ./priority { Nice, Priority }
import ./rights { Scheduling }

// The parts of a thread's first priority that only the tool may have asked for.
pub data Inheritance { policy: Priority? = none, nice: Nice? = none }

// Neither part of the program's starting priority counts, since the program asked for those.
pub fn Inheritance.of(
  born: Scheduling,
  starting_priority: Priority?,
  ever_given: Set<Priority>,
) -> Inheritance {
  claim result.is_part_of(born.priority)
    == (ever_given.has(born.priority) and born.priority != starting_priority)
  claim if starting_priority is some(own) { not result.is_part_of(own) }
  claim if not ever_given.has(born.priority) { result == Inheritance {} }

  if not ever_given.has(born.priority) or born.priority == starting_priority {
    return Inheritance {}
  }

  is_programs_policy = starting_priority is some(own) and own.has_policy_of(born.priority)

  // A nice value is inherited even while it's hidden, as under `fifo`.
  nice = born.priority.nice_value() else born.nice
  is_tools_nice =
    ever_given.any(it => it.nice_value() == nice) and starting_priority?.nice_value() != nice
  Inheritance {
    policy: if is_programs_policy { none } else { born.priority },
    nice: if is_tools_nice { nice } else { none },
  }
}

pub fn Inheritance.is_part_of(self, priority: Priority) -> Bool {
  (@policy is some(policy) and priority.has_policy_of(policy))
    or (@nice is some(nice) and priority.nice_value() == nice)
}
