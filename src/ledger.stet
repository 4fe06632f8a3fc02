// The tool's changes to one thread, and what the program has done about them.
import ./inheritance { Inheritance }
import ./priority { Nice, Priority }
import ./rights { Scheduling }

pub data Ledger {
  // Where it would be without the tool, and what it may have had from the tool when it started.
  earlier: Earlier,
  inheritance: Inheritance,

  // Whether the tool has given it a rule's priority, and it hasn't moved since.
  is_set: Bool = false,

  // How many of the tool's changes the program has undone.
  reversals: Size = 0,

  // The last priority that the tool gave it for a rule, however briefly. It only waits here for
  // the next `Census.update` to collect it.
  last_given: Priority? = none,

  // A priority that Linux refused, which isn't asked for again until something changes.
  refused: Priority? = none,
}

// For a change that Linux accepted, and that left the thread at `now`.
pub fn Ledger.record_change(edit self, now: Scheduling, is_undo: Bool) {
  @is_set = not is_undo
  if is_undo { @earlier = Earlier.at(now) } else { @last_given = now.priority }
  @refused = none
}

// For a move by the program that counts against it.
pub fn Ledger.record_reversal(edit self, from: Scheduling, to: Scheduling) {
  @reversals += 1
  @is_set = false
  @earlier = @earlier.after_move(from, to)
}

// For a move by the program to the winning rule's priority, which leaves the tool nothing to undo.
pub fn Ledger.record_agreement(edit self, to: Scheduling) {
  @is_set = false
  @earlier = Earlier.at(to)
}

// For any other difference between two samples, even in a hidden nice value.
pub fn Ledger.follow(edit self, from: Scheduling, to: Scheduling) {
  if @is_set and to.priority != from.priority { return @record_reversal(from, to) }
  @earlier = @earlier.after_move(from, to)
}

// Where a thread would be without the tool's changes. A nice value that the program sets while it's
// hidden, as under `fifo`, only becomes part of `priority` at the thread's next move.
pub data Earlier { priority: Priority, nice: Nice }

pub fn Earlier.at(scheduling: Scheduling) -> Earlier {
  Earlier { priority: scheduling.priority, nice: scheduling.nice }
}

// The policy and the nice value can be set separately, so a move only takes over those that differ.
pub fn Earlier.after_move(self, from: Scheduling, to: Scheduling) -> Earlier {
  claim result.nice == if to.nice == from.nice { @nice } else { to.nice }
  claim result.priority.has_policy_of(
    if to.priority.has_policy_of(from.priority) { @priority } else { to.priority }
  )
  claim if to.priority == from.priority {
    result.priority == @priority
  } else if result.priority is :nice(nice) | :batch(nice) {
    nice == result.nice
  }

  // A thread that has nothing of the tool's is never given anything to undo.
  claim if self == Earlier.at(from) and to.moved_to(to.priority) == to { result == Earlier.at(to) }

  nice = if to.nice == from.nice { @nice } else { to.nice }
  if to.priority == from.priority { return Earlier { ..self, nice } }
  policy = if to.priority.has_policy_of(from.priority) { @priority } else { to.priority }
  Earlier { priority: policy.with_nice(nice), nice }
}
