// What the tool has reported about one thread, and what it needs in order to report more.
import ./finding { Drift, Finding }
import ./priority { Priority }

pub data Notices {
  // This is none for a thread that was there from the start, or that has been moved since.
  newcomer: Newcomer? = none,

  // Whether it was at its intended priority when it was last tended, and if it has drifted from
  // that priority in the latest sample, how.
  is_as_intended: Bool = false,
  drift: Drift? = none,

  // The findings that still stand, so that each is reported once.
  reported: List<Finding> = [],
}

// A new thread that's still at the priority it was first seen at, which it may have inherited.
// It's compared with the priority that the program started at.
pub data Newcomer { starting_priority: Priority }

// For a sample that finds the thread at another priority. It `is_agreed` if that's the winning
// rule's, and it `was_set` if the one before came from the tool.
pub fn Notices.note_move(edit self, from: Priority, to: Priority, is_agreed: Bool, was_set: Bool) {
  @newcomer = none
  is_drift = not is_agreed and (was_set or @is_as_intended)
  @drift = if is_drift { Drift { from, to, is_reversal: was_set } } else { none }
}
