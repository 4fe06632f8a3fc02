// What the tool has to say about a thread.
import ./planner { Goal, Obstacle }
import ./priority { Priority }

pub type Finding =
  | changed(from: Priority, goal: Goal, is_reversible: Bool)
  | unverified(goal: Goal, found: Priority)
  | refused(goal: Goal, reason: Text)
  | held(at: Priority, goal: Goal, obstacle: Obstacle)
