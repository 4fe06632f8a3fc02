// What the tool has to say about a thread.
import ./planner { Goal, Obstacle }
import ./priority { Priority }
import ./rules { Rule }

pub data Drift { from: Priority, to: Priority, is_reversal: Bool }

pub type Finding =
  | drifted(Drift)
  | changed(from: Priority, goal: Goal, is_reversible: Bool)
  | unverified(goal: Goal, found: Priority)
  | refused(goal: Goal, reason: Text)
  | held(at: Priority, goal: Goal, obstacle: Obstacle)
  | rules_disagree(winner: Rule, overruled: Rule)
  | inherited(born_at: Priority, starting_priority: Priority)
  | left_alone(reversals: Int)
  | unsettled
  | restored(from: Priority, to: Priority)
  | kept(at: Priority, earlier: Priority, reason: KeptReason)

// Why a thread isn't put back at its earlier priority.
pub type KeptReason =
  | inherited  // That priority, or a part of it, may have come from the tool.
  | held(Obstacle)
  | unsettled
  | left_alone
  | refused(reason: Text)
  | overwritten  // It was put back, but was then at another priority.
  | restless     // It was never the same in two looks in a row.
