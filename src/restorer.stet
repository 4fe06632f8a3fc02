// Puts one thread back at the priority that it had before the tool changed it. That's a change like
// any other, so it has to meet the same conditions.
import ./census { Window }
import ./changes
import ./finding { Finding, KeptReason }
import ./planner { Patience }
import ./priority { Priority }
import ./rules { Rules }
import ./track { Track }

// A thread that keeps changing mustn't keep the tool from the others.
const max_looks = 5

// Returns none if the thread has ended, or has no change that still stands.
pub fn restore(rules: Rules, patience: Patience, window: Window, edit track: Track) -> Finding? {
  original = try track.displaced_from()
  at = track.priority()
  for _ in 0..max_looks {
    // A whole interval may have passed since the last sample.
    track.refresh(rules, try changes.look(rules, track.latest.thread.id), window)
    if track.priority() != at { return none }
    if reason_to_keep(rules, patience, track, original) is some(reason) {
      return :kept(at, original, reason)
    }

    match changes.attempt(rules, patience, track, original) {
      :verified => return :restored(at, original)
      :overwritten(found) => return :kept(found, original, :overwritten)
      :refused(reason) => return :kept(at, original, :refused(reason))
      :gone => return none
      :renamed => track.unsettle()
      :outdated => {}
    }
  }

  :kept(at, original, :restless)
}

fn reason_to_keep(rules: Rules, patience: Patience, track: Track, to: Priority) -> KeptReason? {
  if planner.obstacle(rules, patience, track, to) is some(obstacle) { return :held(obstacle) }
  if track.steady_samples < patience.settle { return :unsettled }
  if track.reversals >= patience.reversals { return :left_alone }
  none
}
