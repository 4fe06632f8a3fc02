// Puts one thread back at the priority that it would have without the tool's changes. That's a
// change like any other, so it has to meet the same conditions.
import ./census { Window }
import ./changes
import ./finding { Finding, KeptReason }
import ./kernel { Kernel }
import ./ledger { Earlier }
import ./planner { Patience, may_change }
import ./priority { Priority }
import ./program { Program }
import ./rules { Rules }
import ./track { Track }

// A thread that keeps changing mustn't keep the tool from the others.
const max_looks = 5

// Returns none if the thread has ended, or nothing is left of the tool's changes.
pub fn restore(rules: Rules, patience: Patience, window: Window, edit track: Track) -> Finding? {
  // The thread is only moved to its earlier priority, which only a move by the program alters.
  claim Kernel.set_priority.calls.size <= 1
  claim before changes.attempt(_, _, judged, to) {
    judged.is_displaced() and to == judged.ledger.earlier.priority
  }

  claim before Kernel.set_priority(tid, to) {
    has_moved = any Program.read_thread(_) returned :ok(seen) {
      seen.scheduling.priority != (old track).priority()
    }

    tid == (old track).latest.thread.id.tid
      and (has_moved or to == (old track).ledger.earlier.priority)
  }

  // It never gets a part that it may have inherited from the tool.
  claim before Kernel.set_priority(_, to) { not (old track).ledger.inheritance.is_part_of(to) }

  // Only a sample makes a name steadier.
  claim before changes.attempt(used, limits, judged, _) {
    used == rules
      and limits == patience
      and judged.settling.steady_samples <= (old track).settling.steady_samples
      and judged.latest.thread.name == (old track).latest.thread.name
      and judged.latest.roles == (old track).latest.roles
  }

  // No change is left in place without a word, even in part.
  claim if succeeds and result is none {
    has_moved = any Program.read_thread(_) returned :ok(seen) {
      seen.scheduling.priority != (old track).priority()
    }

    not (old track).is_displaced()
      or (has_moved and not track.is_displaced())
      or last Program.read_process returned :gone
      or last Program.read_thread returned :gone
      or Kernel.set_priority returned :gone
  }

  // That word is `kept`, unless the thread has been read back at its earlier priority.
  claim if succeeds and result is some(finding) {
    finding is :kept(_, _, _)
      or (finding is :restored(_, to)
        and Kernel.set_priority(to: to) returned :done
        and last Program.read_thread returned :ok(current)
        and current.scheduling.priority == to)
  }

  if track.ledger.earlier == Earlier.at(track.latest.thread.scheduling) { return none }
  for _ in 0..max_looks {
    invariant track.latest.thread.id == (old track).latest.thread.id
    invariant (track.ledger.earlier.priority == (old track).ledger.earlier.priority
        and track.priority() == (old track).priority())
      or any Program.read_thread(_) returned :ok(seen) {
        seen.scheduling.priority != (old track).priority()
      }

    // A whole interval may have passed since the last sample.
    track.refresh(rules, try changes.look(rules, track.latest.thread.id), window)
    if not track.is_displaced() { return none }
    (at, earlier) = (track.priority(), track.ledger.earlier.priority)
    if reason_to_keep(rules, patience, track, earlier) is some(reason) {
      return :kept(at, earlier, reason)
    }

    match changes.attempt(rules, patience, track, earlier) {
      :verified => return :restored(at, earlier)
      :overwritten(found) => return :kept(found.priority, earlier, :overwritten)
      :refused(reason) => return :kept(at, earlier, :refused(reason))
      :gone(_) => return none
      :renamed => track.unsettle()
      :outdated => {}
    }
  }

  :kept(track.priority(), track.ledger.earlier.priority, :restless)
}

fn reason_to_keep(rules: Rules, patience: Patience, track: Track, to: Priority) -> KeptReason? {
  claim (result is none)
    == (may_change(rules, patience, track, to)
      and track.ledger.refused != to
      and not track.ledger.inheritance.is_part_of(to))

  if track.ledger.inheritance.is_part_of(to) { return :inherited }
  if planner.obstacle(rules, patience, track, to) is some(obstacle) { return :held(obstacle) }
  if track.settling.steady_samples < patience.settle { return :unsettled }
  if track.ledger.reversals >= patience.reversals { return :left_alone }
  none
}
