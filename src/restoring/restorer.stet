// Puts each thread back at the priority that it would have without the tool's changes. That's a
// change like any other, so it has to meet the same conditions.
import tasks
import ../census { Census, Window }
import ../changes
import ../finding { Finding, KeptReason }
import ../kernel { Kernel }
import ../ledger { Earlier }
import ../output { print_finding }
import ../planner { Patience, may_change }
import ../priority { Priority }
import ../program { Program }
import ../rules { Rules }
import ../settings { Settings }
import ../track { Track }

// A thread that keeps changing mustn't keep the tool from the others.
const max_looks = 5

// Returns whether any thread was kept. The lines come last, so that the output can't hold a thread
// back.
pub fn restore_and_print(rules: Rules, settings: Settings, census: Census) -> Bool {
  claim before put_back(used, patience, window, track) {
    used == rules
      and patience == settings.patience
      and window == settings.window
      and census.tracks.values().has(track)
  }

  // No thread is passed over, and all that's found is printed.
  claim if succeeds {
    every _, track in census.tracks { restore_one(_, _, track) returned _ }
  }

  claim if succeeds {
    after restore_one(_, _, _) returned found {
      if found is some((track, finding)) { print_finding(track, finding) returned _ }
    }
  }

  claim if succeeds {
    result == any restore_one(_, _, _) returned found { found is some((_, :kept(_, _, _))) }
  }

  var findings = List<(Track, Finding)>()
  tasks.uncanceled(forever, () => restore_each(rules, settings, census, edit findings)) catch e {
    print_each(findings)
    fail e
  }

  print_each(findings)
  findings.any(((_, finding)) => finding is :kept(_, _, _))
}

fn restore_each(
  rules: Rules,
  settings: Settings,
  census: Census,
  edit findings: List<(Track, Finding)>,
) {
  claim if succeeds {
    every restore_one(_, _, _) returned found {
      if found is some(pair) { findings.has(pair) }
    }
  }

  claim if succeeds {
    every _, track in census.tracks { restore_one(_, _, track) returned _ }
  }

  var tracks = census.tracks.values()
  tracks.sort_by(track => (track.latest.thread.id.pid, track.latest.thread.id.tid))
  for track in tracks {
    invariant every restore_one(_, _, _) returned found {
      if found is some(pair) { findings.has(pair) }
    }

    if restore_one(rules, settings, track) is some(found) { findings.push(found) }
  }
}

// The record that's returned has the thread's latest name.
fn restore_one(rules: Rules, settings: Settings, track: Track) -> (Track, Finding)? {
  claim before put_back(_, _, _, given) { given == track }
  claim if succeeds {
    last put_back returned finding
      and (if result is some((_, passed_on)) { finding == passed_on } else { finding is none })
  }

  var refreshed = copy track
  finding = try put_back(rules, settings.patience, settings.window, edit refreshed)
  (refreshed, finding)
}

fn print_each(findings: [(Track, Finding)]) {
  claim if succeeds {
    every pair in findings { print_finding(pair.0, pair.1) returned _ }
  }

  for (track, finding) in findings {
    tasks.uncanceled(forever, () => print_finding(track, finding))
  }
}

// Returns none if the thread has ended, or nothing is left of the tool's changes.
pub fn put_back(rules: Rules, patience: Patience, window: Window, edit track: Track) -> Finding? {
  // The thread is only moved to its earlier priority, which only a move by the program alters.
  claim Kernel.set_priority.calls.size <= 1
  claim before changes.attempt(_, _, judged, to) {
    judged.is_displaced() and to == judged.ledger.earlier.priority
  }

  claim before Kernel.set_priority(tid, to) {
    has_moved = any Program.read_thread(_) returned :ok(seen) {
      seen.scheduling.priority != (old track).priority()
    }

    tid == (old track).latest.thread.id.tid
      and (has_moved or to == (old track).ledger.earlier.priority)
  }

  // It never gets a part that it may have inherited from the tool.
  claim before Kernel.set_priority(_, to) { not (old track).ledger.inheritance.is_part_of(to) }

  // Only a sample makes a name steadier.
  claim before changes.attempt(used, limits, judged, _) {
    used == rules
      and limits == patience
      and judged.settling.steady_samples <= (old track).settling.steady_samples
      and judged.latest.thread.name == (old track).latest.thread.name
      and judged.latest.roles == (old track).latest.roles
  }

  // No change is left in place without a word, even in part.
  claim if succeeds and result is none {
    has_moved = any Program.read_thread(_) returned :ok(seen) {
      seen.scheduling.priority != (old track).priority()
    }

    not (old track).is_displaced()
      or (has_moved and not track.is_displaced())
      or last Program.read_process returned :gone
      or last Program.read_thread returned :gone
      or Kernel.set_priority returned :gone
  }

  // That word is `kept`, unless the thread has been read back at its earlier priority.
  claim if succeeds and result is some(finding) {
    finding is :kept(_, _, _)
      or (finding is :restored(_, to)
        and Kernel.set_priority(to: to) returned :done
        and last Program.read_thread returned :ok(current)
        and current.scheduling.priority == to)
  }

  if track.ledger.earlier == Earlier.at(track.latest.thread.scheduling) { return none }
  for _ in 0..max_looks {
    invariant track.latest.thread.id == (old track).latest.thread.id
    invariant (track.ledger.earlier.priority == (old track).ledger.earlier.priority
        and track.priority() == (old track).priority())
      or any Program.read_thread(_) returned :ok(seen) {
        seen.scheduling.priority != (old track).priority()
      }

    // A whole interval may have passed since the last sample.
    track.refresh(rules, try changes.look(rules, track.latest.thread.id), window)
    if not track.is_displaced() { return none }
    (at, earlier) = (track.priority(), track.ledger.earlier.priority)
    if reason_to_keep(rules, patience, track, earlier) is some(reason) {
      return :kept(at, earlier, reason)
    }

    match changes.attempt(rules, patience, track, earlier) {
      :verified => return :restored(at, earlier)
      :overwritten(found) => return :kept(found.priority, earlier, :overwritten)
      :refused(reason) => return :kept(at, earlier, :refused(reason))
      :gone(_) => return none
      :renamed => track.unsettle()
      :outdated => {}
    }
  }

  :kept(track.priority(), track.ledger.earlier.priority, :restless)
}

fn reason_to_keep(rules: Rules, patience: Patience, track: Track, to: Priority) -> KeptReason? {
  claim (result is none)
    == (may_change(rules, patience, track, to)
      and track.ledger.refused != to
      and not track.ledger.inheritance.is_part_of(to))

  if track.ledger.inheritance.is_part_of(to) { return :inherited }
  protects = rules.protects(track.traits())
  if planner.obstacle(patience, track, to, protects) is some(obstacle) { return :held(obstacle) }
  if track.settling.steady_samples < patience.settle { return :unsettled }
  if track.ledger.reversals >= patience.reversals { return :left_alone }
  none
}
