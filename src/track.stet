// What the tool remembers about one thread from sample to sample.
import ./activity { Activity }
import ./finding { Drift, Finding }
import ./inheritance { Inheritance }
import ./ledger { Earlier, Ledger }
import ./notices { Newcomer, Notices }
import ./priority { Priority }
import ./program { Thread }
import ./rights { Scheduling }
import ./rules { Rules, Traits }
import ./settling { Settling }

// One sample of one thread, with what's known about its process.
pub data Sighting { thread: Thread, roles: List<Text> }

// Only this module's methods can alter the parts, so they always agree with the latest sighting.
pub type Track {
  pub readonly latest: Sighting,
  pub readonly settling: Settling = Settling {},
  pub readonly activity: Activity,
  pub readonly ledger: Ledger,
  pub readonly notices: Notices,
}
  // A thread that has been left alone stays so.
  claim every method { @ledger.reversals >= old @ledger.reversals }

  // Nothing that happens later makes an inherited part the program's.
  claim every method { @ledger.inheritance == old @ledger.inheritance }

pub fn Track.new(
  take first: Sighting,
  newcomer: Newcomer? = none,
  inheritance: Inheritance = Inheritance {},
) -> Track {
  claim result.settling.steady_samples == 1 and result.latest == old first
  claim every rules: Rules { result.follows(rules, none) }

  ledger = Ledger { earlier: Earlier.at(first.thread.scheduling), inheritance }
  Track { latest: first, activity: Activity.new(), ledger, notices: Notices { newcomer } }
}

// How a thread's record comes from the one before its latest sample. A new thread had none.
pub spec fn Track.follows(self, rules: Rules, previous: Track?) -> Bool {
  known = previous
    else return @settling.steady_samples == 1
      and @settling.unsettled_samples == 0
      and @ledger.reversals == 0
      and @ledger.earlier == Earlier.at(@latest.thread.scheduling)
      and not @ledger.is_set
      and @notices.reported.is_empty()

  is_same = @latest.thread.name == known.latest.thread.name and @latest.roles == known.latest.roles
  has_moved = @latest.thread.scheduling.priority != known.latest.thread.scheduling.priority
  is_undone = has_moved and known.ledger.is_set and not @is_at_winning_priority(rules)

  @settling.steady_samples == (if is_same { known.settling.steady_samples + 1 } else { 1 })
    and @settling.unsettled_samples == known.settling.unsettled_samples
    and @ledger.reversals == known.ledger.reversals + (if is_undone { 1 } else { 0 })
    and @ledger.is_set == (known.ledger.is_set and not has_moved)
    and @carries_earlier(rules, known)
    and @ledger.inheritance == known.ledger.inheritance
    and @notices.reported == known.notices.reported
}

// A move to the winning rule's priority leaves nothing of the tool's changes. Another may.
pub spec fn Track.carries_earlier(self, rules: Rules, known: Track) -> Bool {
  (from, to) = (known.latest.thread.scheduling, @latest.thread.scheduling)
  is_agreed = to.priority != from.priority and @is_at_winning_priority(rules)
  @ledger.earlier
    == if is_agreed { Earlier.at(to) } else { known.ledger.earlier.after_move(from, to) }
}

spec fn Track.is_at_winning_priority(self, rules: Rules) -> Bool {
  rules.winner(@traits()) is some(rule)
    and rule.priority == @latest.thread.scheduling.priority
    and not rule.awaits_measurement(@traits())
}

pub fn Track.priority(self) -> Priority { @latest.thread.scheduling.priority }

pub fn Track.can_move(self, to: Priority) -> Bool {
  @latest.thread.rights.allow(@latest.thread.scheduling, to)
}

pub fn Track.can_undo(self, to: Priority) -> Bool {
  @latest.thread.rights.can_undo(@latest.thread.scheduling, to)
}

pub fn Track.traits(self) -> Traits {
  claim result.name == @latest.thread.name and result.roles == @latest.roles

  Traits { name: @latest.thread.name, roles: @latest.roles, cpu: @activity.cpu }
}

pub fn Track.observe(edit self, rules: Rules, sighting: Sighting, window: Duration) {
  require window > 0s
  claim @latest == sighting

  spec is_same =
    sighting.thread.name == old @latest.thread.name and sighting.roles == old @latest.roles
  claim @settling.steady_samples == if is_same { old @settling.steady_samples + 1 } else { 1 }

  // Every move from a priority that the tool set is counted, unless the rules agree with it.
  spec has_moved = sighting.thread.scheduling.priority != old @priority()
  spec was_set = old @ledger.is_set
  claim @ledger.is_set == (was_set and not has_moved)
  claim @carries_earlier(rules, old self)
  claim @ledger.reversals
    == old @ledger.reversals
      + (if has_moved and was_set and not @is_at_winning_priority(rules) { 1 } else { 0 })

  // Drift is the same, but from any priority that the tool set or intended.
  claim if has_moved
      and (was_set or old @notices.is_as_intended)
      and not @is_at_winning_priority(rules) {
    @notices.drift == Drift { from: old @priority(), to: @priority(), is_reversal: was_set }
  } else {
    @notices.drift is none
  }

  previous = replace(edit @latest, sighting)
  is_same_job = sighting.thread.name == previous.thread.name and sighting.roles == previous.roles
  @settling.count_sample(is_same_job)
  if is_same_job {
    @activity.update(previous.thread, sighting.thread, window, @ledger.is_set)
  } else {
    // What it did under another name says nothing about its new job.
    @activity.restart()
  }

  (from, to) = (previous.thread.scheduling, sighting.thread.scheduling)
  if to != from or sighting.thread.rights != previous.thread.rights { @ledger.refused = none }

  is_move = to.priority != from.priority
  is_agreed = is_move and rules.surely_gives(@traits(), to.priority)
  @notices.drift = none
  if is_move {
    @notices.note_move(from.priority, to.priority, is_agreed, was_set: @ledger.is_set)
  }

  if is_agreed { @ledger.record_agreement(to) } else { @ledger.follow(from, to) }
}

// For a look that may come straight after a sample, and so can't show that a name has lasted.
pub fn Track.refresh(edit self, rules: Rules, sighting: Sighting, window: Duration) {
  require window > 0s

  steady_samples = @settling.steady_samples
  @observe(rules, sighting, window)
  @settling.steady_samples = min(@settling.steady_samples, steady_samples)
}

// Whether the thread would be at another priority without the tool's changes.
pub fn Track.is_displaced(self) -> Bool { @ledger.earlier.priority != @priority() }

pub fn Track.record_change(edit self, to: Priority, is_undo: Bool) {
  @latest.thread.scheduling = @latest.thread.scheduling.moved_to(to)
  @ledger.record_change(@latest.thread.scheduling, is_undo)
  @notices.newcomer = none
  @notices.is_as_intended = not is_undo
}

// For a change that has just been recorded, but that the program moved before it was read back.
pub fn Track.record_reversal(edit self, found: Scheduling) {
  @ledger.record_reversal(@latest.thread.scheduling, found)
  @latest.thread.scheduling = found
  @notices.is_as_intended = false
}

// For a rule's change to a thread that ended before it was read back. It may have started another.
pub fn Track.record_given(edit self, to: Priority) { @ledger.last_given = to }

pub fn Track.record_refusal(edit self, to: Priority) { @ledger.refused = to }

// For a thread that was seen to have another name or other roles since the latest sample.
pub fn Track.unsettle(edit self) { @settling.steady_samples = 0 }

// A thread that has ended since the latest sample isn't judged, however long it took to settle.
pub fn Track.record_end(edit self) {
  @settling = Settling { steady_samples: 0, unsettled_samples: 0 }
}

pub fn Track.end_turn(edit self, settle: Int, is_measuring: Bool) {
  @settling.end_turn(settle, is_measuring)
}

// Notes what a turn has found, before any change.
pub fn Track.record_findings(edit self, take standing: List<Finding>, is_as_intended: Bool) {
  @notices.reported = standing
  @notices.is_as_intended = is_as_intended
}
