// What the tool remembers about one thread from sample to sample.
import ./finding { Drift, Finding }
import ./inheritance { Inheritance }
import ./priority { Nice, Priority }
import ./program { Thread }
import ./rights { Scheduling }
import ./rules { Percent, Rules, Traits }

// One sample of one thread, with what's known about its process.
pub data Sighting { thread: Thread, roles: List<Text> }

// Where a thread would be without the tool's changes. A nice value that the program sets while it's
// hidden, as under `fifo`, only becomes part of `priority` at the thread's next move.
pub data Earlier { priority: Priority, nice: Nice }

pub fn Earlier.at(scheduling: Scheduling) -> Earlier {
  Earlier { priority: scheduling.priority, nice: scheduling.nice }
}

// The policy and the nice value can be set separately, so a move only takes over those that differ.
pub fn Earlier.after_move(self, from: Scheduling, to: Scheduling) -> Earlier {
  claim result.nice == if to.nice == from.nice { @nice } else { to.nice }
  claim result.priority.has_policy_of(
    if to.priority.has_policy_of(from.priority) { @priority } else { to.priority }
  )
  claim if to.priority == from.priority {
    result.priority == @priority
  } else if result.priority is :nice(nice) | :batch(nice) {
    nice == result.nice
  }

  // A thread that has nothing of the tool's is never given anything to undo.
  claim if self == Earlier.at(from) and to.moved_to(to.priority) == to { result == Earlier.at(to) }

  nice = if to.nice == from.nice { @nice } else { to.nice }
  if to.priority == from.priority { return Earlier { ..self, nice } }
  policy = if to.priority.has_policy_of(from.priority) { @priority } else { to.priority }
  Earlier { priority: policy.with_nice(nice), nice }
}

// A new thread that's still at the priority it was first seen at, which it may have inherited.
// It's compared with the priority that the program started at.
pub data Newcomer { starting_priority: Priority }

pub type Track {
  pub readonly latest: Sighting,

  // How many samples in a row have shown the latest name and roles.
  pub readonly steady_samples: Int = 1,

  // How many of `watch`'s turns have ended before its name and roles had settled, since the last
  // that could judge it.
  pub readonly unsettled_samples: Size = 0,

  // The earlier readings of its CPU time, oldest first, and the activity that they show.
  readings: Deque<Reading> = Deque(),
  cpu: Percent? = none,

  // This is none for a thread that was there from the start, or that has been moved since.
  pub readonly newcomer: Newcomer? = none,

  // What it may have had from the tool when it started, and where it would be without the tool.
  pub readonly inheritance: Inheritance,
  pub readonly earlier: Earlier,

  // The last priority that the tool gave it for a rule, however briefly. It only waits here for
  // the next `Census.update` to collect it.
  pub readonly last_given: Priority? = none,

  // Whether the tool has given it a rule's priority, and it hasn't moved since.
  pub readonly is_set: Bool = false,

  // How many of the tool's changes the program has undone.
  pub readonly reversals: Size = 0,

  // Whether it was at its intended priority when it was last tended, and if it has drifted from
  // that priority in the latest sample, how.
  pub is_as_intended: Bool = false,
  pub readonly drift: Drift? = none,

  // A priority that Linux refused, which isn't asked for again until something changes.
  pub readonly refused: Priority? = none,

  // The findings that still stand, so that each is reported once.
  pub reported: List<Finding> = [],
}
  // A thread that has been left alone stays so.
  claim every method { @reversals >= old @reversals }

  // Nothing that happens later makes an inherited part the program's.
  claim every method { @inheritance == old @inheritance }

data Reading { at: MonotonicTime, cpu_time: Duration, sleeps: Int? }

fn Sighting.reading(self) -> Reading {
  Reading { at: @thread.read_at, cpu_time: @thread.cpu_time, sleeps: @thread.sleeps }
}

pub fn Track.new(
  take first: Sighting,
  newcomer: Newcomer? = none,
  inheritance: Inheritance = Inheritance {},
) -> Track {
  claim result.steady_samples == 1 and result.latest == old first
  claim every rules: Rules { result.follows(rules, none) }

  Track { earlier: Earlier.at(first.thread.scheduling), latest: first, newcomer, inheritance }
}

// How a thread's record comes from the one before its latest sample. A new thread had none.
pub spec fn Track.follows(self, rules: Rules, previous: Track?) -> Bool {
  known = previous
    else return @steady_samples == 1
      and @unsettled_samples == 0
      and @reversals == 0
      and @earlier == Earlier.at(@latest.thread.scheduling)
      and not @is_set
      and @reported.is_empty()

  is_same = @latest.thread.name == known.latest.thread.name and @latest.roles == known.latest.roles
  has_moved = @latest.thread.scheduling.priority != known.latest.thread.scheduling.priority
  is_undone = has_moved and known.is_set and not @is_at_winning_priority(rules)

  @steady_samples == (if is_same { known.steady_samples + 1 } else { 1 })
    and @unsettled_samples == known.unsettled_samples
    and @reversals == known.reversals + (if is_undone { 1 } else { 0 })
    and @is_set == (known.is_set and not has_moved)
    and @carries_earlier(rules, known)
    and @inheritance == known.inheritance
    and @reported == known.reported
}

// A move to the winning rule's priority leaves nothing of the tool's changes. Another may.
pub spec fn Track.carries_earlier(self, rules: Rules, known: Track) -> Bool {
  (from, to) = (known.latest.thread.scheduling, @latest.thread.scheduling)
  is_agreed = to.priority != from.priority and @is_at_winning_priority(rules)
  @earlier == if is_agreed { Earlier.at(to) } else { known.earlier.after_move(from, to) }
}

spec fn Track.is_at_winning_priority(self, rules: Rules) -> Bool {
  rules.winner(@traits()) is some(rule)
    and rule.priority == @latest.thread.scheduling.priority
    and not rule.awaits_measurement(@traits())
}

pub fn Track.priority(self) -> Priority { @latest.thread.scheduling.priority }

pub fn Track.can_move(self, to: Priority) -> Bool {
  @latest.thread.rights.allow(@latest.thread.scheduling, to)
}

pub fn Track.can_undo(self, to: Priority) -> Bool {
  @latest.thread.rights.can_undo(@latest.thread.scheduling, to)
}

pub fn Track.traits(self) -> Traits {
  claim result.name == @latest.thread.name and result.roles == @latest.roles

  Traits { name: @latest.thread.name, roles: @latest.roles, cpu: @cpu }
}

pub fn Track.observe(edit self, rules: Rules, sighting: Sighting, window: Duration) {
  require window > 0s
  claim @latest == sighting

  spec is_same =
    sighting.thread.name == old @latest.thread.name and sighting.roles == old @latest.roles
  claim @steady_samples == if is_same { old @steady_samples + 1 } else { 1 }

  // Every move from a priority that the tool set is counted, unless the rules agree with it.
  spec has_moved = sighting.thread.scheduling.priority != old @priority()
  spec was_set = old @is_set
  claim @is_set == (was_set and not has_moved)
  claim @carries_earlier(rules, old self)
  claim @reversals
    == old @reversals
      + (if has_moved and was_set and not @is_at_winning_priority(rules) { 1 } else { 0 })

  // Drift is the same, but from any priority that the tool set or intended.
  claim if has_moved and (was_set or old @is_as_intended) and not @is_at_winning_priority(rules) {
    @drift == Drift { from: old @priority(), to: @priority(), is_reversal: was_set }
  } else {
    @drift is none
  }

  if sighting.thread.name == @latest.thread.name and sighting.roles == @latest.roles {
    @steady_samples += 1
    @readings.push_back(@latest.reading())
  } else {
    // What it did under another name says nothing about its new job.
    @steady_samples = 1
    @readings.clear()
  }

  measured = measure(edit @readings, sighting.reading(), window)

  // If a thread that the tool changed runs less but still wants to run, the change is the likely
  // cause. Believing that it had calmed down would undo the change.
  is_held_back = @is_set and sighting.thread.sleeps is not none
  @cpu = if is_held_back and measured is some(now) and @cpu is some(before) {
    max(now, before)
  } else {
    measured
  }

  if sighting.thread.scheduling != @latest.thread.scheduling
      or sighting.thread.rights != @latest.thread.rights {
    @refused = none
  }

  from = @priority()
  @earlier = @earlier.after_move(@latest.thread.scheduling, sighting.thread.scheduling)
  @latest = sighting
  @note_move(rules, from)
}

// For a look that may come straight after a sample, and so can't show that a name has lasted.
pub fn Track.refresh(edit self, rules: Rules, sighting: Sighting, window: Duration) {
  require window > 0s

  steady_samples = @steady_samples
  @observe(rules, sighting, window)
  @steady_samples = min(@steady_samples, steady_samples)
}

// Whether the thread would be at another priority without the tool's changes.
pub fn Track.is_displaced(self) -> Bool { @earlier.priority != @priority() }

fn Track.note_move(edit self, rules: Rules, from: Priority) {
  @drift = none
  to = @priority()
  if to == from { return }

  @newcomer = none
  is_reversal = replace(edit @is_set, false)
  if rules.surely_gives(@traits(), to) {
    // The program agrees with the rules, and has left the tool nothing to undo.
    @earlier = Earlier.at(@latest.thread.scheduling)
    return
  }

  if is_reversal { @reversals += 1 }
  if is_reversal or @is_as_intended { @drift = Drift { from, to, is_reversal } }
}

// For a change that has just been recorded, but that the program moved before it was read back.
pub fn Track.record_reversal(edit self, found: Scheduling) {
  @reversals += 1
  @is_set = false
  @is_as_intended = false
  @earlier = @earlier.after_move(@latest.thread.scheduling, found)
  @latest.thread.scheduling = found
}

// For a thread that was seen to have another name or other roles since the latest sample.
pub fn Track.unsettle(edit self) { @steady_samples = 0 }

// A thread that has ended since the latest sample isn't judged, however long it took to settle.
pub fn Track.record_end(edit self) {
  @steady_samples = 0
  @unsettled_samples = 0
}

// For a rule's change to a thread that ended before it was read back. It may have started another.
pub fn Track.record_given(edit self, to: Priority) { @last_given = to }

// A name that settles, but never lasts until it's measured, doesn't get the thread judged either.
pub fn Track.end_turn(edit self, settle: Int, is_measuring: Bool) {
  if @steady_samples < settle {
    @unsettled_samples += 1
  } else if not is_measuring {
    @unsettled_samples = 0
  }
}

pub fn Track.record_change(edit self, to: Priority, is_undo: Bool) {
  @newcomer = none
  @is_as_intended = not is_undo
  @is_set = not is_undo
  @latest.thread.scheduling = @latest.thread.scheduling.moved_to(to)
  if is_undo { @earlier = Earlier.at(@latest.thread.scheduling) } else { @last_given = to }
  @refused = none
}

pub fn Track.record_refusal(edit self, to: Priority) { @refused = to }

// Returns the share of one core that the thread has used since the latest reading that's at least
// `window` old, and drops the readings before that one.
fn measure(edit readings: Deque<Reading>, now: Reading, window: Duration) -> Percent? {
  require window > 0s

  // The count restarts if another thread calls exec, and so takes over this one's number.
  if readings.last() is some(last) and now.cpu_time < last.cpu_time { readings.clear() }
  while readings.get(1) is some(next) and now.at - next.at >= window { _ = readings.pop_front() }

  oldest = try readings.first()
  elapsed = now.at - oldest.at
  if elapsed < window { return none }

  // A thread that hasn't slept is fully busy, however little of a core it was given. Otherwise
  // lowering a busy thread would make it look quiet, and the change would be undone again and
  // again.
  if now.sleeps is not none and now.sleeps == oldest.sleeps { return 100 }

  // CPU time moves in ticks, so a thread that never rests can seem to use a little more than a
  // core.
  used = now.cpu_time - oldest.cpu_time
  if used >= elapsed { 100 } else { used * 100 / elapsed }
}
