// Acts on each thread after a sample, and says what it found.
import ./changes
import ./finding { Finding }
import ./kernel { Kernel }
import ./ledger { Earlier }
import ./planner { Goal, Patience, Plan }
import ./rules { Rules }
import ./track { Track }

// Returns what's new since the last sample.
pub fn tend(rules: Rules, patience: Patience, edit track: Track) -> List<Finding> {
  // Only a sample makes a name steadier, and a thread gets at most one change for each.
  claim track.settling.steady_samples <= max(old track.settling.steady_samples, 0)
  claim Kernel.set_priority.calls.size <= 1

  claim before Kernel.set_priority(tid, to) {
    tid == (old track).latest.thread.id.tid and planner.may_change(rules, patience, old track, to)
  }

  // A change is tried just when it's planned.
  spec planned = planner.decide(rules, patience, old track)
  claim if planned is :change(goal) {
    changes.attempt(to: goal.priority) called
  } else {
    changes.attempt never called
  }

  // The next sample is compared with this one's name, unless the thread has moved on since.
  claim track.latest.thread.id == (old track).latest.thread.id
    and track.traits() == (old track).traits()
  claim if succeeds {
    has_moved_on = changes.attempt returned :renamed or changes.attempt returned :gone(_)
    track.settling.steady_samples
      == if has_moved_on { 0 } else { old track.settling.steady_samples }
  }

  // Each turn that leaves a running thread unsettled is counted. One that doesn't starts again,
  // unless the thread's priority awaits a measurement.
  claim if succeeds and not (changes.attempt returned :gone(_)) {
    track.settling.unsettled_samples
      == if track.settling.steady_samples < patience.settle {
        old track.settling.unsettled_samples + 1
      } else if planned == :measuring {
        old track.settling.unsettled_samples
      } else {
        0
      }
  }

  // It's reported just when that count reaches ten times the wait, unless it's left alone.
  claim if succeeds {
    has_grown = track.settling.unsettled_samples > old track.settling.unsettled_samples
    is_reached = has_grown and track.settling.unsettled_samples == 10 * patience.settle
    result.has(:unsettled) == (is_reached and track.ledger.reversals < patience.reversals)
  }

  // A change that's overwritten is a reversal, and a move like any other. One that stands is
  // remembered, so that a later sample can count it. Only an undo forgets the earlier priority.
  claim if succeeds {
    if planned is :change(goal)
        and (changes.attempt returned :verified or changes.attempt returned :overwritten(_)) {
      set = (old track).latest.thread.scheduling.moved_to(goal.priority)
      earlier = if goal.rule is none { Earlier.at(set) } else { old track.ledger.earlier }
      if last changes.attempt returned :overwritten(found) {
        track.ledger.reversals == old track.ledger.reversals + 1
          and not track.ledger.is_set
          and track.latest.thread.scheduling == found
          and track.ledger.earlier == earlier.after_move(set, found)
      } else {
        track.ledger.reversals == old track.ledger.reversals
          and track.ledger.is_set == (goal.rule is not none)
          and track.latest.thread.scheduling == set
          and track.ledger.earlier == earlier
      }
    } else {
      track.ledger.reversals == old track.ledger.reversals
        and track.ledger.is_set == old track.ledger.is_set
        and track.ledger.earlier == old track.ledger.earlier
        and track.latest == old track.latest
    }
  }

  // Once Linux has given a rule's priority, that's on record, whatever the second look shows.
  claim if succeeds and planned is :change(goal) and goal.rule is not none {
    if Kernel.set_priority returned :done { track.ledger.last_given == goal.priority }
  }

  // A thread that's found to have ended doesn't count as off its priority.
  claim if succeeds and changes.attempt returned :gone(_) {
    not planner.decide(rules, patience, track).is_out_of_order()
  }

  // A change is reported as made just when it's been verified.
  claim if succeeds {
    (any finding in result { finding is :changed(_, _, _) }) == (changes.attempt returned :verified)
  }

  // Drift is reported. So is a thread that's left alone or held, unless it has been already.
  claim if succeeds and (old track).notices.drift is some(drift) { result.has(:drifted(drift)) }
  claim if succeeds and old track.ledger.reversals >= patience.reversals {
    track.notices.reported.has(:left_alone(track.ledger.reversals))
  }

  claim if succeeds and planned is :hold(goal, obstacle) {
    track.notices.reported.has(:held(track.priority(), goal, obstacle))
  }

  claim if succeeds {
    every finding in track.notices.reported {
      result.has(finding) or (old track).notices.reported.has(finding)
    }
  }

  // A finding that still stands isn't repeated.
  claim if succeeds {
    every finding in result {
      if finding is :left_alone(_) | :held(_, _, _) | :inherited(_, _) | :rules_disagree(_, _) {
        track.notices.reported.has(finding) and not (old track).notices.reported.has(finding)
      }
    }
  }

  plan = planner.decide(rules, patience, track)
  var news = List<Finding>()
  if track.notices.drift is some(drift) { news.push(:drifted(drift)) }
  standing = standing_findings(rules, track, plan)
  news.append(standing.filter(finding => not track.notices.reported.has(finding)))
  track.record_findings(standing, is_as_intended: plan is :correct(_))

  if plan is :change(goal) and change(rules, patience, edit track, goal) is some(finding) {
    news.push(finding)
  }

  // This comes last, since the look before a change may show that the name didn't settle after all.
  track.end_turn(patience.settle, is_measuring: plan == :measuring)
  if is_newly_unsettled(patience, track) and plan != :left_alone { news.push(:unsettled) }

  news
}

// The count only grows in a turn that ends with the thread unsettled, so this is true just once.
fn is_newly_unsettled(patience: Patience, track: Track) -> Bool {
  track.settling.steady_samples < patience.settle
    and track.settling.unsettled_samples == patience.unsettled_limit()
}

// What stays true of a thread from one sample to the next. Until a thread can be judged, what was
// reported is taken to stand.
fn standing_findings(rules: Rules, track: Track, plan: Plan) -> List<Finding> {
  match plan {
    :settling | :unsettled(_) => track.notices.reported
    :measuring => track.notices.reported + surely_inherited(rules, track)
    :left_alone => [:left_alone(track.ledger.reversals)]
    :correct(_) => disagreements(rules, track)
    :no_rule | :change(_) => inherited(track) + disagreements(rules, track)
    :hold(goal, obstacle) => inherited(track)
      + disagreements(rules, track)
      + [Finding.held(track.priority(), goal, obstacle)]
  }
}

// Has one finding if the thread is new, and still at another priority than the program started at.
fn inherited(track: Track) -> List<Finding> {
  starting_priority = track.notices.newcomer?.starting_priority else return []
  if starting_priority == track.priority() { return [] }
  [:inherited(track.priority(), starting_priority)]
}

// That finding needn't wait for a measurement, unless a rule that might match asks for the
// priority.
fn surely_inherited(rules: Rules, track: Track) -> List<Finding> {
  inherited(track).filter(finding => {
    not track.notices.reported.has(finding)
      and not rules.might_give(track.traits(), track.priority())
  })
}

pub fn disagreements(rules: Rules, track: Track) -> List<Finding> {
  traits = track.traits()
  winner = rules.winner(traits) else return []
  if winner.awaits_measurement(traits) { return [] }
  rules.overruled(traits, winner).map(overruled => Finding.rules_disagree(winner, overruled))
}

fn change(rules: Rules, patience: Patience, edit track: Track, goal: Goal) -> Finding? {
  proved require planner.may_change(rules, patience, track, goal.priority)
  claim if succeeds and goal.rule is not none and Kernel.set_priority returned :done {
    track.ledger.last_given == goal.priority
  }

  match changes.attempt(rules, patience, track, goal.priority) {
    :verified => {
      finding = Finding.changed(track.priority(), goal, track.can_undo(goal.priority))
      track.record_change(goal.priority, is_undo: goal.rule is none)
      finding
    }
    :overwritten(found) => {
      // The program undid it at once, which is a reversal like any other.
      track.record_change(goal.priority, is_undo: goal.rule is none)
      track.record_reversal(found)
      :unverified(goal, found.priority)
    }
    :refused(reason) => {
      track.record_refusal(goal.priority)
      :refused(goal, reason)
    }
    :renamed => {
      track.unsettle()
      none
    }
    :gone(was_changed) => {
      if was_changed and goal.rule is not none { track.record_given(goal.priority) }
      track.record_end()
      none
    }
    :outdated => none
  }
}
