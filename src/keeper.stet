// Acts on each thread after a sample, and says what it found.
import ./changes
import ./finding { Finding }
import ./kernel { Kernel }
import ./planner { Goal, Patience, Plan }
import ./rules { Rules }
import ./track { Track }

// Returns what's new since the last sample.
pub fn tend(rules: Rules, patience: Patience, edit track: Track) -> List<Finding> {
  // Only a sample makes a name steadier, and a thread gets at most one change for each.
  claim track.steady_samples <= max(old track.steady_samples, 0)
  claim Kernel.set_priority.calls.size <= 1

  claim before Kernel.set_priority(tid, to) {
    tid == (old track).latest.thread.id.tid and planner.may_change(rules, patience, old track, to)
  }

  plan = planner.decide(rules, patience, track)
  track.is_as_intended = plan is :correct(_)
  var news = List<Finding>()
  if track.drift is some(drift) { news.push(:drifted(drift)) }
  if plan is :settling | :measuring { return news }

  standing = standing_findings(rules, track, plan)
  news.append(standing.filter(finding => not track.reported.has(finding)))
  track.reported = standing

  if plan is :change(goal) and change(rules, patience, edit track, goal) is some(finding) {
    news.push(finding)
  }

  news
}

// What stays true of a thread from one sample to the next.
fn standing_findings(rules: Rules, track: Track, plan: Plan) -> List<Finding> {
  if plan is :left_alone { return [:left_alone(track.reversals)] }

  var findings = List<Finding>()
  if track.usual is some(usual) and usual != track.priority() and plan is not :correct(_) {
    findings.push(:inherited(track.priority(), usual))
  }

  findings.append(disagreements(rules, track))
  if plan is :hold(goal, obstacle) { findings.push(:held(track.priority(), goal, obstacle)) }
  findings
}

pub fn disagreements(rules: Rules, track: Track) -> List<Finding> {
  traits = track.traits()
  winner = rules.winner(traits) else return []
  if winner.awaits_measurement(traits) { return [] }
  rules.overruled(traits, winner).map(overruled => Finding.rules_disagree(winner, overruled))
}

fn change(rules: Rules, patience: Patience, edit track: Track, goal: Goal) -> Finding? {
  proved require planner.may_change(rules, patience, track, goal.priority)

  match changes.attempt(rules, patience, track, goal.priority) {
    :verified => {
      finding = Finding.changed(track.priority(), goal, track.can_undo(goal.priority))
      track.record_change(goal.priority, is_undo: goal.rule is none)
      finding
    }
    :overwritten(found) => {
      // The program undid it at once, which is a reversal like any other.
      track.record_reversal()
      :unverified(goal, found)
    }
    :refused(reason) => {
      track.record_refusal(goal.priority)
      :refused(goal, reason)
    }
    :renamed => {
      track.unsettle()
      none
    }
    :outdated | :gone => none
  }
}
