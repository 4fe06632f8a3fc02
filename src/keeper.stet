// Acts on each thread after a sample, and says what it found.
import ./changes
import ./finding { Finding }
import ./planner { Goal, Patience }
import ./rules { Rules }
import ./track { Track }

// Returns what's new since the last sample.
pub fn tend(rules: Rules, patience: Patience, edit track: Track) -> List<Finding> {
  plan = planner.decide(rules, patience, track)
  track.is_as_intended = plan is :correct(_)
  var news = List<Finding>()
  if track.drift is some(drift) { news.push(:drifted(drift)) }
  if plan is :settling | :measuring { return news }

  var standing = List<Finding>()
  if plan is :hold(goal, obstacle) { standing.push(:held(track.priority(), goal, obstacle)) }
  if plan is :left_alone { standing.push(:left_alone(track.reversals)) }
  news.append(standing.filter(finding => not track.reported.has(finding)))
  track.reported = standing

  if plan is :change(goal) and change(rules, patience, edit track, goal) is some(finding) {
    news.push(finding)
  }

  news
}

fn change(rules: Rules, patience: Patience, edit track: Track, goal: Goal) -> Finding? {
  proved require planner.may_change(rules, patience, track, goal.priority)

  match changes.attempt(rules, patience, track, goal.priority) {
    :verified => {
      finding = Finding.changed(track.priority(), goal, track.can_undo(goal.priority))
      track.record_change(goal.priority, is_undo: goal.rule is none)
      finding
    }
    :overwritten(found) => {
      // The program undid it at once, which is a reversal like any other.
      track.record_reversal()
      :unverified(goal, found)
    }
    :refused(reason) => {
      track.record_refusal(goal.priority)
      :refused(goal, reason)
    }
    :renamed => {
      track.unsettle()
      none
    }
    :outdated | :gone => none
  }
}
