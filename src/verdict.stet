// What a whole run came to: the threads that ended badly, and the rules that matched no thread.
import ./census { Tracks }
import ./planner { Patience, Plan }
import ./report
import ./rules { Rule, Rules }
import ./track { Track }

const max_listed = 20

pub type Verdict {
  // The threads that will have ended badly unless another sample sees them.
  pub readonly at_risk: List<Track> = [],

  // How many threads have ended badly, and the first of them to end.
  pub readonly ended_badly: Size = 0,
  listed: List<Track> = [],

  pub readonly unmatched: List<Rule>,
}

pub fn Verdict.new(rules: Rules) -> Verdict { Verdict { unmatched: rules.in_order } }

// Takes in the threads as a sample and its changes have left them. Any others have ended.
pub fn Verdict.record(edit self, rules: Rules, patience: Patience, tracks: Tracks) {
  ended = @at_risk.filter(track => not tracks.has(track.latest.thread.id))
  in_order = ended.sorted_by(track => (track.latest.thread.id.pid, track.latest.thread.id.tid))
  @listed.extend(in_order.first_items(max_listed - @listed.size))
  @ended_badly += ended.size

  @at_risk = tracks.values().filter(track => ends_badly(planner.decide(rules, patience, track)))
  @unmatched.retain(rule => not tracks.any((_, track) => rule.surely_matches(track.traits())))
}

fn ends_badly(last_plan: Plan) -> Bool {
  last_plan.is_out_of_order() and last_plan is not :hold(_, :irreversible)
}

pub fn Verdict.text(self, rules: Rules, patience: Patience) -> Text {
  var text = ""
  if @ended_badly > 0 {
    text.add("Ended while not as intended:\n{report.plan_table(rules, patience, @listed)}")
  }

  if @ended_badly > @listed.size { text.add("and {@ended_badly - @listed.size} more\n") }
  for rule in @unmatched { text.add("no thread matched rule {rule.name}\n") }
  text
}
