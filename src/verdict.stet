// What a whole run came to: the threads that ended badly, and the rules that matched no thread.
import ./census { Tracks }
import ./planner { Patience, Plan }
import ./report
import ./rules { Rule, Rules }
import ./track { Track }

const max_listed = 20

pub type Verdict {
  // The threads that will have ended badly unless another sample sees them.
  pub readonly at_risk: List<Track> = [],

  // How many threads have ended badly, and the first of them to end.
  pub readonly ended_badly: Size = 0,
  listed: List<Track> = [],

  pub readonly unmatched: List<Rule>,
}
  claim @listed.size == min(@ended_badly, 20)

pub fn Verdict.new(rules: Rules) -> Verdict {
  claim result.at_risk.is_empty() and result.ended_badly == 0 and result.unmatched == rules.in_order

  Verdict { unmatched: rules.in_order }
}

// Takes in the threads as a sample and its changes have left them. Any others have ended.
pub fn Verdict.record(edit self, rules: Rules, patience: Patience, tracks: Tracks) {
  claim every track in @at_risk {
    is_bad_end(planner.decide(rules, patience, track)) and any _, seen in tracks { seen == track }
  }

  claim every _, track in tracks {
    if is_bad_end(planner.decide(rules, patience, track)) { @at_risk.has(track) }
  }

  // Each thread that was at risk and has gone is counted, and the count never goes down.
  claim @ended_badly
    == old @ended_badly + (old @at_risk).count(track => not tracks.has(track.latest.thread.id))

  // A rule is struck off just when a thread matches it.
  claim every rule: Rule {
    is_matched = any _, track in tracks { rule.surely_matches(track.traits()) }
    @unmatched.has(rule) == ((old @unmatched).has(rule) and not is_matched)
  }

  ended = @at_risk.filter(track => not tracks.has(track.latest.thread.id))
  in_order = ended.sorted_by(track => (track.latest.thread.id.pid, track.latest.thread.id.tid))
  @listed.extend(in_order.first_items(max_listed - @listed.size))
  @ended_badly += ended.size

  @at_risk = tracks.values().filter(track => ends_badly(planner.decide(rules, patience, track)))
  @unmatched.retain(rule => not tracks.any((_, track) => rule.surely_matches(track.traits())))
}

fn ends_badly(last_plan: Plan) -> Bool {
  last_plan.is_out_of_order() and last_plan is not :hold(_, :irreversible)
}

spec fn is_bad_end(last_plan: Plan) -> Bool {
  match last_plan {
    :left_alone | :change(_) | :unsettled(_) => true
    :hold(_, obstacle) => obstacle != :irreversible
    :settling | :measuring | :no_rule | :correct(_) => false
  }
}

pub fn Verdict.text(self, rules: Rules, patience: Patience) -> Text {
  var text = ""
  if @ended_badly > 0 {
    text.add("Ended while not as intended:\n{report.plan_table(rules, patience, @listed)}")
  }

  if @ended_badly > @listed.size { text.add("and {@ended_badly - @listed.size} more\n") }
  for rule in @unmatched { text.add("no thread matched rule {rule.name}\n") }
  text
}
