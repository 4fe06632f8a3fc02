// Puts the tool's findings into words.
import printf
import unicode
import ./finding { Finding, KeptReason }
import ./planner { Goal, Obstacle, Patience, Plan }
import ./rules { Rule, Rules }
import ./track { Track }

// The word that an obstacle is reported under, and the explanation.
table wording(obstacle: Obstacle) -> (Str, Str) {
  :protected     => ("conflict", "it's protected, so it isn't demoted")
  :irreversible  => ("waiting", "that can't be undone, so its name has to stay the same for longer")
  :needs_restart => ("restart", "it needs a restart, since the tool may not raise it that far")
  :not_owner     => ("denied", "the tool may not change this thread")
  :unmanaged     => ("denied", "it has a policy that the tool doesn't manage, such as deadline")
  :refused       => ("denied", "Linux refused that, so it isn't tried again")
}

pub fn line(track: Track, finding: Finding) -> Text {
  id = track.latest.thread.id
  "{id.pid}/{id.tid} \"{safe_name(track)}\" {describe(finding)}\n"
}

fn describe(finding: Finding) -> Text {
  match finding {
    :drifted(drift) => {
      cause = if drift.is_reversal { ", undoing the tool's change" } else { "" }
      "drift: moved from {drift.from} to {drift.to}{cause}"
    }
    :rules_disagree(winner, overruled) => "conflict: {demand(winner)} overrules {demand(overruled)}"
    :inherited(born_at, starting_priority) =>
      "inherited: it started at {born_at}, and the program at {starting_priority}"
    :left_alone(reversals) =>
      "conflict: the program has undone {reversals} changes, so the thread is left alone"
    :unsettled => "unsettled: its name or roles keep changing, so it isn't changed"
    :changed(from, goal, is_reversible) => {
      warning = if is_reversible { "" } else { ", irreversible" }
      "changed: {from} -> {goal.priority} ({source(goal)}), verified{warning}"
    }
    :unverified(goal, found) => "failed: set to {goal.priority}, but then found at {found}"
    :refused(goal, reason) => "failed: couldn't set {goal.priority}: {reason}"
    :held(at, goal, obstacle) => {
      (kind, explanation) = wording(obstacle)
      "{kind}: at {at}, and should be at {goal.priority} ({source(goal)}), but {explanation}"
    }
    :restored(from, to) => "restored: {from} -> {to}, verified"
    :kept(at, earlier, reason) => "kept: at {at}, and was at {earlier}, but {explain(reason)}"
  }
}

fn explain(reason: KeptReason) -> Text {
  match reason {
    :inherited => "it may have inherited that priority from the tool"
    :held(obstacle) => wording(obstacle).1
    :unsettled => "its name or roles haven't settled"
    :left_alone => "the program keeps undoing changes, so the thread is left alone"
    :refused(message) => "Linux refused to put it back: {message}"
    :overwritten => "it was moved again as soon as it was put back"
    :restless => "it kept changing while the tool looked at it"
  }
}

fn demand(rule: Rule) -> Text {
  priority = rule.priority else panic("only rules that have priorities disagree")
  "rule {rule.name} ({priority})"
}

fn source(goal: Goal) -> Text {
  if goal.rule is some(name) { "rule {name}" } else { "undoing an earlier change" }
}

// The program chooses its threads' names, so they could hold anything.
fn safe_name(track: Track) -> Text {
  printf.replace_control_chars(track.latest.thread.name.utf8_lossy())
}

// Lists threads with what the tool would do about each.
pub fn plan_table(rules: Rules, patience: Patience, tracks: [Track]) -> Text {
  var rows: List<List<Text>> = [
    ["PID", "TID", "NAME", "ROLES", "CPU", "NOW", "WANTED", "RULE", "PLAN"],
  ]
  for track in tracks {
    id = track.latest.thread.id
    plan = planner.decide(rules, patience, track)
    goal = plan.goal()
    rows.push([
      "{id.pid}",
      "{id.tid}",
      safe_name(track),
      track.latest.roles.join(","),
      track.activity.cpu.map(cpu => "{cpu}%") else "-",
      "{track.priority()}",
      goal.map(it => "{it.priority}") else "-",
      goal.map(it => it.rule else "(undo)") else "-",
      describe_plan(track, plan),
    ])
  }

  unicode.format_table(rows, [])
}

fn describe_plan(track: Track, plan: Plan) -> Text {
  match plan {
    :settling => "wait for its name to settle"
    :unsettled(_) => "hold: its name or roles keep changing"
    :measuring => "wait for its activity to be measured"
    :left_alone => "leave alone: the program keeps undoing changes"
    :no_rule | :correct(_) => "keep"
    :change(goal) => if track.can_undo(goal.priority) { "change" } else { "change (irreversible)" }
    :hold(_, obstacle) => "hold: {wording(obstacle).1}"
  }
}
