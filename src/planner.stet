// Decides what to do about one thread. Nothing here touches the system.
import ./priority { Priority, costs_anything, is_demotion }
import ./rules { Rule, Rules, is_protected }
import ./track { Track }

pub type SettleSamples = Int where it >= 2, "has to be at least 2"
pub type Reversals = Int where it >= 2, "has to be at least 2"
pub type SeveralSamples = Int where it >= 3, "has to be at least 3"

pub data Patience {
  // How many samples in a row have to show the same name before a thread is changed.
  settle: SettleSamples = 2,
  irreversible: SeveralSamples = 5,

  // How many times the program may undo a change before its thread is left alone.
  reversals: Reversals = 3,
}

// A thread that stays unsettled for this many samples is reported, and judged by its latest name.
// `--settle` may be any Int, so ten times it needs a wider type.
pub fn Patience.unsettled_limit(self) -> i128 { 10 * i128(@settle) }

// The priority that a thread should have, and the rule that says so. With no rule, the goal is to
// undo an earlier change.
pub data Goal { priority: Priority, rule: Text? }

pub type Plan =
  | settling    // Its name is too new to act on.
  | measuring   // It isn't judged until it's measured, for a reason in `plan_once_settled`.
  | left_alone  // The program keeps undoing the tool's changes.
  | no_rule     // No rule gives it a priority, apart from a default that may not demote it.
  | correct(Goal)
  | change(Goal)
  | hold(Goal, Obstacle)
  | unsettled(Goal)  // Its name keeps changing, and it's off the goal for the latest one.

// Why a thread isn't moved to its goal.
pub type Obstacle =
  | protected
  | irreversible  // only until its name has been steady for longer
  | needs_restart
  | not_owner
  | unmanaged
  | refused  // by something that the plan can't foresee, such as a cgroup or a security module

pub fn Plan.goal(self) -> Goal? {
  match self {
    :settling | :measuring | :left_alone | :no_rule => none
    :correct(goal) | :change(goal) | :hold(goal, _) | :unsettled(goal) => goal
  }
}

pub fn Plan.is_out_of_order(self) -> Bool {
  self is :left_alone | :change(_) | :hold(_, _) | :unsettled(_)
}

pub fn decide(rules: Rules, patience: Patience, track: Track) -> Plan {
  claim if result is :change(goal) { may_change(rules, patience, track, goal.priority) }
  claim (result == :left_alone) == (track.ledger.reversals >= patience.reversals)

  // Nothing else holds a change back. A thread that the tool has changed before may be due an undo.
  claim if rules.winner(track.traits()) is some(rule) and rule.priority is some(to) {
    is_due = to != track.priority() and not rule.awaits_measurement(track.traits())
    is_untried = track.ledger.earlier.priority == track.priority() and track.ledger.refused is none
    if is_due and is_untried and may_change(rules, patience, track, to) {
      result is :change(goal) and goal.priority == to
    }
  }

  // Nothing but a rule with conditions ever says that a protected thread should be lower.
  spec is_shielded = is_protected(rules, track.traits())
  claim if is_shielded and result.goal() is some(goal) {
    if costs_anything(track.priority(), goal.priority) {
      any rule in rules.in_order {
        rule.name == goal.rule and rule.priority == goal.priority and rule.conditions.size > 0
      }
    }
  }

  // If the winning rule would demote a protected thread, that's a conflict unless it's a default.
  claim if is_shielded
      and rules.winner(track.traits()) is some(rule)
      and rule.priority is some(to) {
    is_known = track.settling.steady_samples >= patience.settle and track.activity.cpu is not none
    is_undo = result.goal() is some(goal)
      and goal.rule is none
      and goal.priority == track.ledger.earlier.priority
    if costs_anything(track.priority(), to) and not is_undo and result != :left_alone {
      if rule.conditions.size == 0 {
        not result.is_out_of_order() and result.goal() is none
      } else {
        not is_known or (result is :hold(_, _) and result.is_out_of_order())
      }
    }
  }

  if track.ledger.reversals >= patience.reversals { return :left_alone }
  if track.settling.steady_samples >= patience.settle {
    return plan_once_settled(rules, patience, track)
  }

  if track.settling.unsettled_samples < patience.unsettled_limit() { return :settling }
  match plan_once_settled(rules, patience, track) {
    :change(goal) | :hold(goal, _) => :unsettled(goal)
    else => :settling
  }
}

// What the rules say of a thread. Until it's measured, this counts those that still might match.
data Ruling { by_rule: Goal?, is_default: Bool, protects: Bool }

fn plan_once_settled(rules: Rules, patience: Patience, track: Track) -> Plan {
  traits = track.traits()
  winner = rules.winner(traits)
  ruling = Ruling {
    by_rule: winner.map(rule => {
      Goal { priority: rule.priority else panic("a winner has a priority"), rule: rule.name }
    }),
    is_default: winner is some(rule) and rule.is_default(),
    protects: rules.protects(traits),
  }

  // Any one of these is reason enough to wait, and none outlasts the first measurement.
  is_waiting = traits.cpu is none
    and ((winner is some(rule) and rule.awaits_measurement(traits))
      or ruling.bars_its_goal(patience, track)
      or hangs_on_a_guess(rules, ruling, patience, track))

  if is_waiting { :measuring } else { ruling.plan(patience, track) }
}

// Whether the thread's protection is what keeps it from its goal. If that protection depends on
// activity, it may not apply after all. Any other waits as well, even if no rule asks about
// activity, so that such a conflict is only ever reported of a thread that has been measured.
fn Ruling.bars_its_goal(self, patience: Patience, track: Track) -> Bool {
  if not @protects { return false }
  @goal(track) is some(goal) and obstacle(patience, track, goal.priority, @protects) == :protected
}

// Whether the plan would be different without a protection that may turn out not to apply. A change
// still goes ahead, since a protected thread is only ever raised.
fn hangs_on_a_guess(rules: Rules, ruling: Ruling, patience: Patience, track: Track) -> Bool {
  if not ruling.protects or rules.surely_protects(track.traits()) { return false }
  plan = ruling.plan(patience, track)
  plan is not :change(_) and plan != Ruling { ..ruling, protects: false }.plan(patience, track)
}

// The plan if no measurement is waited for.
fn Ruling.plan(self, patience: Patience, track: Track) -> Plan {
  goal = @goal(track) else return :no_rule
  if goal.priority == track.priority() { return :correct(goal) }

  // A default gives way to a protection, whatever other obstacle there is.
  if @is_default and @protects and is_demotion(track.priority(), goal.priority) { return :no_rule }

  reason = obstacle(patience, track, goal.priority, @protects) else return :change(goal)
  :hold(goal, reason)
}

// An undo comes before the winning rule's priority.
fn Ruling.goal(self, track: Track) -> Goal? {
  if @wants_undo(track) {
    return Goal { priority: track.ledger.earlier.priority, rule: none }
  }

  @by_rule
}

// The tool takes back its own change if no rule asks for a priority any longer, or if it lowered a
// thread that has since turned out to be protected.
fn Ruling.wants_undo(self, track: Track) -> Bool {
  (now, earlier) = (track.priority(), track.ledger.earlier.priority)
  if not track.is_displaced() or (@protects and is_demotion(now, earlier)) { return false }
  wanted = @by_rule?.priority else return true
  if not (@protects and is_demotion(earlier, wanted)) { return false }

  // If the thread can't go all the way back, its rule first raises it part of the way.
  can_raise = wanted != now and not is_demotion(now, wanted) and track.can_move(wanted)
  track.can_move(earlier) or not can_raise
}

// The first thing that keeps a thread from being moved, given whether a rule protects it.
pub fn obstacle(patience: Patience, track: Track, to: Priority, protects: Bool) -> Obstacle? {
  if track.priority() == :unmanaged { return :unmanaged }
  if protects and is_demotion(track.priority(), to) { return :protected }
  if track.latest.thread.rights == :not_owner { return :not_owner }
  if not track.can_move(to) { return :needs_restart }
  if track.ledger.refused == to { return :refused }

  // An unsettled thread is judged as if its name had just settled.
  steady_samples = max(track.settling.steady_samples, patience.settle)
  if not track.can_undo(to) and steady_samples < patience.irreversible { return :irreversible }
  none
}

// All that has to be true of a thread before it's moved to a priority.
pub spec fn may_change(rules: Rules, patience: Patience, track: Track, to: Priority) -> Bool {
  from = track.latest.thread.scheduling
  rights = track.latest.thread.rights
  moved = from.moved_to(to)
  is_reversible = rights.allow(moved, from.priority) and rights.allow(moved, :nice(from.nice))

  not (is_protected(rules, track.traits()) and costs_anything(from.priority, to))
    and track.settling.steady_samples >= patience.settle
    and (is_reversible or track.settling.steady_samples >= patience.irreversible)
    and track.ledger.reversals < patience.reversals
    and rights.allow(from, to)
}

// A goal is the winning rule's, or else an undo that has a reason.
pub proof fn every_goal_has_a_reason(rules: Rules, patience: Patience, track: Track) {
  spec plan = decide(rules, patience, track)
  spec traits = track.traits()
  claim if plan.goal() is some(goal) and goal.rule is some(name) {
    rules.winner(traits) is some(rule)
      and rule.name == name
      and rule.priority == goal.priority
      and not rule.awaits_measurement(traits)
  }

  claim if plan.goal() is some(goal) and goal.rule is none {
    goal.priority == track.ledger.earlier.priority
      and is_due_an_undo(rules, track, rules.winner(traits))
  }
}

// An undo that's due and allowed is planned, and one that isn't allowed leaves the thread out of
// order, once its activity is known.
pub proof fn undoes_when_due(rules: Rules, patience: Patience, track: Track, earlier: Priority) {
  require track.ledger.earlier.priority == earlier and track.activity.cpu is not none
  require track.settling.steady_samples >= patience.settle

  spec plan = decide(rules, patience, track)
  claim if is_due_an_undo(rules, track, rules.winner(track.traits())) {
    if may_change(rules, patience, track, earlier) and track.ledger.refused != earlier {
      plan == :change(Goal { priority: earlier, rule: none })
    } else {
      plan.is_out_of_order()
    }
  }
}

// A protection that may turn out not to apply never has a thread held for an undo.
pub proof fn no_restart_on_a_guess(rules: Rules, patience: Patience, track: Track) {
  claim if decide(rules, patience, track) is :hold(goal, _) and goal.rule is none {
    rules.winner(track.traits()) is none or rules.surely_protects(track.traits())
  }
}

// A settled thread only passes before it's measured if no measurement could put it out of order.
pub proof fn no_pass_on_a_guess(rules: Rules, patience: Patience, track: Track, measured: Track) {
  require track.activity.cpu is none and measured.activity.cpu is not none
  require measured.latest == track.latest and measured.ledger.earlier == track.ledger.earlier
  require measured.ledger.reversals == track.ledger.reversals
    and track.settling.steady_samples >= patience.settle

  spec plan = decide(rules, patience, track)
  claim if plan != :measuring and not plan.is_out_of_order() {
    not decide(rules, patience, measured).is_out_of_order()
  }
}

// Whatever the tool did to it before, a steady thread isn't left where it is if it may be moved to
// its rule's priority.
pub proof fn no_thread_is_stranded(rules: Rules, patience: Patience, track: Track, to: Priority) {
  require track.settling.steady_samples >= patience.irreversible and track.activity.cpu is not none
  require to != track.priority() and track.ledger.refused is none
  claim if rules.winner(track.traits()) is some(rule) and rule.priority == to {
    if may_change(rules, patience, track, to) { decide(rules, patience, track) is :change(_) }
  }
}

// Apart from undos and reversals, a thread that's settled and measured is out of order just when
// its rule asks for another priority, unless that's a default that would demote a protected thread.
pub proof fn out_of_order_means_off_its_rule(rules: Rules, patience: Patience, track: Track) {
  require track.settling.steady_samples >= patience.settle and track.activity.cpu is not none
  require track.ledger.reversals < patience.reversals

  spec winner = rules.winner(track.traits())
  claim if not is_due_an_undo(rules, track, winner) {
    is_off = winner is some(rule)
      and rule.priority is some(to)
      and to != track.priority()
      and not (rule.conditions.size == 0
        and is_protected(rules, track.traits())
        and costs_anything(track.priority(), to))
    decide(rules, patience, track).is_out_of_order() == is_off
  }
}

// A thread that's left alone is out of order. Any other has to settle before it can be, or else
// fail to for ten times as long.
pub proof fn unjudged_threads(rules: Rules, patience: Patience, track: Track) {
  spec is_left_alone = track.ledger.reversals >= patience.reversals
  spec is_settling = track.settling.steady_samples < patience.settle
    and track.settling.unsettled_samples < 10 * patience.settle
  claim if is_left_alone or is_settling {
    decide(rules, patience, track).is_out_of_order() == is_left_alone
  }
}

// From then on, it's out of order just when a twin whose name had settled would be, and has the
// same goal.
pub proof fn judged_as_if_settled(rules: Rules, patience: Patience, track: Track, twin: Track) {
  require track.settling.steady_samples < patience.settle
    and track.settling.unsettled_samples >= 10 * patience.settle
  require twin.settling.steady_samples == patience.settle
  require twin.latest == track.latest and twin.traits() == track.traits()
  require twin.ledger.earlier == track.ledger.earlier
    and twin.ledger.refused == track.ledger.refused
  require twin.ledger.reversals == track.ledger.reversals

  spec plan = decide(rules, patience, track)
  spec settled = decide(rules, patience, twin)
  claim plan.is_out_of_order() == settled.is_out_of_order()
  claim if plan.is_out_of_order() { plan.goal() == settled.goal() }
}

spec fn is_due_an_undo(rules: Rules, track: Track, winner: Rule?) -> Bool {
  earlier = track.ledger.earlier.priority
  now = track.latest.thread.scheduling.priority
  is_shielded = is_protected(rules, track.traits())
  is_too_low = winner is some(rule) and rule.priority is some(to) and costs_anything(earlier, to)

  earlier != now
    and (winner is none or (is_shielded and is_too_low))
    and not (is_shielded and costs_anything(now, earlier))
}
