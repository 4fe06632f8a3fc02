// A plain version of what README.md and NOTES.md say about one thread, in a small world. Of the
// tool's logic it uses only `Rights.allow`, which stands for Linux here.
import ./fake_linux { Reception }
import ./priority { Nice, Priority }
import ./rights { Rights, Scheduling }

// From the lowest to the highest.
pub table Level | priority: Priority {
  idle          | :idle
  batch_10      | :batch(10)
  nice_10       | :nice(10)
  batch_0       | :batch(0)
  nice_0        | :nice(0)
  batch_minus_5 | :batch(-5)
  nice_minus_5  | :nice(-5)
  rr_5          | :rr(5)
  fifo_5        | :fifo(5)
  rr_20         | :rr(20)
  deadline      | :unmanaged
}

fn is_lower(from: Priority, to: Priority) -> Bool {
  ladder = Level.all.map(level => level.priority)
  rung = ladder.find(from) else panic("every priority here is a Level's")
  ladder[..rung].has(to) or (from is :nice(_) and to is :batch(_))
}

// A policy, with any real-time level, is written as the priority that it has at nice 0.
fn at_nice(priority: Priority, nice: Nice) -> Priority {
  if priority is :nice(_) {
    :nice(nice)
  } else if priority is :batch(_) {
    :batch(nice)
  } else {
    priority
  }
}

pub table Name | text: Str {
  background   | "bg-1"
  both         | "bg-audio"
  audio        | "audio"
  other        | "other"
}

// What a thread did between two samples. A starved one wanted to run, and didn't get to.
pub type Load = asleep | working | starved

// What a sample shows of a thread, apart from its activity and its priority.
pub data Identity { name: Name, is_child: Bool, is_loader: Bool }

pub table Condition | text: Str {
  background        | "name=bg-*"
  audio             | "name=*audio"
  main              | "role=main"
  child             | "role=child"
  loader            | "role=loader"
  busy              | "cpu>=40"
  quiet             | "cpu<60"
}

// A rule is refused if it has two names, or both `main` and `child`.
pub type Conditions = List<Condition>
  where it.size <= 2
    and it.count(condition => condition is :background | :audio) <= 1
    and not (it.has(:main) and it.has(:child))

pub type Wanted = Level where it != :deadline
pub type Action = rule(Wanted) | protect(Wanted?)
pub data Rule { conditions: Conditions, action: Action }

pub fn Rule.level(self) -> Wanted? {
  match @action {
    :rule(level) => level
    :protect(level) => level
  }
}

fn Rule.priority(self) -> Priority? { @level().map(level => level.priority) }

// Each rule is named for its position.
pub fn rules_file(rules: [Rule]) -> Text {
  var file = "role loader command=*--loader\n"
  for at, rule in rules {
    keyword = if rule.action is :protect(_) { "protect" } else { "rule" }
    conditions = rule.conditions.map(condition => condition.text).join(" ")
    file.add("{keyword} r{at} {conditions} {rule.priority().map(it => "-> {it}") else ""}\n")
  }

  file
}

// Activity is measured over this many intervals.
pub const window = 4

pub data World {
  rules: List<Rule>,
  settle: Int,
  irreversible: Int,
  reversals: Int,
  rights: Rights,
  reception: Reception = :accepted,

  // The program's own priority, and those that rules have given to its threads in earlier turns.
  started_at: Priority? = none,
  given: List<Priority> = [],
}

fn has_nice(priority: Priority?, nice: Nice) -> Bool {
  priority == :nice(nice) or priority == :batch(nice)
}

// Whether a thread that's first seen like this may have had a part of `later` from the tool.
fn World.may_hand_down(self, born: Scheduling, later: Priority) -> Bool {
  if not @given.has(born.priority) or born.priority == @started_at { return false }
  policy = at_nice(born.priority, 0)
  is_tools_policy = @started_at.map(it => at_nice(it, 0)) != policy
  is_tools_nice = @given.any(it => has_nice(it, born.nice)) and not has_nice(@started_at, born.nice)
  (is_tools_policy and at_nice(later, 0) == policy)
    or (is_tools_nice and has_nice(later, born.nice))
}

// A rule that matches a thread, or still might. Only some have a priority.
data Match { name: Text, priority: Priority?, protects: Bool, is_default: Bool, is_sure: Bool }

data Aim { priority: Priority, source: Text }
const undo = "undoing an earlier change"

table Obstacle | word: Str  | why: Str {
  deadline     | "denied"   | "it has a policy that the tool doesn't manage, such as deadline"
  protected    | "conflict" | "it's protected, so it isn't demoted"
  stranger     | "denied"   | "the tool may not change this thread"
  refused      | "denied"   | "Linux refused that, so it isn't tried again"
  too_high     | "restart"  | "it needs a restart, since the tool may not raise it that far"
  too_soon     | "waiting"  | "that can't be undone, so its name has to stay the same for longer"
}

type Verdict = too_new | unmeasured | left_alone | free | right | move(Aim) | stay(Aim, Obstacle)

pub type Diary {
  // The program's own priority, for a thread that started later and hasn't moved since.
  expected_at_birth: Priority?,

  scheduling: Scheduling,
  identity: Identity,
  rights: Rights? = none,
  loads: List<Load> = [],  // one for each sample with this identity
  unsettled_for: Int = 0,
  cpu: Int? = none,

  // The parts that the program gave it, and whether it's just where a rule's change put it.
  own_policy: Priority,
  own_nice: Nice,
  is_changed: Bool = false,

  // A nice value that the program set while it was hidden, which only counts from its next move.
  hidden_nice: Nice? = none,

  // What rules have given it, and the priorities with a part that it may have had from another's.
  pub given: List<Priority> = [],
  suspect: List<Priority>,

  reversals: Int = 0,
  refused: Priority? = none,
  was_right: Bool = false,
  said: List<Text> = [],
}

pub fn Diary.new(
  world: World,
  identity: Identity,
  scheduling: Scheduling,
  expected_at_birth: Priority?,
) -> Diary {
  Diary {
    identity,
    scheduling,
    expected_at_birth,
    own_policy: at_nice(scheduling.priority, 0),
    own_nice: scheduling.nice,
    suspect: Level.all
      .map(level => level.priority)
      .filter(it => world.may_hand_down(scheduling, it)),
  }
}

fn Diary.before_tool(self) -> Priority { at_nice(@own_policy, @own_nice) }

// The program has moved the thread, and each part that's different is now its own.
fn Diary.take_over(edit self, now: Scheduling) {
  if at_nice(now.priority, 0) != at_nice(@priority(), 0) { @own_policy = at_nice(now.priority, 0) }
  if @hidden_nice.take() is some(nice) { @own_nice = nice }
  if now.nice != @scheduling.nice { @own_nice = now.nice }
  (@scheduling, @is_changed) = (now, false)
}

// Nothing is left of the tool's changes.
fn Diary.start_afresh(edit self) {
  (@own_policy, @own_nice, @is_changed) = (at_nice(@priority(), 0), @scheduling.nice, false)
  @hidden_nice = none
}

pub fn Diary.priority(self) -> Priority { @scheduling.priority }

// A thread that has been unsettled for too long is judged as if its name had just settled.
pub fn Diary.is_off(self, world: World) -> Bool {
  var judged = copy self
  if @unsettled_for >= 10 * world.settle { judged.loads.grow_to(world.settle, :asleep) }
  judged.verdict(world) is :left_alone | :move(_) | :stay(_, _)
}

// If the latest sample was the last to see the thread.
pub fn Diary.ends_badly(self, world: World) -> Bool {
  @is_off(world) and @verdict(world) is not :stay(_, :too_soon)
}

pub fn Diary.rules_met(self, world: World) -> List<Text> {
  @matches(world).filter(it => it.is_sure).map(it => it.name)
}

// Returns what the tool should say after a sample.
pub fn Diary.sample(
  edit self,
  world: World,
  identity: Identity,
  load: Load,
  scheduling: Scheduling,
) -> List<Text> {
  @measure(identity, load)
  if scheduling != @scheduling or world.rights != @rights { @refused = none }
  var lines = @drift(world, scheduling)
  @rights = world.rights

  verdict = @verdict(world)
  @was_right = verdict == :right
  if verdict == :too_new {
    @unsettled_for += 1
    if @unsettled_for == 10 * world.settle {
      lines.push("unsettled: its name or roles keep changing, so it isn't changed")
    }

    return lines
  }

  if verdict == :unmeasured {
    is_asked_for = @matches(world).any(it => it.priority == @priority())
    if @inherited() is some(line) and not is_asked_for and not @said.has(line) {
      @said.push(line)
      lines.push(line)
    }

    return lines
  }

  @unsettled_for = 0
  standing = @standing(world, verdict)
  lines += standing.filter(line => not @said.has(line))
  @said = standing
  if verdict is :move(aim) { lines.push(@move(world, aim)) }
  lines
}

// Returns what `--restore` should say, if the thread is still as the last turn left it.
pub fn Diary.restore(edit self, world: World) -> Text? {
  back = @before_tool()
  from = @priority()
  if back == from { return none }

  kept = "kept: at {from}, and was at {back}, but"
  if @suspect.has(back) {
    return "{kept} it may have inherited that priority from the tool"
  }

  is_forbidden = @matches(world).any(it => it.protects) and is_lower(from, back)
  var settled = copy self
  settled.loads.grow_to(world.settle, :asleep)
  if settled.obstacle(world, back, is_forbidden) is some(obstacle) {
    return "{kept} {obstacle.why}"
  }

  if @loads.size < world.settle { return "{kept} its name or roles haven't settled" }
  if @reversals >= world.reversals {
    return "{kept} the program keeps undoing changes, so the thread is left alone"
  }

  if world.reception == :refused {
    return "{kept} Linux refused to put it back: Operation not permitted"
  }

  @scheduling = @read_back(world, back)
  if @priority() == back { return "restored: {from} -> {back}, verified" }
  "kept: at {@priority()}, and was at {back}, but it was moved again as soon as it was put back"
}

// Where a change that Linux accepts leaves the thread.
fn Diary.read_back(self, world: World, to: Priority) -> Scheduling {
  if world.reception == :overwritten { return @scheduling }
  @scheduling.moved_to(if world.reception == :reniced { fake_linux.reniced(to) } else { to })
}

fn Diary.measure(edit self, identity: Identity, load: Load) {
  if identity != @identity { (@identity, @loads, @cpu) = (identity, [], none) }
  @loads.push(load)
  if @loads.size <= window { return }

  never_slept = @loads.last_items(window + 1).all(it => it == :starved)
  used = @loads.last_items(window).count(it => it == :working) * 100 / window
  floor = if @is_changed and load == :starved { @cpu else 0 } else { 0 }
  @cpu = if never_slept { 100 } else { max(used, floor) }
}

fn Diary.drift(edit self, world: World, scheduling: Scheduling) -> List<Text> {
  now = scheduling.priority
  if now == @priority() {
    if scheduling.nice != @scheduling.nice { @hidden_nice = scheduling.nice }
    @scheduling = scheduling
    return []
  }

  line = "drift: moved from {@priority()} to {now}"
  was_changed = @is_changed
  @expected_at_birth = none
  @take_over(scheduling)
  if winner_of(@matches(world)) is some(winner) and winner.is_sure and winner.priority == now {
    @start_afresh()
    return []
  }

  if not was_changed {
    return if @was_right { [line] } else { [] }
  }

  @reversals += 1
  ["{line}, undoing the tool's change"]
}

// This is none if it depends on activity that hasn't been measured.
fn Diary.meets(self, condition: Condition) -> Bool? {
  match condition {
    :background => @identity.name is :background | :both
    :audio => @identity.name is :audio | :both
    :main => not @identity.is_child
    :child => @identity.is_child
    :loader => @identity.is_loader
    :busy => (try @cpu) >= 40
    :quiet => (try @cpu) < 60
  }
}

fn Diary.matches(self, world: World) -> List<Match> {
  var found = List<Match>()
  for at, rule in world.rules {
    answers = rule.conditions.map(condition => @meets(condition))
    if answers.has(some(false)) { continue }
    found.push(Match {
      name: "rule r{at}",
      priority: rule.priority(),
      protects: rule.action is :protect(_),
      is_default: answers.is_empty(),
      is_sure: not answers.has(none),
    })
  }

  found
}

fn winner_of(matches: [Match]) -> Match? {
  matches.filter(it => it.priority is not none).sorted_by(it => not it.protects).first()
}

fn Diary.verdict(self, world: World) -> Verdict {
  if @reversals >= world.reversals { return :left_alone }
  matches = @matches(world)
  winner = winner_of(matches)
  if @loads.size < world.settle { return :too_new }
  if winner?.is_sure == false { return :unmeasured }

  is_protected = matches.any(it => it.protects)
  is_guess = is_protected and not matches.any(it => it.protects and it.is_sure)
  free: Verdict = if is_guess and @aim(world, winner, false) is not none {
    :unmeasured
  } else {
    :free
  }

  aim = @aim(world, winner, is_protected) else return free
  if aim.priority == @priority() { return :right }
  is_forbidden = is_protected and is_lower(@priority(), aim.priority)
  obstacle = @obstacle(world, aim.priority, is_forbidden) else return :move(aim)

  if obstacle == :protected and @cpu is none { return :unmeasured }
  if aim.source == undo and winner is not none and is_guess { return :unmeasured }
  if is_forbidden and winner?.is_default == true { free } else { :stay(aim, obstacle) }
}

fn Diary.aim(self, world: World, winner: Match?, is_protected: Bool) -> Aim? {
  var aims = List<Aim>()
  back = @before_tool()
  if back != @priority() {
    has_reason = winner?.priority is not some(wanted) or (is_protected and is_lower(back, wanted))
    if has_reason and not (is_protected and is_lower(@priority(), back)) {
      aims.push(Aim { priority: back, source: undo })
    }
  }

  if winner is some(rule) and rule.priority is some(wanted) {
    aims.push(Aim { priority: wanted, source: rule.name })
  }

  // A step up that's allowed comes before one that isn't.
  steps_up =
    aims.filter(aim => aim.priority != @priority() and not is_lower(@priority(), aim.priority))
  steps_up.first_where(aim => world.rights.allow(@scheduling, aim.priority)) else aims.first()
}

fn Diary.obstacle(self, world: World, to: Priority, is_forbidden: Bool) -> Obstacle? {
  if @priority() == :unmanaged { return :deadline }
  if is_forbidden { return :protected }
  if world.rights == :not_owner { return :stranger }
  if @refused == to { return :refused }
  if not world.rights.allow(@scheduling, to) { return :too_high }
  if @is_irreversible(world.rights, to) and @loads.size < world.irreversible { return :too_soon }
  none
}

fn Diary.is_irreversible(self, rights: Rights, to: Priority) -> Bool {
  Level.all.any(level => {
    rights.allow(@scheduling, level.priority)
      and not rights.allow(@scheduling.moved_to(to), level.priority)
  })
}

fn Diary.inherited(self) -> Text? {
  expected_at_birth = try @expected_at_birth
  if expected_at_birth == @priority() { return none }
  "inherited: it started at {@priority()}, and the program at {expected_at_birth}"
}

fn Diary.standing(self, world: World, verdict: Verdict) -> List<Text> {
  if verdict == :left_alone {
    return ["conflict: the program has undone {@reversals} changes, so the thread is left alone"]
  }

  var lines = List<Text>()
  if @inherited() is some(line) and verdict != :right { lines.push(line) }

  matches = @matches(world)
  if winner_of(matches) is some(winner) and winner.priority is some(wanted) {
    for rival in matches.filter(it => it.is_sure and not it.is_default) {
      if rival.priority is some(other) and other != wanted {
        lines.push("conflict: {winner.name} ({wanted}) overrules {rival.name} ({other})")
      }
    }
  }

  if verdict is :stay(aim, obstacle) {
    gap = "at {@priority()}, and should be at {aim.priority} ({aim.source})"
    lines.push("{obstacle.word}: {gap}, but {obstacle.why}")
  }

  lines
}

fn Diary.move(edit self, world: World, aim: Aim) -> Text {
  from = @priority()
  if world.reception == :refused {
    @refused = aim.priority
    return "failed: couldn't set {aim.priority}: Operation not permitted"
  }

  warning = if @is_irreversible(world.rights, aim.priority) { ", irreversible" } else { "" }
  found = @read_back(world, aim.priority)
  (@expected_at_birth, @refused) = (none, none)
  (@scheduling, @is_changed) = (@scheduling.moved_to(aim.priority), true)
  if aim.source == undo { @start_afresh() } else { @given.push_unique(aim.priority) }
  if found.priority == aim.priority {
    return "changed: {from} -> {aim.priority} ({aim.source}), verified{warning}"
  }

  @take_over(found)
  @reversals += 1
  "failed: set to {aim.priority}, but then found at {found.priority}"
}
