// Runs `watch` or `run` beside a generated program, and compares all that it does and says with the
// model.
import random
import sockets { FakeSignals }
import tasks
import ./fake_linux { FakeLinux, Reception, child_pid }
import ./fake_pipe { FakePipe }
import ./fake_processes { FakeProcesses }
import ./family { Family }
import ./kernel { Kernel }
import ./model { Action, Condition, Diary, Identity, Level, Load, Name, Rule, World }
import ./planner { Patience }
import ./program { Program }
import ./restoring/trial
import ./rights { Limits, Rights }
import ./rule_file
import ./run_command { Started }
import ./settings { Settings }
import ./timing { pause }
import ./watch_command

with Program, Kernel = FakeLinux {}, Stdout, Console = FakePipe {}
with Family = FakeProcesses {}, Signals = FakeSignals.new()

// This is long, so that the time taken to print doesn't affect the measurement of activity.
const interval = 1m

table User        | rights: Rights {
  root            | :unlimited
  ordinary        | :limited(Limits {})
  nice_limit      | :limited(Limits { nice: 20 })
  real_time_limit | :limited(Limits { real_time: 10 })
  stranger        | :not_owner
}

table Slot | tid: Int {
  first    | 100
  second   | 101
  in_child | child_pid
}

// What happens between two samples. Only churning takes samples of its own, `pace` for each change.
type Move =
  | rename(Slot, Name)
  | set_priority(Slot, Level)
  | switch_job(Slot, Name, Level)  // both of those at once
  | set_load(Slot, Load)
  | replace(Slot)  // A new thread gets the same number, and inherits the name and the priority.
  | exec_child
  | churn(Slot, pace: Pace, times: Times)  // It keeps changing its name, or in the child its role.
  | set_user(User)
  | set_reception(Reception)

fn Move.samples(self) -> Int {
  if self is :churn(_, pace, times) { pace * times } else { 0 }
}

type Samples = Int where 0 <= it <= 6
type Pace = Int where 1 <= it <= 3
type Times = Int where 0 <= it <= 24
type Extra = Int where 0 <= it <= 2
type SomeRules = List<Rule> where it.size <= 5

data Actor { name: Name, level: Level, load: Load }

data Story {
  rules: SomeRules,
  user: User,
  extra_patience: [Extra; 3],
  actors: [Actor; 3],
  steps: [(Samples, Move); 16],
}

type Stage {
  world: World,
  actors: [Actor; 3],
  diaries: Map<Slot, Diary> = Map(),
  sleeps: [Int; 3] = [0; 3],
  is_child_loading: Bool = false,

  // For `--restore`.
  turns_until_restore: Int? = none,
  off_before_restore: List<Slot> = [],
  restore_lines: List<Text> = [],

  // For `run`.
  is_started: Bool = false,
  at_risk: List<Slot> = [],
  ended_badly: List<Slot> = [],
  rules_met: Set<Text> = Set(),
}

fn Stage.make(edit self, move: Move) {
  match move {
    :rename(slot, name) => {
      @actors[Int(slot)].name = name
      Program.rename(slot.tid, name.text)
    }
    :set_priority(slot, level) => Program.move(slot.tid, level.priority)
    :switch_job(slot, name, level) => {
      @make(:rename(slot, name))
      @make(:set_priority(slot, level))
    }
    :set_load(slot, load) => @actors[Int(slot)].load = load
    :replace(slot) => {
      edit thread = Program.threads.get(slot.tid) else panic("every slot has a thread")
      thread.id.started += 1
      _ = @diaries.swap_remove(slot)
    }
    :exec_child => {
      @is_child_loading = not @is_child_loading
      Program.child_command = if @is_child_loading { "hmd --loader" } else { "hmd" }
    }
    :churn(slot, pace, times) => for _ in 0..times {
      for _ in 0..pace { expect @check_turn() == "" }
      next = Name.all[(Int(@actors[Int(slot)].name) + 1) % Name.all.size]
      @make(if slot == :in_child { :exec_child } else { :rename(slot, next) })
    }
    :set_user(user) => {
      @world.rights = user.rights
      Program.rights = user.rights
    }
    :set_reception(reception) => {
      @world.reception = reception
      Program.reception = reception
    }
  }
}

// Lets a thread run until the next sample, and returns what the model then says of it.
fn Stage.predict(edit self, slot: Slot) -> List<Text> {
  actor = @actors[Int(slot)]
  var thread = Program.threads.get(slot.tid) else panic("every slot has a thread")
  if actor.load == :working { thread.cpu_time += interval }
  if actor.load != :starved { @sleeps[Int(slot)] += 1 }
  thread.sleeps = if actor.load == :starved { @sleeps[Int(slot)] } else { none }
  Program.threads[slot.tid] = thread

  is_child = slot == :in_child
  identity = Identity { name: actor.name, is_child, is_loader: is_child and @is_child_loading }
  expected_at_birth = if @is_started and slot == :first { none } else { @world.started_at }
  edit diary =
    @diaries.get_or_insert(slot, Diary.new(@world, identity, thread.scheduling, expected_at_birth))
  diary.sample(@world, identity, actor.load, thread.scheduling).map(line => @line_about(slot, line))
}

fn Stage.line_about(self, slot: Slot, finding: Str) -> Text {
  thread = Program.threads.get(slot.tid) else panic("every slot has a thread")
  "{thread.id.pid}/{slot.tid} \"{@actors[Int(slot)].name.text}\" {finding}"
}

fn Stage.off(self) -> List<Slot> {
  Slot.all.filter(slot => @diaries.get(slot)?.is_off(@world) == true)
}

fn Stage.predict_restoring(edit self) {
  @off_before_restore = @off()
  for slot in Slot.all {
    edit diary = @diaries.get(slot) else panic("every slot has just been sampled")
    if diary.restore(@world) is some(finding) { @restore_lines.push(@line_about(slot, finding)) }
  }
}

// Waits for the tool's next turn, checks it, and returns any listing that was printed after it.
fn Stage.check_turn(edit self) -> Text {
  @ended_badly += @at_risk.filter(slot => not @diaries.has(slot))
  expected = Slot.all.flat_map(slot => @predict(slot))
  @at_risk = Slot.all.filter(slot => @diaries.get(slot)?.ends_badly(@world) == true)
  for _, diary in @diaries {
    @rules_met.extend(diary.rules_met(@world))
    for priority in diary.given { @world.given.push_unique(priority) }
  }

  @world.started_at = @world.started_at else Program.priority(Slot.first.tid)
  @turns_until_restore = @turns_until_restore.map(turns => turns - 1)
  if @turns_until_restore == 0 { @predict_restoring() }
  Stdout.out.clear()
  pause(interval)

  for slot, diary in @diaries { expect Program.priority(slot.tid) == diary.priority() }
  expect Stdout.findings() == expected + @restore_lines

  // Any listing comes after the turn's findings, and before those of restoring.
  lines = Stdout.lines()
  expect lines.first_items(expected.size) == expected
  expect lines.last_items(@restore_lines.size) == @restore_lines
  listing = lines[expected.size..lines.size - @restore_lines.size]
  expect listing.is_empty() or listing[0] == "Still not as intended:"
  listing.join("\n")
}

// Returns any listing that was printed after the last turn.
fn Stage.play(edit self, steps: [(Samples, Move)]) -> Text {
  for (samples, move) in steps {
    for _ in 0..samples { expect @check_turn() == "" }
    @make(move)
  }

  @check_turn()
}

fn listed_tids(listing: Str) -> List<Int> {
  listing.lines().filter_map(row => (try row.words().get(1)).to_int())
}

fn Story.samples(self) -> Int { @steps.sum(step => step.0 + step.1.samples()) + 1 }

fn set_up(story: Story) -> (Stage, Settings) {
  [settle, irreversible, reversals] = story.extra_patience
  patience = Patience {
    settle: 2 + settle,
    irreversible: 3 + irreversible,
    reversals: 2 + reversals,
  }

  settings = Settings { patience, interval, window: interval * model.window }
  world = World {
    rules: story.rules,
    settle: patience.settle,
    irreversible: patience.irreversible,
    reversals: patience.reversals,
    rights: story.user.rights,
  }

  Program.rights = story.user.rights
  for at, actor in story.actors {
    Program.start(Slot.all[at].tid, actor.name.text, actor.level.priority)
  }

  (Stage { world, actors: story.actors }, settings)
}

fn check(story: Story, restores: Bool = false) {
  (blank, settings) = set_up(story)
  var stage = blank
  if restores { stage.turns_until_restore = story.samples() }
  (listing, outcome) = tasks.all(
    () => stage.play(story.steps),
    () => {
      pause(interval / 2)
      rules = rule_file.parse(model.rules_file(story.rules))
      if restores {
        return trial.watch_and_restore(rules, settings, story.samples())
      }

      watch_command.watch(rules, settings, story.samples())
    },
  )

  off = if restores { stage.off_before_restore } else { stage.off() }
  is_any_kept = stage.restore_lines.any(line => line.contains(" kept: "))
  expect listed_tids(listing) == off.map(slot => slot.tid)
  expect (outcome == :out_of_order) == (off.size > 0 or is_any_kept)
}

fn check_run(story: Story, started_at: Level) {
  (blank, settings) = set_up(story)
  var stage = Stage { ..blank, is_started: true }
  stage.world.started_at = started_at.priority
  Signals.after(interval * story.samples() + interval / 4, :chld)
  (_, code) = sockets.receive_signals(
    [:chld],
    signals => tasks.all(
      () => {
        expect stage.play(story.steps) == ""
        Stdout.out.clear()
        Family.end(100, 0)
      },
      () => {
        pause(interval / 2)
        rules = rule_file.parse(model.rules_file(story.rules))
        run_command.run(
          rules,
          settings,
          Started { main: 100, priority: started_at.priority },
          signals,
        )
      },
    ),
  )

  verdict = Stdout.out.utf8_lossy()
  bad = stage.ended_badly + stage.at_risk
  expect listed_tids(verdict) == bad.map(slot => slot.tid)
  expect code == if bad.is_empty() { 0 } else { 1 }

  names = List.filled_by(story.rules.size, at => "rule r{at}")
  unmatched = verdict.lines().filter_map(line => line.strip_prefix("no thread matched "))
  expect unmatched.join(",") == names.filter(name => not stage.rules_met.has(name)).join(",")
}

test "watch does and says just what the model does" (story: Story) { check(story) }

test "watch restores just what the model does" (story: Story) { check(story, restores: true) }

test "run does and says just what the model does" (story: Story, started_at: Level) {
  check_run(story, started_at)
}

test "restoring agrees with the model on a nice value that changes while it's hidden" {
  var steps: [(Samples, Move); 16] = [(0, :exec_child); 16]
  steps[0] = (0, :set_reception(each(:accepted, :refused)))
  steps[1] = (2, :set_priority(:second, :batch_10))
  steps[2] = (0, :set_priority(:second, each(:rr_5, :rr_20)))
  steps[3] = (3, each<Move>(:exec_child, :set_priority(:second, :nice_10)))
  steps[4] = (3, :exec_child)
  actor = Actor { name: :background, level: each(:nice_0, :rr_5), load: :asleep }
  rules: SomeRules = [Rule { conditions: [], action: :rule(:rr_20) }]
  story = Story { rules, user: :root, extra_patience: [0; 3], actors: [actor; 3], steps }
  check(story, restores: true)
}

test "run agrees with the model on a thread that's often replaced" (seed: u64, slot: Slot) {
  var rng = random.new(seed)
  var story = draw_story(edit rng, slot)
  for at in [3, 7] { story.steps[at].1 = :replace(slot) }
  story.steps[10] = (0, :churn(slot, 1, pick<Times>(edit rng, [0, 24])))
  story.steps[11] = (0, :replace(slot))
  check_run(story, :nice_0)
}

// A generated story seldom has the tool change one thread twice, so these are drawn to do that.
test "watch agrees with the model on a thread that keeps changing jobs" (seed: u64, slot: Slot) {
  var rng = random.new(seed)
  check(draw_story(edit rng, slot))
}

test "restoring agrees with the model on a thread that keeps changing jobs" (
  seed: u64,
  slot: Slot,
) {
  var rng = random.new(seed)
  check(draw_story(edit rng, slot), restores: true)
}

test "restoring agrees with the model on a thread that's often replaced" (seed: u64, slot: Slot) {
  var rng = random.new(seed)
  var story = Story { ..draw_story(edit rng, slot), user: :root }
  for at in [5, 11] { story.steps[at].1 = :replace(slot) }
  story.steps[15] = (3, :exec_child)
  check(story, restores: true)
}

// A generated story seldom ends with a thread that has been unsettled for long.
test "watch agrees with the model on a thread that fails to settle" (seed: u64, slot: Slot) {
  var rng = random.new(seed)
  var story = draw_story(edit rng, slot)
  story.extra_patience = [pick<Extra>(edit rng, [0, 1, 2]), pick<Extra>(edit rng, [0, 2]), 0]
  for at in [7, 8, 13, 15] {
    pace = pick<Pace>(edit rng, [1, story.extra_patience[0] + 1])
    story.steps[at] = (0, :churn(slot, pace, pick<Times>(edit rng, [10, 19, 20, 24])))
  }

  check(story)
}

test "watch agrees with the model on a thread that fails to be measured" (seed: u64, slot: Slot) {
  var rng = random.new(seed)
  var story = draw_story(edit rng, slot)
  story.rules[0].conditions = [pick<Condition>(edit rng, [:busy, :quiet])]
  story.steps[6] = (1, :replace(slot))
  for at in [7, 8, 15] {
    story.steps[at] =
      (0, :churn(slot, pick<Pace>(edit rng, [2, 3]), pick<Times>(edit rng, [10, 20, 24])))
  }

  check(story)
}

fn draw_story(edit rng: random.Rng, slot: Slot) -> Story {
  actor = Actor { name: pick(edit rng, Name.all), level: pick(edit rng, Level.all), load: :asleep }
  rules = List.filled_by(4, _ => draw_rule(edit rng))
  var steps: [(Samples, Move); 16] = [(0, :exec_child); 16]
  for edit step in steps {
    step = (pick<Samples>(edit rng, [1, 2, 3, 6]), draw_move(edit rng, slot, rules))
  }

  Story {
    rules,
    user: pick(edit rng, User.all),
    extra_patience: [0, 2, 1],
    actors: [actor; 3],
    steps,
  }
}

fn pick<T: Plain>(edit rng: random.Rng, choices: [T]) -> T {
  rng.choice(choices) else panic("there's nothing to choose from")
}

fn draw_rule(edit rng: random.Rng) -> Rule {
  level = pick(edit rng, Level.all.filter(it => it != :deadline))
  condition = pick(edit rng, Condition.all)
  Rule {
    conditions: [pick(edit rng, [condition, :background, :audio])],
    action: pick<Action>(edit rng, [:rule(level), :rule(level), :protect(level), :protect(none)]),
  }
}

fn draw_move(edit rng: random.Rng, slot: Slot, rules: [Rule]) -> Move {
  match rng.below(16) {
    0 | 1 => :set_priority(slot, pick(edit rng, Level.all))
    2 => :set_load(slot, pick(edit rng, Load.all))
    3 => :set_reception(pick(edit rng, Reception.all))
    4 => :replace(slot)
    5..=8 if pick(edit rng, rules.map(rule => rule.level())) is some(level) =>
      :switch_job(slot, pick(edit rng, Name.all), level)
    else => :rename(slot, pick(edit rng, Name.all))
  }
}
