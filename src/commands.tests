import sim
import tasks
import ./fake_linux { FakeLinux }
import ./fake_pipe { FakePipe }
import ./planner { Patience }
import ./priority
import ./program { Program }
import ./rights { Limits }
import ./rule_file
import ./rule_sets { raising_render, with_default, without_default }
import ./sightings { ordinary_user }
import ./timing { pause }

with Program, Kernel = FakeLinux {}, Stdout, Console = FakePipe {}

test "a plan lists every thread" {
  Program.rights = ordinary_user
  Program.start(100, "hmd\x1b[2J")
  Program.start(101, "bg-1")
  Program.start(102, "bg-audio")
  Program.start(103, "Render", :nice(10))
  expect plan(without_default(), Settings {}) == :out_of_order
  expect Stdout.out == """
    PID  TID  NAME      ROLES  CPU  NOW      WANTED   RULE        PLAN
    100  100  hmd\u{fffd}[2J   main   0%   nice 0   -        -           keep
    100  101  bg-1      main   0%   nice 0   nice 10  background  change (irreversible)
    100  102  bg-audio  main   0%   nice 0   nice 10  background  hold: it's protected, so it isn't demoted
    100  103  Render    main   0%   nice 10  nice 0   render      hold: it needs a restart, since the tool may not raise it that far

    """
}

test "a plan shows roles, and doesn't judge a thread that's too new" {
  rules = rule_file.parse("""
    role loader command=*--loader
    rule resting role=loader cpu<10 -> idle
    """)
  Program.child_command = "hmd --loader"
  Program.start(200, "old", :idle)
  (outcome, _) = tasks.all(
    () => plan(rules, Settings {}),
    () => for tid in [201, 202] {
      pause(440ms)
      Program.start(tid, "new")
    },
  )

  expect outcome == :in_order
  expect Stdout.out == """
    PID  TID  NAME  ROLES         CPU  NOW     WANTED  RULE     PLAN
    200  200  old   child,loader  0%   idle    idle    resting  keep
    200  201  new   child,loader  -    nice 0  -       -        wait for its activity to be measured
    200  202  new   child,loader  -    nice 0  -       -        wait for its name to settle

    """
}

test "a program that follows the rules is in order" {
  Program.start(100, "Render")
  Program.start(101, "bg-1", :nice(10))
  expect plan(without_default(), Settings {}) == :in_order
}

test "there's no plan for a program that has ended" {
  expect plan(without_default(), Settings {}) fails ProgramEnded {}
}

test "nor for one whose threads have all ended, while Linux is still freeing its memory" {
  remains = program.Process { is_main: true, command: [], threads: [] }
  for _ in 0..5 { Program.sample.answer_next(:ok([remains])) }
  expect plan(without_default(), Settings {}) fails ProgramEnded {}
}

fn time_plan(settings: Settings, sample_time: Duration) -> Duration {
  sim.set_max_delay(0ms)
  Program.sample_time = sample_time
  Program.start(100, "hmd")
  start = Clock.monotonic()

  // Only a thread that has been measured is off this rule.
  expect plan(rule_file.parse("rule resting cpu<10 -> idle"), settings) == :out_of_order
  Clock.monotonic() - start
}

test "a short interval doesn't make the plan for a large program slow" {
  expect time_plan(Settings { interval: 5ms }, 150ms) < 2s
}

type Ms = Int where 1 <= it <= 600

test "a plan takes as long as it needs to judge a thread, and little more" (
  interval: Ms,
  sample: Ms,
  extra: Ms,
) {
  window = 100ms + 3ms * extra
  turn = 1ms * (interval + sample)
  taken = time_plan(Settings { interval: 1ms * interval, window }, 1ms * sample)
  expect Program.sample.calls.size >= 5 and taken <= max(turn * 5, window + turn * 3)
}

// Watches for ten seconds, while the program does something.
fn watch_while(program_runs: fn()) -> Outcome { watch_with(without_default(), 40, program_runs) }

// Samples are 250ms apart, and the program starts between two of them.
fn watch_with(rules: Rules, samples: Int, program_runs: fn()) -> Outcome {
  (outcome, _) = tasks.all(
    () => watch(rules, Settings {}, samples),
    () => {
      pause(125ms)
      program_runs()
    },
  )

  outcome
}

test "a thread is changed once, when its name has settled" {
  Program.start(101, "bg-1")
  expect watch_while(() => expect Program.priority(101) == :nice(0)) == :in_order
  expect Program.priority(101) == :nice(10)
  expect Stdout.findings()
    == [`100/101 "bg-1" changed: nice 0 -> nice 10 (rule background), verified`]
}

test "a new thread isn't lowered for good under the name that it inherited" {
  Program.rights = ordinary_user
  Program.start(100, "hmd")
  Program.start(101, "bg-1", :nice(10))
  outcome = watch_while(() => {
    Program.start(102, "bg-1")
    Program.start(103, "bg-1")
    pause(1s)
    Program.rename(102, "Render")
  })

  expect outcome == :in_order and Program.priority(102) == :nice(0)
  waiting =
    "waiting: at nice 0, and should be at nice 10 (rule background), but that can't be undone, "
      + "so its name has to stay the same for longer"
  expect Stdout.findings() == [
    "100/102 \"bg-1\" {waiting}",
    "100/103 \"bg-1\" {waiting}",
    `100/103 "bg-1" changed: nice 0 -> nice 10 (rule background), verified, irreversible`,
  ]
}

test "a passing name doesn't cost a real-time thread its nice value for good" {
  rules = rule_file.parse("""
    rule sensors name=sensor -> fifo 5
    rule background name=bg-* -> nice 10
    """)
  Program.rights = :limited(Limits { real_time: 10 })
  Program.start(101, "sensor")
  outcome = watch_with(rules, 20, () => {
    pause(1s)
    Program.rename(101, "bg-1")
    pause(500ms)
    Program.rename(101, "decoder")
  })

  expect outcome == :in_order and Program.priority(101) == :nice(0)
}

test "a thread that needs a restart is reported once, and listed at the end" {
  Program.rights = ordinary_user
  Program.start(101, "Render", :nice(10))
  expect watch_while(() => {}) == :out_of_order
  [finding] = Stdout.findings() else panic("expected one finding")
  expect finding.starts_with(
    `100/101 "Render" restart: at nice 10, and should be at nice 0 (rule render)`
  )
  expect Stdout.out.contains("Still not as intended:\nPID")
}

test "a change that Linux refuses is tried again only when the thread has changed" {
  Program.start(101, "bg-1")
  Kernel.set_priority.answer_next(:refused("Operation not permitted"))
  outcome = watch_while(() => {
    pause(5s)
    expect Kernel.set_priority.calls.size == 1
    Program.move(101, :nice(1))
  })

  expect outcome == :in_order
  expect Stdout.findings()[0]
    == `100/101 "bg-1" failed: couldn't set nice 10: Operation not permitted`
}

test "a change that Linux refused is tried again after the tool has moved the thread" {
  Program.start(101, "bg-1", :nice(5))
  Kernel.set_priority.answer_next(:refused("Operation not permitted"))
  outcome = watch_while(
    () => for name in ["Render", "bg-1"] {
      pause(1s)
      Program.rename(101, name)
    }
  )

  expect outcome == :in_order and Program.priority(101) == :nice(10)
}

test "watching ends with the program" {
  Program.start(101, "bg-audio")
  expect watch_while(() => Program.threads.clear()) == :in_order
  expect Program.sample.calls.size == 2
}

test "drift is reported and corrected, and isn't a reversal unless the tool had acted" {
  Program.start(101, "Render")
  outcome = watch_while(() => {
    pause(1s)
    Program.move(101, :nice(4))
  })

  expect outcome == :in_order
  expect Stdout.findings() == [
    `100/101 "Render" drift: moved from nice 0 to nice 4`,
    `100/101 "Render" changed: nice 4 -> nice 0 (rule render), verified`,
  ]
}

test "after three reversals, that thread is left alone, whatever it's called later" {
  Program.start(101, "bg-1")
  outcome = watch_while(() => {
    for _ in 0..6 {
      pause(1s)
      Program.move(101, :nice(0))
    }

    Program.rename(101, "bg-2")
    Program.start(102, "bg-1")
  })

  changed = `100/101 "bg-1" changed: nice 0 -> nice 10 (rule background), verified`
  undone = `100/101 "bg-1" drift: moved from nice 10 to nice 0, undoing the tool's change`
  expect outcome == :out_of_order
  expect Stdout.findings() == [
    changed,
    undone,
    changed,
    undone,
    changed,
    undone,
    `100/101 "bg-1" conflict: the program has undone 3 changes, so the thread is left alone`,
    `100/102 "bg-1" changed: nice 0 -> nice 10 (rule background), verified`,
  ]
}

test "a change that's undone before it's read back is a reversal too" {
  Program.start(101, "bg-1")
  for _ in 0..3 { Kernel.set_priority.answer_next(:done) }
  expect watch_while(() => {}) == :out_of_order and Kernel.set_priority.calls.size == 3
  expect Stdout.findings()[2..] == [
    `100/101 "bg-1" failed: set to nice 10, but then found at nice 0`,
    `100/101 "bg-1" conflict: the program has undone 3 changes, so the thread is left alone`,
  ]
}

// Lets the tool lower a thread under an inherited name, and then gives the thread its own.
fn name_late(name: Str) -> Outcome {
  Program.start(101, "bg-1", :nice(2))
  watch_while(() => {
    pause(2s)
    expect Program.priority(101) == :nice(10)
    Program.rename(101, name)
  })
}

test "a change is undone when its rule no longer matches" {
  expect name_late("decoder") == :in_order
  expect Stdout.findings()[1..]
    == [`100/101 "decoder" changed: nice 10 -> nice 2 (undoing an earlier change), verified`]
}

test "a thread that turns out to be protected gets its priority back, whatever else it matches" {
  _ = name_late(each("audio", "bg-audio"))
  expect Program.priority(101) == :nice(2) and Kernel.set_priority.calls.size == 2
}

test "a change that can't be undone is reported as needing a restart" {
  Program.rights = ordinary_user
  expect name_late("audio") == :out_of_order
  expect Stdout.findings()
    .any(line => line.starts_with(`100/101 "audio" restart: at nice 10, and should be at nice 2`))
}

test "a protected thread that can't go all the way back is still raised to its rule's priority" {
  Program.rights = :limited(Limits { nice: 20 })
  Program.start(101, "bg-1", :nice(-5))
  outcome = watch_while(() => {
    pause(2s)
    Program.rename(101, "Render")
  })

  expect outcome == :out_of_order and Program.priority(101) == :nice(0)
  [_, _, raised, held] = Stdout.findings() else panic("expected a wait, two changes and a restart")
  expect raised == `100/101 "Render" changed: nice 10 -> nice 0 (rule render), verified`
  expect held.starts_with(`100/101 "Render" restart: at nice 0, and should be at nice -5 (undoing`)
}

// An ordinary user lowers a thread, which is then renamed, and sampled too briefly to measure it.
fn rename_after_lowering(name: Str) -> Outcome {
  rules = rule_file.parse("""
    protect busy cpu>=80
    protect audio name=*audio
    rule background name=bg-* -> nice 10
    """)
  Program.rights = ordinary_user
  Program.start(101, "bg-1")
  watch_with(rules, 12, () => {
    pause(2s)
    Program.rename(101, name)
  })
}

test "no restart is asked for on behalf of a protection that may not apply" {
  expect rename_after_lowering("bg-2") == :in_order
  expect Stdout.findings()
    == [`100/101 "bg-1" changed: nice 0 -> nice 10 (rule background), verified, irreversible`]
}

test "a protection by name asks for a restart without waiting for a measurement" {
  expect rename_after_lowering("bg-audio") == :out_of_order
  expect Stdout.findings()[1]
    .starts_with(`100/101 "bg-audio" restart: at nice 10, and should be at nice 0`)
}

test "undoing a change never demotes a protected thread" {
  Program.start(101, "Render", :nice(10))
  outcome = watch_while(() => {
    pause(2s)
    Program.rename(101, "audio")
  })

  expect outcome == :in_order and Program.priority(101) == :nice(0)
}

test "rules that disagree are reported once, by both commands" {
  Program.start(101, "bg-disk", :nice(10))
  conflict = `100/101 "bg-disk" conflict: rule background (nice 10) overrules rule disk (idle)`
  expect plan(without_default(), Settings {}) == :in_order and Stdout.out.ends_with("{conflict}\n")
  expect watch_while(() => {}) == :in_order and Stdout.findings() == [conflict]
}

test "an inherited priority is corrected if a rule says how, and reported either way" {
  Program.start(100, "hmd")
  Program.start(101, "old", :nice(10))
  outcome = watch_while(() => {
    for tid in 102..=104 { Program.start(tid, "bg-1", :nice(10)) }
    Program.start(105, "hmd")
    pause(250ms)
    Program.rename(102, "Render")
    Program.rename(103, "decoder")
  })

  expect outcome == :in_order
  expect Stdout.findings() == [
    `100/102 "Render" inherited: it started at nice 10, and the program at nice 0`,
    `100/102 "Render" changed: nice 10 -> nice 0 (rule render), verified`,
    `100/103 "decoder" inherited: it started at nice 10, and the program at nice 0`,
  ]
}

fn start_beside_main(name: Str, at: priority.Priority) {
  Program.start(100, "hmd")
  Program.start(101, name, at)
}

test "a protected thread that a default would demote is in order" {
  Program.rights = each(:unlimited, ordinary_user, :not_owner)
  at: priority.Priority = each(:fifo(20), :rr(1), :nice(-1), :batch(-5), :unmanaged)
  start_beside_main("audio", at)
  expect watch(with_default(), Settings {}, each(2, 8)) == :in_order
  expect Stdout.out == "" and Program.priority(101) == at
}

test "a plan keeps a protected thread that a default would demote" {
  start_beside_main("audio", :nice(-10))
  expect plan(with_default(), Settings {}) == :in_order
  expect Stdout.out == """
    PID  TID  NAME   ROLES  CPU  NOW       WANTED  RULE     PLAN
    100  100  hmd    main   0%   nice 0    nice 0  default  keep
    100  101  audio  main   0%   nice -10  -       -        keep

    """
}

test "a protected rule with no conditions is a default too" {
  start_beside_main("decode", :fifo(20))
  expect watch(rule_file.parse("protect all -> nice 0"), Settings {}, 8) == :in_order
  expect Stdout.out == "" and Program.priority(101) == :fifo(20)
}

test "a default raises a protected thread" {
  start_beside_main("audio", :nice(10))
  expect watch(with_default(), Settings {}, 8) == :in_order
  expect Stdout.findings()
    == [`100/101 "audio" changed: nice 10 -> nice 0 (rule default), verified`]
}

test "a protected thread that can't be raised to the default needs a restart" {
  Program.rights = ordinary_user
  start_beside_main("audio", :nice(10))
  expect watch(with_default(), Settings {}, 8) == :out_of_order
  expect Stdout.findings() == [
    `100/101 "audio" restart: at nice 10, and should be at nice 0 (rule default), `
      + "but it needs a restart, since the tool may not raise it that far",
  ]
  expect Stdout.out.contains("Still not as intended:") and Stdout.out.contains("\n100  101  audio")
}

test "a rule with conditions that would demote a protected thread is a conflict" {
  start_beside_main("bg-audio", :nice(0))
  expect watch(with_default(), Settings {}, 8) == :out_of_order
  expect Program.priority(101) == :nice(0)
  expect Stdout.findings() == [
    `100/101 "bg-audio" conflict: at nice 0, and should be at nice 10 (rule background), `
      + "but it's protected, so it isn't demoted",
  ]
  expect Stdout.out.contains("Still not as intended:")
  expect Stdout.out.contains("\n100  101  bg-audio")
}

test "a protected thread keeps its policy, even if a rule offers the same level or a higher one" {
  rules = rule_file.parse("""
    protect all
    rule loading name=loader -> batch -5
    rule sensors name=sensor -> rr 5
    """)
  Program.start(101, "loader", :nice(each(-5, 0)))
  Program.start(102, "sensor", :fifo(5))
  expect watch(rules, Settings {}, 8) == :out_of_order
  expect Kernel.set_priority never called
}

test "a default demotes a thread that isn't protected" {
  start_beside_main("decode", :fifo(20))
  expect watch(with_default(), Settings {}, 8) == :in_order
  expect Stdout.findings()
    == [`100/101 "decode" changed: fifo 20 -> nice 0 (rule default), verified`]
}

test "a thread that turns out to be protected goes back above the default, and is then in order" {
  start_beside_main("bg-1", :nice(-10))
  outcome = watch_with(with_default(), 16, () => {
    pause(1s)
    Program.rename(101, "audio")
  })

  expect outcome == :in_order
  expect Stdout.findings() == [
    `100/101 "bg-1" changed: nice -10 -> nice 10 (rule background), verified`,
    `100/101 "audio" changed: nice 10 -> nice -10 (undoing an earlier change), verified`,
  ]
}

test "an undo that needs a restart is reported, even for a thread that's above the default" {
  rules = rule_file.parse("""
    protect audio name=audio
    rule mixing name=mix -> nice -5
    rule default -> nice 0
    """)
  Program.rights = ordinary_user
  start_beside_main("mix", :nice(-10))
  outcome = watch_with(rules, 20, () => {
    pause(2s)
    Program.rename(101, "audio")
  })

  expect outcome == :out_of_order
  [_, _, finding] = Stdout.findings() else panic("expected a wait, a change and one more finding")
  expect finding.starts_with(
    `100/101 "audio" restart: at nice -5, and should be at nice -10 (undoing`
  )
}

test "drift and inherited priorities are reported for protected threads above the default" {
  start_beside_main("audio", :nice(0))
  outcome = watch_with(with_default(), 20, () => {
    pause(1s)
    Program.move(101, :fifo(20))
    Program.start(102, "audio", :fifo(20))
    pause(2s)
    Program.move(101, :fifo(30))  // This isn't drift, since no rule asked for fifo 20.
  })

  expect Stdout.findings() == [
    `100/101 "audio" drift: moved from nice 0 to fifo 20`,
    `100/102 "audio" inherited: it started at fifo 20, and the program at nice 0`,
  ]
  expect outcome == :in_order
}

// The program acts while the tool is finishing the sample in which a child's thread settles.
fn overtake_change(program_acts: fn()) -> Outcome {
  rules = rule_file.parse("""
    role gpu command=*--gpu
    protect gpu role=gpu
    rule default -> nice 10
    """)
  Program.sample_time = 1s
  Program.start(200, "hmd")
  watch_with(rules, 2, () => {
    pause(1500ms)
    program_acts()
  })
}

test "a thread that has taken a protected role since the sample isn't demoted" {
  _ = overtake_change(() => { Program.child_command = "hmd --gpu" })
  expect Program.priority(200) == :nice(0)
}

test "a change that has become irreversible since the sample isn't made yet" {
  _ = overtake_change(() => { Program.rights = ordinary_user })
  expect Program.priority(200) == :nice(0)
}

test "a new command line with the same roles doesn't hold a change up" {
  _ = overtake_change(() => { Program.child_command = "hmd: frame 7" })
  expect Program.priority(200) == :nice(10)
}

test "a thread that ends before its change isn't left out of order" {
  expect overtake_change(() => Program.threads.clear()) == :in_order and Stdout.out == ""
}

const lowered = "changed: nice 0 -> nice 10 (rule background), verified"

// Each time that it has been lowered, a pool thread renders a frame at a priority of its own.
fn render_frames(priorities: [priority.Nice]) -> Outcome {
  start_beside_main("bg-1", :nice(0))
  watch_with(raising_render(), 40, () => {
    for nice in priorities {
      pause(750ms)
      expect Program.priority(101) == :nice(10)
      Program.rename(101, "Render")
      Program.move(101, :nice(nice))
      pause(1s)
      Program.rename(101, "bg-1")
    }
  })
}

test "a pool thread that takes its new rule's priority isn't reversing the tool" {
  expect render_frames([-5, -5, -5, -5]) == :in_order and Program.priority(101) == :nice(10)
  again = `100/101 "bg-1" changed: nice -5 -> nice 10 (rule background), verified`
  expect Stdout.findings() == ["100/101 \"bg-1\" {lowered}", again, again, again, again]
}

test "one that takes another priority is left alone, even if it agrees with the rules in between" {
  priorities: List<priority.Nice> = each([0, 0, 0], [0, -5, 0, -5, 0])
  expect render_frames(priorities) == :out_of_order and Stdout.count("drift") == 3
  expect Stdout.findings().last()
    == `100/101 "Render" conflict: the program has undone 3 changes, so the thread is left alone`
  expect Stdout.out.contains("\n100  101  bg-1")
}

test "a move that's sampled before the rename is a reversal" {
  start_beside_main("bg-1", :nice(0))
  _ = watch_with(raising_render(), 8, () => {
    pause(1s)
    Program.move(101, :nice(-5))
    pause(250ms)
    Program.rename(101, "Render")
  })

  expect Stdout.findings()[1]
    == `100/101 "bg-1" drift: moved from nice 10 to nice -5, undoing the tool's change`
}

test "a move to the priority of a rule that awaits a measurement is a reversal" {
  rules = rule_file.parse("""
    protect render name=Render cpu<50 -> nice -5
    rule background name=bg-* -> nice 10
    """)
  Program.start(101, "bg-1")
  _ = watch_with(rules, 12, () => {
    pause(2s)
    Program.rename(101, "Render")
    Program.move(101, :nice(-5))
  })

  expect Stdout.findings()[1..]
    == [`100/101 "Render" drift: moved from nice 10 to nice -5, undoing the tool's change`]
}

test "a change isn't undone once the thread has taken its rule's priority by itself" {
  Program.start(101, "bg-1", :nice(-10))
  outcome = watch_while(() => {
    pause(1s)
    Program.rename(101, "Render")
    Program.move(101, :nice(0))
    pause(1s)
    Program.rename(101, "decoder")
  })

  expect outcome == :in_order and Program.priority(101) == :nice(0) and Stdout.findings().size == 1
}

const unsettled = "unsettled: its name or roles keep changing, so it isn't changed"

// Thread 101 takes a new name every 50ms, starting with bg-2.
fn run_jobs(time: Duration) {
  for job in 0..time / 50ms {
    Program.rename(101, "bg-{job + 2}")
    pause(50ms)
  }
}

fn watch_jobs(at: priority.Priority, samples: Int, time: Duration = 10s) -> Outcome {
  sim.set_max_delay(0ms)
  start_beside_main("bg-1", at)
  watch_with(raising_render(), samples, () => run_jobs(time))
}

test "a thread whose name keeps changing is reported once, at the 20th sample, and listed" {
  expect watch_jobs(:nice(0), each(20, 24)) == :out_of_order and Kernel.set_priority never called
  expect Stdout.findings() == ["100/101 \"bg-94\" {unsettled}"]
  expect Stdout.out.contains("Still not as intended:\nPID")
  expect Stdout.out.ends_with(
    "nice 0  nice 10  background  hold: its name or roles keep changing\n"
  )
}

test "it isn't reported or listed before that" {
  expect watch_jobs(:nice(0), 19) == :in_order and Stdout.out == ""
}

test "it's reported, but in order, if it has the priority for its latest name" {
  expect watch_jobs(:nice(10), 24) == :in_order and Stdout.lines().size == 1
  expect Stdout.count("unsettled") == 1
}

test "it's changed if it settles in the end" {
  expect watch_jobs(:nice(0), 32, 6s) == :in_order and not Stdout.out.contains("Still not")
  expect Stdout.findings() == ["100/101 \"bg-94\" {unsettled}", "100/101 \"bg-121\" {lowered}"]
}

test "settling starts the count of unsettled samples again" {
  (time, reports) = each((4s, 0), (6s, 2))
  start_beside_main("bg-1", :nice(10))
  outcome = watch_with(
    raising_render(),
    60,
    () => for _ in 0..2 {
      run_jobs(time)
      pause(500ms)
    },
  )

  expect outcome == :in_order and Stdout.findings().size == reports == Stdout.count("unsettled")
}

test "a long wait for a measurement doesn't make a thread unsettled" {
  rules = rule_file.parse("rule busy cpu>=50 -> batch 5\nrule d -> nice 0")
  start_beside_main("job0", :nice(0))
  (outcome, _) = tasks.all(
    () => watch(rules, Settings { window: 8s }, 40),
    () => {
      pause(1s)
      Program.rename(101, "job1")
    },
  )

  expect outcome == :in_order and Stdout.out == ""
}

test "a protected thread above the default is unsettled if no name lasts until it's measured" {
  sim.set_max_delay(0ms)
  start_beside_main("audio0", :fifo(5))
  is_renamed = each(true, false)
  outcome = watch_with(
    with_default(),
    72,
    () => for job in 1..=24 {
      pause(750ms)
      if is_renamed { Program.rename(101, "audio{job}") }
    },
  )

  lines: List<Text> = if is_renamed { ["100/101 \"audio19\" {unsettled}"] } else { [] }
  expect outcome == :in_order and Program.priority(101) == :fifo(5)
  expect Stdout.findings() == lines and Stdout.lines().size == lines.size
}

test "a name that never lasts until the change hasn't settled" {
  sim.set_max_delay(0ms)
  Program.sample_time = 250ms
  start_beside_main("bg-1", :nice(0))

  // Each name is in two samples, and is replaced while the tool is finishing the second.
  outcome = watch_with(
    raising_render(),
    20,
    () => for job in 2..=11 {
      pause(500ms)
      Program.rename(101, "bg-{job}")
      pause(500ms)
    },
  )

  expect Program.read_thread.calls.size == 10 and Kernel.set_priority never called
  expect outcome == :out_of_order and Stdout.findings() == ["100/101 \"bg-10\" {unsettled}"]
}

test "a thread that's left alone isn't reported as unsettled too" {
  Program.reception = :overwritten
  start_beside_main("bg-1", :nice(0))
  outcome = watch_with(raising_render(), 40, () => {
    pause(2s)
    run_jobs(10s)
  })

  expect outcome == :out_of_order and Stdout.out.ends_with("the program keeps undoing changes\n")
  expect Stdout.count("conflict") == 1 and Stdout.count("unsettled") == 0
}

test "a plan waits for a name to settle, however many samples it takes" {
  start_beside_main("bg-1", :nice(0))
  (outcome, _) =
    tasks.all(() => plan(raising_render(), Settings { window: 8s }), () => run_jobs(10s))
  expect outcome == :in_order and Stdout.out.ends_with("wait for its name to settle\n")
}

// What a program may do between two samples, to one of two threads.
table Name   | text: Str  | is_protected: Bool | wanted: Int? {
  background | "bg-1"     | false              | 10
  render     | "Render"   | true               | 0
  both       | "bg-audio" | true               | 10
  audio      | "audio"    | true               | none
  other      | "other"    | false              | none
}

type Slot = Int where 0 <= it <= 1
type Rounds = Int where 1 <= it <= 6
type Move = rename(Slot, Name) | renice(Slot, priority.Nice) | replace(Slot) | rest(Rounds)

// A test's own record of a thread, which uses none of the tool's code.
data Diary { name: Name = :other, samples: Int = 0, set_by_tool: Int? = none, reversals: Int = 0 }

fn nice_of(slot: Int) -> Int {
  (Program.threads.get(101 + slot) else panic("both threads always run")).scheduling.nice
}

// Takes one sample, and checks each change that the tool made against the spec.
fn check_sample(edit census: Census, edit diaries: List<Diary>) {
  before = [nice_of(0), nice_of(1)]
  expect sample_and_tend(without_default(), Patience {}, edit census)
  for slot, edit diary in diaries {
    diary.samples += 1
    if diary.set_by_tool is some(nice) and nice != before[slot] {
      if diary.name.wanted != before[slot] { diary.reversals += 1 }
      diary.set_by_tool = none
    }

    now = nice_of(slot)
    if now != before[slot] {
      expect not (diary.name.is_protected and now > before[slot])
      expect diary.samples >= if Program.rights == :unlimited { 2 } else { 5 }
      expect diary.reversals < 3
      diary.set_by_tool = if diary.name.wanted == now { now } else { none }
    }

    // A thread is only left off its priority for a reason.
    if diary.name.wanted is some(wanted) and diary.samples >= 5 and diary.reversals < 3 {
      can_raise = Program.rights == :unlimited
      expect now == wanted
        or (now < wanted and diary.name.is_protected)
        or (now > wanted and not can_raise)
    }
  }
}

test "whatever the program does, the rules hold" (moves: List<Move>, is_privileged: Bool) {
  Program.rights = if is_privileged { :unlimited } else { ordinary_user }
  for tid in [101, 102] { Program.start(tid, "other") }
  var census = Census.new(1s), diaries: List<Diary> = [Diary {}, Diary {}]
  for index, move in moves {
    match move {
      :rename(slot, name) => {
        Program.rename(101 + slot, name.text)
        if name != diaries[slot].name {
          diaries[slot] = Diary { ..diaries[slot], name, samples: 0 }
        }
      }
      :renice(slot, nice) => Program.move(101 + slot, :nice(nice))
      :replace(slot) => {
        // A new thread gets the same number, and inherits the name and the priority.
        edit thread = Program.threads.get(101 + slot) else panic("both threads always run")
        thread.id.started = index + 1
        diaries[slot] = Diary { name: diaries[slot].name }
      }
      :rest(rounds) => for _ in 0..rounds { check_sample(edit census, edit diaries) }
    }

    check_sample(edit census, edit diaries)
  }
}

fn trial_rules() -> Rules {
  rule_file.parse("""
    rule background name=bg-* -> nice 10
    rule loading name=load* -> batch 5
    rule mixing name=mix* -> fifo 2
    protect audio name=*audio
    """)
}

// Takes 16 samples and restores. The program acts half a second after the first changes.
fn restore_after(program_acts: fn()) -> Outcome { restore_under(trial_rules(), program_acts) }

fn restore_under(rules: Rules, program_acts: fn()) -> Outcome {
  (outcome, _) = tasks.all(
    () => watch(rules, Settings {}, 16, restores: true),
    () => {
      pause(875ms)
      program_acts()
    },
  )

  outcome
}

const restored = "restored: nice 10 -> nice 0, verified"

test "the threads that were changed are put back, if that's asked for" {
  Program.start(101, "bg-1")
  Program.start(102, "load", :nice(3))
  Program.start(103, "mix")
  Program.start(104, "other", :nice(7))
  began = copy Program.threads
  restores = each(true, false)
  expect watch(trial_rules(), Settings {}, 16, restores) == :in_order
  expect Stdout.count("changed") == 3
  if restores {
    expect Program.threads == began
    expect Stdout.findings()[3..] == [
      "100/101 \"bg-1\" {restored}",
      `100/102 "load" restored: batch 5 -> nice 3, verified`,
      `100/103 "mix" restored: fifo 2 -> nice 0, verified`,
    ]
  } else {
    expect Stdout.findings().size == 3 and Kernel.set_priority.calls.size == 3
  }
}

test "a thread goes back to where it was before the first of several changes" {
  Program.start(101, "bg-1", :nice(2))
  expect restore_after(() => Program.rename(101, "load")) == :in_order
  expect Stdout.findings()[2..] == [`100/101 "load" restored: batch 5 -> nice 2, verified`]
}

test "a change that has been undone isn't restored" {
  Program.start(101, "bg-1", :nice(2))
  expect restore_after(() => Program.rename(101, "other")) == :in_order
  expect Stdout.findings()[1..]
    == [`100/101 "other" changed: nice 10 -> nice 2 (undoing an earlier change), verified`]
}

test "a thread that inherits an undone priority is put back at it" {
  start_beside_main("bg-1", :nice(2))
  outcome = restore_after(() => {
    Program.rename(101, "other")
    pause(1s)
    Program.start(102, "load", Program.priority(101) else panic("it's running"))
  })

  expect outcome == :in_order
  expect Stdout.findings()[1..] == [
    `100/101 "other" changed: nice 10 -> nice 2 (undoing an earlier change), verified`,
    `100/102 "load" inherited: it started at nice 2, and the program at nice 0`,
    `100/102 "load" changed: nice 2 -> batch 5 (rule loading), verified`,
    `100/102 "load" restored: batch 5 -> nice 2, verified`,
  ]
}

test "a thread goes back to where the program last put it" {
  Program.start(101, "bg-1")
  expect restore_after(() => Program.move(101, :nice(4))) == :in_order
  expect Stdout.count("changed") == 2 and Stdout.count("drift") == 1
  expect Stdout.findings()[3..] == [`100/101 "bg-1" restored: nice 10 -> nice 4, verified`]
}

test "the part of a change that the program didn't overwrite is restored" {
  (name, moved_to, line) = each<(Text, priority.Priority, Text)>(
    ("load", :batch(4), "restored: batch 5 -> nice 4, verified"),
    ("load", :batch(0), "restored: batch 5 -> nice 0, verified"),
    ("bg-1", :batch(10), "restored: nice 10 -> batch 0, verified"),
  )

  Program.start(101, name)
  expect restore_after(() => Program.move(101, moved_to)) == :in_order
  expect Stdout.count("changed") == 2 and Stdout.count("drift") == 1
  expect Stdout.findings()[3..] == ["100/101 \"{name}\" {line}"]
}

test "it's undone when its rule no longer matches" {
  Program.start(101, "load")
  outcome = watch_with(trial_rules(), 16, () => {
    pause(750ms)
    Program.move(101, :batch(4))
    pause(1s)
    Program.rename(101, "other")
  })

  expect outcome == :in_order
  expect Stdout.findings()[3..]
    == [`100/101 "other" changed: batch 5 -> nice 4 (undoing an earlier change), verified`]
}

test "it's kept if the thread is left alone" {
  Program.start(101, "load")
  outcome = restore_after(
    () => for _ in 0..3 {
      Program.move(101, :batch(4))
      pause(500ms)
    }
  )

  expect outcome == :out_of_order and Program.priority(101) == :batch(4)
  expect Stdout.findings()[6..] == [
    `100/101 "load" conflict: the program has undone 3 changes, so the thread is left alone`,
    `100/101 "load" kept: at batch 4, and was at nice 4, `
      + "but the program keeps undoing changes, so the thread is left alone",
  ]
}

test "a thread that's kept isn't listed, but puts the outcome out of order" {
  Program.rights = ordinary_user
  Program.start(101, "bg-1")
  expect restore_after(() => {}) == :out_of_order and Program.priority(101) == :nice(10)
  expect Stdout.count("waiting") == 1 and not Stdout.out.contains("Still not")
  expect Stdout.findings()[2..] == [
    `100/101 "bg-1" kept: at nice 10, and was at nice 0, `
      + "but it needs a restart, since the tool may not raise it that far",
  ]
}

test "an inherited priority isn't put back" {
  start_beside_main("bg-1", :nice(0))
  outcome = restore_after(() => {
    Program.start(102, "decode", :nice(10))
    _ = Program.threads.swap_remove(101)
  })

  expect outcome == :in_order and Program.priority(102) == :nice(10)
  expect Stdout.findings() == [
    "100/101 \"bg-1\" {lowered}",
    `100/102 "decode" inherited: it started at nice 10, and the program at nice 0`,
  ]
}

fn trial_rules_with_default() -> Rules {
  var rules = trial_rules()
  rules.in_order += rule_file.parse("rule default -> nice 0").in_order
  rules
}

// Thread 101 starts thread 102, which the default corrects. The program acts half a second later.
fn restore_heir(program_acts: fn()) -> Outcome {
  restore_under(trial_rules_with_default(), () => {
    Program.start(102, "worker", Program.priority(101) else panic("it's running"))
    pause(1s)
    expect Program.priority(102) == :nice(0)
    program_acts()
  })
}

const from_tool = "but it may have inherited that priority from the tool"

test "a thread isn't put back at a priority that it may have inherited from the tool" {
  (parent, given) = each(("mix", "fifo 2"), ("bg-1", "nice 10"))
  start_beside_main(parent, :nice(0))
  expect restore_heir(() => {}) == :out_of_order
  expect Program.priority(101) == :nice(0) and Program.priority(102) == :nice(0)
  expect Stdout.findings()[1..] == [
    "100/102 \"worker\" inherited: it started at {given}, and the program at nice 0",
    "100/102 \"worker\" changed: {given} -> nice 0 (rule default), verified",
    "100/101 \"{parent}\" restored: {given} -> nice 0, verified",
    "100/102 \"worker\" kept: at nice 0, and was at {given}, {from_tool}",
  ]
}

test "that holds even if the thread that started it ended before its change was read back" {
  start_beside_main("mix", :nice(0))
  Program.read_thread.answer_next(:ok(sightings.thread(101, "mix")))
  Program.read_thread.answer_next(:gone)
  (outcome, _) = tasks.all(
    () => watch(trial_rules_with_default(), Settings {}, 16, restores: true),
    () => {
      pause(375ms)
      _ = Program.threads.swap_remove(101)
      Program.start(102, "worker", :fifo(2))
    },
  )

  expect outcome == :out_of_order and Program.priority(102) == :nice(0)
}

test "a new thread is put back at a priority that the tool never gave" {
  start_beside_main("bg-1", :nice(10))
  expect restore_heir(() => {}) == :in_order
  expect Stdout.findings().last() == `100/102 "worker" restored: nice 0 -> nice 10, verified`
}

test "it's put back at one that the tool gave, if the program started at that" {
  start_beside_main("other", :nice(7))
  expect restore_under(trial_rules_with_default(), () => Program.start(102, "bg-2")) == :in_order
  expect Stdout.findings().last() == "100/102 \"bg-2\" {restored}"
}

test "once the program moves it, it's put back unless that brings an inherited part back" {
  (parent, moved_to, line) = each<(Text, priority.Priority, Text)>(
    ("bg-1", :nice(4), "restored: nice 0 -> nice 4, verified"),
    ("load", :batch(4), "kept: at nice 0, and was at batch 4, {from_tool}"),
    ("load", :nice(4), "kept: at nice 0, and was at batch 4, {from_tool}"),
    ("load", :rr(1), "restored: nice 0 -> rr 1, verified"),
    ("bg-1", :batch(0), "kept: at nice 0, and was at batch 10, {from_tool}"),
    ("mix", :nice(4), "kept: at nice 0, and was at fifo 2, {from_tool}"),
    ("mix", :batch(0), "restored: nice 0 -> batch 0, verified"),
  )

  start_beside_main(parent, :nice(0))
  outcome = restore_heir(() => Program.move(102, moved_to))
  expect Stdout.findings().last() == "100/102 \"worker\" {line}"
  expect (outcome == :in_order) == line.starts_with("restored")
}

test "a thread that inherited the tool's nice value is kept, even if it later sets that itself" {
  start_beside_main("bg-1", :nice(0))
  expect restore_heir(() => Program.move(102, :nice(10))) == :out_of_order
  expect Program.priority(101) == :nice(0) and Program.priority(102) == :nice(0)
  expect Stdout.findings()[1..] == [
    `100/102 "worker" inherited: it started at nice 10, and the program at nice 0`,
    `100/102 "worker" changed: nice 10 -> nice 0 (rule default), verified`,
    `100/102 "worker" drift: moved from nice 0 to nice 10, undoing the tool's change`,
    `100/102 "worker" changed: nice 10 -> nice 0 (rule default), verified`,
    "100/101 \"bg-1\" {restored}",
    "100/102 \"worker\" kept: at nice 0, and was at nice 10, {from_tool}",
  ]
}

test "an undo while watching still goes back to a priority that was inherited from the tool" {
  start_beside_main("mix", :nice(0))
  outcome = restore_after(() => {
    Program.start(102, "bg-1", :fifo(2))
    pause(1s)
    Program.rename(102, "other")
  })

  expect outcome == :in_order and Program.priority(102) == :fifo(2)
}

test "there's nothing to restore in a program that has ended" {
  Program.start(101, "bg-1")
  expect restore_after(() => Program.threads.clear()) == :in_order
  expect Stdout.findings() == ["100/101 \"bg-1\" {lowered}"]
}

test "restoring is reported after the closing list, by process and then thread" {
  for tid in [200, 103, 102] { Program.start(tid, "bg-1") }
  Program.threads[300] = sightings.thread(300, "bg-1")
  Program.start(104, "bg-audio")
  expect restore_after(() => {}) == :out_of_order

  lines = Stdout.lines()
  expect lines[5] == "Still not as intended:" and lines[7].starts_with("100  104")
  expect lines[8..] == Stdout.findings()[5..]
  expect lines[8..]
    == ["100/102", "100/103", "100/300", "200/200"].map(id => "{id} \"bg-1\" {restored}")
}

test "the threads are put back whichever line is the first to be lost" {
  for tid in [101, 102] { Program.start(tid, "bg-1") }
  Program.start(103, "bg-audio")
  Stdout.writes_left = each(0..6)
  expect watch(trial_rules(), Settings {}, 16, restores: true) fails LostOutput { .. }
  expect Kernel.set_priority called
  expect Program.priority(101) == :nice(0) and Program.priority(102) == :nice(0)
}

test "nothing is put back once a sample has failed" {
  Program.start(101, "bg-1")
  broken = io.error("/proc", :other)
  expect restore_after(() => Program.sample.answer_next(:failed(broken))) fails io.Error { .. }
  expect Program.priority(101) == :nice(10) and Stdout.findings().size == 1
}

test "if /proc fails partway through restoring, the threads that were put back are reported" {
  for tid in [101, 102, 103] { Program.start(tid, "bg-1") }
  process = program.Process { is_main: true, command: [], threads: [] }
  expect restore_after(() => {
    for _ in 0..2 { Program.read_process.answer_next(:ok(process)) }
    Program.read_process.answer_next(:failed(io.error("/proc", :other)))
  }) fails io.Error { .. }

  expect Stdout.findings()[3..] == ["100/101 \"bg-1\" {restored}"]
  expect Program.priority(102) == :nice(10) and Program.priority(103) == :nice(10)
}
