import sim
import tasks
import ./fake_linux { FakeLinux }
import ./fake_pipe { FakePipe }
import ./program { Process, Program }
import ./rule_file
import ./rule_sets { without_default }
import ./sightings { ordinary_user }
import ./timing { pause }

with Program, Kernel = FakeLinux {}, Stdout, Console = FakePipe {}

test "a plan lists every thread" {
  Program.rights = ordinary_user
  Program.start(100, "hmd\x1b[2J")
  Program.start(101, "bg-1")
  Program.start(102, "bg-audio")
  Program.start(103, "Render", :nice(10))
  expect plan(without_default(), Settings {}) == :out_of_order
  expect Stdout.out == """
    PID  TID  NAME      ROLES  CPU  NOW      WANTED   RULE        PLAN
    100  100  hmd\u{fffd}[2J   main   0%   nice 0   -        -           keep
    100  101  bg-1      main   0%   nice 0   nice 10  background  change (irreversible)
    100  102  bg-audio  main   0%   nice 0   nice 10  background  hold: it's protected, so it isn't demoted
    100  103  Render    main   0%   nice 10  nice 0   render      hold: it needs a restart, since the tool may not raise it that far

    """
}

test "a plan shows roles, and doesn't judge a thread that's too new" {
  rules = rule_file.parse("""
    role loader command=*--loader
    rule resting role=loader cpu<10 -> idle
    """)
  Program.child_command = "hmd --loader"
  Program.start(200, "old", :idle)
  (outcome, _) = tasks.all(
    () => plan(rules, Settings {}),
    () => for tid in [201, 202] {
      pause(440ms)
      Program.start(tid, "new")
    },
  )

  expect outcome == :in_order
  expect Stdout.out == """
    PID  TID  NAME  ROLES         CPU  NOW     WANTED  RULE     PLAN
    200  200  old   child,loader  0%   idle    idle    resting  keep
    200  201  new   child,loader  -    nice 0  -       -        wait for its activity to be measured
    200  202  new   child,loader  -    nice 0  -       -        wait for its name to settle

    """
}

test "a plan finds a program that follows the rules to be in order" {
  Program.start(100, "Render")
  Program.start(101, "bg-1", :nice(10))
  expect plan(without_default(), Settings {}) == :in_order
}

test "there's no plan for a program that has ended" {
  expect plan(without_default(), Settings {}) fails ProgramEnded {}
}

test "there's no plan for a program whose threads have ended while Linux still frees its memory" {
  remains = Process { is_main: true, command: [], threads: [] }
  for _ in 0..5 { Program.sample.answer_next(:ok([remains])) }
  expect plan(without_default(), Settings {}) fails ProgramEnded {}
}

fn time_plan(settings: Settings, sample_time: Duration) -> Duration {
  sim.set_max_delay(0ms)
  Program.sample_time = sample_time
  Program.start(100, "hmd")
  start = Clock.monotonic()

  // Only a thread that has been measured is off this rule.
  expect plan(rule_file.parse("rule resting cpu<10 -> idle"), settings) == :out_of_order
  Clock.monotonic() - start
}

test "a short interval doesn't make the plan for a large program slow" {
  expect time_plan(Settings { interval: 5ms }, 150ms) < 2s
}

type Ms = Int where 1 <= it <= 600

test "a plan takes as long as it needs to judge a thread, and little more" (
  interval: Ms,
  sample: Ms,
  extra: Ms,
) {
  window = 100ms + 3ms * extra
  turn = 1ms * (interval + sample)
  taken = time_plan(Settings { interval: 1ms * interval, window }, 1ms * sample)
  expect Program.sample.calls.size >= 5 and taken <= max(turn * 5, window + turn * 3)
}
