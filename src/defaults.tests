// How defaults and other rules treat a protected thread.
import ./fake_linux { FakeLinux }
import ./fake_pipe { FakePipe }
import ./kernel { Kernel }
import ./plan_command { plan }
import ./priority { Priority }
import ./program { Program }
import ./rule_file
import ./rule_sets { with_default }
import ./settings { Settings }
import ./sightings { ordinary_user }
import ./timing { pause }
import ./watch_command { watch }
import ./watch_helpers { watch_with }

with Program, Kernel = FakeLinux {}, Stdout, Console = FakePipe {}

test "a protected thread that a default would demote is in order" {
  Program.rights = each(:unlimited, ordinary_user, :not_owner)
  at: Priority = each(:fifo(20), :rr(1), :nice(-1), :batch(-5), :unmanaged)
  Program.start_beside_main("audio", at)
  expect watch(with_default(), Settings {}, each(2, 8)) == :in_order
  expect Stdout.out == "" and Program.priority(101) == at
}

test "a plan keeps a protected thread that a default would demote" {
  Program.start_beside_main("audio", :nice(-10))
  expect plan(with_default(), Settings {}) == :in_order
  expect Stdout.out == """
    PID  TID  NAME   ROLES  CPU  NOW       WANTED  RULE     PLAN
    100  100  hmd    main   0%   nice 0    nice 0  default  keep
    100  101  audio  main   0%   nice -10  -       -        keep

    """
}

test "a protected rule with no conditions is a default" {
  Program.start_beside_main("decode", :fifo(20))
  expect watch(rule_file.parse("protect all -> nice 0"), Settings {}, 8) == :in_order
  expect Stdout.out == "" and Program.priority(101) == :fifo(20)
}

test "a default raises a protected thread" {
  Program.start_beside_main("audio", :nice(10))
  expect watch(with_default(), Settings {}, 8) == :in_order
  expect Stdout.findings()
    == [`100/101 "audio" changed: nice 10 -> nice 0 (rule default), verified`]
}

test "a protected thread that can't be raised to the default needs a restart" {
  Program.rights = ordinary_user
  Program.start_beside_main("audio", :nice(10))
  expect watch(with_default(), Settings {}, 8) == :out_of_order
  expect Stdout.findings() == [
    `100/101 "audio" restart: at nice 10, and should be at nice 0 (rule default), `
      + "but it needs a restart, since the tool may not raise it that far",
  ]
  expect Stdout.out.contains("Still not as intended:") and Stdout.out.contains("\n100  101  audio")
}

test "a rule with conditions that would demote a protected thread is a conflict" {
  Program.start_beside_main("bg-audio", :nice(0))
  expect watch(with_default(), Settings {}, 8) == :out_of_order
  expect Program.priority(101) == :nice(0)
  expect Stdout.findings() == [
    `100/101 "bg-audio" conflict: at nice 0, and should be at nice 10 (rule background), `
      + "but it's protected, so it isn't demoted",
  ]
  expect Stdout.out.contains("Still not as intended:")
  expect Stdout.out.contains("\n100  101  bg-audio")
}

test "a protected thread keeps its policy, even if a rule offers the same level or a higher one" {
  rules = rule_file.parse("""
    protect all
    rule loading name=loader -> batch -5
    rule sensors name=sensor -> rr 5
    """)
  Program.start(101, "loader", :nice(each(-5, 0)))
  Program.start(102, "sensor", :fifo(5))
  expect watch(rules, Settings {}, 8) == :out_of_order
  expect Kernel.set_priority never called
}

test "a default demotes a thread that isn't protected" {
  Program.start_beside_main("decode", :fifo(20))
  expect watch(with_default(), Settings {}, 8) == :in_order
  expect Stdout.findings()
    == [`100/101 "decode" changed: fifo 20 -> nice 0 (rule default), verified`]
}

test "a thread that turns out to be protected goes back above the default, and is then in order" {
  Program.start_beside_main("bg-1", :nice(-10))
  outcome = watch_with(with_default(), 16, () => {
    pause(1s)
    Program.rename(101, "audio")
  })

  expect outcome == :in_order
  expect Stdout.findings() == [
    `100/101 "bg-1" changed: nice -10 -> nice 10 (rule background), verified`,
    `100/101 "audio" changed: nice 10 -> nice -10 (undoing an earlier change), verified`,
  ]
}

test "an undo that needs a restart is reported, even for a thread that's above the default" {
  rules = rule_file.parse("""
    protect audio name=audio
    rule mixing name=mix -> nice -5
    rule default -> nice 0
    """)
  Program.rights = ordinary_user
  Program.start_beside_main("mix", :nice(-10))
  outcome = watch_with(rules, 20, () => {
    pause(2s)
    Program.rename(101, "audio")
  })

  expect outcome == :out_of_order
  [_, _, finding] = Stdout.findings() else panic("expected a wait, a change and one more finding")
  expect finding.starts_with(
    `100/101 "audio" restart: at nice -5, and should be at nice -10 (undoing`
  )
}

test "drift and inherited priorities are reported for protected threads above the default" {
  Program.start_beside_main("audio", :nice(0))
  outcome = watch_with(with_default(), 20, () => {
    pause(1s)
    Program.move(101, :fifo(20))
    Program.start(102, "audio", :fifo(20))
    pause(2s)
    Program.move(101, :fifo(30))  // This isn't drift, since no rule asked for fifo 20.
  })

  expect Stdout.findings() == [
    `100/101 "audio" drift: moved from nice 0 to fifo 20`,
    `100/102 "audio" inherited: it started at fifo 20, and the program at nice 0`,
  ]
  expect outcome == :in_order
}
