import system { FakeStdout }
import ./fake_linux { FakeLinux }
import ./program { Program }
import ./rule_file
import ./sightings { ordinary_user }

with Program = FakeLinux {}, Stdout, Console = FakeStdout.new()

fn headset() -> Rules {
  rule_file.parse("""
    rule background name=bg-* -> nice 10
    protect render name=Render -> nice 0
    protect audio name=*audio
    """)
}

test "a plan lists every thread" {
  Program.rights = ordinary_user
  Program.start(100, "hmd\x1b[2J")
  Program.start(101, "bg-1")
  Program.start(102, "bg-audio")
  Program.start(103, "Render", :nice(10))
  expect plan(headset(), Settings {}) == :out_of_order
  expect Stdout.out == """
    PID  TID  NAME      ROLES  CPU  NOW      WANTED   RULE        PLAN
    100  100  hmd\u{fffd}[2J   main   0%   nice 0   -        -           keep
    100  101  bg-1      main   0%   nice 0   nice 10  background  change (irreversible)
    100  102  bg-audio  main   0%   nice 0   nice 10  background  hold: it's protected, so it isn't demoted
    100  103  Render    main   0%   nice 10  nice 0   render      hold: it needs a restart, since the tool may not raise it that far

    """
}

test "a program that follows the rules is in order" {
  Program.start(100, "Render")
  Program.start(101, "bg-1", :nice(10))
  expect plan(headset(), Settings {}) == :in_order
}

test "there's no plan for a program that has ended" {
  expect plan(headset(), Settings {}) fails ProgramEnded {}
}
