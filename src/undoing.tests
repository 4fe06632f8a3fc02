// When `watch` takes back a change of its own.
import ./fake_linux { FakeLinux }
import ./fake_pipe { FakePipe }
import ./kernel { Kernel }
import ./outcome { Outcome }
import ./program { Program }
import ./rights { Limits }
import ./rule_file
import ./sightings { ordinary_user }
import ./timing { pause }
import ./watch_helpers { watch_while, watch_with }

with Program, Kernel = FakeLinux {}, Stdout, Console = FakePipe {}

// Lets the tool lower a thread under an inherited name, and then gives the thread its own.
fn name_late(name: Str) -> Outcome {
  Program.start(101, "bg-1", :nice(2))
  watch_while(() => {
    pause(2s)
    expect Program.priority(101) == :nice(10)
    Program.rename(101, name)
  })
}

test "a change is undone when its rule no longer matches" {
  expect name_late("decoder") == :in_order
  expect Stdout.findings()[1..]
    == [`100/101 "decoder" changed: nice 10 -> nice 2 (undoing an earlier change), verified`]
}

test "a thread that turns out to be protected gets its priority back, whatever else it matches" {
  _ = name_late(each("audio", "bg-audio"))
  expect Program.priority(101) == :nice(2) and Kernel.set_priority.calls.size == 2
}

test "a change that can't be undone is reported as needing a restart" {
  Program.rights = ordinary_user
  expect name_late("audio") == :out_of_order
  expect Stdout.findings()
    .any(line => line.starts_with(`100/101 "audio" restart: at nice 10, and should be at nice 2`))
}

test "a protected thread that can't go all the way back is still raised to its rule's priority" {
  Program.rights = :limited(Limits { nice: 20 })
  Program.start(101, "bg-1", :nice(-5))
  outcome = watch_while(() => {
    pause(2s)
    Program.rename(101, "Render")
  })

  expect outcome == :out_of_order and Program.priority(101) == :nice(0)
  [_, _, raised, held] = Stdout.findings() else panic("expected a wait, two changes and a restart")
  expect raised == `100/101 "Render" changed: nice 10 -> nice 0 (rule render), verified`
  expect held.starts_with(`100/101 "Render" restart: at nice 0, and should be at nice -5 (undoing`)
}

// An ordinary user lowers a thread, which is then renamed, and sampled too briefly to measure it.
fn rename_after_lowering(name: Str) -> Outcome {
  rules = rule_file.parse("""
    protect busy cpu>=80
    protect audio name=*audio
    rule background name=bg-* -> nice 10
    """)
  Program.rights = ordinary_user
  Program.start(101, "bg-1")
  watch_with(rules, 12, () => {
    pause(2s)
    Program.rename(101, name)
  })
}

test "no restart is asked for on behalf of a protection that may not apply" {
  expect rename_after_lowering("bg-2") == :in_order
  expect Stdout.findings()
    == [`100/101 "bg-1" changed: nice 0 -> nice 10 (rule background), verified, irreversible`]
}

test "a protection by name asks for a restart without waiting for a measurement" {
  expect rename_after_lowering("bg-audio") == :out_of_order
  expect Stdout.findings()[1]
    .starts_with(`100/101 "bg-audio" restart: at nice 10, and should be at nice 0`)
}

test "undoing a change never demotes a protected thread" {
  Program.start(101, "Render", :nice(10))
  outcome = watch_while(() => {
    pause(2s)
    Program.rename(101, "audio")
  })

  expect outcome == :in_order and Program.priority(101) == :nice(0)
}
