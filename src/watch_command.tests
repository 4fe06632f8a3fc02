import ./fake_linux { FakeLinux }
import ./fake_pipe { FakePipe }
import ./kernel { Kernel }
import ./plan_command { plan }
import ./program { Program }
import ./rights { Limits }
import ./rule_file
import ./rule_sets { without_default }
import ./sightings { ordinary_user }
import ./timing { pause }
import ./watch_helpers { watch_while, watch_with }

with Program, Kernel = FakeLinux {}, Stdout, Console = FakePipe {}

test "a thread is changed once, when its name has settled" {
  Program.start(101, "bg-1")
  expect watch_while(() => expect Program.priority(101) == :nice(0)) == :in_order
  expect Program.priority(101) == :nice(10)
  expect Stdout.findings()
    == [`100/101 "bg-1" changed: nice 0 -> nice 10 (rule background), verified`]
}

test "a new thread isn't lowered for good under the name that it inherited" {
  Program.rights = ordinary_user
  Program.start(100, "hmd")
  Program.start(101, "bg-1", :nice(10))
  outcome = watch_while(() => {
    Program.start(102, "bg-1")
    Program.start(103, "bg-1")
    pause(1s)
    Program.rename(102, "Render")
  })

  expect outcome == :in_order and Program.priority(102) == :nice(0)
  waiting =
    "waiting: at nice 0, and should be at nice 10 (rule background), but that can't be undone, "
      + "so its name has to stay the same for longer"
  expect Stdout.findings() == [
    "100/102 \"bg-1\" {waiting}",
    "100/103 \"bg-1\" {waiting}",
    `100/103 "bg-1" changed: nice 0 -> nice 10 (rule background), verified, irreversible`,
  ]
}

test "a passing name doesn't cost a real-time thread its nice value for good" {
  rules = rule_file.parse("""
    rule sensors name=sensor -> fifo 5
    rule background name=bg-* -> nice 10
    """)
  Program.rights = :limited(Limits { real_time: 10 })
  Program.start(101, "sensor")
  outcome = watch_with(rules, 20, () => {
    pause(1s)
    Program.rename(101, "bg-1")
    pause(500ms)
    Program.rename(101, "decoder")
  })

  expect outcome == :in_order and Program.priority(101) == :nice(0)
}

test "a thread that needs a restart is reported once, and listed at the end" {
  Program.rights = ordinary_user
  Program.start(101, "Render", :nice(10))
  expect watch_while(() => {}) == :out_of_order
  [finding] = Stdout.findings() else panic("expected one finding")
  expect finding.starts_with(
    `100/101 "Render" restart: at nice 10, and should be at nice 0 (rule render)`
  )
  expect Stdout.out.contains("Still not as intended:\nPID")
}

test "a change that Linux refuses is tried again only when the thread has changed" {
  Program.start(101, "bg-1")
  Kernel.set_priority.answer_next(:refused("Operation not permitted"))
  outcome = watch_while(() => {
    pause(5s)
    expect Kernel.set_priority.calls.size == 1
    Program.move(101, :nice(1))
  })

  expect outcome == :in_order
  expect Stdout.findings()[0]
    == `100/101 "bg-1" failed: couldn't set nice 10: Operation not permitted`
}

test "a change that Linux refused is tried again after the tool has moved the thread" {
  Program.start(101, "bg-1", :nice(5))
  Kernel.set_priority.answer_next(:refused("Operation not permitted"))
  outcome = watch_while(
    () => for name in ["Render", "bg-1"] {
      pause(1s)
      Program.rename(101, name)
    }
  )

  expect outcome == :in_order and Program.priority(101) == :nice(10)
}

test "watching ends with the program" {
  Program.start(101, "bg-audio")
  expect watch_while(() => Program.threads.clear()) == :in_order
  expect Program.sample.calls.size == 2
}

test "drift is reported and corrected, and isn't a reversal unless the tool had acted" {
  Program.start(101, "Render")
  outcome = watch_while(() => {
    pause(1s)
    Program.move(101, :nice(4))
  })

  expect outcome == :in_order
  expect Stdout.findings() == [
    `100/101 "Render" drift: moved from nice 0 to nice 4`,
    `100/101 "Render" changed: nice 4 -> nice 0 (rule render), verified`,
  ]
}

test "after three reversals, a thread is left alone, whatever it's called later" {
  Program.start(101, "bg-1")
  outcome = watch_while(() => {
    for _ in 0..6 {
      pause(1s)
      Program.move(101, :nice(0))
    }

    Program.rename(101, "bg-2")
    Program.start(102, "bg-1")
  })

  changed = `100/101 "bg-1" changed: nice 0 -> nice 10 (rule background), verified`
  undone = `100/101 "bg-1" drift: moved from nice 10 to nice 0, undoing the tool's change`
  expect outcome == :out_of_order
  expect Stdout.findings() == [
    changed,
    undone,
    changed,
    undone,
    changed,
    undone,
    `100/101 "bg-1" conflict: the program has undone 3 changes, so the thread is left alone`,
    `100/102 "bg-1" changed: nice 0 -> nice 10 (rule background), verified`,
  ]
}

test "a change that's undone before it's read back is a reversal" {
  Program.start(101, "bg-1")
  for _ in 0..3 { Kernel.set_priority.answer_next(:done) }
  expect watch_while(() => {}) == :out_of_order and Kernel.set_priority.calls.size == 3
  expect Stdout.findings()[2..] == [
    `100/101 "bg-1" failed: set to nice 10, but then found at nice 0`,
    `100/101 "bg-1" conflict: the program has undone 3 changes, so the thread is left alone`,
  ]
}

test "rules that disagree are reported once, by plan and by watch" {
  Program.start(101, "bg-disk", :nice(10))
  conflict = `100/101 "bg-disk" conflict: rule background (nice 10) overrules rule disk (idle)`
  expect plan(without_default(), Settings {}) == :in_order and Stdout.out.ends_with("{conflict}\n")
  expect watch_while(() => {}) == :in_order and Stdout.findings() == [conflict]
}

test "an inherited priority is corrected if a rule says how, and reported either way" {
  Program.start(100, "hmd")
  Program.start(101, "old", :nice(10))
  outcome = watch_while(() => {
    for tid in 102..=104 { Program.start(tid, "bg-1", :nice(10)) }
    Program.start(105, "hmd")
    pause(250ms)
    Program.rename(102, "Render")
    Program.rename(103, "decoder")
  })

  expect outcome == :in_order
  expect Stdout.findings() == [
    `100/102 "Render" inherited: it started at nice 10, and the program at nice 0`,
    `100/102 "Render" changed: nice 10 -> nice 0 (rule render), verified`,
    `100/103 "decoder" inherited: it started at nice 10, and the program at nice 0`,
  ]
}

// The program acts while the tool is finishing the sample in which a child's thread settles.
fn overtake_change(program_acts: fn()) -> Outcome {
  rules = rule_file.parse("""
    role gpu command=*--gpu
    protect gpu role=gpu
    rule default -> nice 10
    """)
  Program.sample_time = 1s
  Program.start(200, "hmd")
  watch_with(rules, 2, () => {
    pause(1500ms)
    program_acts()
  })
}

test "a thread that has taken a protected role since the sample isn't demoted" {
  _ = overtake_change(() => { Program.child_command = "hmd --gpu" })
  expect Program.priority(200) == :nice(0)
}

test "a change that has become irreversible since the sample isn't made yet" {
  _ = overtake_change(() => { Program.rights = ordinary_user })
  expect Program.priority(200) == :nice(0)
}

test "a new command line with the same roles doesn't hold a change up" {
  _ = overtake_change(() => { Program.child_command = "hmd: frame 7" })
  expect Program.priority(200) == :nice(10)
}

test "a thread that ends before its change isn't left out of order" {
  expect overtake_change(() => Program.threads.clear()) == :in_order and Stdout.out == ""
}
