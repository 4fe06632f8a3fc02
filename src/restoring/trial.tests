// What `watch --restore` puts back, and what it keeps.
import io
import tasks
import ../fake_linux { FakeLinux }
import ../fake_pipe { FakePipe }
import ../kernel { Kernel }
import ../priority { Priority }
import ../program { Process, Program }
import ../rule_file
import ../sightings { ordinary_user }
import ../timing { pause }
import ../watch_command { watch }
import ../watch_helpers { lowered, watch_with }

with Program, Kernel = FakeLinux {}, Stdout, Console = FakePipe {}

fn trial_rules() -> Rules {
  rule_file.parse("""
    rule background name=bg-* -> nice 10
    rule loading name=load* -> batch 5
    rule mixing name=mix* -> fifo 2
    protect audio name=*audio
    """)
}

// Takes 16 samples and restores. The program acts half a second after the first changes.
fn restore_after(program_acts: fn()) -> Outcome { restore_under(trial_rules(), program_acts) }

fn restore_under(rules: Rules, program_acts: fn()) -> Outcome {
  (outcome, _) = tasks.all(
    () => watch_and_restore(rules, Settings {}, 16),
    () => {
      pause(875ms)
      program_acts()
    },
  )

  outcome
}

const restored = "restored: nice 10 -> nice 0, verified"

test "changed threads are put back with --restore, and stay changed without it" {
  Program.start(101, "bg-1")
  Program.start(102, "load", :nice(3))
  Program.start(103, "mix")
  Program.start(104, "other", :nice(7))
  began = copy Program.threads
  restores = each(true, false)
  outcome = if restores {
    watch_and_restore(trial_rules(), Settings {}, 16)
  } else {
    watch(trial_rules(), Settings {}, 16)
  }

  expect outcome == :in_order
  expect Stdout.count("changed") == 3
  if restores {
    expect Program.threads == began
    expect Stdout.findings()[3..] == [
      "100/101 \"bg-1\" {restored}",
      `100/102 "load" restored: batch 5 -> nice 3, verified`,
      `100/103 "mix" restored: fifo 2 -> nice 0, verified`,
    ]
  } else {
    expect Stdout.findings().size == 3 and Kernel.set_priority.calls.size == 3
  }
}

test "a thread is restored to where it was before the first of several changes" {
  Program.start(101, "bg-1", :nice(2))
  expect restore_after(() => Program.rename(101, "load")) == :in_order
  expect Stdout.findings()[2..] == [`100/101 "load" restored: batch 5 -> nice 2, verified`]
}

test "a change that has been undone isn't restored" {
  Program.start(101, "bg-1", :nice(2))
  expect restore_after(() => Program.rename(101, "other")) == :in_order
  expect Stdout.findings()[1..]
    == [`100/101 "other" changed: nice 10 -> nice 2 (undoing an earlier change), verified`]
}

test "a thread that inherits an undone priority is put back at it" {
  Program.start_beside_main("bg-1", :nice(2))
  outcome = restore_after(() => {
    Program.rename(101, "other")
    pause(1s)
    Program.start(102, "load", Program.priority(101) else panic("it's running"))
  })

  expect outcome == :in_order
  expect Stdout.findings()[1..] == [
    `100/101 "other" changed: nice 10 -> nice 2 (undoing an earlier change), verified`,
    `100/102 "load" inherited: it started at nice 2, and the program at nice 0`,
    `100/102 "load" changed: nice 2 -> batch 5 (rule loading), verified`,
    `100/102 "load" restored: batch 5 -> nice 2, verified`,
  ]
}

test "a thread is restored to where the program last put it" {
  Program.start(101, "bg-1")
  expect restore_after(() => Program.move(101, :nice(4))) == :in_order
  expect Stdout.count("changed") == 2 and Stdout.count("drift") == 1
  expect Stdout.findings()[3..] == [`100/101 "bg-1" restored: nice 10 -> nice 4, verified`]
}

test "the part of a change that the program didn't overwrite is restored" {
  (name, moved_to, line) = each<(Text, Priority, Text)>(
    ("load", :batch(4), "restored: batch 5 -> nice 4, verified"),
    ("load", :batch(0), "restored: batch 5 -> nice 0, verified"),
    ("bg-1", :batch(10), "restored: nice 10 -> batch 0, verified"),
  )

  Program.start(101, name)
  expect restore_after(() => Program.move(101, moved_to)) == :in_order
  expect Stdout.count("changed") == 2 and Stdout.count("drift") == 1
  expect Stdout.findings()[3..] == ["100/101 \"{name}\" {line}"]
}

test "the part of a change that the program didn't overwrite is undone when no rule matches" {
  Program.start(101, "load")
  outcome = watch_with(trial_rules(), 16, () => {
    pause(750ms)
    Program.move(101, :batch(4))
    pause(1s)
    Program.rename(101, "other")
  })

  expect outcome == :in_order
  expect Stdout.findings()[3..]
    == [`100/101 "other" changed: batch 5 -> nice 4 (undoing an earlier change), verified`]
}

test "the part of a change that the program didn't overwrite is kept if the thread is left alone" {
  Program.start(101, "load")
  outcome = restore_after(
    () => for _ in 0..3 {
      Program.move(101, :batch(4))
      pause(500ms)
    }
  )

  expect outcome == :out_of_order and Program.priority(101) == :batch(4)
  expect Stdout.findings()[6..] == [
    `100/101 "load" conflict: the program has undone 3 changes, so the thread is left alone`,
    `100/101 "load" kept: at batch 4, and was at nice 4, `
      + "but the program keeps undoing changes, so the thread is left alone",
  ]
}

test "a thread that's kept isn't listed, but puts the outcome out of order" {
  Program.rights = ordinary_user
  Program.start(101, "bg-1")
  expect restore_after(() => {}) == :out_of_order and Program.priority(101) == :nice(10)
  expect Stdout.count("waiting") == 1 and not Stdout.out.contains("Still not")
  expect Stdout.findings()[2..] == [
    `100/101 "bg-1" kept: at nice 10, and was at nice 0, `
      + "but it needs a restart, since the tool may not raise it that far",
  ]
}

test "an inherited priority isn't put back" {
  Program.start_beside_main("bg-1", :nice(0))
  outcome = restore_after(() => {
    Program.start(102, "decode", :nice(10))
    _ = Program.threads.swap_remove(101)
  })

  expect outcome == :in_order and Program.priority(102) == :nice(10)
  expect Stdout.findings() == [
    "100/101 \"bg-1\" {lowered}",
    `100/102 "decode" inherited: it started at nice 10, and the program at nice 0`,
  ]
}

fn trial_rules_with_default() -> Rules {
  var rules = trial_rules()
  rules.in_order += rule_file.parse("rule default -> nice 0").in_order
  rules
}

// Thread 101 starts thread 102, which the default corrects. The program acts half a second later.
fn restore_heir(program_acts: fn()) -> Outcome {
  restore_under(trial_rules_with_default(), () => {
    Program.start(102, "worker", Program.priority(101) else panic("it's running"))
    pause(1s)
    expect Program.priority(102) == :nice(0)
    program_acts()
  })
}

const from_tool = "but it may have inherited that priority from the tool"

test "a thread isn't put back at a priority that it may have inherited from the tool" {
  (parent, given) = each(("mix", "fifo 2"), ("bg-1", "nice 10"))
  Program.start_beside_main(parent, :nice(0))
  expect restore_heir(() => {}) == :out_of_order
  expect Program.priority(101) == :nice(0) and Program.priority(102) == :nice(0)
  expect Stdout.findings()[1..] == [
    "100/102 \"worker\" inherited: it started at {given}, and the program at nice 0",
    "100/102 \"worker\" changed: {given} -> nice 0 (rule default), verified",
    "100/101 \"{parent}\" restored: {given} -> nice 0, verified",
    "100/102 \"worker\" kept: at nice 0, and was at {given}, {from_tool}",
  ]
}

test "a priority counts as the tool's even if the thread that got it ended before it was read back" {
  Program.start_beside_main("mix", :nice(0))
  Program.read_thread.answer_next(:ok(sightings.thread(101, "mix")))
  Program.read_thread.answer_next(:gone)
  (outcome, _) = tasks.all(
    () => watch_and_restore(trial_rules_with_default(), Settings {}, 16),
    () => {
      pause(375ms)
      _ = Program.threads.swap_remove(101)
      Program.start(102, "worker", :fifo(2))
    },
  )

  expect outcome == :out_of_order and Program.priority(102) == :nice(0)
}

test "a new thread is put back at a priority that the tool never gave" {
  Program.start_beside_main("bg-1", :nice(10))
  expect restore_heir(() => {}) == :in_order
  expect Stdout.findings().last() == `100/102 "worker" restored: nice 0 -> nice 10, verified`
}

test "a new thread is put back at a priority that the tool gave, if the program started at it" {
  Program.start_beside_main("other", :nice(7))
  expect restore_under(trial_rules_with_default(), () => Program.start(102, "bg-2")) == :in_order
  expect Stdout.findings().last() == "100/102 \"bg-2\" {restored}"
}

test "a new thread that the program has moved is put back, unless that gives it an inherited part" {
  (parent, moved_to, line) = each<(Text, Priority, Text)>(
    ("bg-1", :nice(4), "restored: nice 0 -> nice 4, verified"),
    ("load", :batch(4), "kept: at nice 0, and was at batch 4, {from_tool}"),
    ("load", :nice(4), "kept: at nice 0, and was at batch 4, {from_tool}"),
    ("load", :rr(1), "restored: nice 0 -> rr 1, verified"),
    ("bg-1", :batch(0), "kept: at nice 0, and was at batch 10, {from_tool}"),
    ("mix", :nice(4), "kept: at nice 0, and was at fifo 2, {from_tool}"),
    ("mix", :batch(0), "restored: nice 0 -> batch 0, verified"),
  )

  Program.start_beside_main(parent, :nice(0))
  outcome = restore_heir(() => Program.move(102, moved_to))
  expect Stdout.findings().last() == "100/102 \"worker\" {line}"
  expect (outcome == :in_order) == line.starts_with("restored")
}

test "a thread that inherited the tool's nice value is kept, even if it later sets that itself" {
  Program.start_beside_main("bg-1", :nice(0))
  expect restore_heir(() => Program.move(102, :nice(10))) == :out_of_order
  expect Program.priority(101) == :nice(0) and Program.priority(102) == :nice(0)
  expect Stdout.findings()[1..] == [
    `100/102 "worker" inherited: it started at nice 10, and the program at nice 0`,
    `100/102 "worker" changed: nice 10 -> nice 0 (rule default), verified`,
    `100/102 "worker" drift: moved from nice 0 to nice 10, undoing the tool's change`,
    `100/102 "worker" changed: nice 10 -> nice 0 (rule default), verified`,
    "100/101 \"bg-1\" {restored}",
    "100/102 \"worker\" kept: at nice 0, and was at nice 10, {from_tool}",
  ]
}

test "an undo while watching still goes back to a priority that was inherited from the tool" {
  Program.start_beside_main("mix", :nice(0))
  outcome = restore_after(() => {
    Program.start(102, "bg-1", :fifo(2))
    pause(1s)
    Program.rename(102, "other")
  })

  expect outcome == :in_order and Program.priority(102) == :fifo(2)
}

test "there's nothing to restore in a program that has ended" {
  Program.start(101, "bg-1")
  expect restore_after(() => Program.threads.clear()) == :in_order
  expect Stdout.findings() == ["100/101 \"bg-1\" {lowered}"]
}

test "restoring is reported after the closing list, by process and then thread" {
  for tid in [200, 103, 102] { Program.start(tid, "bg-1") }
  Program.threads[300] = sightings.thread(300, "bg-1")
  Program.start(104, "bg-audio")
  expect restore_after(() => {}) == :out_of_order

  lines = Stdout.lines()
  expect lines[5] == "Still not as intended:" and lines[7].starts_with("100  104")
  expect lines[8..] == Stdout.findings()[5..]
  expect lines[8..]
    == ["100/102", "100/103", "100/300", "200/200"].map(id => "{id} \"bg-1\" {restored}")
}

test "the threads are put back whichever line is the first to be lost" {
  for tid in [101, 102] { Program.start(tid, "bg-1") }
  Program.start(103, "bg-audio")
  Stdout.writes_left = each(0..6)
  expect watch_and_restore(trial_rules(), Settings {}, 16) fails LostOutput { .. }
  expect Kernel.set_priority called
  expect Program.priority(101) == :nice(0) and Program.priority(102) == :nice(0)
}

test "nothing is put back once a sample has failed" {
  Program.start(101, "bg-1")
  broken = io.error("/proc", :other)
  expect restore_after(() => Program.sample.answer_next(:failed(broken))) fails io.Error { .. }
  expect Program.priority(101) == :nice(10) and Stdout.findings().size == 1
}

test "if /proc fails partway through restoring, the threads that were put back are reported" {
  for tid in [101, 102, 103] { Program.start(tid, "bg-1") }
  process = Process { is_main: true, command: [], threads: [] }
  expect restore_after(() => {
    for _ in 0..2 { Program.read_process.answer_next(:ok(process)) }
    Program.read_process.answer_next(:failed(io.error("/proc", :other)))
  }) fails io.Error { .. }

  expect Stdout.findings()[3..] == ["100/101 \"bg-1\" {restored}"]
  expect Program.priority(102) == :nice(10) and Program.priority(103) == :nice(10)
}
