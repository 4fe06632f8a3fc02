// Threads that take a new name for each job, as a pool's do.
import sim
import tasks
import ./fake_linux { FakeLinux }
import ./fake_pipe { FakePipe }
import ./kernel { Kernel }
import ./outcome { Outcome }
import ./plan_command { plan }
import ./priority { Nice, Priority }
import ./program { Program }
import ./rule_file
import ./rule_sets { raising_render, with_default }
import ./settings { Settings }
import ./timing { pause }
import ./watch_command { watch }
import ./watch_helpers { lowered, watch_while, watch_with }

with Program, Kernel = FakeLinux {}, Stdout, Console = FakePipe {}

// Each time that it has been lowered, a pool thread renders a frame at a priority of its own.
fn render_frames(priorities: [Nice]) -> Outcome {
  Program.start_beside_main("bg-1", :nice(0))
  watch_with(raising_render(), 40, () => {
    for nice in priorities {
      pause(750ms)
      expect Program.priority(101) == :nice(10)
      Program.rename(101, "Render")
      Program.move(101, :nice(nice))
      pause(1s)
      Program.rename(101, "bg-1")
    }
  })
}

test "a pool thread that takes its new rule's priority isn't reversing the tool" {
  expect render_frames([-5, -5, -5, -5]) == :in_order and Program.priority(101) == :nice(10)
  again = `100/101 "bg-1" changed: nice -5 -> nice 10 (rule background), verified`
  expect Stdout.findings() == ["100/101 \"bg-1\" {lowered}", again, again, again, again]
}

test "a pool thread that keeps defying its rule is left alone, even if it obeys in between" {
  priorities: List<Nice> = each([0, 0, 0], [0, -5, 0, -5, 0])
  expect render_frames(priorities) == :out_of_order and Stdout.count("drift") == 3
  expect Stdout.findings().last()
    == `100/101 "Render" conflict: the program has undone 3 changes, so the thread is left alone`
  expect Stdout.out.contains("\n100  101  bg-1")
}

test "a move to a new job's priority is a reversal if it's sampled before the rename" {
  Program.start_beside_main("bg-1", :nice(0))
  _ = watch_with(raising_render(), 8, () => {
    pause(1s)
    Program.move(101, :nice(-5))
    pause(250ms)
    Program.rename(101, "Render")
  })

  expect Stdout.findings()[1]
    == `100/101 "bg-1" drift: moved from nice 10 to nice -5, undoing the tool's change`
}

test "a move to the priority of a rule that awaits a measurement is a reversal" {
  rules = rule_file.parse("""
    protect render name=Render cpu<50 -> nice -5
    rule background name=bg-* -> nice 10
    """)
  Program.start(101, "bg-1")
  _ = watch_with(rules, 12, () => {
    pause(2s)
    Program.rename(101, "Render")
    Program.move(101, :nice(-5))
  })

  expect Stdout.findings()[1..]
    == [`100/101 "Render" drift: moved from nice 10 to nice -5, undoing the tool's change`]
}

test "a change isn't undone once the thread has taken its rule's priority by itself" {
  Program.start(101, "bg-1", :nice(-10))
  outcome = watch_while(() => {
    pause(1s)
    Program.rename(101, "Render")
    Program.move(101, :nice(0))
    pause(1s)
    Program.rename(101, "decoder")
  })

  expect outcome == :in_order and Program.priority(101) == :nice(0) and Stdout.findings().size == 1
}

const unsettled = "unsettled: its name or roles keep changing, so it isn't changed"

// Thread 101 takes a new name every 50ms, starting with bg-2.
fn run_jobs(time: Duration) {
  for job in 0..time / 50ms {
    Program.rename(101, "bg-{job + 2}")
    pause(50ms)
  }
}

fn watch_jobs(at: Priority, samples: Int, time: Duration = 10s) -> Outcome {
  sim.set_max_delay(0ms)
  Program.start_beside_main("bg-1", at)
  watch_with(raising_render(), samples, () => run_jobs(time))
}

test "a thread whose name keeps changing is reported once, at the 20th sample, and listed" {
  expect watch_jobs(:nice(0), each(20, 24)) == :out_of_order and Kernel.set_priority never called
  expect Stdout.findings() == ["100/101 \"bg-94\" {unsettled}"]
  expect Stdout.out.contains("Still not as intended:\nPID")
  expect Stdout.out.ends_with(
    "nice 0  nice 10  background  hold: its name or roles keep changing\n"
  )
}

test "a thread whose name keeps changing isn't reported or listed before the 20th sample" {
  expect watch_jobs(:nice(0), 19) == :in_order and Stdout.out == ""
}

test "an unsettled thread is reported, but in order, if it has the priority for its latest name" {
  expect watch_jobs(:nice(10), 24) == :in_order and Stdout.lines().size == 1
  expect Stdout.count("unsettled") == 1
}

test "a thread that was reported as unsettled is changed if it settles in the end" {
  expect watch_jobs(:nice(0), 32, 6s) == :in_order and not Stdout.out.contains("Still not")
  expect Stdout.findings() == ["100/101 \"bg-94\" {unsettled}", "100/101 \"bg-121\" {lowered}"]
}

test "settling starts the count of unsettled samples again" {
  (time, reports) = each((4s, 0), (6s, 2))
  Program.start_beside_main("bg-1", :nice(10))
  outcome = watch_with(
    raising_render(),
    60,
    () => for _ in 0..2 {
      run_jobs(time)
      pause(500ms)
    },
  )

  expect outcome == :in_order and Stdout.findings().size == reports == Stdout.count("unsettled")
}

test "a long wait for a measurement doesn't make a thread unsettled" {
  rules = rule_file.parse("rule busy cpu>=50 -> batch 5\nrule d -> nice 0")
  Program.start_beside_main("job0", :nice(0))
  (outcome, _) = tasks.all(
    () => watch(rules, Settings { window: 8s }, 40),
    () => {
      pause(1s)
      Program.rename(101, "job1")
    },
  )

  expect outcome == :in_order and Stdout.out == ""
}

test "a protected thread above the default is unsettled if no name lasts until it's measured" {
  sim.set_max_delay(0ms)
  Program.start_beside_main("audio0", :fifo(5))
  is_renamed = each(true, false)
  outcome = watch_with(
    with_default(),
    72,
    () => for job in 1..=24 {
      pause(750ms)
      if is_renamed { Program.rename(101, "audio{job}") }
    },
  )

  lines: List<Text> = if is_renamed { ["100/101 \"audio19\" {unsettled}"] } else { [] }
  expect outcome == :in_order and Program.priority(101) == :fifo(5)
  expect Stdout.findings() == lines and Stdout.lines().size == lines.size
}

test "a name that never lasts until the change hasn't settled" {
  sim.set_max_delay(0ms)
  Program.sample_time = 250ms
  Program.start_beside_main("bg-1", :nice(0))

  // Each name is in two samples, and is replaced while the tool is finishing the second.
  outcome = watch_with(
    raising_render(),
    20,
    () => for job in 2..=11 {
      pause(500ms)
      Program.rename(101, "bg-{job}")
      pause(500ms)
    },
  )

  expect Program.read_thread.calls.size == 10 and Kernel.set_priority never called
  expect outcome == :out_of_order and Stdout.findings() == ["100/101 \"bg-10\" {unsettled}"]
}

test "a thread that's left alone isn't also reported as unsettled" {
  Program.reception = :overwritten
  Program.start_beside_main("bg-1", :nice(0))
  outcome = watch_with(raising_render(), 40, () => {
    pause(2s)
    run_jobs(10s)
  })

  expect outcome == :out_of_order and Stdout.out.ends_with("the program keeps undoing changes\n")
  expect Stdout.count("conflict") == 1 and Stdout.count("unsettled") == 0
}

test "a plan waits for a name to settle, however many samples it takes" {
  Program.start_beside_main("bg-1", :nice(0))
  (outcome, _) =
    tasks.all(() => plan(raising_render(), Settings { window: 8s }), () => run_jobs(10s))
  expect outcome == :in_order and Stdout.out.ends_with("wait for its name to settle\n")
}
