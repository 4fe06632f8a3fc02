import sim
import sockets { FakeSignals }
import ./fake_linux { FakeLinux, child_pid }
import ./fake_pipe { FakePipe }
import ./fake_processes { FakeProcesses, PromptSignals }
import ./family { Family }
import ./kernel { Kernel }
import ./program { Program }
import ./rule_file
import ./rule_sets { raising_render }
import ./sightings { ordinary_user }
import ./timing { pause }

with Program, Kernel = FakeLinux {}, Stdout, Console = FakePipe {}
with Family = FakeProcesses {}, Signals = FakeSignals.new()

fn end(pid: Pid, code: u8 = 0) {
  Program.threads.retain((_, thread) => thread.id.pid != pid)
  Family.end(pid, code)
  Signals.after(0s, :chld)
}

// Process 100 is `main`, and the program acts between two samples.
fn run_with(settings: Settings, program_runs: concurrent fn()) -> u8 {
  run_under(raising_render(), settings, program_runs)
}

fn run_under(rules: Rules, settings: Settings, program_runs: concurrent fn()) -> u8 {
  sim.set_max_delay(0ms)
  Program.start(100, "hmd")
  sockets.receive_signals([:chld, :term, :int], signals => {
    (code, _) = tasks.all(
      () => with Signals = PromptSignals {} {
        run(rules, settings, Started { main: 100, priority: :nice(0) }, signals)
      },
      () => {
        pause(125ms)
        program_runs()
      },
    )

    code
  })
}

fn run_for(time: Duration, code: u8 = 0, settings: Settings = Settings {}) -> u8 {
  run_with(settings, () => {
    pause(time)
    end(100, code)
  })
}

test "a program's threads are changed, and a run in which all went well says no more" {
  Program.start(101, "Render")
  Program.start(102, "bg-1")
  expect run_for(2s) == 0
  expect Stdout.lines() == [
    `100/101 "Render" changed: nice 0 -> nice -5 (rule render), verified`,
    `100/102 "bg-1" changed: nice 0 -> nice 10 (rule background), verified`,
  ]
}

test "a priority that was inherited before the first sample is reported" {
  Program.start(101, "bg-1", :nice(10))
  Program.start(102, "decode", :nice(10))
  expect run_for(2s) == 0
  expect Stdout.lines() == [
    `100/102 "decode" inherited: it started at nice 10, and the program at nice 0`,
    `100/102 "decode" changed: nice 10 -> nice 0 (rule default), verified`,
    "no thread matched rule render",
  ]
}

test "a thread that's renamed too often to be measured is reported, and doesn't end badly" {
  rules = rule_file.parse("rule busy cpu>=50 -> batch 5\nrule d -> nice 0")
  inherited = `100/101 "job0" inherited: it started at nice 10, and the program at nice 0`
  unsettled = `100/101 "job19" unsettled: its name or roles keep changing, so it isn't changed`
  is_spinning = each(false, true)
  code = run_under(rules, Settings {}, () => {
    Program.start(101, "job0", if is_spinning { :nice(0) } else { :nice(10) })
    for job in 1..=27 {
      pause(750ms)
      Program.rename(101, "job{job}")
      edit thread = Program.threads.get(101) else panic("it's running")
      if is_spinning { thread.cpu_time += 750ms }
    }

    end(100)
  })

  expect code == 0 and Kernel.set_priority never called
  first: List<Text> = if is_spinning { [] } else { [inherited] }
  expect Stdout.lines() == first + [unsettled, "no thread matched rule busy"]
}

test "a thread that ended badly fails the run, unless the program itself failed" {
  Program.rights = ordinary_user
  Program.start(101, "bg-1")
  (own_code, expected) = each((0, 1), (7, 7), (143, 143))
  code = run_with(Settings {}, () => {
    pause(1s)
    Program.start(102, "Render", Program.priority(101) else panic("it's running"))
    pause(2s)
    _ = Program.threads.swap_remove(102)
    pause(1s)
    end(100, u8(own_code))
  })

  expect code == expected
  expect Stdout.lines()[..4].map(line => copy line.cut(':').0) == [
    `100/101 "bg-1" waiting`,
    `100/101 "bg-1" changed`,
    `100/102 "Render" inherited`,
    `100/102 "Render" restart`,
  ]
  expect Stdout.lines()[4..] == [
    "Ended while not as intended:",
    "PID  TID  NAME    ROLES  CPU  NOW      WANTED   RULE    PLAN",
    "100  102  Render  main   0%   nice 10  nice -5  render  hold: it needs a restart, since the tool may not raise it that far",
  ]
}

test "a thread that was only waiting didn't end badly" {
  Program.rights = ordinary_user
  Program.start(101, "bg-1")
  expect run_for(2s, settings: Settings { patience: Patience { irreversible: 40 } }) == 0
  expect Stdout.lines() is [waiting, "no thread matched rule render"]
    and waiting.contains("waiting")
}

test "threads that last until the program's end are judged" {
  Program.rights = ordinary_user
  for at in 1..=25 { Program.start(100 + at, "Render{at}") }
  expect run_for(2s) == 1
  expect Stdout.lines()[..25].all(line => line.contains("restart: "))
  expect Stdout.lines()[47..] == ["and 5 more", "no thread matched rule background"]
}

test "the run lasts until the last process ends, and only the first one's code counts" {
  Family.children.push(child_pid)
  start = Clock.monotonic()
  code = run_with(Settings { interval: 1m }, () => {
    end(100)
    pause(90s)
    expect Family.zombies.is_empty()

    // This one has the number that `main` had.
    Family.children.push(100)
    end(100, 9)
    end(child_pid, 7)
  })

  expect code == 0 and Clock.monotonic() - start < 91s
}

test "a sample with no processes isn't taken for the end" {
  Program.start(101, "bg-1")
  Program.sample.answer_next(:ok([]))
  expect run_for(2s) == 0 and Program.priority(101) is none and Kernel.set_priority called
}

test "after /proc or the output fails, nothing is changed and the program is waited for" {
  Program.start(101, "bg-1")
  (own_code, expected) = each((0, 3), (7, 7))
  code = run_with(Settings {}, () => {
    match each("sample", "signal", "output") {
      "sample" => Program.sample.answer_next(:failed(io.error("/proc", :denied)))
      "signal" => Family.failure.answer_next(io.error("/proc", :denied))
      else => Stdout.write_unbuffered.answer_next(:failed(:full))
    }

    pause(1s)
    Program.start(102, "Render")
    pause(1m)
    expect Program.priority(102) == :nice(0)
      and Stdout.lines()[0].ends_with("no more changes are made")
    end(100, u8(own_code))
  })

  expect code == expected and Family.zombies.is_empty()
}

test "a verdict that can't be printed is a failure" {
  Stdout.write_unbuffered.answer_next(:failed(:closed))
  expect run_for(1s) == 3
}

test "SIGTERM is passed on to every process, and SIGINT to those outside the tool's group" {
  Family.children = [100, 200]
  Family.grandchildren = [300, 400]
  Family.outside_group = [200, 400]
  code = run_with(Settings {}, () => {
    Signals.after(0s, :int)
    pause(1s)
    expect Family.sent == [(200, :int), (400, :int)]

    Family.sent.clear()
    Signals.after(0s, :term)
    pause(1s)
    expect Family.sent == [(100, :term), (200, :term), (300, :term), (400, :term)]

    Program.start(101, "bg-1")
    pause(1s)
    expect Program.priority(101) == :nice(10)
    for pid in [100, 200] { end(Pid(pid), 143) }
  })

  expect code == 143
}

test "an orphan that a signal just missed gets it, but not a survivor's child or a late orphan" {
  _ = run_with(Settings {}, () => {
    Signals.after(0s, :term)
    pause(50ms)
    Family.children.push(200)
    Family.grandchildren.push(300)
    pause(1s)
    Family.children.push(400)
    pause(1s)
    for pid in [100, 200, 400] { end(Pid(pid)) }
  })

  expect Family.sent == [(100, :term), (200, :term)]
}
