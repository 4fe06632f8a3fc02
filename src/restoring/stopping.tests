import io
import sockets { FakeSignals }
import ../fake_linux { FakeLinux }
import ../fake_pipe { FakePipe }
import ../kernel { Kernel }
import ../program { Program }
import ../rule_file

with Program, Kernel = FakeLinux {}, Stdout = FakePipe {}, Signals = FakeSignals.new()

fn lower_two(max_samples: Int? = none) -> Outcome {
  for tid in [101, 102] { Program.start(tid, "bg-1") }
  run_trial(rule_file.parse("rule background name=bg-* -> nice 10"), Settings {}, max_samples)
}

fn are_back() -> Bool {
  Program.priority(101) == :nice(0) and Program.priority(102) == :nice(0)
}

// Whether the tool has printed findings of these kinds, and nothing else.
fn has_printed(kinds: [Text]) -> Bool {
  Stdout.kinds() == kinds and Stdout.lines().size == kinds.size
}

const every_line: List<Text> = ["changed", "changed", "restored", "restored"]

test "the threads are put back after the last sample" {
  expect lower_two(16) == :in_order and are_back() and has_printed(every_line)
}

test "the threads are put back after a signal, even if the sample is slow and another follows" {
  Program.sample_time = each(0s, 20s)
  Signals.after(21s, each(:int, :term))
  Signals.after(22s, :int)
  expect lower_two() == :in_order and are_back() and has_printed(every_line)
}

test "a signal before the first change leaves nothing to do" {
  Signals.after(100ms, :int)
  expect lower_two() == :in_order and Kernel.set_priority never called and has_printed([])
}

test "a reader that goes away, before the signal or after it, is a failure" {
  Stdout.writes_left = each(0..4)
  Signals.after(2s, :int)
  expect lower_two() fails LostOutput { .. }
  expect are_back()
}

test "no other thread is lowered once a line has been lost" {
  Stdout.writes_left = 0
  expect lower_two() fails LostOutput { .. }
  expect Kernel.set_priority(102) never called
}

test "after a signal, a reader that has stalled holds no thread back, and misses no line" {
  Stdout.write_time = 1m
  Signals.after(2s, :term)
  (outcome, _) = tasks.all(() => lower_two(), () => expect tasks.sleep(3s) == :woke and are_back())

  expect outcome == :in_order and has_printed(every_line)
}

test "a failure of /proc loses none of the lines before it" {
  Stdout.write_time = 1m
  Signals.after(2s, :term)
  process = program.Process { is_main: true, command: [], threads: [] }
  for _ in 0..4 { Program.read_process.answer_next(:ok(process)) }
  Program.read_process.answer_next(:failed(io.error("/proc", :other)))
  expect lower_two() fails io.Error { .. }
  expect has_printed(every_line[..3]) and Program.priority(102) == :nice(10)
}
