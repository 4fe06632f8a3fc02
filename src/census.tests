import io
import ./fake_linux { FakeLinux }
import ./sightings { thread }

with Program = FakeLinux {}

// A census that has seen one thread in two samples.
fn settled() -> Census {
  Program.start(101, "a")
  var census = Census.new(1s)
  for _ in 0..2 { expect census.update(Rules {}) }
  census
}

fn steady_counts(census: Census) -> List<Int> {
  census.tracks.map((_, track) => track.settling.steady_samples)
}

test "a thread that's listed twice keeps its record, and is counted once" {
  var census = settled()
  threads = [thread(101, "a"), thread(101, "a")]
  Program.sample.answer_next(:ok([Process { is_main: true, command: [], threads }]))
  expect census.update(Rules {}) and steady_counts(census) == [3]
}

test "a sample that fails isn't taken for the program's end" {
  var census = settled()
  Program.sample.answer_next(:failed(io.error("/proc", :denied)))
  expect census.update(Rules {}) fails io.Error { reason: :denied, .. }
  expect steady_counts(census) == [2]
}

test "in a program that was just started, every thread but the first is new" {
  for tid in [100, 101, 200] { Program.start(tid, "a", :nice(10)) }
  var census = Census.from_start(1s, :nice(3))
  expect census.update(Rules {})
  expect census.tracks.map((_, track) => track.notices.newcomer?.starting_priority)
    == [none, some(:nice(3)), some(:nice(3))]
}
