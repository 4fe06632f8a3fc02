import tasks
import ./rules { Rules }
import ./sightings { sighting }
import ./track { Track }

// Lets half a second pass, in which the thread runs for the given time.
fn run_for(edit track: Track, used: Duration, name: Str = "a", sleeps: Int? = none) -> Percent? {
  _ = tasks.sleep(500ms)
  var next = sighting(name)
  next.thread.cpu_time = track.latest.thread.cpu_time + used
  next.thread.sleeps = sleeps
  track.observe(Rules {}, next, 1s)
  track.traits().cpu
}

test "activity is measured over the latest window" {
  var track = Track.new(sighting("a"))
  expect run_for(edit track, 500ms) is none
  expect run_for(edit track, 100ms) == 60
  expect run_for(edit track, 0ms) == 10
  expect run_for(edit track, 510ms) == 51
  expect run_for(edit track, 510ms) == 100
  expect track.activity.readings.size == 2
}

test "measuring starts again after a new name, or if the CPU time goes back" {
  var track = Track.new(sighting("a"))
  expect run_for(edit track, 500ms) is none and run_for(edit track, 500ms) == 100
  expect run_for(edit track, 500ms, "b") is none and run_for(edit track, 0ms, "b") is none
  expect run_for(edit track, 0ms, "b") == 0
  expect run_for(edit track, -1s, "b") is none
}

test "a thread that others keep off the core is busy until it sleeps" {
  var track = Track.new(sighting("a"))
  expect run_for(edit track, 10ms, sleeps: 7) is none and run_for(edit track, 10ms, sleeps: 7) == 2
  expect run_for(edit track, 10ms, sleeps: 7) == 100
  expect run_for(edit track, 10ms, sleeps: 8) == 2
}

test "a thread that the tool lowered only counts as quieter once it's seen resting" {
  var track = Track.new(sighting("a"))
  expect run_for(edit track, 300ms) is none and run_for(edit track, 300ms) == 60

  track.record_change(:nice(0), is_undo: false)
  expect run_for(edit track, 10ms, sleeps: 7) == 60
  expect run_for(edit track, 10ms, sleeps: 8) == 60
  expect run_for(edit track, 10ms) == 2
}
