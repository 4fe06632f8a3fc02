// Measures how busy a thread is, from its CPU time in one sample after another.
import ./program { Thread }
import ./rules { Percent }

pub type Activity {
  // The readings before the latest sample's, oldest first.
  readings: Deque<Reading> = Deque(),

  // This is none until the readings span a whole window.
  pub readonly cpu: Percent? = none,
}

data Reading { at: MonotonicTime, cpu_time: Duration, sleeps: Int? }

fn Reading.of(thread: Thread) -> Reading {
  Reading { at: thread.read_at, cpu_time: thread.cpu_time, sleeps: thread.sleeps }
}

pub fn Activity.new() -> Activity { Activity {} }

pub fn Activity.restart(edit self) {
  @readings.clear()
  @cpu = none
}

// Takes in one more sample. `is_set` says whether the thread is at a priority that the tool set.
pub fn Activity.update(
  edit self,
  previous: Thread,
  latest: Thread,
  window: Duration,
  is_set: Bool,
) {
  require window > 0s

  @readings.push_back(Reading.of(previous))
  measured = measure(edit @readings, Reading.of(latest), window)

  // If a thread that the tool changed runs less but still wants to run, the change is the likely
  // cause. Believing that it had calmed down would undo the change.
  is_held_back = is_set and latest.sleeps is not none
  @cpu = if is_held_back and measured is some(now) and @cpu is some(before) {
    max(now, before)
  } else {
    measured
  }
}

// Returns the share of one core that the thread has used since the latest reading that's at least
// `window` old, and drops the readings before that one.
fn measure(edit readings: Deque<Reading>, now: Reading, window: Duration) -> Percent? {
  require window > 0s

  // The count restarts if another thread calls exec, and so takes over this one's number.
  if readings.last() is some(last) and now.cpu_time < last.cpu_time { readings.clear() }
  while readings.get(1) is some(next) and now.at - next.at >= window { _ = readings.pop_front() }

  oldest = try readings.first()
  elapsed = now.at - oldest.at
  if elapsed < window { return none }

  // A thread that hasn't slept is fully busy, however little of a core it was given. Otherwise
  // lowering a busy thread would make it look quiet, and the change would be undone again and
  // again.
  if now.sleeps is not none and now.sleeps == oldest.sleeps { return 100 }

  // CPU time moves in ticks, so a thread that never rests can seem to use a little more than a
  // core.
  used = now.cpu_time - oldest.cpu_time
  if used >= elapsed { 100 } else { used * 100 / elapsed }
}
