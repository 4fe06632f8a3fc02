// The commands that look at a running program.
import io
import tasks
import time
import ./census { Census, Window }
import ./keeper
import ./kernel { Kernel }
import ./planner { Patience }
import ./report
import ./rules { Rules }
import ./track { Track }

pub type Interval = Duration where it >= 1ms, "has to be at least 1ms"

pub data Settings {
  patience: Patience = Patience {},
  interval: Interval = 250ms,
  window: Window = 1s,
}

// Whether any thread is known to be away from its intended priority.
pub type Outcome = in_order | out_of_order

pub data ProgramEnded {}

// Samples the program for long enough to judge a steady thread, and prints what `watch` would do.
pub fn plan(rules: Rules, settings: Settings) -> Outcome {
  claim never uses Kernel

  patience = settings.patience
  var census = Census.new(settings.window), samples = 0, waited = 0s
  loop {
    if not census.update(rules) { fail ProgramEnded {} }
    samples += 1
    if samples >= max(patience.settle, patience.irreversible) and waited >= settings.window {
      break
    }

    if tasks.sleep(settings.interval) != :woke { fail NoAnswer {} }
    waited += settings.interval
  }

  io.write_stdout(report.plan_table(rules, patience, census.tracks.values()))
  for _, track in census.tracks {
    for finding in keeper.disagreements(rules, track) {
      io.write_stdout(report.line(track, finding))
    }
  }

  if out_of_order(rules, patience, census).is_empty() { :in_order } else { :out_of_order }
}

// Keeps the threads at their priorities until the program ends, the task is canceled or
// `max_samples` have been taken.
pub fn watch(rules: Rules, settings: Settings, max_samples: Int? = none) -> Outcome {
  var census = Census.new(settings.window), samples = 0
  loop {
    // A signal mustn't come between a change and its report.
    is_running =
      tasks.uncanceled(forever, () => sample_and_tend(rules, settings.patience, edit census))
    samples += 1
    if not is_running or samples == max_samples or tasks.sleep(settings.interval) != :woke { break }
  }

  left = out_of_order(rules, settings.patience, census)
  if left.is_empty() { return :in_order }
  listing = report.plan_table(rules, settings.patience, left)
  as_cleanup(() => io.write_stdout("Still not as intended:\n{listing}"))
  :out_of_order
}

fn sample_and_tend(rules: Rules, patience: Patience, edit census: Census) -> Bool {
  is_running = census.update(rules)
  for _, edit track in census.tracks {
    for finding in keeper.tend(rules, patience, edit track) {
      io.write_stdout("{time.format_ms(Clock.now())} {report.line(track, finding)}")
    }
  }

  is_running
}

fn out_of_order(rules: Rules, patience: Patience, census: Census) -> List<Track> {
  census.tracks.values().filter(track => planner.decide(rules, patience, track).is_out_of_order())
}
