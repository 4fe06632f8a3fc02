// The commands that look at a running program.
import io
import tasks
import ./census { Census, Window }
import ./planner { Patience }
import ./report
import ./rules { Rules }

pub type Interval = Duration where it >= 1ms, "has to be at least 1ms"

pub data Settings {
  patience: Patience = Patience {},
  interval: Interval = 250ms,
  window: Window = 1s,
}

// Whether any thread is known to be away from its intended priority.
pub type Outcome = in_order | out_of_order

pub data ProgramEnded {}

// Samples the program for long enough to judge a steady thread, and prints what `watch` would do.
pub fn plan(rules: Rules, settings: Settings) -> Outcome {
  patience = settings.patience
  var census = Census.new(settings.window), samples = 0, waited = 0s
  loop {
    if not census.update(rules) { fail ProgramEnded {} }
    samples += 1
    if samples >= max(patience.settle, patience.irreversible) and waited >= settings.window {
      break
    }

    if tasks.sleep(settings.interval) != :woke { fail NoAnswer {} }
    waited += settings.interval
  }

  tracks = census.tracks.values()
  io.write_stdout(report.plan_table(rules, patience, tracks))
  if tracks.any(track => planner.decide(rules, patience, track).is_out_of_order()) {
    :out_of_order
  } else {
    :in_order
  }
}
