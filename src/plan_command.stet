// `plan`, which lists what would be done to each thread, and changes nothing.
import io
import ./census { Census }
import ./keeper
import ./kernel { Kernel }
import ./outcome { Outcome, out_of_order, outcome_of }
import ./report
import ./rules { Rules }
import ./settings { Settings }
import ./turn { sleep_through }

pub data ProgramEnded {}

// Samples the program for long enough to judge a steady thread, and prints what `watch` would do.
pub fn plan(rules: Rules, settings: Settings) -> Outcome {
  claim never uses Kernel
  claim if succeeds {
    last Census.update(final, _) returned true
      and result == outcome_of(rules, settings.patience, final)
  }

  patience = settings.patience
  var census = Census.new(settings.window), samples = 0, waited = 0s, start = Clock.monotonic()
  loop {
    if not census.update(rules) { fail ProgramEnded {} }
    samples += 1
    if samples >= max(patience.settle, patience.irreversible) and waited >= settings.window {
      break
    }

    // A whole window has to lie between the end of the first sample and the start of the last.
    if samples == 1 { start = Clock.monotonic() }
    if not sleep_through(settings.interval) { fail NoAnswer {} }
    waited = Clock.monotonic() - start
  }

  // A process outlasts its threads while Linux frees its memory.
  if census.tracks.is_empty() { fail ProgramEnded {} }
  io.write_stdout(report.plan_table(rules, patience, census.tracks.values()))
  for _, track in census.tracks {
    for finding in keeper.disagreements(rules, track) {
      io.write_stdout(report.line(track, finding))
    }
  }

  if out_of_order(rules, patience, census).is_empty() { :in_order } else { :out_of_order }
}
