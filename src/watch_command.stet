// `watch`, which keeps the threads of a program that's already running at their priorities.
import io
import tasks
import ./census { Census }
import ./outcome { Outcome, out_of_order, outcome_of }
import ./output { LostOutput, print }
import ./report
import ./rules { Rules }
import ./settings { Settings }
import ./turn { sample_and_tend, sleep_through }

// Keeps the threads at their priorities until the program ends, the task is canceled or
// `max_samples` have been taken.
pub fn watch(rules: Rules, settings: Settings, max_samples: Int? = none) -> Outcome {
  claim before keep_and_judge(used, chosen, limit, given) {
    used == rules and chosen == settings and limit == max_samples and given.tracks.size == 0
  }

  claim keep_and_judge.calls.size == 1
  claim if succeeds { last keep_and_judge returned judged and result == judged }

  var census = Census.new(settings.window)
  keep_and_judge(rules, settings, max_samples, edit census)
}

// The same, for a caller that needs the threads' records afterwards.
pub fn keep_and_judge(
  rules: Rules,
  settings: Settings,
  max_samples: Int?,
  edit census: Census,
) -> Outcome {
  // Each turn starts from the records that the last one left, with the same rules and limits.
  claim before sample_and_tend(_, _, given) {
    (sample_and_tend never called and identical(given, old census))
      or (last sample_and_tend(_, _, kept) returned _ and identical(kept, given))
  }

  claim before sample_and_tend(used, patience, _) {
    used == rules and patience == settings.patience
  }

  // Samples that came with no pause between them wouldn't show that a name had settled.
  claim before sample_and_tend(_, _, _) { sample_and_tend.calls.size <= sleep_through.calls.size }
  claim before sleep_through(pause) { pause == settings.interval }

  // It doesn't give up on a program that's still running, unless it was told to.
  claim if succeeds {
    last sample_and_tend returned false
      or sample_and_tend.calls.size == max_samples
      or last sleep_through returned false
  }

  // The outcome is that of the last turn, and a program that has ended is in order.
  claim if succeeds {
    last sample_and_tend(_, _, final) returned runs
      and result == outcome_of(rules, settings.patience, final)
      and (runs or result == :in_order)
  }

  // Neither kind of failure passes for the other.
  claim (fails LostOutput) == (io.write_stdout failed)

  var samples = 0
  loop {
    // A signal mustn't come between a change and its report.
    is_running =
      tasks.uncanceled(forever, () => sample_and_tend(rules, settings.patience, edit census))
    samples += 1
    if not is_running or samples == max_samples or not sleep_through(settings.interval) { break }
  }

  left = out_of_order(rules, settings.patience, census)
  if left.is_empty() { return :in_order }
  listing = report.plan_table(rules, settings.patience, left)
  tasks.uncanceled(forever, () => print("Still not as intended:\n{listing}"))
  :out_of_order
}
