// `watch`, which keeps the threads of a program that's already running at their priorities.
import io
import tasks
import ./census { Census }
import ./finding { Finding }
import ./outcome { Outcome, out_of_order, outcome_of }
import ./output { LostOutput, print, print_finding }
import ./report
import ./restorer
import ./rules { Rules }
import ./settings { Settings }
import ./track { Track }
import ./turn { sample_and_tend, sleep_through }

// Keeps the threads at their priorities until the program ends, the task is canceled or
// `max_samples` have been taken. If it `restores`, it then puts back the ones that it changed.
pub fn watch(
  rules: Rules,
  settings: Settings,
  max_samples: Int? = none,
  restores: Bool = false,
) -> Outcome {
  claim before keep_and_judge(used, chosen, limit, given) {
    used == rules and chosen == settings and limit == max_samples and given.tracks.size == 0
  }

  // Restoring is asked for, comes last, and starts from the records that the last turn left.
  claim keep_and_judge.calls.size == 1
  claim before restore_and_print(used, chosen, given) {
    restores
      and used == rules
      and chosen == settings
      and ((any keep_and_judge(_, _, _, left) failed LostOutput(_) { identical(left, given) })
        or (last keep_and_judge(_, _, _, final) returned _ and identical(final, given)))
  }

  claim if restores {
    not (keep_and_judge failed LostOutput(_)) or restore_and_print called
  }

  // All that it does to the outcome is to put it out of order if a thread is kept.
  claim if succeeds and restores { restore_and_print returned _ }
  claim if succeeds {
    last keep_and_judge returned judged
      and result == if restore_and_print returned true { :out_of_order } else { judged }
  }

  var census = Census.new(settings.window)
  outcome = keep_and_judge(rules, settings, max_samples, edit census) catch LostOutput(lost) {
    if restores { _ = restore_and_print(rules, settings, census) }
    fail lost
  }

  is_any_kept = restores and restore_and_print(rules, settings, census)
  if is_any_kept { :out_of_order } else { outcome }
}

fn keep_and_judge(
  rules: Rules,
  settings: Settings,
  max_samples: Int?,
  edit census: Census,
) -> Outcome {
  // Each turn starts from the records that the last one left, with the same rules and limits.
  claim before sample_and_tend(_, _, given) {
    (sample_and_tend never called and identical(given, old census))
      or (last sample_and_tend(_, _, kept) returned _ and identical(kept, given))
  }

  claim before sample_and_tend(used, patience, _) {
    used == rules and patience == settings.patience
  }

  // Samples that came with no pause between them wouldn't show that a name had settled.
  claim before sample_and_tend(_, _, _) { sample_and_tend.calls.size <= sleep_through.calls.size }
  claim before sleep_through(pause) { pause == settings.interval }

  // It doesn't give up on a program that's still running, unless it was told to.
  claim if succeeds {
    last sample_and_tend returned false
      or sample_and_tend.calls.size == max_samples
      or last sleep_through returned false
  }

  // The outcome is that of the last turn, and a program that has ended is in order.
  claim if succeeds {
    last sample_and_tend(_, _, final) returned runs
      and result == outcome_of(rules, settings.patience, final)
      and (runs or result == :in_order)
  }

  // Neither kind of failure passes for the other.
  claim (fails LostOutput) == (io.write_stdout failed)

  var samples = 0
  loop {
    // A signal mustn't come between a change and its report.
    is_running =
      tasks.uncanceled(forever, () => sample_and_tend(rules, settings.patience, edit census))
    samples += 1
    if not is_running or samples == max_samples or not sleep_through(settings.interval) { break }
  }

  left = out_of_order(rules, settings.patience, census)
  if left.is_empty() { return :in_order }
  listing = report.plan_table(rules, settings.patience, left)
  tasks.uncanceled(forever, () => print("Still not as intended:\n{listing}"))
  :out_of_order
}

// Returns whether any thread was kept. The lines come last, so that the output can't hold a thread
// back.
fn restore_and_print(rules: Rules, settings: Settings, census: Census) -> Bool {
  claim before restorer.restore(used, patience, window, track) {
    used == rules
      and patience == settings.patience
      and window == settings.window
      and census.tracks.values().has(track)
  }

  // No thread is passed over, and all that's found is printed.
  claim if succeeds {
    every _, track in census.tracks { restore_one(_, _, track) returned _ }
  }

  claim if succeeds {
    after restore_one(_, _, _) returned found {
      if found is some((track, finding)) { print_finding(track, finding) returned _ }
    }
  }

  claim if succeeds {
    result == any restore_one(_, _, _) returned found { found is some((_, :kept(_, _, _))) }
  }

  var findings = List<(Track, Finding)>()
  tasks.uncanceled(forever, () => restore_each(rules, settings, census, edit findings)) catch e {
    print_each(findings)
    fail e
  }

  print_each(findings)
  findings.any(((_, finding)) => finding is :kept(_, _, _))
}

fn restore_each(
  rules: Rules,
  settings: Settings,
  census: Census,
  edit findings: List<(Track, Finding)>,
) {
  claim if succeeds {
    every restore_one(_, _, _) returned found {
      if found is some(pair) { findings.has(pair) }
    }
  }

  claim if succeeds {
    every _, track in census.tracks { restore_one(_, _, track) returned _ }
  }

  var tracks = census.tracks.values()
  tracks.sort_by(track => (track.latest.thread.id.pid, track.latest.thread.id.tid))
  for track in tracks {
    invariant every restore_one(_, _, _) returned found {
      if found is some(pair) { findings.has(pair) }
    }

    if restore_one(rules, settings, track) is some(found) { findings.push(found) }
  }
}

// The record that's returned has the thread's latest name.
fn restore_one(rules: Rules, settings: Settings, track: Track) -> (Track, Finding)? {
  claim before restorer.restore(_, _, _, given) { given == track }
  claim if succeeds {
    last restorer.restore returned finding
      and (if result is some((_, passed_on)) { finding == passed_on } else { finding is none })
  }

  var refreshed = copy track
  finding = try restorer.restore(rules, settings.patience, settings.window, edit refreshed)
  (refreshed, finding)
}

fn print_each(findings: [(Track, Finding)]) {
  claim if succeeds {
    every pair in findings { print_finding(pair.0, pair.1) returned _ }
  }

  for (track, finding) in findings {
    tasks.uncanceled(forever, () => print_finding(track, finding))
  }
}
