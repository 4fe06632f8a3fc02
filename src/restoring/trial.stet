// `watch --restore`, which tries rules out: it watches, and then puts back the threads it changed.
import ../census { Census }
import ../outcome { Outcome }
import ../output { LostOutput }
import ../rules { Rules }
import ../settings { Settings }
import ../watch_command { keep_and_judge }
import ./restorer { restore_and_print }

pub fn watch_and_restore(rules: Rules, settings: Settings, max_samples: Int?) -> Outcome {
  claim before keep_and_judge(used, chosen, limit, given) {
    used == rules and chosen == settings and limit == max_samples and given.tracks.size == 0
  }

  // Restoring comes last, and starts from the records that the last turn left.
  claim keep_and_judge.calls.size == 1
  claim before restore_and_print(used, chosen, given) {
    used == rules
      and chosen == settings
      and ((any keep_and_judge(_, _, _, left) failed LostOutput(_) { identical(left, given) })
        or (last keep_and_judge(_, _, _, final) returned _ and identical(final, given)))
  }

  claim not (keep_and_judge failed LostOutput(_)) or restore_and_print called

  // All that it does to the outcome is to put it out of order if a thread is kept.
  claim if succeeds { restore_and_print returned _ }
  claim if succeeds {
    last keep_and_judge returned judged
      and result == if restore_and_print returned true { :out_of_order } else { judged }
  }

  var census = Census.new(settings.window)
  outcome = keep_and_judge(rules, settings, max_samples, edit census) catch LostOutput(lost) {
    _ = restore_and_print(rules, settings, census)
    fail lost
  }

  is_any_kept = restore_and_print(rules, settings, census)
  if is_any_kept { :out_of_order } else { outcome }
}
