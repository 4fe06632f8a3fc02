// Runs `watch` beside a program that a test plays.
import tasks
import ./outcome { Outcome }
import ./rule_sets { without_default }
import ./rules { Rules }
import ./settings { Settings }
import ./timing { pause }
import ./watch_command { watch }

// Watches for ten seconds, while the program does something.
pub fn watch_while(program_runs: fn()) -> Outcome {
  watch_with(without_default(), 40, program_runs)
}

// Samples are 250ms apart, and the program starts between two of them.
pub fn watch_with(rules: Rules, samples: Int, program_runs: fn()) -> Outcome {
  (outcome, _) = tasks.all(
    () => watch(rules, Settings {}, samples),
    () => {
      pause(125ms)
      program_runs()
    },
  )

  outcome
}

pub const lowered = "changed: nice 0 -> nice 10 (rule background), verified"
