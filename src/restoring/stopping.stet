// Stops a trial, so that SIGINT or SIGTERM always has the threads put back.
// `sockets.until_signal` won't do, since it kills the tool after a grace period or a second Ctrl-C.
import sockets
import tasks
import ../outcome { Outcome }
import ../output { LostOutput }
import ../rules { Rules }
import ../settings { Settings }
import ./spool { Backlog, Spool, Spooled }
import ./trial

pub fn run_trial(rules: Rules, settings: Settings, max_samples: Int?) -> Outcome {
  sockets.receive_signals([:int, :term], signals => {
    with Spool = Backlog.new() {
      (outcome, _) = tasks.all(
        () => tasks.cancel_when(
          () => run_into_spool(rules, settings, max_samples),
          () => if signals.next() is not none { Spool.hurry() },
        ),

        // What was printed before a failure of /proc is still written.
        () => tasks.uncanceled(forever, spool.write_out),
      )

      if Spool.failure() is some(cause) { fail LostOutput { cause } }
      outcome
    }
  })
}

fn run_into_spool(rules: Rules, settings: Settings, max_samples: Int?) -> Outcome {
  with Stdout = Spooled {} {
    outcome = trial.watch_and_restore(rules, settings, max_samples) catch e {
      Spool.close()
      fail e
    }

    Spool.close()
    outcome
  }
}
