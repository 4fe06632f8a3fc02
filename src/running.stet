// Keeps a program that the tool has started at its priorities, and judges its whole run.
import io
import sockets { SignalQueue }
import tasks
import unix { SignalKind }
import ./census { Census }
import ./commands { Settings }
import ./family { Family }
import ./planner { Patience }
import ./priority { Priority }
import ./program { Pid }
import ./rules { Rules }
import ./supervisor
import ./verdict { Verdict }

pub data Started { main: Pid, priority: Priority }

// Returns the exit code, once the program has ended.
pub fn run(
  rules: Rules,
  settings: Settings,
  started: Started,
  signals: SignalQueue,
  interrupt: SignalKind = :int,
) -> u8 {
  var verdict = Verdict.new(rules)

  // If `keep` gives up first, the wait goes on.
  (was_kept, program_code) = tasks.race(
    () => keep(rules, settings, started.priority, edit verdict),
    () => tasks.uncanceled(
      forever,
      () => supervisor.wait_for_end(started.main, signals, interrupt),
    ),
  )

  verdict.record(rules, settings.patience, Map())
  was_printed = print(verdict.text(rules, settings.patience))
  exit_code(program_code, not (was_kept and was_printed), verdict.ended_badly > 0)
}

fn exit_code(program_code: u8, has_failed: Bool, has_any_ended_badly: Bool) -> u8 {
  if program_code != 0 { return program_code }
  if has_failed { return 3 }
  if has_any_ended_badly { 1 } else { 0 }
}

// Takes turns until the task is canceled. Returns false if /proc or the output failed first.
fn keep(rules: Rules, settings: Settings, started_at: Priority, edit verdict: Verdict) -> Bool {
  var census = Census.from_start(settings.window, started_at)
  loop {
    // The program's end mustn't come between a change and its report.
    failure = tasks.uncanceled(forever, () => take_turn(rules, settings.patience, edit census))
    verdict.record(rules, settings.patience, census.tracks)
    if failure is some(reason) {
      _ = print("threadprio: {reason}, so no more changes are made\n")
      return false
    }

    if not commands.sleep_through(settings.interval) { return Family.failure() is none }
  }
}

// Returns what failed, if anything did. An empty sample isn't the end, since a process can hand
// over to another while /proc is being read.
fn take_turn(rules: Rules, patience: Patience, edit census: Census) -> Text? {
  if Family.failure() is some(error) { return error.unquoted() }
  _ = commands.sample_and_tend(rules, patience, edit census) catch e {
    return match e {
      io.Error(error) => error.unquoted()
      NoAnswer(_) => "reading /proc was interrupted"
    }
  }

  _ = Family.remember(census.tracks.keys())
  none
}

// Returns false if the text was lost.
fn print(text: Str) -> Bool {
  if text.is_empty() { return true }
  tasks.uncanceled(forever, () => io.write_stdout(text)) catch _ { return false }
  true
}
