// `run`, which keeps a program that the tool has started at its priorities, and judges its whole
// run.
import io
import sockets { SignalQueue }
import tasks
import unix { SignalKind }
import ./census { Census }
import ./family { Family }
import ./planner { Patience }
import ./priority { Priority }
import ./program { Pid }
import ./rules { Rules }
import ./settings { Settings }
import ./supervisor
import ./system_failure
import ./turn
import ./verdict { Verdict }

pub data Started { main: Pid, priority: Priority }

// Returns the exit code, once the program has ended.
pub fn run(
  rules: Rules,
  settings: Settings,
  started: Started,
  signals: SignalQueue,
  interrupt: SignalKind = :int,
) -> u8 {
  claim before keep(used, chosen, starting_priority, _) {
    used == rules and chosen == settings and starting_priority == started.priority
  }

  // The program is always waited for. Its own failure comes first, and then the tool's.
  claim last supervisor.wait_for_end returned code
    and last keep(_, _, _, kept) returned was_kept
    and last print returned was_printed
    and result
      == if code != 0 {
        code
      } else if not (was_kept and was_printed) {
        3
      } else if kept.ended_badly + kept.at_risk.size > 0 {
        1
      } else {
        0
      }

  // No run passes if the tool failed, or if a thread had ended badly or was about to.
  claim if result == 0 {
    last keep(_, _, _, kept) returned true and kept.ended_badly == 0 and kept.at_risk.is_empty()
  }

  var verdict = Verdict.new(rules)

  // If `keep` gives up first, the wait goes on.
  (was_kept, program_code) = tasks.race(
    () => keep(rules, settings, started.priority, edit verdict),
    () => tasks.uncanceled(
      forever,
      () => supervisor.wait_for_end(started.main, signals, interrupt),
    ),
  )

  verdict.record(rules, settings.patience, Map())
  was_printed = print(verdict.text(rules, settings.patience))
  exit_code(program_code, not (was_kept and was_printed), verdict.ended_badly > 0)
}

fn exit_code(program_code: u8, has_failed: Bool, has_any_ended_badly: Bool) -> u8 {
  if program_code != 0 { return program_code }
  if has_failed { return 3 }
  if has_any_ended_badly { 1 } else { 0 }
}

// Takes turns until the task is canceled. Returns false if /proc or the output failed first.
fn keep(
  rules: Rules,
  settings: Settings,
  starting_priority: Priority,
  edit verdict: Verdict,
) -> Bool {
  // Each turn starts from the records that the last one left, with the same rules and limits.
  claim before take_turn(used, patience, given) {
    used == rules
      and patience == settings.patience
      and ((take_turn never called and given.tracks.size == 0)
        or (last take_turn(_, _, kept) returned none and identical(kept, given)))
  }

  // Samples that came with no pause between them wouldn't show that a name had settled.
  claim before take_turn(_, _, _) { take_turn.calls.size <= turn.sleep_through.calls.size }
  claim before turn.sleep_through(pause) { pause == settings.interval }

  // Every turn goes into the verdict, even one that failed.
  claim before take_turn(_, _, _) { Verdict.record.calls.size == take_turn.calls.size }
  claim Verdict.record.calls.size == take_turn.calls.size
  claim before Verdict.record(_, used, patience, tracks) {
    used == rules
      and patience == settings.patience
      and last take_turn(_, _, left) returned _
      and identical(left.tracks, tracks)
  }

  claim if result { last take_turn returned none }

  var census = Census.from_start(settings.window, starting_priority)
  loop {
    // The program's end mustn't come between a change and its report.
    failure = tasks.uncanceled(forever, () => take_turn(rules, settings.patience, edit census))
    verdict.record(rules, settings.patience, census.tracks)
    if failure is some(reason) {
      _ = print("threadprio: {reason}, so no more changes are made\n")
      return false
    }

    if not turn.sleep_through(settings.interval) { return Family.failure() is none }
  }
}

// Returns what failed, if anything did. An empty sample isn't the end, since a process can hand
// over to another while /proc is being read.
fn take_turn(rules: Rules, patience: Patience, edit census: Census) -> Text? {
  claim turn.sample_and_tend.calls.size <= 1
  claim if result is none { turn.sample_and_tend returned _ }

  if Family.failure() is some(error) { return error.unquoted() }
  _ = system_failure.in_words(
    () => turn.sample_and_tend(rules, patience, edit census)
  ) catch failure {
    return failure.reason
  }

  _ = Family.remember(census.tracks.keys())
  none
}

// Returns false if the text was lost.
fn print(text: Str) -> Bool {
  if text.is_empty() { return true }
  tasks.uncanceled(forever, () => io.write_stdout(text)) catch _ { return false }
  true
}
