// threadprio keeps a program's threads at the priorities that a rules file gives them.
import cli
import io
import system
import unix
import ./census { Window }
import ./commands { Interval, Outcome, ProgramEnded, Settings }
import ./planner { Patience, SettleSamples, SeveralSamples }
import ./procfs { Procfs, Unwatchable }
import ./program { Pid, Program }
import ./rule_file
import ./rules { Rules }

// Keeps a program's threads at their intended priorities.
type Command =
  | check(rules: cli.File)                     // look for mistakes in a rules file
  | plan(rules: cli.File, pid: Pid, Sampling)  // list what would be done to each thread

Command is cli.Cli

data Sampling {
  interval: Interval = 250ms,               // the pause between samples
  window: Window = 1s,                      // the time over which activity is measured
  settle: SettleSamples = 2,                // samples with the same name before any change
  settle_irreversible: SeveralSamples = 5,  // the same, before a change that can't be undone
}

Sampling is cli.Cli

fn Sampling.settings(self) -> Settings {
  patience = Patience { settle: @settle, irreversible: @settle_irreversible }
  Settings { patience, interval: @interval, window: @window }
}

data BadRules { message: Text }

const bad_input: u8 = 2
const system_failed: u8 = 3

fn read_rules(file: cli.File) -> Rules {
  text = io.read_text(file.path()) catch e { fail BadRules { message: e.unquoted() } }

  rule_file.parse(text) catch e {
    fail BadRules { message: "{file.text()}:{e.line_number}: {e.problem.message}" }
  }
}

table exit_code(outcome: Outcome) -> u8 {
  :in_order     => 0
  :out_of_order => 1
}

fn run(command: Command) -> u8 {
  match command {
    :check(file) => {
      in_order = read_rules(file).in_order
      protected = in_order.count(rule => rule.is_protected)
      Console.print("{in_order.size.with_noun("rule", "rules")}, {protected} protected")
      0
    }
    :plan(file, pid, sampling) => {
      loaded = read_rules(file)
      with Program = Procfs.open(pid, unix.Process.pid()) {
        exit_code(commands.plan(loaded, sampling.settings()))
      }
    }
  }
}

fn complain(code: u8, message: Str) -> u8 {
  io.report(code, "threadprio: {system.unquoted_line(message)}")
}

fn main() -> u8 {
  command = cli.read<Command>("threadprio") catch e { return cli.report(e) }
  run(command) catch e {
    match e {
      BadRules(bad) => complain(bad_input, bad.message)
      Unwatchable(reason) => complain(bad_input, reason.message)
      ProgramEnded(_) => complain(bad_input, "the program ended before a plan could be made")
      io.Error(error) => complain(system_failed, error.unquoted())
      NoAnswer(_) => complain(system_failed, "reading /proc was interrupted")
    }
  }
}
