// threadprio keeps a program's threads at the priorities that a rules file gives them.
import cli
import io
import system
import ./rule_file
import ./rules { Rules }

// Keeps a program's threads at their intended priorities.
type Command =
  | check(rules: cli.File)  // look for mistakes in a rules file

Command is cli.Cli

data Failure { exit_code: u8, message: Text }

const bad_input: u8 = 2

fn read_rules(file: cli.File) -> Rules {
  text = io.read_text(file.path()) catch e {
    fail Failure { exit_code: bad_input, message: e.unquoted() }
  }

  rule_file.parse(text) catch e {
    fail Failure {
      exit_code: bad_input,
      message: "{file.text()}:{e.line_number}: {e.problem.message}",
    }
  }
}

fn run(command: Command) -> u8 {
  match command {
    :check(file) => {
      in_order = read_rules(file).in_order
      protected = in_order.count(rule => rule.is_protected)
      Console.print("{in_order.size.with_noun("rule", "rules")}, {protected} protected")
      0
    }
  }
}

fn main() -> u8 {
  command = cli.read<Command>("threadprio") catch e { return cli.report(e) }
  run(command) catch failure {
    io.report(failure.exit_code, "threadprio: {system.unquoted_line(failure.message)}")
  }
}
