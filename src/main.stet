// threadprio keeps a program's threads at the priorities that a rules file gives them.
import cli
import io
import sockets
import system
import unix
import ./census { Window }
import ./changes
import ./family { Descendants, Fallback, Family, Handles }
import ./keeper
import ./kernel { Kernel }
import ./launch { CantStart }
import ./outcome { Outcome }
import ./plan_command { ProgramEnded }
import ./planner { Patience, Reversals, SettleSamples, SeveralSamples }
import ./procfs { Procfs, Unwatchable }
import ./program { Pid, Program }
import ./relay
import ./restoring/restorer
import ./restoring/stopping
import ./restoring/trial
import ./rule_file
import ./rules { Rules }
import ./run_command { Started }
import ./settings { Interval, Settings, can_judge, samples_needed }
import ./standard_error { StandardError }
import ./supervisor
import ./system_failure { SystemFailure }
import ./turn
import ./watch_command { keep_and_judge }

// No code can change a thread without meeting the conditions that `attempt` sets.
claim never uses Kernel except [changes.attempt]

// Nor can it make up a thread's record, or go round the code that counts and reports changes.
claim never uses changes.attempt except [keeper.tend, restorer.put_back]
claim never uses keeper.tend except [turn.tend_and_print]
claim never uses turn.tend_and_print except [turn.sample_and_tend]
claim never uses restorer.put_back except [restorer.restore_and_print]
claim never uses restorer.restore_and_print except [trial.watch_and_restore]
claim never uses keep_and_judge except [watch_command.watch, trial.watch_and_restore]

// Nor can it signal the program, except to pass on a signal that the tool got.
claim never uses Family.signal except [supervisor.wait_for_end]

// Keeps a program's threads at their intended priorities.
type Command =
  // look for mistakes in a rules file
  | check(rules: cli.File)
  // list what would be done to each thread
  | plan(rules: cli.File, pid: Pid, Sampling)
  // keep the threads at their priorities
  | watch(rules: cli.File, pid: Pid, Sampling, Keeping, Watching)
  // start the command after --, and watch it
  | run(rules: cli.File, command: Words, Sampling, Keeping)

Command is cli.Cli

type Words = List<cli.Setting> where it.size > 0, "a command is needed after --"

data Sampling {
  interval: Interval = 250ms,               // the pause between samples
  window: Window = 1s,                      // the time over which activity is measured
  settle: SettleSamples = 2,                // samples with the same name before any change
  settle_irreversible: SeveralSamples = 5,  // the same, before a change that can't be undone
}

data Keeping {
  reversals: Reversals = 3,  // leave a thread alone once the program has undone this many changes
}

data Watching {
  samples: Int?,          // stop after this many, and not only when the program ends
  restore: Bool = false,  // on stopping, put the changed threads back at their earlier priorities
}

Sampling is cli.Cli
Keeping is cli.Cli
Watching is cli.Cli

fn Sampling.settings(self, keeping: Keeping = Keeping {}) -> Settings {
  patience = Patience {
    settle: @settle,
    irreversible: @settle_irreversible,
    reversals: keeping.reversals,
  }

  Settings { patience, interval: @interval, window: @window }
}

data BadRules { message: Text }
data TooFewSamples { needed: Int }
data MisplacedCommand {}

const bad_input: u8 = 2
const system_failed: u8 = 3

fn read_rules(file: cli.File) -> Rules {
  text = io.read_text(file.path()) catch e { fail BadRules { message: e.unquoted() } }

  rule_file.parse(text) catch e {
    fail BadRules { message: "{file.text()}:{e.line_number}: {e.problem.message}" }
  }
}

table exit_code(outcome: Outcome) -> u8 {
  :in_order     => 0
  :out_of_order => 1
}

fn run(command: Command) -> u8 {
  claim if command is :check(_) | :plan(_, _, _) { Kernel.set_priority never called }

  // Threads are put back just when that's asked for.
  claim before trial.watch_and_restore(_, _, _) {
    command is :watch(_, _, _, _, watching) and watching.restore
  }

  claim before watch_command.watch(_, _, _) {
    command is :watch(_, _, _, _, watching) and not watching.restore
  }

  // The options set the waits and the limit of reversals.
  claim before keep_and_judge(_, settings, _, _) {
    command is :watch(_, _, sampling, keeping, _)
      and settings.interval == sampling.interval
      and settings.window == sampling.window
      and settings.patience.settle == sampling.settle
      and settings.patience.irreversible == sampling.settle_irreversible
      and settings.patience.reversals == keeping.reversals
  }

  // The rules and the process are the ones that the command names.
  claim before keep_and_judge(used, _, max_samples, _) {
    command is :watch(file, pid, _, _, watching)
      and last read_rules(opened) returned loaded
      and identical(opened, file)
      and used == loaded
      and Procfs.open(main: pid) returned _
      and max_samples == watching.samples
  }

  // The same goes for `run`, which starts nothing unless its rules have been read.
  claim before start_and_keep(used, settings, _) {
    command is :run(file, _, sampling, keeping)
      and last read_rules(opened) returned loaded
      and identical(opened, file)
      and used == loaded
      and settings.interval == sampling.interval
      and settings.window == sampling.window
      and settings.patience.settle == sampling.settle
      and settings.patience.irreversible == sampling.settle_irreversible
      and settings.patience.reversals == keeping.reversals
  }

  // No program passes just because it wasn't watched for long enough.
  claim before keep_and_judge(used, settings, max_samples, _) {
    max_samples is not some(samples) or can_judge(used, settings, samples)
  }

  // The command is carried out, and its outcome is the exit code.
  claim if succeeds and command is :plan(_, _, _) { plan_command.plan returned _ }
  claim if succeeds and command is :watch(_, _, _, _, _) {
    watch_command.watch returned _ or trial.watch_and_restore returned _
  }

  claim if succeeds and command is not :run(_, _, _, _) {
    is_off = plan_command.plan returned :out_of_order
      or watch_command.watch returned :out_of_order
      or trial.watch_and_restore returned :out_of_order
    result == if is_off { 1 } else { 0 }
  }

  claim if succeeds and command is :run(_, _, _, _) {
    (last start_and_keep returned code and result == code)
      or (last relay.run_copy returned code_of_copy and result == code_of_copy)
  }

  match command {
    :check(file) => {
      in_order = read_rules(file).in_order
      protected = in_order.count(rule => rule.is_protected)
      io.write_stdout("{in_order.size.with_noun("rule", "rules")}, {protected} protected\n")
      0
    }
    :plan(file, pid, sampling) => {
      loaded = read_rules(file)
      with Program = Procfs.open(pid, unix.Process.pid()) {
        exit_code(plan_command.plan(loaded, sampling.settings()))
      }
    }
    :watch(file, pid, sampling, keeping, watching) => {
      loaded = read_rules(file)
      settings = sampling.settings(keeping)
      needed = samples_needed(loaded, settings)
      if watching.samples is some(samples) and samples < needed { fail TooFewSamples { needed } }
      with Program = Procfs.open(pid, unix.Process.pid()) {
        if watching.restore {
          return exit_code(stopping.run_trial(loaded, settings, watching.samples))
        }

        (outcome, _) = sockets.until_signal([:int, :term], 5s, () => {
          watch_command.watch(loaded, settings, watching.samples)
        })

        exit_code(outcome)
      }
    }
    :run(file, words, sampling, keeping) => {
      if not is_after_dashes(words) { fail MisplacedCommand {} }
      if relay.is_needed() { return relay.run_copy() }
      start_and_keep(read_rules(file), sampling.settings(keeping), words)
    }
  }
}

// Otherwise some of the command's arguments may have been read as the tool's.
fn is_after_dashes(words: Words) -> Bool {
  arguments = Env.args()
  arguments.find_where(argument => argument == "--") == arguments.size - words.size - 1
}

fn start_and_keep(loaded: Rules, settings: Settings, words: Words) -> u8 {
  claim before run_command.run(used, chosen, _, _, _) { used == loaded and chosen == settings }

  // Once the program has started, nothing but its end ends the run.
  claim if fails { (launch.start never returned _) }
  claim if succeeds {
    after launch.start(_, _) returned _ { last run_command.run returned code and result == code }
  }

  var processes = Procfs.as_parent(unix.Process.pid()) catch Unwatchable(reason) {
    return complain(system_failed, reason.message)
  }

  priority = launch.inherited_priority(processes.own_priority)
  descendants = Descendants { blank: processes, max_pid: procfs.max_pid() }
  interrupt = relay.take_over()
  sockets.receive_signals([:chld, :term, :int, interrupt], signals => {
    main = launch.start(words[0].setting(), words[1..].map(word => copy word.text()))
    processes.note_start(main)
    with Fallback = Handles.new(), Stdout = StandardError.open() {
      with Program = edit processes, Family = descendants {
        run_command.run(loaded, settings, Started { main, priority }, signals, interrupt)
      }
    }
  })
}

fn complain(code: u8, message: Str) -> u8 {
  io.report(code, "threadprio: {system.unquoted_line(message)}")
}

fn main() -> u8 {
  command = cli.read<Command>("threadprio") catch e { return cli.report(e) }
  system_failure.in_words(() => run(command)) catch e {
    match e {
      BadRules(bad) => complain(bad_input, bad.message)
      TooFewSamples(few) =>
        complain(bad_input, "--samples: at least {few.needed} samples are needed to judge a thread")
      MisplacedCommand(_) =>
        complain(bad_input, "usage: run [options] RULES -- COMMAND [ARGUMENT...]")
      CantStart(cause) => complain(bad_input, "can't start {cause.program}: {cause.reason}")
      Unwatchable(reason) => complain(bad_input, reason.message)
      ProgramEnded(_) => complain(bad_input, "the program ended before a plan could be made")
      SystemFailure(failure) => complain(system_failed, failure.reason)
    }
  }
}
