// Starts the command that `run` was given.
import exec
import system
import ./priority { Priority }
import ./processes { Processes }
import ./program { Pid }

pub data CantStart { program: Text, reason: Text }

// The program shares all that the tool has, and outlives it if the tool is killed. Its orphans
// become the tool's children.
pub fn start(program: Setting, arguments: [Text]) -> Pid {
  if Exec.adopt_orphans() is :failed(reason) {
    fail CantStart {
      program: copy Str(program),
      reason: "its processes couldn't be followed: {reason}",
    }
  }

  options = exec.Start {
    input: :inherit,
    output: :inherit,
    error: :inherit,
    passes_inherited_fds: true,
    group: :inherit,
    settings: withheld_variables(),
  }

  match exec.start_detached(exec.any_program(program, arguments), options) {
    :started(child) => Pid(Exec.pid(child))
    :not_runnable => fail CantStart { program: copy Str(program), reason: "it isn't a program" }
    :failed(reason) => fail CantStart { program: copy Str(program), reason: "{reason}" }
  }
}

// Stet leaves these out of a child's environment unless they're named.
fn withheld_variables() -> List<exec.EnvVar> {
  Env.names()
    .filter(name => name.starts_with("STET_"))
    .filter_map(name => exec.any_env(system.any_setting(name), try Env.get_any(name)))
}

// The priority that a process starts at, if the tool starts it while at `own`. See sched(7).
pub fn inherited_priority(own: Priority) -> Priority {
  if not Processes.resets_on_fork() { return own }
  match own {
    :idle => :idle
    :batch(nice) => :batch(max(nice, 0))
    :nice(nice) => :nice(max(nice, 0))
    :rr(_) | :fifo(_) | :unmanaged => :nice(0)
  }
}
