// A track for each of the program's threads, brought up to date one sample at a time.
import ./priority { Priority }
import ./program { Process, Program, ThreadId }
import ./rules { Rules }
import ./track { Sighting, Track }

pub type Window = Duration where it >= 100ms, "has to be at least 100ms"

pub type Census {
  window: Window,
  pub tracks: Map<ThreadId, Track> = Map(),

  // The priority of the program's first thread in the first sample.
  usual: Priority? = none,
}

pub fn Census.new(window: Window) -> Census { Census { window } }

// Takes a sample, and returns false if the program has ended.
pub fn Census.update(edit self, rules: Rules) -> Bool {
  at = Clock.monotonic()
  processes = sample()
  var previous = replace(edit @tracks, Map())
  for process in processes {
    roles = rules.roles_of(process.command, process.is_main)
    for thread in process.threads {
      sighting = Sighting { thread, roles, rights: process.rights, at }
      @tracks[thread.id] = match previous.swap_remove(thread.id) {
        some(known) => {
          var track = known
          track.observe(sighting, @window)
          track
        }
        none => Track.new(sighting, @usual)
      }
    }
  }

  if @usual is none { @usual = first_threads_priority(processes) }
  not processes.is_empty()
}

fn first_threads_priority(processes: [Process]) -> Priority? {
  main = try processes.first_where(process => process.is_main)
  main.threads.min_by(
    thread => (thread.id.tid != thread.id.pid, thread.id.started)
  )?.scheduling.priority
}

fn sample() -> List<Process> {
  match Program.sample() {
    :ok(processes) => processes
    :failed(error) => fail error
    :timed_out | :canceled | :malformed => fail NoAnswer {}
  }
}
