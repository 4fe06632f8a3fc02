// A track for each of the program's threads, brought up to date one sample at a time.
import ./inheritance { Inheritance }
import ./notices { Newcomer }
import ./priority { Priority }
import ./program { Process, Program, Thread, ThreadId }
import ./rules { Rules }
import ./track { Sighting, Track }

pub type Window = Duration where it >= 100ms, "has to be at least 100ms"
pub type Tracks = Map<ThreadId, Track>

pub type Census {
  window: Window,
  pub tracks: Tracks = Map(),

  // The priority that the program was started at. If the tool didn't start it, that's taken to be
  // its first thread's in the first sample.
  starting_priority: Priority? = none,
  is_from_start: Bool = false,

  // The priorities that the tool has given to threads for a rule, even to those that have ended.
  ever_given: Set<Priority> = Set(),
}

pub fn Census.new(window: Window) -> Census { Census { window } }

// For a program that has only just been started, so that every thread but its first is new.
pub fn Census.from_start(window: Window, starting_priority: Priority) -> Census {
  Census { window, starting_priority, is_from_start: true }
}

// Takes a sample, and returns false if the program has ended.
pub fn Census.update(edit self, rules: Rules) -> Bool {
  // Each thread's record is carried on by exactly one sample, and a new thread's starts afresh.
  claim if succeeds {
    every id, track in @tracks { track.follows(rules, (old @tracks).get(id)) }
  }

  // The records are of the threads in a new sample, all of them and no others.
  claim if succeeds {
    last Program.sample returned :ok(processes)
      and @shows(rules, processes)
      and result == (processes.size > 0)
  }

  // Nothing that was given is forgotten, and each new thread is compared with all of it.
  claim if succeeds { @ever_given.has_all(old @ever_given) }
  claim if succeeds {
    every _, track in old @tracks {
      if track.ledger.last_given is some(priority) { @ever_given.has(priority) }
    }
  }

  claim if succeeds {
    every id, track in @tracks {
      (old @tracks).has(id)
        or track.ledger.inheritance
          == Inheritance.of(track.latest.thread.scheduling, old @starting_priority, @ever_given)
    }
  }

  processes = sample()
  for _, track in @tracks {
    if track.ledger.last_given is some(priority) { @ever_given.add(priority) }
  }

  var previous = replace(edit @tracks, Map())
  for index, process in processes {
    invariant is_carrying(rules, old @tracks, previous, @tracks)
    invariant are_from(@tracks, rules, processes)
    invariant every done in processes[..index] { has_each(@tracks, done.threads) }

    roles = rules.roles_of(process.command, process.is_main)
    for count, thread in process.threads {
      invariant is_carrying(rules, old @tracks, previous, @tracks)
      invariant are_from(@tracks, rules, processes)
      invariant every done in processes[..index] { has_each(@tracks, done.threads) }
      invariant has_each(@tracks, process.threads[..count])

      // A thread that was listed twice would otherwise lose its record.
      if @tracks.has(thread.id) { continue }
      sighting = Sighting { thread, roles }
      @tracks[thread.id] = match previous.swap_remove(thread.id) {
        some(known) => {
          var track = known
          track.observe(rules, sighting, @window)
          track
        }
        none => @start_track(sighting, process.is_main)
      }
    }
  }

  if @starting_priority is none { @starting_priority = first_threads_priority(processes) }
  not processes.is_empty()
}

// For a thread that's seen for the first time.
fn Census.start_track(self, take first: Sighting, is_in_main: Bool) -> Track {
  id = first.thread.id
  inheritance = Inheritance.of(first.thread.scheduling, @starting_priority, @ever_given)
  is_new = not (@is_from_start and is_in_main and id.tid == id.pid)
  newcomer = @starting_priority.map(starting_priority => Newcomer { starting_priority })
  Track.new(first, if is_new { newcomer } else { none }, inheritance)
}

pub spec fn Census.shows(self, rules: Rules, processes: [Process]) -> Bool {
  are_from(@tracks, rules, processes)
    and every process in processes { has_each(@tracks, process.threads) }
}

spec fn has_each(tracks: Tracks, threads: [Thread]) -> Bool {
  every thread in threads { tracks.has(thread.id) }
}

spec fn are_from(tracks: Tracks, rules: Rules, processes: [Process]) -> Bool {
  every id, track in tracks {
    track.latest.thread.id == id
      and any process in processes { is_from(track.latest, rules, process) }
  }
}

// Partway through an update, each earlier record has either been carried on or is still waiting.
spec fn is_carrying(rules: Rules, earlier: Tracks, waiting: Tracks, done: Tracks) -> Bool {
  (every id, track in done { track.follows(rules, earlier.get(id)) })
    and every id: ThreadId { done.has(id) or waiting.get(id) == earlier.get(id) }
}

spec fn is_from(sighting: Sighting, rules: Rules, process: Process) -> Bool {
  process.threads.has(sighting.thread)
    and sighting.roles == rules.roles_of(process.command, process.is_main)
}

fn first_threads_priority(processes: [Process]) -> Priority? {
  main = try processes.first_where(process => process.is_main)
  main.threads.min_by(
    thread => (thread.id.tid != thread.id.pid, thread.id.started)
  )?.scheduling.priority
}

fn sample() -> List<Process> {
  match Program.sample() {
    :ok(processes) => processes
    :failed(error) => fail error
    :timed_out | :canceled | :malformed => fail NoAnswer {}
  }
}
