// A turn is one sample and the changes after it. `watch` and `run` take turns, with a pause
// between.
import io
import tasks
import ./census { Census }
import ./keeper
import ./kernel { Kernel }
import ./output { LostOutput, print_finding }
import ./planner { Patience }
import ./program { Program }
import ./rules { Rules }
import ./settings { Interval }
import ./track { Track }

// Returns false if the program has ended.
pub fn sample_and_tend(rules: Rules, patience: Patience, edit census: Census) -> Bool {
  // Only a thread in this turn's sample is changed.
  claim before Kernel.set_priority(tid, _) {
    last Program.sample returned :ok(processes) and any process in processes {
      any thread in process.threads { thread.id.tid == tid }
    }
  }

  // Each thread is judged by its record from the last turn, and one more sample.
  claim before keeper.tend(used, limits, track) {
    used == rules
      and limits == patience
      and track.follows(rules, (old census).tracks.get(track.latest.thread.id))
  }

  // No thread is passed over, and each record is kept as it was left.
  claim if succeeds {
    every _, track in census.tracks {
      any tend_and_print(_, _, tended) returned _ { tended == track }
    }
  }

  claim if succeeds and not result { census.tracks.size == 0 }
  claim (fails LostOutput) == (io.write_stdout failed)

  is_running = census.update(rules)
  for _, edit track in census.tracks {
    invariant every id, done in census.tracks {
      _rest.has(id) or any tend_and_print(_, _, tended) returned _ { tended == done }
    }

    tend_and_print(rules, patience, edit track)
  }

  is_running
}

fn tend_and_print(rules: Rules, patience: Patience, edit track: Track) {
  claim (fails LostOutput) == (io.write_stdout failed)
  claim if succeeds {
    last keeper.tend(_, _, tended) returned findings
      and tended == track
      and every finding in findings { print_finding(track, finding) returned _ }
  }

  for finding in keeper.tend(rules, patience, edit track) { print_finding(track, finding) }
}

// Returns false if the task was canceled.
pub fn sleep_through(interval: Interval) -> Bool { tasks.sleep(interval) == :woke }
